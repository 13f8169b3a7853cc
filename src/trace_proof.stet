// The terms and the lemma that tie the search in trace.stet to the rule in hold_rule.stet.
import ./hold_rule {
  is_chain, is_chain_holding, is_destroyed, is_origin, is_reached, is_reason_to_hold, is_unanswered,
  leads_to,
}
import ./shown_rule { is_outline }
import ./state { Ledger }
import ./trace { Chain, Exposure, Hold, HoldEnd, Outline, Step }

// Whether a move that still counts took frames from this hive to there.
pub spec fn is_gift(ledger: Ledger, hive: Text, gift: Exposure) -> Bool {
  ledger.moves.row(gift.cause) is some(move)
    and move.strike is none
    and move.from == hive
    and move.to == gift.hive
    and move.day == gift.day
}

pub spec fn are_gifts(ledger: Ledger, hive: Text, gifts: [Exposure]) -> Bool {
  every gift: Exposure { gifts.has(gift) == is_gift(ledger, hive, gift) }
}

// Whether the first step is the suspect, each other follows from an earlier one, and all know when
// they were cleared, and whether their hive is destroyed.
pub spec fn is_linked(ledger: Ledger, id: Text, steps: [Step]) -> Bool {
  if steps.is_empty() { return true }
  is_origin(ledger, id, steps[0].exposure)
    and is_measured(steps)
    and (every i in 1..steps.size {
      leads_to(ledger, id, steps[steps[i].previous].exposure, steps[i].exposure)
    })
    and every step in steps {
      step.cleared_on == ledger.clearances.row((id, step.exposure.cause))?.day
        and step.is_destroyed == is_destroyed(ledger, step.exposure.hive)
    }
}

// Whether each step's `distance` and `second` follow from those of an earlier one.
spec fn is_measured(steps: [Step]) -> Bool {
  steps.first()?.distance == 0 and every i in 1..steps.size {
    0 <= steps[i].previous < i
      and steps[i].distance == steps[steps[i].previous].distance + 1
      and 0 < steps[i].distance <= i
      and steps[i].second
        == if steps[i].distance <= 2 { i } else { steps[steps[i].previous].second }
  }
}

pub spec fn has_step(steps: [Step], end: Exposure) -> Bool {
  any step in steps { step.exposure == end }
}

// Whether the steps are just the exposures that a suspicion's chains reach.
pub spec fn is_trail(ledger: Ledger, id: Text, steps: [Step]) -> Bool {
  is_linked(ledger, id, steps)
    and (every step in steps { is_reached(ledger, id, step.exposure) })
    and every end: Exposure {
      if is_reached(ledger, id, end) { has_step(steps, end) }
    }
}

// Whether the search has found everything that one move leads to from an exposure.
pub spec fn is_followed(ledger: Ledger, id: Text, found: Set<Exposure>, from: Exposure) -> Bool {
  every next: Exposure {
    if leads_to(ledger, id, from, next) { found.has(next) }
  }
}

// A search that has the origin, and has followed all that it found, has the end of every chain.
pub proof fn has_end(
  ledger: Ledger,
  id: Text,
  found: Set<Exposure>,
  chain: [Exposure],
  end: Exposure,
) {
  require every start: Exposure {
    if is_origin(ledger, id, start) { found.has(start) }
  }

  require every from in found { is_followed(ledger, id, found, from) }
  claim if is_chain(ledger, id, chain, end) { found.has(end) }

  if chain.size > 1 {
    has_end(ledger, id, found, chain[..chain.size - 1], chain[chain.size - 2])
  }
}

// Whether no move gets to a step in fewer moves than its `distance`, from any of the first `done`.
pub spec fn has_no_shortcut(ledger: Ledger, id: Text, steps: [Step], done: Int) -> Bool {
  every i in 0..min(done, steps.size) {
    every later in steps {
      if leads_to(ledger, id, steps[i].exposure, later.exposure) {
        later.distance <= steps[i].distance + 1
      }
    }
  }
}

// Whether the steps are in order of distance, and none is over a move beyond the one at `done`.
pub spec fn is_breadth_first(steps: [Step], done: Int) -> Bool {
  every i in done..steps.size {
    every j in 0..steps.size {
      steps[j].distance <= steps[i].distance + (if j <= i { 0 } else { 1 })
    }
  }
}

// Whether every chain's end has a step that's no further from the suspect.
pub spec fn is_nearest(ledger: Ledger, id: Text, steps: [Step]) -> Bool {
  every end: Exposure {
    every chain: Chain {
      if is_chain(ledger, id, chain, end) { has_step_within(steps, end, chain.size - 1) }
    }
  }
}

pub spec fn has_step_within(steps: [Step], end: Exposure, distance: Int) -> Bool {
  any step in steps { step.exposure == end and step.distance <= distance }
}

pub proof fn is_no_shorter(
  ledger: Ledger,
  id: Text,
  steps: [Step],
  chain: [Exposure],
  end: Exposure,
) {
  require has_no_shortcut(ledger, id, steps, steps.size)
  require every start: Exposure {
    if is_origin(ledger, id, start) { has_step_within(steps, start, 0) }
  }

  require every step in steps {
    every next: Exposure {
      if leads_to(ledger, id, step.exposure, next) { has_step(steps, next) }
    }
  }

  claim if is_chain(ledger, id, chain, end) { has_step_within(steps, end, chain.size - 1) }

  if chain.size > 1 {
    is_no_shorter(ledger, id, steps, chain[..chain.size - 1], chain[chain.size - 2])
  }
}

// Whether `path` has the places of the steps from the suspect to `place`, and agrees with what that
// step says of them.
pub spec fn is_path_to(steps: [Step], place: Int, path: [Int]) -> Bool {
  steps.get(place) is some(last)
    and path.size == last.distance + 1
    and path.first() == 0
    and path.last() == place
    and (every i in 1..path.size {
      0 < path[i] < steps.size and steps[path[i]].previous == path[i - 1]
    })
    and if path.size > 2 { path[2] == last.second }
}

pub proof fn has_path_to(steps: [Step], place: Int) {
  require is_measured(steps) and 0 <= place < steps.size <= Size.max_items()
  claim any path: List<Int> { is_path_to(steps, place, path) }
  decreases place

  if place == 0 {
    prove is_path_to(steps, place, [0])
    return
  }

  has_path_to(steps, steps[place].previous)
  prove every path: List<Int> {
    if is_path_to(steps, steps[place].previous, path) { is_path_to(steps, place, path + [place]) }
  }
}

pub spec fn is_outline_for(ledger: Ledger, outline: Outline, hive: Text) -> Bool {
  any whole: Chain {
    is_chain_holding(ledger, outline.suspicion_id, whole, hive)
      and is_outline(outline.move_ids, outline.left_out, whole)
  }
}

// Whether a hold's chain is a real one, and still needs the beekeeper's answer.
pub spec fn is_sound(ledger: Ledger, hold: Hold) -> Bool {
  is_chain(ledger, hold.suspicion_id, hold.chain, hold.exposure)
    and is_unanswered(ledger, hold.suspicion_id, hold.exposure)
}

pub spec fn is_hold_on(ledger: Ledger, hold: Hold, hive: Text) -> Bool {
  is_sound(ledger, hold) and hold.exposure.hive == hive
}

pub spec fn has_hold(found: [Hold], id: Text, end: Exposure) -> Bool {
  any hold in found { hold.suspicion_id == id and hold.exposure == end }
}

pub spec fn is_holding(ledger: Ledger, end: HoldEnd) -> Bool {
  is_reason_to_hold(ledger, end.suspicion_id, end.exposure, end.exposure.hive)
}
