// Follows a suspect hive's frames through every later move, to find the hives that are held.
//
// Holds aren't saved. They're worked out from the ledger each time, so a move that's recorded late
// or struck out can't leave one out of date. An outbreak has too many to keep in memory at once, so
// go through the suspicions one trail at a time, and build only the chains that are needed.
import time { Date }
import ./destructions
import ./hold_rule {
  is_chain, is_chain_holding, is_destroyed, is_held, is_held_by, is_in_trace, is_reached,
  is_released, is_traced, is_unanswered, leads_to,
}
import ./records { ClearingKey }
import ./shown_rule { is_outline }
import ./state { Ledger }
import ./trace_proof {
  are_gifts, has_end, has_no_shortcut, has_step_within, is_breadth_first, is_nearest, is_no_shorter,
  has_path_to, has_hold, has_step, is_followed, is_gift, is_holding, is_linked, is_outline_for,
  is_path_to, is_sound, is_trail,
}

// Suspect frames were in `hive` from `day` on. `cause` is the id of the move that brought them, or
// of the suspicion if that's where they began.
pub data Exposure { cause: Text, hive: Text, day: Date }

// An exposure in a suspicion's trail. `previous` is the place in the trail of the step that led to
// it, and `distance` is how many moves it is from the suspect. Once that's two or more, `second` is
// the place of its chain's second move, so that a long chain's start is found without a walk.
pub data Step {
  exposure: Exposure,
  cleared_on: Date?,
  is_destroyed: Bool,
  previous: Int,
  distance: Int,
  second: Int,
}

// Begins at the suspect hive, and has one more exposure for each move.
pub type Chain = List<Exposure>

// One reason to keep a hive off the truck. `chain` ends with `exposure`.
pub data Hold { suspicion_id: Text, exposure: Exposure, chain: Chain }

// A hold without its chain, for when there may be many.
pub data HoldEnd { suspicion_id: Text, exposure: Exposure }

// The key that a clearing of it is saved under.
pub fn HoldEnd.key(self) -> ClearingKey { (@suspicion_id, @exposure.cause) }

// As much of a hold's chain as the hold list shows. `left_out` moves come after the first two.
pub data Outline { suspicion_id: Text, move_ids: List<Text>, left_out: Int }

pub fn Outline.length(self) -> Int { @move_ids.size + @left_out }

const longest_whole_chain = 10

// ## The search

// Follows the suspicions in one ledger. Their trails may cross the same hives again and again, so
// it reads each hive's moves from the store only once.
pub type Tracer {
  pub readonly ledger: read Ledger,
  destroyed: Set<Text>,
  gifts: Map<Text, List<Exposure>> = Map(),
}
  claim every hive: Text { @destroyed.has(hive) == is_destroyed(@ledger, hive) }
  claim every hive, gifts in @gifts { are_gifts(@ledger, hive, gifts) }

pub fn Tracer.new(ledger: Ledger) -> Tracer {
  Tracer { ledger, destroyed: destructions.destroyed_hives(ledger) }
}

// Returns every exposure that a suspicion leads to. The search is breadth first, so each comes by
// one of its shortest chains.
pub fn Tracer.trail(edit self, id: Text) -> List<Step> {
  claim identical(@ledger, old @ledger) and is_trail(@ledger, id, result)
  claim is_nearest(@ledger, id, result)

  start = origin(@ledger, id) else return []
  spec var chains: List<Chain> = [[start]]  // Only the proof keeps one for each step.
  var steps: List<Step> = [
    Step(@ledger, @destroyed, id, start, previous: 0, distance: 0, second: 0),
  ]
  var found = Set.of([start]), done = 0
  while done < steps.size {
    invariant is_linked(@ledger, id, steps) and steps.size > 0
    invariant chains.size == steps.size and every i in 0..steps.size {
      chains[i].size <= i + 1 and is_chain(@ledger, id, chains[i], steps[i].exposure)
    }

    invariant every end: Exposure { found.has(end) == has_step(steps, end) }
    invariant every i in 0..done { is_followed(@ledger, id, found, steps[i].exposure) }
    invariant is_breadth_first(steps, done) and has_no_shortcut(@ledger, id, steps, done)

    step = copy steps[done]
    hive = step.exposure.hive
    if not @gifts.has(hive) { @gifts[hive] = gifts_from(@ledger, hive) }
    gifts = @gifts[hive]
    for at, gift in gifts {
      invariant done < steps.size and steps[done] == step
      invariant is_linked(@ledger, id, steps) and steps.size > 0
      invariant chains.size == steps.size and every i in 0..steps.size {
        chains[i].size <= i + 1 and is_chain(@ledger, id, chains[i], steps[i].exposure)
      }

      invariant every end: Exposure { found.has(end) == has_step(steps, end) }
      invariant every i in 0..done { is_followed(@ledger, id, found, steps[i].exposure) }
      invariant is_breadth_first(steps, done) and has_no_shortcut(@ledger, id, steps, done)
      invariant every i in 0..at {
        if leads_to(@ledger, id, step.exposure, gifts[i]) { found.has(gifts[i]) }
      }

      if not step.is_suspect_on(gift.day) or found.has(gift) { continue }
      found.add(gift)
      spec chains += [chains[done] + [gift]]
      second = if step.distance < 2 { steps.size } else { step.second }
      steps.push(
        Step(
          @ledger,
          @destroyed,
          id,
          gift,
          previous: done,
          distance: step.distance + 1,
          second: second,
        )
      )
    }

    done += 1
  }

  prove every end: Exposure {
    every chain: Chain {
      if is_chain(@ledger, id, chain, end) { found.has(end) }
    }
  } by {
    has_end(@ledger, id, found, chain, end)
  }

  prove every end: Exposure {
    every chain: Chain {
      if is_chain(@ledger, id, chain, end) { has_step_within(steps, end, chain.size - 1) }
    }
  } by {
    is_no_shorter(@ledger, id, steps, chain, end)
  }

  steps
}

// For several suspicions, keep one Tracer.
pub fn trail(ledger: Ledger, id: Text) -> List<Step> {
  claim is_trail(ledger, id, result)

  var tracer = Tracer(ledger)
  tracer.trail(id)
}

// Returns where a suspicion's chains begin, or none if it has been withdrawn.
fn origin(ledger: Ledger, suspicion_id: Text) -> Exposure? {
  suspicion = try ledger.suspicions.get(suspicion_id)
  if suspicion.strike is not none { return none }
  Exposure { cause: suspicion_id, hive: suspicion.hive, day: suspicion.since }
}

// Returns where each move that still counts took a hive's frames.
fn gifts_from(ledger: Ledger, hive: Text) -> List<Exposure> {
  claim are_gifts(ledger, hive, result)

  ids = ledger.moves.all_with_key(it => it.from, hive).keys()
  var gifts = List<Exposure>()
  for done, id in ids {
    invariant every gift in gifts { is_gift(ledger, hive, gift) }
    invariant every gift: Exposure {
      if ids[..done].has(gift.cause) and is_gift(ledger, hive, gift) { gifts.has(gift) }
    }

    move = ledger.moves.get(id) else panic("the index has just listed it")
    if move.strike is none {
      gifts.push(Exposure { cause: id, hive: move.to, day: move.day })
    }
  }

  gifts
}

fn Step.new(
  ledger: Ledger,
  destroyed: Set<Text>,
  id: Text,
  exposure: Exposure,
  previous: Int,
  distance: Int,
  second: Int,
) -> Step {
  cleared_on = ledger.clearances.get((id, exposure.cause))?.day
  Step {
    exposure,
    cleared_on,
    is_destroyed: destroyed.has(exposure.hive),
    previous,
    distance,
    second,
  }
}

// Whether frames that leave the hive on this day carry the suspicion on.
fn Step.is_suspect_on(self, day: Date) -> Bool { @exposure.day <= day <= (@cleared_on else day) }

pub fn Step.holds(self) -> Bool { @cleared_on is none and not @is_destroyed }

// ## Holds

// Builds the hold for one step of a suspicion's trail, by walking back to the suspect.
pub fn Tracer.hold_at(self, id: Text, steps: [Step], place: Int) -> Hold {
  proved require is_linked(@ledger, id, steps) and 0 <= place < steps.size and steps[place].holds()
  claim is_sound(@ledger, result)
  claim result.suspicion_id == id and result.exposure == steps[place].exposure
  claim result.chain.size == steps[place].distance + 1

  exposure = steps[place].exposure
  var backward: Chain = [exposure], at = place
  while at > 0 {
    invariant backward.size + steps[at].distance == steps[place].distance + 1
    invariant backward[0] == exposure and backward[backward.size - 1] == steps[at].exposure
    invariant every i in 1..backward.size { leads_to(@ledger, id, backward[i], backward[i - 1]) }

    at = steps[at].previous
    backward.push(steps[at].exposure)
  }

  Hold { suspicion_id: id, exposure, chain: backward.reversed() }
}

// Outlines the chain to one step of a suspicion's trail. This takes no longer for a long chain.
pub fn Tracer.outline_at(self, id: Text, steps: [Step], place: Int) -> Outline {
  proved require is_linked(@ledger, id, steps) and 0 <= place < steps.size and steps[place].holds()
  claim is_outline_for(@ledger, result, steps[place].exposure.hive)
  claim result.length() == steps[place].distance

  last = steps[place]
  if last.distance <= longest_whole_chain {
    move_ids = @hold_at(id, steps, place).chain[1..].map(it => it.cause)
    return Outline { suspicion_id: id, move_ids, left_out: 0 }
  }

  proof has_path_to(steps, place)
  ends = [steps[last.second].previous, last.second, last.previous, place]
  move_ids = ends.map(at => steps[at].exposure.cause)
  left_out = last.distance - ends.size
  prove every path: List<Int> {
    if is_path_to(steps, place, path) {
      whole = path.map(at => steps[at].exposure)
      is_chain_holding(@ledger, id, whole, last.exposure.hive)
        and is_outline(move_ids, left_out, whole)
    }
  }

  Outline { suspicion_id: id, move_ids, left_out }
}

// Returns a hold for each exposure that's wanted, unless the beekeeper has cleared it or destroyed
// its hive. `is_wanted` is also given the suspicion's id.
pub fn holds_where(ledger: Ledger, is_wanted: fn(Text, Exposure) -> Bool) -> List<Hold> {
  // A hive is held only through a chain of moves, and the hold shows that chain.
  claim every hold in result {
    is_sound(ledger, hold) and is_wanted(hold.suspicion_id, hold.exposure)
  }

  // No hive that suspect frames reached is missed.
  claim every id: Text {
    every end: Exposure {
      if is_reached(ledger, id, end) and is_unanswered(ledger, id, end) and is_wanted(id, end) {
        has_hold(result, id, end)
      }
    }
  }

  var tracer = Tracer(ledger), found = List<Hold>()
  ids = ledger.suspicions.all().keys()
  for done, id in ids {
    invariant every i in 0..done {
      every end: Exposure {
        if is_reached(ledger, ids[i], end)
            and is_unanswered(ledger, ids[i], end)
            and is_wanted(ids[i], end) {
          has_hold(found, ids[i], end)
        }
      }
    }

    steps = tracer.trail(id)
    var more = List<Hold>()
    for place, step in steps {
      invariant every hold in more {
        is_sound(ledger, hold) and is_wanted(hold.suspicion_id, hold.exposure)
      }

      invariant every i in 0..place {
        if steps[i].holds() and is_wanted(id, steps[i].exposure) {
          has_hold(more, id, steps[i].exposure)
        }
      }

      if step.holds() and is_wanted(id, step.exposure) {
        more.push(tracer.hold_at(id, steps, place))
      }
    }

    found.append(more)
  }

  found
}

// Finds the same holds as `holds_where`, but builds no chain.
pub fn ends_where(ledger: Ledger, is_wanted: fn(Text, Exposure) -> Bool) -> List<HoldEnd> {
  claim every end: HoldEnd {
    result.has(end) == (is_holding(ledger, end) and is_wanted(end.suspicion_id, end.exposure))
  }

  var tracer = Tracer(ledger), found = List<HoldEnd>()
  ids = ledger.suspicions.all().keys()
  for done, id in ids {
    invariant identical(tracer.ledger, ledger)
    invariant every end in found {
      is_holding(ledger, end) and is_wanted(end.suspicion_id, end.exposure)
    }

    invariant every end: HoldEnd {
      if ids[..done].has(end.suspicion_id)
          and is_holding(ledger, end)
          and is_wanted(end.suspicion_id, end.exposure) {
        found.has(end)
      }
    }

    found.append(ends_in(ledger, id, tracer.trail(id), is_wanted))
  }

  found
}

fn ends_in(
  ledger: Ledger,
  id: Text,
  steps: [Step],
  is_wanted: fn(Text, Exposure) -> Bool,
) -> List<HoldEnd> {
  proved require is_trail(ledger, id, steps)
  claim every end: HoldEnd {
    result.has(end)
      == (end.suspicion_id == id and is_holding(ledger, end) and is_wanted(id, end.exposure))
  }

  var ends = List<HoldEnd>()
  for done, step in steps {
    invariant every end in ends {
      end.suspicion_id == id and is_holding(ledger, end) and is_wanted(id, end.exposure)
    }

    invariant every i in 0..done {
      if steps[i].holds() and is_wanted(id, steps[i].exposure) {
        ends.has(HoldEnd { suspicion_id: id, exposure: steps[i].exposure })
      }
    }

    if step.holds() and is_wanted(id, step.exposure) {
      ends.push(HoldEnd { suspicion_id: id, exposure: step.exposure })
    }
  }

  ends
}

// Returns the hives that a trail holds.
pub fn held_in(steps: [Step]) -> Set<Text> {
  claim every hive: Text {
    result.has(hive) == any step in steps { step.holds() and step.exposure.hive == hive }
  }

  var held = Set<Text>()
  for step in steps {
    if step.holds() { held.add(step.exposure.hive) }
  }

  held
}

// Returns the destroyed hives that a trail goes through.
pub fn destroyed_in(steps: [Step]) -> Set<Text> {
  Set.of(steps.filter(step => step.is_destroyed).map(step => step.exposure.hive))
}

pub fn held_hives(ledger: Ledger) -> Set<Text> {
  claim every hive: Text { result.has(hive) == is_held(ledger, hive) }

  var tracer = Tracer(ledger), held = Set<Text>()
  ids = ledger.suspicions.all().keys()
  for done, id in ids {
    invariant identical(tracer.ledger, ledger)
    invariant every hive: Text {
      held.has(hive) == any i in 0..done { is_held_by(ledger, ids[i], hive) }
    }

    held.extend(held_in(tracer.trail(id)).into_list())
  }

  held
}

// Returns the hives that are held in one ledger, and not in the other.
pub fn released(was: Ledger, now: Ledger) -> List<Text> {
  claim every hive: Text { result.has(hive) == is_released(was, now, hive) }

  still_held = held_hives(now)
  held_hives(was).into_list().filter(hive => not still_held.has(hive))
}

// Returns the ids of the moves that have carried suspect frames, even to a hive that's now cleared.
pub fn traced_moves(ledger: Ledger) -> Set<Text> {
  claim every id: Text { result.has(id) == is_traced(ledger, id) }

  var tracer = Tracer(ledger), traced = Set<Text>()
  ids = ledger.suspicions.all().keys()
  for done, suspicion_id in ids {
    invariant identical(tracer.ledger, ledger)
    invariant every id: Text {
      traced.has(id) == any i in 0..done { is_in_trace(ledger, ids[i], id) }
    }

    add_trace(edit traced, ledger, suspicion_id, tracer.trail(suspicion_id))
  }

  traced
}

fn add_trace(edit traced: Set<Text>, ledger: Ledger, suspicion_id: Text, steps: [Step]) {
  proved require is_trail(ledger, suspicion_id, steps)
  claim every id: Text {
    traced.has(id) == ((old traced).has(id) or is_in_trace(ledger, suspicion_id, id))
  }

  start = origin(ledger, suspicion_id) else return
  for done, step in steps {
    invariant every id: Text {
      if traced.has(id) {
        (old traced).has(id) or is_in_trace(ledger, suspicion_id, id)
      }
    }

    invariant every i in 0..done {
      steps[i].exposure == start or traced.has(steps[i].exposure.cause)
    }

    if step.exposure != start { traced.add(step.exposure.cause) }
  }
}
