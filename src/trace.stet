// Follows a suspect hive's frames through every later move, to find the hives that are held.
//
// Holds aren't saved. They're worked out from the ledger each time, so a move that's recorded late
// or struck out can't leave one out of date.
import time { Date }
import ./hold_rule { is_chain, is_cleared, is_held, is_in_trace, is_reached, is_traced, leads_to }
import ./state { Ledger }
import ./trace_proof { has_end, has_hold, has_holds_of, is_followed, is_sound }

// Suspect frames were in `hive` from `day` on. `cause` is the id of the move that brought them, or
// of the suspicion if that's where they began.
pub data Exposure { cause: Text, hive: Text, day: Date }

// Begins at the suspect hive, and has one more exposure for each move.
pub type Chain = List<Exposure>

// One reason to keep a hive off the truck. `chain` ends with `exposure`.
pub data Hold { suspicion_id: Text, exposure: Exposure, chain: Chain }

// Returns where a suspicion's chains begin, or none if it has been withdrawn.
fn origin(ledger: Ledger, suspicion_id: Text) -> Exposure? {
  suspicion = try ledger.suspicions.get(suspicion_id)
  if suspicion.strike is not none { return none }
  Exposure { cause: suspicion_id, hive: suspicion.hive, day: suspicion.since }
}

// Returns the exposures that follow from this one by a single move.
fn onward(ledger: Ledger, suspicion_id: Text, exposure: Exposure) -> List<Exposure> {
  claim every next: Exposure {
    result.has(next) == leads_to(ledger, suspicion_id, exposure, next)
  }

  cleared_on = ledger.clearances.get((suspicion_id, exposure.cause))?.day
  ids = ledger.moves.all_with_key(it => it.from, exposure.hive).keys()
  var found = List<Exposure>()
  for done, id in ids {
    invariant every next in found { leads_to(ledger, suspicion_id, exposure, next) }
    invariant every next: Exposure {
      if ids[..done].has(next.cause) and leads_to(ledger, suspicion_id, exposure, next) {
        found.has(next)
      }
    }

    move = ledger.moves.get(id) else panic("the index has just listed it")
    if move.strike is not none or move.day < exposure.day { continue }
    if cleared_on is some(day) and day < move.day { continue }
    found.push(Exposure { cause: id, hive: move.to, day: move.day })
  }

  found
}

// Returns every exposure that a suspicion leads to, each with a chain. The search is breadth first,
// so that's one of the shortest.
pub fn trail(ledger: Ledger, suspicion_id: Text) -> Map<Exposure, Chain> {
  claim every end, chain in result { is_chain(ledger, suspicion_id, chain, end) }
  claim every end: Exposure {
    if is_reached(ledger, suspicion_id, end) { result.has(end) }
  }

  var chains = Map<Exposure, Chain>()
  start = origin(ledger, suspicion_id) else return chains
  chains[start] = [start]

  var queue: List<Exposure> = [start], done = 0
  while done < queue.size {
    invariant every found, _ in chains { queue.has(found) }
    invariant every i in 0..done { is_followed(ledger, suspicion_id, chains, queue[i]) }

    exposure = copy queue[done]
    chain = copy (chains.get(exposure) else panic("it got its chain before it joined the queue"))
    following = onward(ledger, suspicion_id, exposure)
    for at, next in following {
      invariant done < queue.size and queue[done] == exposure
      invariant every found, _ in chains { queue.has(found) }
      invariant every i in 0..done { is_followed(ledger, suspicion_id, chains, queue[i]) }
      invariant every i in 0..at { chains.has(following[i]) }

      if chains.has(next) { continue }
      chains[next] = chain + [next]
      queue.push(next)
    }

    done += 1
  }

  prove every end: Exposure {
    every chain: Chain {
      if is_chain(ledger, suspicion_id, chain, end) { chains.has(end) }
    }
  } by {
    has_end(ledger, suspicion_id, chains, chain, end)
  }

  chains
}

// Returns a hold for each exposure that the beekeeper hasn't cleared.
pub fn holds(ledger: Ledger) -> List<Hold> {
  // A hive is held only through a chain of moves, and the hold shows that chain.
  claim every hold in result { is_sound(ledger, hold) }

  // No hive that suspect frames reached is missed.
  claim every id: Text { has_holds_of(ledger, id, result) }

  var found = List<Hold>()
  ids = ledger.suspicions.all().keys()
  for done, suspicion_id in ids {
    invariant every i in 0..done { has_holds_of(ledger, ids[i], found) }

    found.append(holds_from(ledger, suspicion_id))
  }

  found
}

// Returns the holds that come from one suspicion.
pub fn holds_from(ledger: Ledger, suspicion_id: Text) -> List<Hold> {
  claim every hold in result { hold.suspicion_id == suspicion_id and is_sound(ledger, hold) }
  claim has_holds_of(ledger, suspicion_id, result)

  chains = trail(ledger, suspicion_id)
  var found = List<Hold>()
  for exposure, chain in chains {
    invariant every end, _ in chains {
      _rest.has(end) or is_cleared(ledger, suspicion_id, end) or has_hold(found, suspicion_id, end)
    }

    if ledger.clearances.has((suspicion_id, exposure.cause)) { continue }
    found.push(Hold { suspicion_id, exposure, chain })
  }

  found
}

pub fn held_hives(ledger: Ledger) -> Set<Text> {
  claim every hive: Text { result.has(hive) == is_held(ledger, hive) }

  var held = Set<Text>()
  for hold in holds(ledger) { held.add(hold.exposure.hive) }
  held
}

// Returns the ids of the moves that have carried suspect frames, even to a hive that's now cleared.
pub fn traced_moves(ledger: Ledger) -> Set<Text> {
  claim every id: Text { result.has(id) == is_traced(ledger, id) }

  var traced = Set<Text>()
  ids = ledger.suspicions.all().keys()
  for done, suspicion_id in ids {
    invariant every id: Text {
      traced.has(id) == any i in 0..done { is_in_trace(ledger, ids[i], id) }
    }

    add_trace(edit traced, ledger, suspicion_id)
  }

  traced
}

fn add_trace(edit traced: Set<Text>, ledger: Ledger, suspicion_id: Text) {
  claim every id: Text {
    traced.has(id) == ((old traced).has(id) or is_in_trace(ledger, suspicion_id, id))
  }

  start = origin(ledger, suspicion_id) else return
  exposures = trail(ledger, suspicion_id).keys()
  for done, exposure in exposures {
    invariant every id: Text {
      if traced.has(id) {
        (old traced).has(id) or is_in_trace(ledger, suspicion_id, id)
      }
    }

    invariant every id: Text {
      if (old traced).has(id) { traced.has(id) }
    }

    invariant every i in 0..done { exposures[i] == start or traced.has(exposures[i].cause) }

    if exposure != start { traced.add(exposure.cause) }
  }
}
