// Follows a suspect hive's frames through every later move, to find the hives that are held.
//
// Holds aren't saved. They're worked out from the ledger each time, so a move that's recorded late
// or struck out can't leave one out of date.
import time { Date }
import ./state { Ledger }

// Suspect frames were in `hive` from `day` on. `cause` is the id of the move that brought them, or
// of the suspicion if that's where they began.
pub data Exposure { cause: Text, hive: Text, day: Date }

// Begins at the suspect hive, and has one more exposure for each move.
pub type Chain = List<Exposure>

// One reason to keep a hive off the truck. `chain` ends with `exposure`.
pub data Hold { suspicion_id: Text, exposure: Exposure, chain: Chain }

// Returns where a suspicion's chains begin, or none if it has been withdrawn.
fn origin(ledger: Ledger, suspicion_id: Text) -> Exposure? {
  suspicion = try ledger.suspicions.get(suspicion_id)
  if suspicion.strike is not none { return none }
  Exposure { cause: suspicion_id, hive: suspicion.hive, day: suspicion.since }
}

// Returns the exposures that follow from this one by a single move.
fn onward(ledger: Ledger, suspicion_id: Text, exposure: Exposure) -> List<Exposure> {
  cleared_on = ledger.clearances.get((suspicion_id, exposure.cause))?.day
  var found = List<Exposure>()
  for id in ledger.moves.all_with_key(it => it.from, exposure.hive).keys() {
    move = ledger.moves.get(id) else panic("the index has just listed it")
    if move.strike is not none or move.day < exposure.day { continue }
    if cleared_on is some(day) and day < move.day { continue }
    found.push(Exposure { cause: id, hive: move.to, day: move.day })
  }

  found
}

// Returns every exposure that a suspicion leads to, each with a chain. The search is breadth first,
// so that's one of the shortest.
pub fn trail(ledger: Ledger, suspicion_id: Text) -> Map<Exposure, Chain> {
  var chains = Map<Exposure, Chain>()
  start = origin(ledger, suspicion_id) else return chains
  chains[start] = [start]

  var waiting = Deque<Exposure>()
  waiting.push_back(start)
  while waiting.pop_front() is some(exposure) {
    chain = copy (chains.get(exposure) else panic("it got its chain before it began to wait"))
    for next in onward(ledger, suspicion_id, exposure) {
      if chains.has(next) { continue }
      chains[next] = chain + [next]
      waiting.push_back(next)
    }
  }

  chains
}

// Returns a hold for each exposure that the beekeeper hasn't cleared.
pub fn holds(ledger: Ledger) -> List<Hold> {
  var found = List<Hold>()
  for suspicion_id in ledger.suspicions.all().keys() {
    for exposure, chain in trail(ledger, suspicion_id) {
      if ledger.clearances.has((suspicion_id, exposure.cause)) { continue }
      found.push(Hold { suspicion_id, exposure, chain })
    }
  }

  found
}

pub fn held_hives(ledger: Ledger) -> Set<Text> {
  var held = Set<Text>()
  for hold in holds(ledger) { held.add(hold.exposure.hive) }
  held
}
