// How each kind of row may change, for `State.rules`. `was` is none for a row that's being added,
// and `now` is none for one that's being removed.
import time { Date }
import server/backend { Tx }
import ../share/names
import ./destructions
import ./entries
import ./records {
  Clearance, Destruction, Hive, Inspection, Move, Signature, Strike, Suspicion, Truck,
}
import ./release_proof { clears_only_holds, has_distinct_ids, is_answer, releases_only_answered }
import ./roles
import ./state { Ledger, State }
import ./trace { HoldEnd }

// Whether a signature has the caller's name, and the time of this change.
fn is_genuine(signed: Signature, tx: Tx) -> Bool { signed.by == tx.user_id and signed.at == tx.now }

fn is_fair_entry(signed: Signature, day: Date, tx: Tx) -> Bool {
  is_genuine(signed, tx) and entries.has_begun(day, tx.now)
}

// Whether an entry that counted is being struck out, in the caller's name.
fn is_being_struck(was: Strike?, now: Strike?, tx: Tx) -> Bool {
  was is none and now is some(strike) and is_genuine(strike.signed, tx)
}

pub fn is_fair_hive(was: Hive?, now: Hive?, tx: Tx) -> Bool {
  hive = now else return false
  previous = was else return true
  roles.is_beekeeper(tx.role) or hive == Hive { ..previous, yard: hive.yard }
}

// Whether each tag, yard and destination that a change gives is tidy, and no such tag reads like
// another hive's. An untidy yard that's already in use may be joined.
pub fn makes_no_twin(before: State, after: State) -> Bool {
  (was, now) = (before.hives, after.hives)
  tags_differ = now.all_new_values(
    was,
    it => it.tag,
    tag => {
      tag == names.tidy(tag) and now.count_by(it => it.look, names.key(tag)) == 1
    },
  )

  yards_differ = now.all_new_values(
    was,
    it => it.yard,
    yard => {
      yard == names.tidy(yard)
        or was.all_with_key(it => it.yard, names.key(yard)).values().any(it => it.yard == yard)
    },
  )

  tags_differ
    and yards_differ
    and after.trucks.all_new_values(
      before.trucks,
      it => it.plan.destination,
      it => it == names.tidy(it),
    )
}

// Whether this change sends off the truck that a hive is on.
pub fn is_leaving(before: State, after: State, hive_id: Str) -> Bool {
  before.trucks.find(it => it.aboard, hive_id) is some((id, _))
    and after.trucks.get(id) is some(truck)
    and truck.departure is not none
}

pub fn is_fair_move(was: Move?, now: Move?, tx: Tx) -> Bool {
  move = now else return false
  previous = was else return move.strike is none and is_fair_entry(move.signed, move.day, tx)
  is_being_struck(previous.strike, move.strike, tx)
    and move == Move { ..previous, strike: move.strike, replaced_by: move.replaced_by }
    and (previous.signed.by == tx.user_id or roles.is_beekeeper(tx.role))
}

// Whether each move that's being replaced stops counting, for a new one with its hives and its
// note. A move is struck out only once, so it never has two replacements.
pub fn replaces_moves_fairly(was: Ledger, now: Ledger) -> Bool {
  now.moves.all_changes(was.moves, (_, _, changed) => {
    move = changed else return true
    next_id = move.replaced_by else return true
    next = now.moves.get(next_id) else return false
    move.strike is not none
      and not was.moves.has(next_id)
      and next.from == move.from
      and next.to == move.to
      and next.note == move.note
  })
}

pub fn is_fair_inspection(was: Inspection?, now: Inspection?, tx: Tx) -> Bool {
  inspection = now else return false
  previous = was
    else return inspection.strike is none and is_fair_entry(inspection.signed, inspection.day, tx)

  is_being_struck(previous.strike, inspection.strike, tx)
    and inspection == Inspection { ..previous, strike: inspection.strike }
}

pub fn is_fair_suspicion(was: Suspicion?, now: Suspicion?, tx: Tx) -> Bool {
  suspicion = now else return false
  previous = was
    else return suspicion.strike is none and is_fair_entry(suspicion.signed, suspicion.since, tx)

  is_being_struck(previous.strike, suspicion.strike, tx)
    and suspicion == Suspicion { ..previous, strike: suspicion.strike }
}

pub fn is_fair_clearance(was: Clearance?, now: Clearance?, tx: Tx) -> Bool {
  was is none and now is some(clearance) and is_fair_entry(clearance.signed, clearance.day, tx)
}

pub fn is_fair_destruction(was: Destruction?, now: Destruction?, tx: Tx) -> Bool {
  destruction = now else return false
  previous = was else return destruction.strike is none
    and is_fair_entry(destruction.signed, destruction.day, tx)

  is_being_struck(previous.strike, destruction.strike, tx)
    and destruction == Destruction { ..previous, strike: destruction.strike }
}

// Whether no move into a hive is dated after its destruction, whichever of the two is new.
pub fn fills_no_destroyed_hive(was: Ledger, now: Ledger) -> Bool {
  moves_are_in_time = now.moves.all_changes(was.moves, (_, _, changed) => {
    move = changed else return true
    destroyed = destructions.destroyed_on(now, move.to) else return true
    move.strike is not none or move.day <= destroyed
  })

  moves_are_in_time and now.destructions.all_changes(was.destructions, (_, _, changed) => {
    destruction = changed else return true
    destruction.strike is not none
      or destructions.later_move_in(now, destruction.hive, destruction.day) is none
  })
}

// Returns the holds that there were, and that now have a clearance which names their hive. It's
// none if no clearance has changed.
pub fn answered_holds(was: Ledger, now: Ledger) -> List<HoldEnd>? {
  claim if result is some(ends) { are_answers(was, now, ends) }

  if now.clearances.all_changes(was.clearances, (_, _, _) => false) { return none }
  trace.ends_where(
    was,
    (id, exposure) => now.clearances.get((id, exposure.cause))?.hive == exposure.hive,
  )
}

spec fn are_answers(was: Ledger, now: Ledger, ends: [HoldEnd]) -> Bool {
  every end: HoldEnd { ends.has(end) == is_answer(was, now, end) }
}

// Whether each new clearance has the key of a hold that there was on the hive that it names.
pub fn clearances_answer_holds(was: Ledger, now: Ledger, answered: List<HoldEnd>?) -> Bool {
  proved require if answered is some(ends) { are_answers(was, now, ends) }
  claim if clears_only_holds(was, now) { result }

  ends = answered else return true
  keys = Set.of(ends.map(end => end.key()))
  now.clearances.all_changes(was.clearances, (key, _, _) => keys.has(key))
}

// Whether a change that strikes out or corrects a move lets any hive go. Adding one never does
// (release_proof.stet).
pub fn strike_or_correction_releases(was: Ledger, now: Ledger) -> Bool {
  if now.moves.all_old_rows(was.moves, _ => false) { return false }
  not trace.released(was, now).is_empty()
}

// Whether a change that clears some hives lets any other go.
pub fn clearing_releases_another(was: Ledger, now: Ledger, answered: List<HoldEnd>?) -> Bool {
  proved require if answered is some(ends) { are_answers(was, now, ends) }
  claim result == (answered is not none and not releases_only_answered(was, now))

  ends = answered else return false
  cleared = Set.of(ends.map(end => end.exposure.hive))
  prove every hive: Text {
    cleared.has(hive) == any end in ends { end.exposure.hive == hive }
  }

  prove every end in ends { is_answer(was, now, end) }
  trace.released(was, now).any(hive => not cleared.has(hive))
}

pub fn ids_differ(ledger: Ledger) -> Bool {
  claim result == has_distinct_ids(ledger)

  ledger.suspicions.all().keys().all(id => not ledger.moves.has(id))
}

// Whether the caller has signed for each hive that's being loaded, and for a departure.
pub fn is_truck_signed(was: Truck?, now: Truck?, tx: Tx) -> Bool {
  truck = now else return true
  if truck.departure is some(signed) and not is_genuine(signed, tx) { return false }
  truck.cargo.all(
    it => is_genuine(it.signed, tx) or (was is some(previous) and previous.cargo.has(it))
  )
}

pub fn loads_no_held_hive(was: Truck?, now: Truck?, ledger: Ledger) -> Bool {
  truck = now else return true
  held = trace.held_hives(ledger)
  truck.cargo.all(
    it => not held.has(it.hive) or (was is some(previous) and previous.carries(it.hive))
  )
}

// Whether no destroyed hive is being loaded, and no loaded hive is being destroyed.
pub fn keeps_destroyed_hives_off(before: State, after: State) -> Bool {
  loads_none = after.trucks.all_changes(before.trucks, (_, was, now) => {
    truck = now else return true
    truck.cargo.all(it => {
      destructions.destroyed_on(after.ledger, it.hive) is none
        or (was is some(previous) and previous.carries(it.hive))
    })
  })

  loads_none and after.ledger.destructions.all_changes(before.ledger.destructions, (_, _, now) => {
    destruction = now else return true
    destruction.strike is not none or after.trucks.find(it => it.aboard, destruction.hive) is none
  })
}

pub fn leaves_with_no_held_hive(now: Truck?, ledger: Ledger) -> Bool {
  truck = now else return true
  if truck.departure is none { return true }
  held = trace.held_hives(ledger)
  truck.cargo.all(it => not held.has(it.hive))
}
