// How each kind of row may change, for `State.rules`. `was` is none for a row that's being added,
// and `now` is none for one that's being removed.
import server/backend { Tx }
import ./entries
import ./records { Clearance, Move, Strike, Suspicion }
import ./roles
import ./state { Ledger }
import ./trace

// Whether an entry that counted is being struck out, in the caller's name.
fn is_being_struck(was: Strike?, now: Strike?, tx: Tx) -> Bool {
  was is none and now is some(strike) and strike.signed.by == tx.user_id
}

pub fn is_fair_move(was: Move?, now: Move?, tx: Tx) -> Bool {
  move = now else return false
  previous = was else return move.signed.by == tx.user_id and entries.has_begun(move.day, tx.now)
  is_being_struck(previous.strike, move.strike, tx)
    and move == Move { ..previous, strike: move.strike }
    and (previous.signed.by == tx.user_id or roles.is_beekeeper(tx.role))
}

pub fn is_fair_suspicion(was: Suspicion?, now: Suspicion?, tx: Tx) -> Bool {
  suspicion = now else return false
  previous =
    was else return suspicion.signed.by == tx.user_id and entries.has_begun(suspicion.since, tx.now)
  is_being_struck(previous.strike, suspicion.strike, tx)
    and suspicion == Suspicion { ..previous, strike: suspicion.strike }
}

pub fn is_fair_clearance(was: Clearance?, now: Clearance?, tx: Tx) -> Bool {
  was is none and now is some(clearance) and clearance.signed.by == tx.user_id
}

// Whether a change to the saved moves has let any hive go. Adding one never does (hold_rule.stet).
pub fn strikes_release_a_hive(was: Ledger, now: Ledger) -> Bool {
  if now.moves.all_old_rows(was.moves, _ => false) { return false }
  still_held = trace.held_hives(now)
  trace.held_hives(was).any(hive => not still_held.has(hive))
}
