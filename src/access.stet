// Who may see and do what. Only the people whom the beekeeper invites have accounts, and they all
// share one record. An export that's hers alone takes `Staff`, and the finer rules are here.
import calls
import server/backend { Tx, User }
import server/private_rows
import ./records { Hive, Move, Suspicion, Truck }
import ./roles
import ./state { State }
import ./trace

pub fn hive(db: State, id: Str) -> Hive {
  db.hives.get(id) else fail calls.not_found("There's no such hive.")
}

pub fn move(db: State, id: Str) -> Move {
  db.ledger.moves.get(id) else fail calls.not_found("There's no such move.")
}

pub fn suspicion(db: State, id: Str) -> Suspicion {
  db.ledger.suspicions.get(id) else fail calls.not_found("There's no such suspicion.")
}

pub fn truck(db: State, id: Str) -> Truck {
  db.trucks.get(id) else fail calls.not_found("There's no such truck. It may have been canceled.")
}

// Returns a truck that may still be changed.
pub fn waiting_truck(db: State, id: Str) -> Truck {
  saved = truck(db, id)
  if saved.departure is not none { fail calls.invalid("{saved.plan.name} has already left.") }
  saved
}

pub fn inspection_note(db: State, user: User, inspection_id: Str) -> Text? {
  claim if result is not none { roles.is_beekeeper(user.role) }

  // A note isn't even opened for the crew, so no refusal can quote it.
  claim if not roles.is_beekeeper(user.role) { private_rows.read_as never called }

  if not roles.is_beekeeper(user.role) { return none }
  stored = try db.notes.get(inspection_id)
  stored.read(private_rows.read_as(stored.owner))?.text
}

// Returns why this person may not strike out a move, or none if they may. Lists ask this too, so
// the page offers only what the server would allow.
pub fn strike_refusal(user_id: Str, rank: Int, move: Move, is_traced: Bool) -> Text? {
  // Otherwise the crew could clear a hive by breaking its chain.
  claim if is_traced and not roles.is_beekeeper(rank) { result is not none }

  if move.replaced_by is not none {
    return "Someone has corrected that move. Find its new version in the list."
  }

  if move.strike is not none { return "That move has already been struck out." }
  if roles.is_beekeeper(rank) { return none }
  if move.signed.by != user_id {
    return "Only the beekeeper can strike out someone else's move."
  }

  if is_traced {
    return "That move carried suspect frames, so only the beekeeper can strike it out."
  }

  none
}

pub fn move_to_strike(db: State, tx: Tx, id: Str) -> Move {
  saved = move(db, id)
  is_traced = trace.traced_moves(db.ledger).has(id)
  if strike_refusal(tx.user_id, tx.role, saved, is_traced) is some(reason) {
    fail calls.forbidden(reason)
  }

  saved
}

// Returns why this person may not correct a move, or none if they may. Lists ask this too.
pub fn correction_refusal(user_id: Str, rank: Int, move: Move) -> Text? {
  if move.strike is not none {
    return "Someone has changed this move, so your correction wasn't saved. Look at the list again."
  }

  if move.signed.by != user_id and not roles.is_beekeeper(rank) {
    return "Only the beekeeper can correct someone else's move."
  }

  none
}

pub fn move_to_correct(db: State, tx: Tx, id: Str) -> Move {
  saved = move(db, id)
  if correction_refusal(tx.user_id, tx.role, saved) is some(reason) { fail calls.forbidden(reason) }
  saved
}

// Otherwise the crew could clear a hive by dating a move out of its chain.
pub fn check_may_release(tx: Tx, released: [Text]) {
  if not released.is_empty() and not roles.is_beekeeper(tx.role) {
    fail calls.forbidden(
      "That day would take a hive off the hold list, so only the beekeeper can make this correction."
    )
  }
}
