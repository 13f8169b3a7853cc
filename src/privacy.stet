// Proves that a hive's history, which is the one reply that has inspection notes, tells the crew
// nothing about them. Nothing calls this code.
import server/backend { User }
import server/private_rows { Private }
import ./history
import ./records { InspectionNote }
import ./roles
import ./state { State }

type Outcome<T, E> = replied(T) | refused(E)

fn outcome_of<T, E>(query: fn() -> T fails E) -> Outcome<T, E> {
  reply = query() catch refusal { return :refused(refusal) }
  :replied(reply)
}

pub fn note_changes_no_history(
  edit db: State,
  user: User,
  hive_id: Text,
  inspection_id: Text,
  other_note: Private<InspectionNote>,
) -> ProofOnly<Bool> fails nothing {
  claim result

  if roles.is_beekeeper(user.role) { return proof_only(true) }
  before = outcome_of(() => history.of_hive(user, db, hive_id))
  db.notes.put(inspection_id, other_note)
  after = outcome_of(() => history.of_hive(user, db, hive_id))
  proof_only(identical(before, after))
}
