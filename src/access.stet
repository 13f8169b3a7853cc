// Who may see and do what. Only the people whom the beekeeper invites have accounts, and they all
// share one record. An export that's hers alone takes `Staff`, and the finer rules are here.
import calls
import ./records { Hive }
import ./state { State }

pub fn hive(db: State, id: Str) -> Hive {
  db.hives.get(id) else fail calls.not_found("There's no such hive.")
}
