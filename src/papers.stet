// Tells a screen that can be printed whether it has missed anything. The answer is small enough to
// get through a signal that its results can't.
import server/backend { User }
import ../share/fingerprints { Fingerprint }
import ./hives { ListedHive }
import ./holds
import ./state { State }
import ./traces
import ./trucks

pub type Paper = hold_list | trace(id: Text) | truck(id: Text)

// Each screen takes its own fingerprint of the same results, in the same order.
export query fingerprint(user: User, db: State, paper: Paper) -> Fingerprint {
  match paper {
    :hold_list =>
      fingerprints.of((holds.list(user, db), hives.list(user, db), trucks.list(user, db)))
    :trace(id) => fingerprints.of(traces.one(user, db, id))
    :truck(id) => {
      truck = trucks.one(user, db, id)
      tiles: List<ListedHive> = if truck.departure is none { hives.list(user, db) } else { [] }
      fingerprints.of((truck, tiles))
    }
  }
}
