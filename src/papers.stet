// Tells a screen that can be printed whether it has missed anything. The answer is small enough to
// get through a signal that its results can't.
import server/backend { User }
import ../share/fingerprints { Fingerprint }
import ./hives { ListedHive }
import ./holds { HeldHive }
import ./state { State }
import ./traces { Trace }
import ./trucks { ListedTruck, ShownTruck }

pub type Paper = hold_list | trace(id: Text) | truck(id: Text)

// The results that go on each paper. The page and the server both take their fingerprints as these
// types, so neither can leave a result out or put them in another order.
pub type HoldListResults = (List<HeldHive>, List<ListedHive>, List<ListedTruck>)
pub type TraceResults = Trace
pub type TruckResults = (ShownTruck, List<ListedHive>)  // A truck that has left has no tiles.

export query fingerprint(user: User, db: State, paper: Paper) -> Fingerprint {
  match paper {
    :hold_list => {
      results = (holds.list(user, db), hives.list(user, db), trucks.list(user, db))
      fingerprints.of<HoldListResults>(results)
    }
    :trace(id) => fingerprints.of<TraceResults>(traces.one(user, db, id))
    :truck(id) => {
      truck = trucks.one(user, db, id)
      tiles: List<ListedHive> = if truck.departure is none { hives.list(user, db) } else { [] }
      fingerprints.of<TruckResults>((truck, tiles))
    }
  }
}
