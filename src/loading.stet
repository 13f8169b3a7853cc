// Putting hives on a truck, and sending it off. Each mutation traces the frames afresh, so it
// doesn't matter what the caller's screen showed.
import calls { Seen }
import server/backend { Tx, User }
import ./access
import ./entries
import ./hives
import ./records { Cargo, Truck }
import ./state { State }
import ./trace

// Loads all of these hives from a yard, or none of them.
export mutation load(
  _: User,
  edit db: State,
  edit tx: Tx,
  id: Text,
  yard: Text,
  hive_ids: List<Text>,
) {
  var truck = access.waiting_truck(db, id)
  held = trace.held_hives(db.ledger)
  spec was_aboard = truck.cargo
  for hive_id in hive_ids {
    invariant every cargo in truck.cargo {
      was_aboard.has(cargo) or (cargo.signed.by == tx.user_id and cargo.signed.at == tx.now)
    }

    if held.has(hive_id) {
      fail calls.invalid("{access.hive(db, hive_id).tag} is held. Keep it off the truck.")
    }

    // Two people may tap the same hive as they lift it.
    if truck.carries(hive_id) { continue }
    check_at_hand(db, hive_id, yard)
    if truck.cargo.size >= truck.plan.room {
      fail calls.invalid(
        "{truck.plan.name} only has room for {truck.plan.room.with_noun("hive", "hives")}."
      )
    }

    truck.cargo.push(Cargo { hive: hive_id, yard, signed: entries.signature(tx) })
  }

  db.trucks.put(id, truck)
}

// Refuses a hive that isn't standing in this yard.
fn check_at_hand(db: State, hive_id: Str, yard: Str) {
  hive = access.hive(db, hive_id)
  if hive.is_retired { fail calls.invalid("{hive.tag} has been retired.") }
  if hive.yard != yard { fail calls.invalid("{hive.tag} is now at {hive.yard}.") }
  if db.trucks.find(it => it.aboard, hive_id) is some((_, other)) {
    fail calls.invalid("{hive.tag} is already on {other.plan.name}.")
  }
}

export mutation unload(_: User, edit db: State, id: Text, hive_id: Text) {
  truck = access.waiting_truck(db, id)
  db.trucks.put(id, Truck { ..truck, cargo: truck.cargo.filter(it => it.hive != hive_id) })
}

// What a decision to send a truck off rests on. `hive_ids` is sorted.
pub data Manifest { truck_id: Text, destination: Text, hive_ids: List<Text> }

// Sends a truck off, and puts its hives in the yard that it's bound for.
export mutation depart(_: User, edit db: State, edit tx: Tx, seen: Seen<Manifest>) {
  id = seen.value.truck_id
  truck = access.waiting_truck(db, id)
  check_may_leave(db, truck)
  hive_ids = truck.cargo.map(it => it.hive).sorted()
  seen.check_unchanged(Manifest { truck_id: id, destination: truck.plan.destination, hive_ids })

  yard = hives.yard_named(db, truck.plan.destination)
  db.trucks.put(id, Truck { ..truck, departure: entries.signature(tx) })
  for hive_id in hive_ids {
    _ = db.hives.update(hive_id, hive => { hive.yard = yard })
  }
}

fn check_may_leave(db: State, truck: Truck) {
  if truck.cargo.is_empty() { fail calls.invalid("There are no hives on it yet.") }
  held = trace.held_hives(db.ledger)
  if truck.cargo.first_where(it => held.has(it.hive)) is some(cargo) {
    fail calls.invalid(
      "{access.hive(db, cargo.hive).tag} is held. Take it off before the truck leaves."
    )
  }
}
