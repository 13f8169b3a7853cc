// Putting hives on a truck, and sending it off. Each mutation traces the frames afresh, so it
// doesn't matter what the caller's screen showed.
import calls { Seen }
import server/backend { Tx, User }
import ./access
import ./destructions
import ./entries
import ./hives { is_spelling_of }
import ./hold_rule { is_destroyed, is_held }
import ./records { Cargo, Truck }
import ./state { State }
import ./trace

// Whether a hive is on a truck that hasn't left.
pub spec fn is_aboard(db: State, truck_id: Str, hive_id: Str) -> Bool {
  db.trucks.row(truck_id) is some(truck)
    and truck.departure is none
    and any cargo in truck.cargo { cargo.hive == hive_id }
}

spec fn is_at_hand(db: State, hive_id: Str, yard: Str) -> Bool {
  db.hives.row(hive_id) is some(hive)
    and hive.yard == yard
    and not hive.is_retired
    and not is_destroyed(db.ledger, hive_id)
    and every truck_id: Text { not is_aboard(db, truck_id, hive_id) }
}

spec fn is_free_at(db: State, hive_id: Text, yard: Str) -> Bool {
  is_at_hand(db, hive_id, yard) and not is_held(db.ledger, hive_id)
}

spec fn has_room_for(db: State, truck_id: Str, count: Int) -> Bool {
  db.trucks.row(truck_id) is some(truck)
    and truck.departure is none
    and truck.cargo.size + count <= truck.plan.room
}

// Loads all of these hives from a yard, or none of them.
export mutation load(
  _: User,
  edit db: State,
  edit tx: Tx,
  id: Text,
  yard: Text,
  hive_ids: List<Text>,
) {
  // A server that loaded nothing would keep every rule, so this says when it has to.
  claim if has_room_for(old db, id, hive_ids.size)
      and every hive_id in hive_ids { is_free_at(old db, hive_id, yard) } {
    succeeds
  }

  // Just these hives go on, and each was free and standing in that yard.
  claim if succeeds {
    every hive_id: Text {
      is_aboard(db, id, hive_id) == (is_aboard(old db, id, hive_id) or hive_ids.has(hive_id))
    }
  }

  claim if succeeds {
    every hive_id in hive_ids {
      is_aboard(old db, id, hive_id) or is_free_at(old db, hive_id, yard)
    }
  }

  claim db.trucks.differs_only_at(old db.trucks, id)

  var truck = access.waiting_truck(db, id)
  held = trace.held_hives(db.ledger)
  spec was_aboard = truck.cargo
  for done, hive_id in hive_ids {
    invariant every cargo in truck.cargo {
      was_aboard.has(cargo)
        or (hive_ids.has(cargo.hive)
          and cargo.signed.by == tx.user_id
          and cargo.signed.at == tx.now)
    }

    invariant every cargo in truck.cargo {
      was_aboard.has(cargo) or is_free_at(db, cargo.hive, yard)
    }

    invariant every i in 0..done { truck.carries(hive_ids[i]) }

    if held.has(hive_id) {
      fail calls.invalid("{access.hive(db, hive_id).tag} is held. Keep it off the truck.")
    }

    // Two people may tap the same hive as they lift it.
    if truck.carries(hive_id) { continue }
    check_at_hand(db, hive_id, yard)
    if truck.cargo.size >= truck.plan.room {
      fail calls.invalid(
        "{truck.plan.name} only has room for {truck.plan.room.with_noun("hive", "hives")}."
      )
    }

    truck.cargo.push(Cargo { hive: hive_id, yard, signed: entries.signature(tx) })
  }

  db.trucks.put(id, truck)
}

// Refuses a hive that isn't standing in this yard.
fn check_at_hand(db: State, hive_id: Str, yard: Str) {
  claim succeeds == is_at_hand(db, hive_id, yard)

  hive = access.hive(db, hive_id)
  if destructions.destroyed_on(db.ledger, hive_id) is not none {
    fail calls.invalid("{hive.tag} has been destroyed.")
  }

  if hive.is_retired { fail calls.invalid("{hive.tag} has been retired.") }
  if hive.yard != yard { fail calls.invalid("{hive.tag} is now at {hive.yard}.") }
  if db.trucks.find(it => it.aboard, hive_id) is some((_, other)) {
    fail calls.invalid("{hive.tag} is already on {other.plan.name}.")
  }
}

export mutation unload(_: User, edit db: State, id: Text, hive_id: Text) {
  claim if is_aboard(old db, id, hive_id) { succeeds }
  claim db.trucks.differs_only_at(old db.trucks, id)
  claim if succeeds {
    every other: Text {
      is_aboard(db, id, other) == (is_aboard(old db, id, other) and other != hive_id)
    }
  }

  truck = access.waiting_truck(db, id)
  db.trucks.put(id, Truck { ..truck, cargo: truck.cargo.filter(it => it.hive != hive_id) })
}

// What a decision to send a truck off rests on. `hive_ids` is sorted.
pub data Manifest { truck_id: Text, destination: Text, hive_ids: List<Text> }

// Sends a truck off, and puts its hives in the yard that it's bound for.
export mutation depart(_: User, edit db: State, edit tx: Tx, seen: Seen<Manifest>) {
  // It goes where the screen said, with the hives that the screen showed, and no other hive moves.
  claim if succeeds {
    db.trucks.row(seen.value.truck_id) is some(sent)
      and sent.departure is not none
      and sent.plan.destination == seen.value.destination
      and is_permutation(seen.value.hive_ids, sent.cargo.map(it => it.hive))
  }

  claim if succeeds {
    every hive_id: Text {
      if not seen.value.hive_ids.has(hive_id) {
        db.hives.row(hive_id) == (old db).hives.row(hive_id)
      } else if db.hives.row(hive_id) is some(moved) {
        is_spelling_of(moved.yard, seen.value.destination)
      }
    }
  }

  id = seen.value.truck_id
  truck = access.waiting_truck(db, id)
  check_may_leave(db, truck)
  hive_ids = truck.cargo.map(it => it.hive).sorted()
  seen.check_unchanged(Manifest { truck_id: id, destination: truck.plan.destination, hive_ids })

  yard = hives.yard_named(db, truck.plan.destination)
  db.trucks.put(id, Truck { ..truck, departure: entries.signature(tx) })
  for hive_id in hive_ids {
    _ = db.hives.update(hive_id, hive => { hive.yard = yard })
  }
}

fn check_may_leave(db: State, truck: Truck) {
  if truck.cargo.is_empty() { fail calls.invalid("There are no hives on it yet.") }
  held = trace.held_hives(db.ledger)
  if truck.cargo.first_where(it => held.has(it.hive)) is some(cargo) {
    fail calls.invalid(
      "{access.hive(db, cargo.hive).tag} is held. Take it off before the truck leaves."
    )
  }
}
