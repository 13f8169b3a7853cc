// Planning trucks. loading.stet fills them and sends them off.
import calls { Edit }
import json { Json }
import server/backend { Tx, User }
import ../share/names
import ../share/tags
import ./access
import ./account
import ./hives { HiveName }
import ./hold_rule { is_held }
import ./records { Truck, YardName }
import ./shown_rule { is_name_of, is_true_listed_truck }
import ./state { State }
import ./trace

pub type Plan = records.Plan

pub data ShownCargo { hive: HiveName, yard: Text, by: Text, is_held: Bool }
pub data ShownDeparture { by: Text, at: Moment }

pub data ShownTruck is Json {
  key id: Text,
  plan: Plan,
  cargo: List<ShownCargo>,
  departure: ShownDeparture?,
}

// `held` has the hives in its cargo that are held now.
pub data ListedTruck is Json {
  key id: Text,
  plan: Plan,
  hive_count: Int,
  held: List<HiveName>,
  left_at: Moment?,
}

// Gives the trucks in the order of their planned days.
export query list(_: User, db: State) -> List<ListedTruck> {
  claim succeeds and every shown in result { is_true_listed_truck(db, shown) }

  // If a truck were left out, nobody would be told of its held hives.
  claim succeeds and every id: Text {
    if db.trucks.row(id) is not none {
      any shown in result { shown.id == id }
    }
  }

  held = trace.held_hives(db.ledger)
  listed = db.trucks.all().to_list().map(((id, truck)) => ListedTruck {
    id,
    plan: truck.plan,
    hive_count: truck.cargo.size,
    held: truck.cargo.filter(it => held.has(it.hive)).map(it => hives.name_of(db, it.hive)),
    left_at: truck.departure?.at,
  })

  listed.sorted_by(truck => truck.plan.day)
}

export query one(_: User, db: State, id: Text) -> ShownTruck {
  claim if succeeds {
    every shown in result.cargo { shown.is_held == is_held(db.ledger, shown.hive.id) }
  }

  claim if succeeds {
    db.trucks.row(id) is some(saved)
      and result.plan == saved.plan
      and result.cargo.size == saved.cargo.size
      and every aboard in saved.cargo {
        any shown in result.cargo { is_name_of(db, shown.hive, aboard.hive) }
      }
  }

  (truck, held) = (access.truck(db, id), trace.held_hives(db.ledger))
  cargo = truck.cargo.map(it => ShownCargo {
    hive: hives.name_of(db, it.hive),
    yard: it.yard,
    by: account.name_of(db, it.signed.by),
    is_held: held.has(it.hive),
  })

  ShownTruck {
    id,
    plan: truck.plan,
    cargo: cargo.sorted_by(it => tags.sort_key(it.hive.tag)),
    departure: truck.departure.map(it => ShownDeparture {
      by: account.name_of(db, it.by),
      at: it.at,
    }),
  }
}

// Returns the new truck's id.
export mutation add(_: User, edit db: State, edit tx: Tx, plan: Plan) -> Text {
  id = tx.new_id()
  db.trucks.insert(id, Truck { plan: tidied(plan) })
  id
}

export mutation replan(_: User, edit db: State, id: Text, change: Edit<Plan>) -> Plan {
  truck = access.waiting_truck(db, id)
  plan = tidied(change.over(truck.plan))
  if plan.room < truck.cargo.size {
    fail calls.invalid("It already has {truck.cargo.size} hives on it.")
  }

  db.trucks.put(id, Truck { ..truck, plan })
  plan
}

fn tidied(plan: Plan) -> Plan {
  destination = YardName.of(names.tidy(plan.destination))
    else fail calls.invalid("Say where the truck is going.")
  Plan { ..plan, destination }
}

export mutation cancel(_: User, edit db: State, id: Text) {
  truck = access.waiting_truck(db, id)
  if not truck.cargo.is_empty() { fail calls.invalid("It has hives on it. Unload them first.") }
  db.trucks.remove(id)
}
