// All that has happened to one hive.
import time { Date }
import server/backend { User }
import ./access
import ./account
import ./destructions { ShownDestruction }
import ./hives { TruckLink }
import ./inspections { ShownInspection }
import ./moves { ShownMove }
import ./state { State }
import ./suspicions { ShownSuspicion }

pub data Clearing { reason: Text, by: Text }
pub data Trip { truck: TruckLink, from: Text, to: Text }

pub type Event =
  | gave(ShownMove)
  | got(ShownMove)
  | inspected(ShownInspection)
  | suspected(ShownSuspicion)
  | cleared(Clearing)
  | destroyed(ShownDestruction)
  | trucked(Trip)

// `at` is when it was recorded. If `day` is none, that's when it happened too, and only the page
// knows which day that was for its reader.
pub data Entry { day: Date?, at: Moment, event: Event }

export query of_hive(user: User, db: State, id: Text) -> List<Entry> {
  _ = access.hive(db, id)
  moves_of(db, id)
    + inspections_of(db, user, id)
    + suspicions_of(db, id)
    + clearings_of(db, id)
    + destructions_of(db, id)
    + trips_of(db, id)
}

fn moves_of(db: State, hive_id: Str) -> List<Entry> {
  given = db.ledger.moves.all_with_key(it => it.from, hive_id).to_list()
  received = db.ledger.moves.all_with_key(it => it.to, hive_id).to_list()
  (given + received).map(((id, move)) => {
    shown = moves.shown(db, id, move)
    event: Event = if move.to == hive_id { :got(shown) } else { :gave(shown) }
    Entry { day: move.day, at: move.signed.at, event }
  })
}

fn inspections_of(db: State, user: User, hive_id: Str) -> List<Entry> {
  db.inspections.all_with_key(it => it.hive, hive_id).to_list().map(((id, it)) => Entry {
    day: it.day,
    at: it.signed.at,
    event: :inspected(inspections.shown(db, user, id, it)),
  })
}

fn suspicions_of(db: State, hive_id: Str) -> List<Entry> {
  raised = db.ledger.suspicions.all().to_list().filter(((_, it)) => it.hive == hive_id)
  raised.map(((id, it)) => Entry {
    day: it.since,
    at: it.signed.at,
    event: :suspected(suspicions.shown(db, id)),
  })
}

// One clearing saves a row for each hold that it answers, and is listed once.
fn clearings_of(db: State, hive_id: Str) -> List<Entry> {
  var entries = List<Entry>()
  for row in db.ledger.clearances.all() {
    clearance = row.value()
    if clearance.hive != hive_id { continue }
    clearing = Clearing { reason: clearance.reason, by: account.name_of(db, clearance.signed.by) }
    entry = Entry { day: clearance.day, at: clearance.signed.at, event: :cleared(clearing) }
    if not entries.has(entry) { entries.push(entry) }
  }

  entries
}

fn destructions_of(db: State, hive_id: Str) -> List<Entry> {
  db.ledger.destructions.all_with_key(it => it.hive, hive_id).to_list().map(((id, it)) => Entry {
    day: it.day,
    at: it.signed.at,
    event: :destroyed(destructions.shown(db, id, it)),
  })
}

fn trips_of(db: State, hive_id: Str) -> List<Entry> {
  db.trucks.all_with_key(it => it.carried, hive_id).to_list().filter_map(((id, truck)) => {
    cargo = try truck.cargo.first_where(it => it.hive == hive_id)
    trip = Trip {
      truck: TruckLink { id, name: truck.plan.name },
      from: cargo.yard,
      to: truck.plan.destination,
    }

    some(Entry { day: none, at: try truck.departure?.at, event: :trucked(trip) })
  })
}
