// Marking a hive as suspect, and taking that back.
import calls { Seen }
import time { Date }
import server/backend { Now, Staff, Tx }
import ../share/tags
import ./access
import ./account
import ./entries
import ./hives { HiveName }
import ./hold_rule { is_held_by, is_released }
import ./records { Reason, Signature, Strike, Suspicion }
import ./state { Ledger, State }
import ./strikes { ShownStrike }
import ./trace

pub data ShownSuspicion {
  key id: Text,
  hive: HiveName,
  since: Date,
  reason: Text,
  by: Text,
  strike: ShownStrike?,
}

pub fn shown(db: State, id: Str) -> ShownSuspicion {
  suspicion = access.suspicion(db, id)
  ShownSuspicion {
    id,
    hive: hives.name_of(db, suspicion.hive),
    since: suspicion.since,
    reason: suspicion.reason,
    by: account.name_of(db, suspicion.signed.by),
    strike: strikes.shown(db, suspicion.strike),
  }
}

// The hives that a suspicion holds, which is what a decision to withdraw it rests on.
pub data Reach { suspicion_id: Text, held_ids: List<Text> }

pub fn reach(db: State, id: Text) -> Reach {
  claim result.suspicion_id == id
  claim every hive: Text { result.held_ids.has(hive) == is_held_by(db.ledger, id, hive) }

  held = trace.held_in(trace.trail(db.ledger, id))
  Reach { suspicion_id: id, held_ids: held.into_list().sorted() }
}

// The other hives that a suspicion would reach. `tags` has those that it would hold.
pub data Forecast { tags: List<Text>, destroyed_count: Int }

// Traces a suspicion in a copy of the ledger.
export query forecast(staff: Staff, db: State, now: Now, hive_id: Text, since: Date) -> Forecast {
  _ = access.hive(db, hive_id)
  var ledger = copy db.ledger
  signed = Signature { by: staff.id, at: now }

  // allow(lost-edit): A forecast saves nothing.
  ledger.suspicions.put("trial", Suspicion { hive: hive_id, since, reason: "A trial", signed })
  steps = trace.trail(ledger, "trial").filter(step => step.exposure.hive != hive_id)
  held = trace.held_in(steps).into_list().map(id => hives.name_of(db, id).tag)
  Forecast {
    tags: held.sorted_by(tag => tags.sort_key(tag)),
    destroyed_count: trace.destroyed_in(steps).size,
  }
}

// Returns the new suspicion's id.
export mutation mark(
  _: Staff,
  edit db: State,
  edit tx: Tx,
  hive_id: Text,
  day: Date,
  reason: Reason,
) -> Text {
  claim succeeds == ((old db).hives.has(hive_id) and entries.is_fair_day(day, old tx.now))
  claim if succeeds {
    db.ledger.suspicions.row(result) is some(saved)
      and saved.hive == hive_id
      and saved.since == day
      and saved.reason == reason
      and saved.strike is none
  }

  // It takes the place of no earlier suspicion, which may hold other hives.
  claim if succeeds {
    (old db).ledger.suspicions.row(result) is none
      and db.ledger.suspicions.differs_only_at(old db.ledger.suspicions, result)
      and identical(db.ledger, Ledger { ..old db.ledger, suspicions: db.ledger.suspicions })
  }

  _ = access.hive(db, hive_id)
  entries.check_day(day, tx.now)
  id = tx.new_id()
  suspicion = Suspicion { hive: hive_id, since: day, reason, signed: entries.signature(tx) }
  db.ledger.suspicions.insert(id, suspicion)
  id
}

export mutation withdraw(_: Staff, edit db: State, edit tx: Tx, seen: Seen<Reach>, reason: Reason) {
  // No hive is let go that the beekeeper wasn't shown.
  claim every hive: Text {
    if is_released(old db.ledger, db.ledger, hive) { seen.value.held_ids.has(hive) }
  }

  id = seen.value.suspicion_id
  var suspicion = access.suspicion(db, id)
  if suspicion.strike is not none {
    fail calls.invalid("That suspicion has already been withdrawn.")
  }

  seen.check_unchanged(
    reach(db, id),
    message: "The hives that this holds have changed. Look at them again first.",
  )
  suspicion.strike = Strike { reason, signed: entries.signature(tx) }
  db.ledger.suspicions.put(id, suspicion)
}
