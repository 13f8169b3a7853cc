// Clearing a yard's ready hives together.
part of ready

// Clears each hive that was ticked, or none of them. `today` is the date where the beekeeper is.
export mutation clear(
  _: Staff,
  edit db: State,
  edit tx: Tx,
  seen: Seen<List<Grounds>>,
  today: Date,
  reason: Reason,
) {
  // She's only refused for a wrong date, or if a hive isn't as she saw it.
  claim if may_clear(old db, seen.value, today, old tx.now) { succeeds }
  claim if succeeds and entries.is_on_calendar(tx.now) { entries.is_today_somewhere(today, tx.now) }

  // Each was ready at that moment, and held for just the reasons that she saw.
  claim if succeeds {
    every grounds in seen.value {
      is_ready(old db, grounds.hive_id) and are_grounds(old db.ledger, grounds)
    }
  }

  // Each gets an ordinary clearing.
  claim if succeeds and has_distinct_ids(old db.ledger) {
    every grounds in seen.value { is_answered(db.ledger, grounds, today, reason) }
  }

  // That lets those hives go, and no other.
  claim if succeeds and has_distinct_ids(old db.ledger) {
    every hive: Text {
      is_released(old db.ledger, db.ledger, hive) == any it in seen.value { it.hive_id == hive }
    }
  }

  if seen.value.is_empty() { fail calls.invalid("Tick at least one hive.") }
  entries.check_today(today, tx.now)
  ready = holds.ready_hives(db)
  ids = seen.value.map(it => it.hive_id).filter(id => ready.has(id))
  seen.check_unchanged(
    grounds_of(db.ledger, ids),
    message: "No hive was cleared, since the record has changed. Read this again first.",
  )

  clearings.save(edit db, tx, seen.value, today, reason)
}

spec fn may_clear(db: State, seen: [Grounds], today: Date, now: Moment) -> Bool {
  seen.size > 0
    and seen == grounds_of(db.ledger, seen.map(it => it.hive_id))
    and entries.is_today_somewhere(today, now)
    and every grounds in seen {
      db.hives.row(grounds.hive_id) is not none
        and is_ready(db, grounds.hive_id)
        and has_no_future_move(db.ledger, grounds.hive_id, now)
    }
}
