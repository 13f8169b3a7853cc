// Clearing one hive, from its own screen.
part of holds

// Clears a hive of the holds that the beekeeper saw. `today` is the date where she is.
export mutation clear(
  _: Staff,
  edit db: State,
  edit tx: Tx,
  seen: Seen<Grounds>,
  today: Date,
  reason: Reason,
) {
  // She's only refused for a wrong date, or if the holds aren't the ones that she saw.
  claim if may_clear(old db, seen.value, today, old tx.now) { succeeds }
  claim if succeeds and entries.is_on_calendar(tx.now) { entries.is_today_somewhere(today, tx.now) }

  // It answers each reason that she saw, and no other.
  claim if succeeds {
    every key: ClearingKey {
      if seen.value.keys.has(key) {
        db.ledger.clearances.row(key) is some(saved)
          and saved.hive == seen.value.hive_id
          and saved.reason == reason
          and is_clearing_day(old db.ledger, saved.hive, today, saved.day)
      } else {
        db.ledger.clearances.row(key) == (old db.ledger).clearances.row(key)
      }
    }
  }

  // That lets this hive go, and no other.
  claim if succeeds { not is_held(db.ledger, seen.value.hive_id) }
  claim if succeeds and has_distinct_ids(old db.ledger) {
    every hive: Text {
      hive == seen.value.hive_id or not is_released(old db.ledger, db.ledger, hive)
    }
  }

  // The store's rules ask for these.
  claim if succeeds { clears_only_holds(old db.ledger, db.ledger) }
  claim if succeeds and has_distinct_ids(old db.ledger) {
    releases_only_answered(old db.ledger, db.ledger)
  }

  id = seen.value.hive_id
  tag = access.hive(db, id).tag
  entries.check_today(today, tx.now)
  grounds = grounds_of(db.ledger, [id])[0]
  prove every suspicion_id: Text {
    every end: Exposure {
      if is_reason_to_hold(db.ledger, suspicion_id, end, id) {
        grounds.keys.has((suspicion_id, end.cause))
      }
    }
  }

  if grounds.keys.is_empty() { fail calls.invalid("{tag} isn't held any more.") }
  seen.check_unchanged(
    grounds,
    message: "The reasons for holding this hive have changed. Read them again first.",
  )

  clearings.save(edit db, tx, [grounds], today, reason)
}

spec fn may_clear(db: State, seen: Grounds, today: Date, now: Moment) -> Bool {
  db.hives.row(seen.hive_id) is not none
    and is_held(db.ledger, seen.hive_id)
    and seen == grounds_of(db.ledger, [seen.hive_id])[0]
    and entries.is_today_somewhere(today, now)
    and has_no_future_move(db.ledger, seen.hive_id, now)
}
