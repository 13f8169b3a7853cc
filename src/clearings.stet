// What a clearing rests on, and saving one. The calls that clear are in clearing_alone.stet and
// clearing_together.stet.
import calls
import time { Date }
import server/backend { Tx }
import server/store { Table }
import ./entries
import ./hives
import ./hold_rule { is_held, is_released }
import ./records { Clearance, ClearingKey, Reason }
import ./release_proof { clears_only_holds, has_distinct_ids, releases_only_answered }
import ./shown_rule { are_grounds }
import ./state { Ledger, State }
import ./trace { HoldEnd }

// ## Grounds

// What a decision to clear a hive rests on: the key that each of its holds would be cleared under.
pub data Grounds { hive_id: Text, keys: List<ClearingKey> }

// Finds the grounds of all these hives in one search.
pub fn grounds_of(ledger: Ledger, hive_ids: [Text]) -> List<Grounds> {
  claim result.map(it => it.hive_id) == hive_ids
  claim every grounds in result { are_grounds(ledger, grounds) }

  wanted = Set.of(hive_ids)
  grounds_among(trace.ends_where(ledger, (_, exposure) => wanted.has(exposure.hive)), hive_ids)
}

// Sorts the holds that a search has found into each hive's grounds. All grounds are built here, so
// that those which a screen sends back equal those which are found again.
pub fn grounds_among(ends: [HoldEnd], hive_ids: [Text]) -> List<Grounds> {
  claim result.map(it => it.hive_id) == hive_ids
  claim every grounds in result {
    every key: ClearingKey {
      grounds.keys.has(key)
        == any end in ends { end.exposure.hive == grounds.hive_id and end.key() == key }
    }
  }

  var keys = Map<Text, List<ClearingKey>>()
  for done, end in ends {
    invariant every hive: Text {
      every key: ClearingKey {
        (keys.get(hive) is some(found) and found.has(key))
          == any i in 0..done { ends[i].exposure.hive == hive and ends[i].key() == key }
      }
    }

    keys.get_or_insert(end.exposure.hive, []).push(end.key())
  }

  hive_ids.map(hive_id => Grounds { hive_id, keys: (keys.get(hive_id) else []).sorted() })
}

// ## Saving

// Clears each of these hives of all that holds it.
pub fn save(edit db: State, tx: Tx, chosen: [Grounds], today: Date, reason: Reason) {
  proved require every grounds in chosen { are_grounds(db.ledger, grounds) }
  claim if entries.has_begun(today, tx.now)
      and every it in chosen { has_no_future_move(old db.ledger, it.hive_id, tx.now) } {
    succeeds
  }

  claim identical(db, State {
    ..old db,
    ledger: Ledger { ..old db.ledger, clearances: db.ledger.clearances },
  })

  claim if succeeds {
    every key: ClearingKey {
      if any grounds in chosen { grounds.keys.has(key) } {
        db.ledger.clearances.row(key) is some(saved)
          and (any grounds in chosen { grounds.keys.has(key) and grounds.hive_id == saved.hive })
          and is_ordinary(old db.ledger, tx, today, reason, saved)
      } else {
        db.ledger.clearances.row(key) == (old db.ledger).clearances.row(key)
      }
    }
  }

  claim if succeeds {
    every grounds in chosen { not is_held(db.ledger, grounds.hive_id) }
  }

  claim if succeeds and has_distinct_ids(old db.ledger) {
    every hive: Text {
      if is_released(old db.ledger, db.ledger, hive) {
        any grounds in chosen { grounds.hive_id == hive }
      }
    }
  }

  // The store's rules ask for these.
  claim if succeeds { clears_only_holds(old db.ledger, db.ledger) }
  claim if succeeds and has_distinct_ids(old db.ledger) {
    releases_only_answered(old db.ledger, db.ledger)
      and every grounds in chosen { is_answered(db.ledger, grounds, today, reason) }
  }

  clearances = chosen.map(grounds => clearance_for(db, tx, grounds.hive_id, today, reason))
  put_clearances(edit db.ledger.clearances, chosen, clearances)

  // No key can be shared by two hives.
  proof release_proof.cause_has_one_hive(old db.ledger)
  prove if has_distinct_ids(old db.ledger) {
    every grounds in chosen {
      every key in grounds.keys { db.ledger.clearances.row(key)?.hive == grounds.hive_id }
    }
  }

  // All that had reached those hives is now cleared, and nothing new can have reached them.
  proof release_proof.clearances_make_no_chain(old db.ledger, db.ledger)
  proof release_proof.clearing_releases_no_other(
    old db.ledger,
    db.ledger,
    chosen.map(it => it.hive_id),
  )
}

// Saves each hive's clearance under every key of its grounds.
fn put_clearances(
  edit table: Table<ClearingKey, Clearance>,
  chosen: [Grounds],
  clearances: [Clearance],
) {
  proved require chosen.size == clearances.size
  claim every key: ClearingKey {
    if any grounds in chosen { grounds.keys.has(key) } {
      any i in 0..chosen.size { chosen[i].keys.has(key) and table.row(key) == clearances[i] }
    } else {
      table.row(key) == (old table).row(key)
    }
  }

  for done, grounds in chosen {
    invariant every key: ClearingKey {
      if any i in 0..done { chosen[i].keys.has(key) } {
        any i in 0..done { chosen[i].keys.has(key) and table.row(key) == clearances[i] }
      } else {
        table.row(key) == (old table).row(key)
      }
    }

    spec earlier = table
    for at, key in grounds.keys {
      invariant every other: ClearingKey {
        table.row(other)
          == if grounds.keys[..at].has(other) { some(clearances[done]) } else { earlier.row(other) }
      }

      table.put(key, clearances[done])
    }
  }
}

fn clearance_for(db: State, tx: Tx, id: Text, today: Date, reason: Reason) -> Clearance {
  claim if entries.has_begun(today, tx.now) and has_no_future_move(db.ledger, id, tx.now) {
    succeeds
  }

  claim if succeeds {
    result.hive == id and is_ordinary(db.ledger, tx, today, reason, result)
  }

  // A move can be dated in the future if it was recorded while the server's clock was fast.
  day = clearing_day(db, id, today)
  if not entries.has_begun(day, tx.now) {
    fail calls.invalid(
      "A move out of {hives.name_of(db, id).tag} is dated {day}, which hasn't come yet. Strike it out, or wait until then."
    )
  }

  Clearance { hive: id, day, reason, signed: entries.signature(tx) }
}

spec fn is_ordinary(ledger: Ledger, tx: Tx, today: Date, reason: Reason, saved: Clearance) -> Bool {
  saved.reason == reason
    and saved.signed.by == tx.user_id
    and saved.signed.at == tx.now
    and entries.has_begun(saved.day, tx.now)
    and is_clearing_day(ledger, saved.hive, today, saved.day)
}

// Someone in a time zone ahead of hers may already have taken frames from the hive "tomorrow". If
// the clearing were dated before that move, it would release the hive that got them.
fn clearing_day(db: State, hive_id: Str, today: Date) -> Date {
  claim is_clearing_day(db.ledger, hive_id, today, result)

  ids = db.ledger.moves.all_with_key(it => it.from, hive_id).keys()
  var latest = today
  for done, id in ids {
    invariant every i in 0..done {
      if db.ledger.moves.row(ids[i]) is some(taken) and taken.strike is none { taken.day <= latest }
    }

    move = db.ledger.moves.get(id) else panic("the index has just listed it")
    if move.strike is none and move.day > latest { latest = move.day }
  }

  latest
}

// Whether every move out of a hive is on a day that has begun.
pub spec fn has_no_future_move(ledger: Ledger, hive_id: Str, now: Moment) -> Bool {
  every day: Date {
    if gave_frames_on(ledger, hive_id, day) { entries.has_begun(day, now) }
  }
}

// Whether each of a hive's grounds has a clearance, with this reason and the right day.
pub spec fn is_answered(ledger: Ledger, grounds: Grounds, today: Date, reason: Reason) -> Bool {
  every key in grounds.keys {
    ledger.clearances.row(key) is some(saved)
      and saved.hive == grounds.hive_id
      and saved.reason == reason
      and is_clearing_day(ledger, saved.hive, today, saved.day)
  }
}

// A clearing is dated today, or by the hive's last move out if that's later.
pub spec fn is_clearing_day(ledger: Ledger, hive_id: Str, today: Date, day: Date) -> Bool {
  (day == today or (day > today and gave_frames_on(ledger, hive_id, day))) and every other: Date {
    if gave_frames_on(ledger, hive_id, other) { other <= day }
  }
}

spec fn gave_frames_on(ledger: Ledger, hive_id: Str, day: Date) -> Bool {
  any id: Text {
    ledger.moves.row(id) is some(move)
      and move.from == hive_id
      and move.day == day
      and move.strike is none
  }
}
