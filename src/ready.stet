// Clearing a yard's ready hives together.
import calls { Seen }
import time { Date }
import server/backend { Staff, Tx }
import ../share/tags
import ./access
import ./entries
import ./hives { HiveName }
import ./hold_rule { is_released }
import ./holds { Grounds, has_no_future_move, is_answered }
import ./moves { ShownMove }
import ./records { Reason }
import ./release_proof { has_distinct_ids }
import ./shown_rule {
  are_grounds, is_name_of, is_ready, is_standing, is_true_move, is_true_suspicion,
}
import ./state { Ledger, State }
import ./suspicions { ShownSuspicion }
import ./trace

// Each key of `grounds` is a chain that holds the hive: its suspicion's id, and its last move's.
pub data ReadyHive {
  hive: HiveName,
  inspected_on: Date,
  grounds: Grounds,
  last_moves: List<ShownMove>,
}

// An outbreak's chains share a few suspicions, so each of those is sent once.
pub data ReadyYard { yard: Text, hives: List<ReadyHive>, suspicions: List<ShownSuspicion> }

export query list(_: Staff, db: State, yard: Text) -> ReadyYard {
  // It has the yard's ready hives, and no others.
  claim if succeeds {
    every id: Text {
      (db.hives.row(id)?.yard == yard and is_ready(db, id))
        == any row in result.hives { row.hive.id == id }
    }
  }

  claim if succeeds {
    every row in result.hives { is_true_ready_hive(db, row) }
  }

  claim if succeeds {
    every shown in result.suspicions { is_true_suspicion(db, shown) }
  }

  // The form can name the suspect of every chain.
  claim if succeeds {
    every row in result.hives {
      every key in row.grounds.keys {
        any shown in result.suspicions { shown.id == key.0 }
      }
    }
  }

  rows = ready_in(db, yard).sorted_by(row => tags.sort_key(row.hive.tag))
  ReadyYard { yard, hives: rows, suspicions: all_suspicions(db) }
}

fn ready_in(db: State, yard: Text) -> List<ReadyHive> {
  claim if succeeds {
    every id: Text {
      (db.hives.row(id)?.yard == yard and is_ready(db, id))
        == any row in result { row.hive.id == id }
    }
  }

  claim if succeeds {
    every row in result { is_true_ready_hive(db, row) }
  }

  ready = holds.ready_hives(db)
  ids = ready.keys().filter(id => db.hives.get(id)?.yard == yard)
  rows = grounds_of(db.ledger, ids).map(it => ready_hive(db, it, ready[it.hive_id]))
  prove rows.size == ids.size and every i in 0..ids.size { rows[i].hive.id == ids[i] }
  prove every id: Text {
    ids.has(id) == (db.hives.row(id)?.yard == yard and is_ready(db, id))
  }

  rows
}

fn all_suspicions(db: State) -> List<ShownSuspicion> {
  claim succeeds and every shown in result { is_true_suspicion(db, shown) }
  claim succeeds and every id: Text {
    if db.ledger.suspicions.row(id) is not none {
      any shown in result { shown.id == id }
    }
  }

  db.ledger.suspicions.all().keys().map(id => suspicions.shown(db, id))
}

spec fn is_true_ready_hive(db: State, row: ReadyHive) -> Bool {
  is_name_of(db, row.hive, row.grounds.hive_id)
    and is_standing(db, row.hive.id, :ready(row.inspected_on))
    and are_grounds(db.ledger, row.grounds)
    and (every move in row.last_moves { is_true_move(db, move) })
    and every key in row.grounds.keys {
      db.ledger.suspicions.row(key.0) is not none
        and any move in row.last_moves { move.id == key.1 }
    }
}

fn ready_hive(db: State, grounds: Grounds, inspected_on: Date) -> ReadyHive {
  proved require are_grounds(db.ledger, grounds)
  proved require is_standing(db, grounds.hive_id, :ready(inspected_on))
  claim if succeeds {
    result.hive.id == grounds.hive_id and is_true_ready_hive(db, result)
  }

  move_ids = Set.of(grounds.keys.map(key => key.1)).into_list()
  last_moves = moves.shown_each(db, move_ids).sorted_by(move => move.day)
  ReadyHive { hive: hives.name_of(db, grounds.hive_id), inspected_on, grounds, last_moves }
}

// Finds the grounds of all these hives in one search.
fn grounds_of(ledger: Ledger, hive_ids: [Text]) -> List<Grounds> {
  claim result.map(it => it.hive_id) == hive_ids
  claim every grounds in result { are_grounds(ledger, grounds) }

  wanted = Set.of(hive_ids)
  var keys = Map<Text, List<(Text, Text)>>()
  ends = trace.ends_where(ledger, (_, exposure) => wanted.has(exposure.hive))
  for done, end in ends {
    invariant every hive: Text {
      every key: (Text, Text) {
        (keys.get(hive) is some(found) and found.has(key))
          == any i in 0..done { ends[i].exposure.hive == hive and ends[i].key() == key }
      }
    }

    keys.get_or_insert(end.exposure.hive, []).push(end.key())
  }

  hive_ids.map(hive_id => Grounds { hive_id, keys: (keys.get(hive_id) else []).sorted() })
}

// Clears each hive that was ticked, or none of them. `today` is the date where the beekeeper is.
export mutation clear(
  _: Staff,
  edit db: State,
  edit tx: Tx,
  seen: Seen<List<Grounds>>,
  today: Date,
  reason: Reason,
) {
  // She's only refused for a wrong date, or if a hive isn't as she saw it.
  claim if may_clear(old db, seen.value, today, old tx.now) { succeeds }
  claim if succeeds and entries.is_on_calendar(tx.now) { entries.is_today_somewhere(today, tx.now) }

  // Each was ready at that moment, and held for just the reasons that she saw.
  claim if succeeds {
    every grounds in seen.value {
      is_ready(old db, grounds.hive_id) and are_grounds(old db.ledger, grounds)
    }
  }

  // Each gets an ordinary clearing.
  claim if succeeds and has_distinct_ids(old db.ledger) {
    every grounds in seen.value { is_answered(db.ledger, grounds, today, reason) }
  }

  // That lets those hives go, and no other.
  claim if succeeds and has_distinct_ids(old db.ledger) {
    every hive: Text {
      is_released(old db.ledger, db.ledger, hive) == any it in seen.value { it.hive_id == hive }
    }
  }

  if seen.value.is_empty() { fail calls.invalid("Tick at least one hive.") }
  entries.check_today(today, tx.now)
  ready = holds.ready_hives(db)
  ids = seen.value.map(it => it.hive_id).filter(id => ready.has(id))
  seen.check_unchanged(
    grounds_of(db.ledger, ids),
    message: "No hive was cleared, since the record has changed. Read this again first.",
  )

  holds.save_clearings(edit db, tx, seen.value, today, reason)
}

spec fn may_clear(db: State, seen: [Grounds], today: Date, now: Moment) -> Bool {
  seen.size > 0
    and seen == grounds_of(db.ledger, seen.map(it => it.hive_id))
    and entries.is_today_somewhere(today, now)
    and every grounds in seen {
      db.hives.row(grounds.hive_id) is not none
        and is_ready(db, grounds.hive_id)
        and has_no_future_move(db.ledger, grounds.hive_id, now)
    }
}
