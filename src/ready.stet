// A yard's hives that are ready to clear. The call that clears them is a part of this module, so
// that it keeps its address under /_calls/ready.
import calls { Seen }
import time { Date }
import server/backend { Staff, Tx }
import ../share/tags
import ./clearings { Grounds, grounds_of, has_no_future_move, is_answered }
import ./entries
import ./hives { HiveName }
import ./hold_rule { is_released }
import ./holds
import ./moves { ShownMove }
import ./records { Reason }
import ./release_proof { has_distinct_ids }
import ./shown_rule {
  are_grounds, is_name_of, is_ready, is_standing, is_true_move, is_true_suspicion,
}
import ./state { State }
import ./suspicions { ShownSuspicion }

part clearing_together

// A ready hive isn't a suspect, so the cause in each key of `grounds` is one of `last_moves`.
pub data ReadyHive {
  hive: HiveName,
  inspected_on: Date,
  grounds: Grounds,
  last_moves: List<ShownMove>,
}

// An outbreak's chains share a few suspicions, so each of those is sent once.
pub data ReadyYard { yard: Text, hives: List<ReadyHive>, suspicions: List<ShownSuspicion> }

export query list(_: Staff, db: State, yard: Text) -> ReadyYard {
  // It has the yard's ready hives, and no others.
  claim if succeeds {
    every id: Text {
      (db.hives.row(id)?.yard == yard and is_ready(db, id))
        == any row in result.hives { row.hive.id == id }
    }
  }

  claim if succeeds {
    every row in result.hives { is_true_ready_hive(db, row) }
  }

  claim if succeeds {
    every shown in result.suspicions { is_true_suspicion(db, shown) }
  }

  // The form can name the suspect of every chain.
  claim if succeeds {
    every row in result.hives {
      every (suspicion_id, _) in row.grounds.keys {
        any shown in result.suspicions { shown.id == suspicion_id }
      }
    }
  }

  rows = ready_in(db, yard).sorted_by(row => tags.sort_key(row.hive.tag))
  ReadyYard { yard, hives: rows, suspicions: all_suspicions(db) }
}

fn ready_in(db: State, yard: Text) -> List<ReadyHive> {
  claim if succeeds {
    every id: Text {
      (db.hives.row(id)?.yard == yard and is_ready(db, id))
        == any row in result { row.hive.id == id }
    }
  }

  claim if succeeds {
    every row in result { is_true_ready_hive(db, row) }
  }

  ready = holds.ready_hives(db)
  ids = ready.keys().filter(id => db.hives.get(id)?.yard == yard)
  rows = grounds_of(db.ledger, ids).map(it => ready_hive(db, it, ready[it.hive_id]))
  prove rows.size == ids.size and every i in 0..ids.size { rows[i].hive.id == ids[i] }
  prove every id: Text {
    ids.has(id) == (db.hives.row(id)?.yard == yard and is_ready(db, id))
  }

  rows
}

fn all_suspicions(db: State) -> List<ShownSuspicion> {
  claim succeeds and every shown in result { is_true_suspicion(db, shown) }
  claim succeeds and every id: Text {
    if db.ledger.suspicions.row(id) is not none {
      any shown in result { shown.id == id }
    }
  }

  db.ledger.suspicions.all().keys().map(id => suspicions.shown(db, id))
}

spec fn is_true_ready_hive(db: State, row: ReadyHive) -> Bool {
  is_name_of(db, row.hive, row.grounds.hive_id)
    and is_standing(db, row.hive.id, :ready(row.inspected_on))
    and are_grounds(db.ledger, row.grounds)
    and (every move in row.last_moves { is_true_move(db, move) })
    and every (suspicion_id, cause) in row.grounds.keys {
      db.ledger.suspicions.row(suspicion_id) is not none
        and any move in row.last_moves { move.id == cause }
    }
}

fn ready_hive(db: State, grounds: Grounds, inspected_on: Date) -> ReadyHive {
  proved require are_grounds(db.ledger, grounds)
  proved require is_standing(db, grounds.hive_id, :ready(inspected_on))
  claim if succeeds {
    result.hive.id == grounds.hive_id and is_true_ready_hive(db, result)
  }

  move_ids = Set.of(grounds.keys.map(((_, cause)) => cause)).into_list()
  last_moves = moves.shown_each(db, move_ids).sorted_by(move => move.day)
  ReadyHive { hive: hives.name_of(db, grounds.hive_id), inspected_on, grounds, last_moves }
}
