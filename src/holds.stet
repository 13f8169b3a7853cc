// The hold list: the hives to keep off the truck, and why each is held. The calls about one hive
// are parts of this module, so that each keeps its address under /_calls/holds.
import calls { Seen }
import json { Json }
import time { Date }
import server/backend { Staff, Tx, User }
import ../share/tags
import ./access
import ./clearings { Grounds, grounds_among, grounds_of, has_no_future_move, is_clearing_day }
import ./entries
import ./hives { HiveName }
import ./hold_rule { is_held, is_held_by, is_reason_to_hold, is_released }
import ./moves { ShownMove }
import ./records { ClearingKey, Reason }
import ./release_proof { clears_only_holds, has_distinct_ids, releases_only_answered }
import ./shown_rule {
  are_grounds, end_of, explains, has_none_shorter, is_last_reached_on, is_reached_by, is_reached_on,
  is_ready, is_standing, is_true_row,
}
import ./standings { Standing }
import ./state { Ledger, State }
import ./suspicions { ShownSuspicion }
import ./trace { Exposure, Hold, HoldEnd, Outline, Tracer }
import ./trace_proof { has_hold, is_hold_on, is_outline_for, is_sound }

part hive_holds, clearing_alone

// A suspicion, and the moves that brought it to a hive. There are none for the suspect itself.
pub data ShownChain { suspicion: ShownSuspicion, moves: List<ShownMove> }

// `chain` is the shortest of those that hold the hive. If it's long, `left_out` moves are missing
// after its first two.
pub data HeldHive is Json {
  hive: HiveName,
  yard: Text,
  chain: ShownChain,
  left_out: Int,
  other_chains: Int,
  standing: Standing,
}

export query list(_: User, db: State) -> List<HeldHive> {
  // Each held hive is listed once, and no other is.
  claim succeeds and every hive: Text {
    is_held(db.ledger, hive) == any row in result { row.hive.id == hive }
  }

  claim succeeds and every i in 0..result.size {
    every j in 0..i { result[i].hive.id != result[j].hive.id }
  }

  claim succeeds and every row in result { is_true_row(db, row) }
  claim succeeds and every row in result { is_standing(db, row.hive.id, row.standing) }
  claim succeeds and every row in result {
    every id: Text {
      has_none_shorter(db.ledger, id, row.hive.id, row.chain.moves.size + row.left_out)
    }
  }

  // So the list grows only with the number of hives, however the frames went.
  claim succeeds and every row in result { row.chain.moves.size <= 10 }

  by_hive = tally_holds(db.ledger)
  held = by_hive.keys().map(id => held_hive(db, id, by_hive[id]))
  held.sorted_by(it => tags.sort_key(it.hive.tag))
}

// How many holds a hive has, the one with the shortest chain, and the day that the latest began.
data Tally { shortest: Outline, count: Int, last_day: Date }

spec fn is_tally_of(ledger: Ledger, hive: Text, tally: Tally) -> Bool {
  is_outline_for(ledger, tally.shortest, hive)
    and (every id: Text { has_none_shorter(ledger, id, hive, tally.shortest.length()) })
    and is_last_reached_on(ledger, hive, tally.last_day)
}

fn tally_holds(ledger: Ledger) -> Map<Text, Tally> {
  claim every hive: Text { result.has(hive) == is_held(ledger, hive) }
  claim every hive, tally in result { is_tally_of(ledger, hive, tally) }

  var tracer = Tracer(ledger), by_hive = Map<Text, Tally>()
  ids = ledger.suspicions.all().keys()
  for done, id in ids {
    steps = tracer.trail(id)
    for place, step in steps {
      invariant every hive, tally in by_hive { is_outline_for(ledger, tally.shortest, hive) }
      invariant every i in 0..done {
        every hive: Text {
          if is_held_by(ledger, ids[i], hive) { by_hive.has(hive) }
        }
      }

      invariant every i in 0..done {
        every hive, tally in by_hive {
          has_none_shorter(ledger, ids[i], hive, tally.shortest.length())
        }
      }

      invariant every hive, tally in by_hive { is_reached_on(ledger, hive, tally.last_day) }
      invariant every i in 0..done {
        every hive, tally in by_hive { is_reached_by(ledger, ids[i], hive, tally.last_day) }
      }

      invariant every i in 0..place {
        if steps[i].holds() {
          by_hive.get(steps[i].exposure.hive) is some(tally)
            and tally.shortest.length() <= steps[i].distance
            and steps[i].exposure.day <= tally.last_day
        }
      }

      if not step.holds() { continue }
      if edit by_hive.get(step.exposure.hive) is some(tally) {
        tally.count += 1
        if step.exposure.day > tally.last_day { tally.last_day = step.exposure.day }
        if step.distance < tally.shortest.length() {
          tally.shortest = tracer.outline_at(id, steps, place)
        }
      } else {
        by_hive[step.exposure.hive] = Tally {
          shortest: tracer.outline_at(id, steps, place),
          count: 1,
          last_day: step.exposure.day,
        }
      }
    }
  }

  by_hive
}

fn standing_of(db: State, id: Text, tally: Tally) -> Standing {
  proved require is_tally_of(db.ledger, id, tally)
  claim is_standing(db, id, result)

  if tally.shortest.length() == 0 {
    :suspect
  } else {
    standings.after_moves(db, id, tally.last_day)
  }
}

// Returns the hives that are ready to clear, each with the day of its inspection.
pub fn ready_hives(db: State) -> Map<Text, Date> {
  claim every hive: Text { result.has(hive) == is_ready(db, hive) }
  claim every hive, day in result { is_standing(db, hive, :ready(day)) }

  var ready = Map<Text, Date>()
  for id, tally in tally_holds(db.ledger) {
    if standing_of(db, id, tally) is :ready(day) { ready[id] = day }
  }

  ready
}

fn held_hive(db: State, id: Text, tally: Tally) -> HeldHive {
  proved require is_tally_of(db.ledger, id, tally)
  claim succeeds and is_standing(db, id, result.standing)
  claim succeeds and result.hive.id == id and is_true_row(db, result)
  claim succeeds and result.chain.moves.size + result.left_out == tally.shortest.length()

  HeldHive {
    hive: hives.name_of(db, id),
    yard: access.hive(db, id).yard,
    chain: ShownChain {
      suspicion: suspicions.shown(db, tally.shortest.suspicion_id),
      moves: moves.shown_each(db, tally.shortest.move_ids),
    },
    left_out: tally.shortest.left_out,
    other_chains: tally.count - 1,
    standing: standing_of(db, id, tally),
  }
}
