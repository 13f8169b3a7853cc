// What it takes for a reply to tell the truth about a hold. None of this runs, and it shares no
// code with the queries that it judges.
import time { Date }
import ../share/findings { Finding }
import ./clearings { Grounds }
import ./hives { HiveName, ListedHive }
import ./hold_rule {
  is_chain_holding, is_destroyed, is_held, is_origin, is_reason_to_hold, is_unanswered, leads_to,
}
import ./holds { HeldHive, ShownChain }
import ./moves { ShownMove }
import ./records { ClearingKey }
import ./standings { Standing }
import ./state { Ledger, State }
import ./suspicions { ShownSuspicion }
import ./trace { Exposure }
import ./trucks { ListedTruck }

pub spec fn is_name_of(db: State, name: HiveName, hive_id: Str) -> Bool {
  name.id == hive_id and db.hives.row(hive_id) is some(hive) and name.tag == hive.tag
}

pub spec fn is_true_move(db: State, shown: ShownMove) -> Bool {
  db.ledger.moves.row(shown.id) is some(move)
    and is_name_of(db, shown.from, move.from)
    and is_name_of(db, shown.to, move.to)
    and shown.frames == move.frames
    and shown.day == move.day
}

pub spec fn is_true_suspicion(db: State, shown: ShownSuspicion) -> Bool {
  db.ledger.suspicions.row(shown.id) is some(suspicion)
    and is_name_of(db, shown.hive, suspicion.hive)
    and shown.since == suspicion.since
    and shown.reason == suspicion.reason
}

// Where a reader would say that the frames were after this many of a chain's moves.
pub spec fn place_after(chain: ShownChain, count: Int) -> Exposure {
  if chain.moves.get(count - 1) is some(move) {
    Exposure { cause: move.id, hive: move.to.id, day: move.day }
  } else {
    Exposure {
      cause: chain.suspicion.id,
      hive: chain.suspicion.hive.id,
      day: chain.suspicion.since,
    }
  }
}

pub spec fn end_of(chain: ShownChain) -> Exposure { place_after(chain, chain.moves.size) }

// Whether a chain, read as the crew reads it, goes from a suspect all the way to this hive by
// recorded moves in date order, and still holds it.
pub spec fn explains(db: State, chain: ShownChain, hive_id: Str) -> Bool {
  is_true_suspicion(db, chain.suspicion)
    and is_origin(db.ledger, chain.suspicion.id, place_after(chain, 0))
    and (every i in 0..chain.moves.size {
      is_true_move(db, chain.moves[i])
        and leads_to(
          db.ledger,
          chain.suspicion.id,
          place_after(chain, i),
          place_after(chain, i + 1),
        )
    })
    and end_of(chain).hive == hive_id
    and is_unanswered(db.ledger, chain.suspicion.id, end_of(chain))
}

// Whether these are all of a chain's moves, or if it has over ten, the first two and the last two,
// with a count of those between. A chain begins with its suspect, which isn't a move.
pub spec fn is_outline(move_ids: [Text], left_out: Int, whole: [Exposure]) -> Bool {
  length = whole.size - 1
  shown_count = if length <= 10 { length } else { 4 }
  move_ids.size == shown_count and left_out == length - shown_count and every i in 0..shown_count {
    move_ids[i] == whole[if i < 2 { i + 1 } else { i + 1 + left_out }].cause
  }
}

// Whether no chain of fewer moves holds the hive, for one suspicion.
pub spec fn has_none_shorter(ledger: Ledger, id: Text, hive_id: Str, length: Int) -> Bool {
  every chain: List<Exposure> {
    if is_chain_holding(ledger, id, chain, hive_id) { length <= chain.size - 1 }
  }
}

// Whether a row of the hold list sends the crew to the right hive, and says why.
pub spec fn is_true_row(db: State, row: HeldHive) -> Bool {
  is_name_of(db, row.hive, row.hive.id)
    and db.hives.row(row.hive.id)?.yard == row.yard
    and is_true_suspicion(db, row.chain.suspicion)
    and (every move in row.chain.moves { is_true_move(db, move) })
    and any whole: List<Exposure> {
      is_chain_holding(db.ledger, row.chain.suspicion.id, whole, row.hive.id)
        and is_outline(row.chain.moves.map(move => move.id), row.left_out, whole)
    }
}

// Whether an inspection of this hive still counts, and none that does is later: by the day
// inspected, and then by its id, which is in the order recorded.
pub spec fn is_latest_inspection(db: State, hive_id: Str, id: Text) -> Bool {
  db.inspections.row(id) is some(latest)
    and latest.hive == hive_id
    and latest.strike is none
    and every other_id: Text {
      if db.inspections.row(other_id) is some(other)
          and other.hive == hive_id
          and other.strike is none {
        other.day < latest.day or (other.day == latest.day and other_id <= id)
      }
    }
}

pub spec fn was_last_found_sick(db: State, hive_id: Str) -> Bool {
  any id: Text {
    is_latest_inspection(db, hive_id, id) and db.inspections.row(id)?.finding == :sick
  }
}

// Whether a suspicion of this very hive holds it, by a chain that has no moves.
pub spec fn is_suspect(ledger: Ledger, hive_id: Str) -> Bool {
  any id: Text {
    any chain: List<Exposure> {
      is_chain_holding(ledger, id, chain, hive_id) and chain.size == 1
    }
  }
}

// Whether a chain that now holds the hive ends on this day, and none ends later.
pub spec fn is_last_reached_on(ledger: Ledger, hive_id: Str, day: Date) -> Bool {
  is_reached_on(ledger, hive_id, day) and every id: Text { is_reached_by(ledger, id, hive_id, day) }
}

pub spec fn is_reached_on(ledger: Ledger, hive_id: Str, day: Date) -> Bool {
  any id: Text {
    any end: Exposure {
      is_reason_to_hold(ledger, id, end, hive_id) and end.day == day
    }
  }
}

pub spec fn is_reached_by(ledger: Ledger, id: Text, hive_id: Str, day: Date) -> Bool {
  every end: Exposure {
    if is_reason_to_hold(ledger, id, end, hive_id) { end.day <= day }
  }
}

pub spec fn was_last_found(db: State, hive_id: Str, finding: Finding, day: Date) -> Bool {
  any id: Text {
    is_latest_inspection(db, hive_id, id)
      and db.inspections.row(id) is some(latest)
      and latest.finding == finding
      and latest.day == day
  }
}

// Whether this is the first that fits, for a hive whose last suspect frames came on `last_day`.
pub spec fn is_standing_after(db: State, hive_id: Str, last_day: Date, standing: Standing) -> Bool {
  match standing {
    :suspect => false
    :sick => any day: Date { was_last_found(db, hive_id, :sick, day) }
    :doubtful => any day: Date { was_last_found(db, hive_id, :doubtful, day) }
    :ready(day) => was_last_found(db, hive_id, :healthy, day)
      and last_day.plus_days(21) is some(due)
      and due <= day
    :waiting(due) => last_day.plus_days(21) == due and every finding: Finding {
      every day: Date {
        if was_last_found(db, hive_id, finding, day) { finding == :healthy and day < due }
      }
    }
  }
}

// Whether a held hive stands where the hold list says.
pub spec fn is_standing(db: State, hive_id: Str, standing: Standing) -> Bool {
  if is_suspect(db.ledger, hive_id) { return standing is :suspect }
  any last_day: Date {
    is_last_reached_on(db.ledger, hive_id, last_day)
      and is_standing_after(db, hive_id, last_day, standing)
  }
}

pub spec fn is_ready(db: State, hive_id: Str) -> Bool {
  any day: Date { is_standing(db, hive_id, :ready(day)) }
}

// Whether these are the keys of all that holds a hive, and no others.
pub spec fn are_grounds(ledger: Ledger, grounds: Grounds) -> Bool {
  every key: ClearingKey {
    (suspicion_id, cause) = key
    grounds.keys.has(key) == any end: Exposure {
      is_reason_to_hold(ledger, suspicion_id, end, grounds.hive_id) and end.cause == cause
    }
  }
}

// Whether a hive, as the crew taps it onto a truck, has its own tag, says whether it's held or
// destroyed, and warns of disease just when it should.
pub spec fn is_true_tile(db: State, listed: ListedHive) -> Bool {
  db.hives.row(listed.id) is some(hive)
    and listed.tag == hive.tag
    and listed.yard == hive.yard
    and (listed.status is :held) == is_held(db.ledger, listed.id)
    and (listed.status is :destroyed) == is_destroyed(db.ledger, listed.id)
    and listed.has_warning
      == (was_last_found_sick(db, listed.id)
        and not is_held(db.ledger, listed.id)
        and not is_destroyed(db.ledger, listed.id)
        and not hive.is_retired)
}

// Whether a truck is listed with its own plan, and with each held hive that's on it and no other.
// The page tells the crew to take those off only if it hasn't left.
pub spec fn is_true_listed_truck(db: State, listed: ListedTruck) -> Bool {
  db.trucks.row(listed.id) is some(truck)
    and listed.plan == truck.plan
    and listed.left_at == truck.departure?.at
    and (every name in listed.held { truck.carries(name.id) and is_held(db.ledger, name.id) })
    and every cargo in truck.cargo {
      if is_held(db.ledger, cargo.hive) {
        any name in listed.held { is_name_of(db, name, cargo.hive) }
      }
    }
}

// ## Harm that the rule can't do

// No hive is called ready on the strength of a look that came before disease could show, by any
// chain, or that a later look has overturned. Nor is a suspect.
pub proof fn ready_hive_has_had_time(db: State, hive: Text, id: Text, chain: [Exposure]) {
  require chain.size <= Size.max_items()
  claim if is_ready(db, hive) and is_chain_holding(db.ledger, id, chain, hive) {
    chain.size > 1 and any day: Date {
      was_last_found(db, hive, :healthy, day)
        and day.day_number() - chain[chain.size - 1].day.day_number() >= 21
    }
  }
}

// Being ready lets no hive onto a truck.
pub proof fn ready_hive_is_held(db: State, hive: Text) {
  claim if is_ready(db, hive) { is_held(db.ledger, hive) }
}
