// The hives to keep off the truck, why each is held, and clearing one.
import calls { Seen }
import json { Json }
import time { Date }
import server/backend { Staff, Tx, User }
import server/store { Table }
import ../share/tags
import ./access
import ./entries
import ./hives { HiveName }
import ./hold_rule { is_held, is_held_by, is_reason_to_hold, is_released }
import ./moves { ShownMove }
import ./records { Clearance, Reason }
import ./release_proof { clears_only_holds, has_distinct_ids, releases_only_answered }
import ./shown_rule {
  are_grounds, end_of, explains, has_none_shorter, is_last_reached_on, is_reached_by, is_reached_on,
  is_ready, is_standing, is_true_row,
}
import ./standings { Standing }
import ./state { Ledger, State }
import ./suspicions { ShownSuspicion }
import ./trace { Exposure, Hold, Outline, Tracer }
import ./trace_proof { has_hold, is_hold_on, is_outline_for, is_sound }

// A suspicion, and the moves that brought it to a hive. There are none for the suspect itself.
pub data ShownChain { suspicion: ShownSuspicion, moves: List<ShownMove> }

fn shown_chain(db: State, hold: Hold) -> ShownChain {
  proved require is_sound(db.ledger, hold)
  claim succeeds and explains(db, result, hold.exposure.hive)
  claim succeeds and result.suspicion.id == hold.suspicion_id and end_of(result) == hold.exposure

  ShownChain {
    suspicion: suspicions.shown(db, hold.suspicion_id),
    moves: moves.shown_each(db, hold.chain[1..].map(step => step.cause)),
  }
}

// `chain` is the shortest of those that hold the hive. If it's long, `left_out` moves are missing
// after its first two.
pub data HeldHive is Json {
  hive: HiveName,
  yard: Text,
  chain: ShownChain,
  left_out: Int,
  other_chains: Int,
  standing: Standing,
}

export query list(_: User, db: State) -> List<HeldHive> {
  // Each held hive is listed once, and no other is.
  claim succeeds and every hive: Text {
    is_held(db.ledger, hive) == any row in result { row.hive.id == hive }
  }

  claim succeeds and every i in 0..result.size {
    every j in 0..i { result[i].hive.id != result[j].hive.id }
  }

  claim succeeds and every row in result { is_true_row(db, row) }
  claim succeeds and every row in result { is_standing(db, row.hive.id, row.standing) }
  claim succeeds and every row in result {
    every id: Text {
      has_none_shorter(db.ledger, id, row.hive.id, row.chain.moves.size + row.left_out)
    }
  }

  // So the list grows only with the number of hives, however the frames went.
  claim succeeds and every row in result { row.chain.moves.size <= 10 }

  by_hive = tally_holds(db.ledger)
  held = by_hive.keys().map(id => held_hive(db, id, by_hive[id]))
  held.sorted_by(it => tags.sort_key(it.hive.tag))
}

// How many holds a hive has, the one with the shortest chain, and the day that the latest began.
data Tally { shortest: Outline, count: Int, last_day: Date }

spec fn is_tally_of(ledger: Ledger, hive: Text, tally: Tally) -> Bool {
  is_outline_for(ledger, tally.shortest, hive)
    and (every id: Text { has_none_shorter(ledger, id, hive, tally.shortest.length()) })
    and is_last_reached_on(ledger, hive, tally.last_day)
}

fn tally_holds(ledger: Ledger) -> Map<Text, Tally> {
  claim every hive: Text { result.has(hive) == is_held(ledger, hive) }
  claim every hive, tally in result { is_tally_of(ledger, hive, tally) }

  var tracer = Tracer(ledger), by_hive = Map<Text, Tally>()
  ids = ledger.suspicions.all().keys()
  for done, id in ids {
    steps = tracer.trail(id)
    for place, step in steps {
      invariant every hive, tally in by_hive { is_outline_for(ledger, tally.shortest, hive) }
      invariant every i in 0..done {
        every hive: Text {
          if is_held_by(ledger, ids[i], hive) { by_hive.has(hive) }
        }
      }

      invariant every i in 0..done {
        every hive, tally in by_hive {
          has_none_shorter(ledger, ids[i], hive, tally.shortest.length())
        }
      }

      invariant every hive, tally in by_hive { is_reached_on(ledger, hive, tally.last_day) }
      invariant every i in 0..done {
        every hive, tally in by_hive { is_reached_by(ledger, ids[i], hive, tally.last_day) }
      }

      invariant every i in 0..place {
        if steps[i].holds() {
          by_hive.get(steps[i].exposure.hive) is some(tally)
            and tally.shortest.length() <= steps[i].distance
            and steps[i].exposure.day <= tally.last_day
        }
      }

      if not step.holds() { continue }
      if edit by_hive.get(step.exposure.hive) is some(tally) {
        tally.count += 1
        if step.exposure.day > tally.last_day { tally.last_day = step.exposure.day }
        if step.distance < tally.shortest.length() {
          tally.shortest = tracer.outline_at(id, steps, place)
        }
      } else {
        by_hive[step.exposure.hive] = Tally {
          shortest: tracer.outline_at(id, steps, place),
          count: 1,
          last_day: step.exposure.day,
        }
      }
    }
  }

  by_hive
}

fn standing_of(db: State, id: Text, tally: Tally) -> Standing {
  proved require is_tally_of(db.ledger, id, tally)
  claim is_standing(db, id, result)

  if tally.shortest.length() == 0 {
    :suspect
  } else {
    standings.after_moves(db, id, tally.last_day)
  }
}

// Returns the hives that are ready to clear, each with the day of its inspection.
pub fn ready_hives(db: State) -> Map<Text, Date> {
  claim every hive: Text { result.has(hive) == is_ready(db, hive) }
  claim every hive, day in result { is_standing(db, hive, :ready(day)) }

  var ready = Map<Text, Date>()
  for id, tally in tally_holds(db.ledger) {
    if standing_of(db, id, tally) is :ready(day) { ready[id] = day }
  }

  ready
}

fn held_hive(db: State, id: Text, tally: Tally) -> HeldHive {
  proved require is_tally_of(db.ledger, id, tally)
  claim succeeds and is_standing(db, id, result.standing)
  claim succeeds and result.hive.id == id and is_true_row(db, result)
  claim succeeds and result.chain.moves.size + result.left_out == tally.shortest.length()

  HeldHive {
    hive: hives.name_of(db, id),
    yard: access.hive(db, id).yard,
    chain: ShownChain {
      suspicion: suspicions.shown(db, tally.shortest.suspicion_id),
      moves: moves.shown_each(db, tally.shortest.move_ids),
    },
    left_out: tally.shortest.left_out,
    other_chains: tally.count - 1,
    standing: standing_of(db, id, tally),
  }
}

// What a decision to clear a hive rests on: the key that each of its holds would be cleared under.
pub data Grounds { hive_id: Text, keys: List<(Text, Text)> }

pub data HiveHolds { grounds: Grounds, chains: List<ShownChain> }

fn holds_on(db: State, hive_id: Str) -> List<Hold> {
  claim every hold in result { is_hold_on(db.ledger, hold, hive_id) }
  claim every id: Text {
    every end: Exposure {
      if is_reason_to_hold(db.ledger, id, end, hive_id) { has_hold(result, id, end) }
    }
  }

  trace.holds_where(db.ledger, (_, exposure) => exposure.hive == hive_id)
}

fn Grounds.new(hive_id: Str, holds: [Hold]) -> Grounds {
  Grounds { hive_id, keys: holds.map(hold => (hold.suspicion_id, hold.exposure.cause)).sorted() }
}

export query of_hive(_: User, db: State, id: Text) -> HiveHolds {
  claim succeeds == (db.hives.row(id) is not none)
  claim if succeeds {
    every chain in result.chains { explains(db, chain, id) }
  }

  // No reason for holding the hive is left out.
  claim if succeeds {
    every suspicion_id: Text {
      every end: Exposure {
        if is_reason_to_hold(db.ledger, suspicion_id, end, id) {
          any chain in result.chains { chain.suspicion.id == suspicion_id and end_of(chain) == end }
        }
      }
    }
  }

  // The grounds that `clear` is sent have no reason whose chain wasn't shown.
  claim if succeeds {
    result.grounds.hive_id == id and every key in result.grounds.keys {
      any chain in result.chains { key == (chain.suspicion.id, end_of(chain).cause) }
    }
  }

  _ = access.hive(db, id)
  holds = holds_on(db, id).sorted_by(hold => hold.chain.size)
  HiveHolds { grounds: Grounds(id, holds), chains: holds.map(hold => shown_chain(db, hold)) }
}

// Clears a hive of the holds that the beekeeper saw. `today` is the date where she is.
export mutation clear(
  _: Staff,
  edit db: State,
  edit tx: Tx,
  seen: Seen<Grounds>,
  today: Date,
  reason: Reason,
) {
  // She's only refused for a wrong date, or if the holds aren't the ones that she saw.
  claim if may_clear(old db, seen.value, today, old tx.now) { succeeds }
  claim if succeeds and entries.is_on_calendar(tx.now) { entries.is_today_somewhere(today, tx.now) }

  // It answers each reason that she saw, and no other.
  claim if succeeds {
    every key: (Text, Text) {
      if seen.value.keys.has(key) {
        db.ledger.clearances.row(key) is some(saved)
          and saved.hive == seen.value.hive_id
          and saved.reason == reason
          and is_clearing_day(old db.ledger, saved.hive, today, saved.day)
      } else {
        db.ledger.clearances.row(key) == (old db.ledger).clearances.row(key)
      }
    }
  }

  // That lets this hive go, and no other.
  claim if succeeds { not is_held(db.ledger, seen.value.hive_id) }
  claim if succeeds and has_distinct_ids(old db.ledger) {
    every hive: Text {
      hive == seen.value.hive_id or not is_released(old db.ledger, db.ledger, hive)
    }
  }

  // The store's rules ask for these.
  claim if succeeds { clears_only_holds(old db.ledger, db.ledger) }
  claim if succeeds and has_distinct_ids(old db.ledger) {
    releases_only_answered(old db.ledger, db.ledger)
  }

  id = seen.value.hive_id
  tag = access.hive(db, id).tag
  entries.check_today(today, tx.now)
  grounds = Grounds(id, holds_on(db, id))
  if grounds.keys.is_empty() { fail calls.invalid("{tag} isn't held any more.") }
  seen.check_unchanged(
    grounds,
    message: "The reasons for holding this hive have changed. Read them again first.",
  )

  save_clearings(edit db, tx, [grounds], today, reason)
}

// Clears each of these hives of all that holds it.
pub fn save_clearings(edit db: State, tx: Tx, chosen: [Grounds], today: Date, reason: Reason) {
  proved require every grounds in chosen { are_grounds(db.ledger, grounds) }
  claim if entries.has_begun(today, tx.now)
      and every it in chosen { has_no_future_move(old db.ledger, it.hive_id, tx.now) } {
    succeeds
  }

  claim identical(db, State {
    ..old db,
    ledger: Ledger { ..old db.ledger, clearances: db.ledger.clearances },
  })

  claim if succeeds {
    every key: (Text, Text) {
      if any grounds in chosen { grounds.keys.has(key) } {
        db.ledger.clearances.row(key) is some(saved)
          and (any grounds in chosen { grounds.keys.has(key) and grounds.hive_id == saved.hive })
          and is_ordinary(old db.ledger, tx, today, reason, saved)
      } else {
        db.ledger.clearances.row(key) == (old db.ledger).clearances.row(key)
      }
    }
  }

  claim if succeeds {
    every grounds in chosen { not is_held(db.ledger, grounds.hive_id) }
  }

  claim if succeeds and has_distinct_ids(old db.ledger) {
    every hive: Text {
      if is_released(old db.ledger, db.ledger, hive) {
        any grounds in chosen { grounds.hive_id == hive }
      }
    }
  }

  // The store's rules ask for these.
  claim if succeeds { clears_only_holds(old db.ledger, db.ledger) }
  claim if succeeds and has_distinct_ids(old db.ledger) {
    releases_only_answered(old db.ledger, db.ledger)
      and every grounds in chosen { is_answered(db.ledger, grounds, today, reason) }
  }

  clearances = chosen.map(grounds => clearance_for(db, tx, grounds.hive_id, today, reason))
  put_clearances(edit db.ledger.clearances, chosen, clearances)

  // No key can be shared by two hives.
  proof release_proof.cause_has_one_hive(old db.ledger)
  prove if has_distinct_ids(old db.ledger) {
    every grounds in chosen {
      every key in grounds.keys { db.ledger.clearances.row(key)?.hive == grounds.hive_id }
    }
  }

  // All that had reached those hives is now cleared, and nothing new can have reached them.
  proof release_proof.clearances_make_no_chain(old db.ledger, db.ledger)
  proof release_proof.clearing_releases_no_other(
    old db.ledger,
    db.ledger,
    chosen.map(it => it.hive_id),
  )
}

// Saves each hive's clearance under every key of its grounds.
fn put_clearances(
  edit table: Table<(Text, Text), Clearance>,
  chosen: [Grounds],
  clearances: [Clearance],
) {
  proved require chosen.size == clearances.size
  claim every key: (Text, Text) {
    if any grounds in chosen { grounds.keys.has(key) } {
      any i in 0..chosen.size { chosen[i].keys.has(key) and table.row(key) == clearances[i] }
    } else {
      table.row(key) == (old table).row(key)
    }
  }

  for done, grounds in chosen {
    invariant every key: (Text, Text) {
      if any i in 0..done { chosen[i].keys.has(key) } {
        any i in 0..done { chosen[i].keys.has(key) and table.row(key) == clearances[i] }
      } else {
        table.row(key) == (old table).row(key)
      }
    }

    spec earlier = table
    for at, key in grounds.keys {
      invariant every other: (Text, Text) {
        table.row(other)
          == if grounds.keys[..at].has(other) { some(clearances[done]) } else { earlier.row(other) }
      }

      table.put(key, clearances[done])
    }
  }
}

fn clearance_for(db: State, tx: Tx, id: Text, today: Date, reason: Reason) -> Clearance {
  claim if entries.has_begun(today, tx.now) and has_no_future_move(db.ledger, id, tx.now) {
    succeeds
  }

  claim if succeeds {
    result.hive == id and is_ordinary(db.ledger, tx, today, reason, result)
  }

  // A move can be dated in the future if it was recorded while the server's clock was fast.
  day = clearing_day(db, id, today)
  if not entries.has_begun(day, tx.now) {
    fail calls.invalid(
      "A move out of {hives.name_of(db, id).tag} is dated {day}, which hasn't come yet. Strike it out, or wait until then."
    )
  }

  Clearance { hive: id, day, reason, signed: entries.signature(tx) }
}

spec fn is_ordinary(ledger: Ledger, tx: Tx, today: Date, reason: Reason, saved: Clearance) -> Bool {
  saved.reason == reason
    and saved.signed.by == tx.user_id
    and saved.signed.at == tx.now
    and entries.has_begun(saved.day, tx.now)
    and is_clearing_day(ledger, saved.hive, today, saved.day)
}

// Someone in a time zone ahead of hers may already have taken frames from the hive "tomorrow". If
// the clearing were dated before that move, it would release the hive that got them.
fn clearing_day(db: State, hive_id: Str, today: Date) -> Date {
  claim is_clearing_day(db.ledger, hive_id, today, result)

  ids = db.ledger.moves.all_with_key(it => it.from, hive_id).keys()
  var latest = today
  for done, id in ids {
    invariant every i in 0..done {
      if db.ledger.moves.row(ids[i]) is some(taken) and taken.strike is none { taken.day <= latest }
    }

    move = db.ledger.moves.get(id) else panic("the index has just listed it")
    if move.strike is none and move.day > latest { latest = move.day }
  }

  latest
}

spec fn may_clear(db: State, seen: Grounds, today: Date, now: Moment) -> Bool {
  db.hives.row(seen.hive_id) is not none
    and is_held(db.ledger, seen.hive_id)
    and seen == Grounds(seen.hive_id, holds_on(db, seen.hive_id))
    and entries.is_today_somewhere(today, now)
    and has_no_future_move(db.ledger, seen.hive_id, now)
}

// Whether every move out of a hive is on a day that has begun.
pub spec fn has_no_future_move(ledger: Ledger, hive_id: Str, now: Moment) -> Bool {
  every day: Date {
    if gave_frames_on(ledger, hive_id, day) { entries.has_begun(day, now) }
  }
}

// Whether each of a hive's grounds has a clearance, with this reason and the right day.
pub spec fn is_answered(ledger: Ledger, grounds: Grounds, today: Date, reason: Reason) -> Bool {
  every key in grounds.keys {
    ledger.clearances.row(key) is some(saved)
      and saved.hive == grounds.hive_id
      and saved.reason == reason
      and is_clearing_day(ledger, saved.hive, today, saved.day)
  }
}

// A clearing is dated today, or by the hive's last move out if that's later.
spec fn is_clearing_day(ledger: Ledger, hive_id: Str, today: Date, day: Date) -> Bool {
  (day == today or (day > today and gave_frames_on(ledger, hive_id, day))) and every other: Date {
    if gave_frames_on(ledger, hive_id, other) { other <= day }
  }
}

spec fn gave_frames_on(ledger: Ledger, hive_id: Str, day: Date) -> Bool {
  any id: Text {
    ledger.moves.row(id) is some(move)
      and move.from == hive_id
      and move.day == day
      and move.strike is none
  }
}
