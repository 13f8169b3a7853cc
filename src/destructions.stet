// Recording that a hive was destroyed with its combs, and taking that back.
import calls
import time { Date }
import server/backend { Staff, Tx }
import ./access
import ./account
import ./entries
import ./hold_rule { is_destroyed, keeps_other_holds }
import ./loading
import ./records { Destruction, Reason, Strike }
import ./state { Ledger, State }
import ./strikes { ShownStrike }

pub data ShownDestruction { id: Text, reason: Text, by: Text, strike: ShownStrike? }

pub fn shown(db: State, id: Str, destruction: Destruction) -> ShownDestruction {
  ShownDestruction {
    id,
    reason: destruction.reason,
    by: account.name_of(db, destruction.signed.by),
    strike: strikes.shown(db, destruction.strike),
  }
}

pub fn destroyed_hives(ledger: Ledger) -> Set<Text> {
  claim every hive: Text { result.has(hive) == is_destroyed(ledger, hive) }

  ids = ledger.destructions.all().keys()
  var destroyed = Set<Text>()
  for done, id in ids {
    invariant every hive in destroyed { is_destroyed(ledger, hive) }
    invariant every i in 0..done {
      if ledger.destructions.row(ids[i]) is some(it) and it.strike is none {
        destroyed.has(it.hive)
      }
    }

    destruction = ledger.destructions.get(id) else panic("the table has just listed it")
    if destruction.strike is none { destroyed.add(destruction.hive) }
  }

  destroyed
}

// Returns the day that a hive was destroyed, unless that has been struck out.
pub fn destroyed_on(ledger: Ledger, hive_id: Str) -> Date? {
  claim (result is not none) == is_destroyed(ledger, hive_id)
  claim every day: Date {
    (result is some(destroyed) and destroyed < day) == was_destroyed_before(ledger, hive_id, day)
  }

  ledger.destructions.all_with_key(it => it.standing, hive_id).values().map(it => it.day).min()
}

pub spec fn was_destroyed_before(ledger: Ledger, hive_id: Str, day: Date) -> Bool {
  any id: Text {
    ledger.destructions.row(id) is some(destruction)
      and destruction.hive == hive_id
      and destruction.strike is none
      and destruction.day < day
  }
}

// Returns the day of a move into a hive that came after `day`, and isn't struck out.
pub fn later_move_in(ledger: Ledger, hive_id: Str, day: Date) -> Date? {
  claim (result is not none) == got_frames_after(ledger, hive_id, day)

  ids = ledger.moves.all_with_key(it => it.to, hive_id).keys()
  for done, id in ids {
    invariant every i in 0..done {
      if ledger.moves.row(ids[i]) is some(it) and it.strike is none { it.day <= day }
    }

    move = ledger.moves.get(id) else panic("the index has just listed it")
    if move.strike is none and move.day > day { return move.day }
  }

  none
}

spec fn got_frames_after(ledger: Ledger, hive_id: Str, day: Date) -> Bool {
  any id: Text {
    ledger.moves.row(id) is some(move)
      and move.to == hive_id
      and move.strike is none
      and move.day > day
  }
}

export mutation record(
  _: Staff,
  edit db: State,
  edit tx: Tx,
  hive_id: Text,
  day: Date,
  reason: Reason,
) {
  claim succeeds
    == ((old db).hives.has(hive_id)
      and entries.is_fair_day(day, old tx.now)
      and not is_destroyed(old db.ledger, hive_id)
      and not got_frames_after(old db.ledger, hive_id, day)
      and every truck_id: Text { not loading.is_aboard(old db, truck_id, hive_id) })

  claim if succeeds {
    any id: Text {
      db.ledger.destructions.row(id)
        == Destruction { hive: hive_id, day, reason, signed: entries.signature(tx) }
    }
  }

  claim keeps_other_holds(old db.ledger, db.ledger, hive_id)

  tag = access.hive(db, hive_id).tag
  entries.check_day(day, tx.now)
  if destroyed_on(db.ledger, hive_id) is not none {
    fail calls.invalid("{tag} has already been destroyed.")
  }

  if db.trucks.find(it => it.aboard, hive_id) is some((_, truck)) {
    fail calls.invalid("{tag} is on {truck.plan.name}. Take it off first.")
  }

  if later_move_in(db.ledger, hive_id, day) is some(later) {
    fail calls.invalid(
      "{tag} got frames after that, on {later}. Check the tag and the day.",
      field: "day",
    )
  }

  destruction = Destruction { hive: hive_id, day, reason, signed: entries.signature(tx) }
  db.ledger.destructions.insert(tx.new_id(), destruction)
}

export mutation strike(_: Staff, edit db: State, edit tx: Tx, id: Text, reason: Reason) {
  claim succeeds == ((old db).ledger.destructions.row(id) is some(was) and was.strike is none)
  claim if succeeds { db.ledger.destructions.row(id)?.strike is not none }
  claim if (old db).ledger.destructions.row(id) is some(was) {
    keeps_other_holds(old db.ledger, db.ledger, was.hive)
  }

  var destruction =
    db.ledger.destructions.get(id) else fail calls.not_found("There's no such destruction.")
  if destruction.strike is not none {
    fail calls.invalid("That destruction has already been struck out.")
  }

  destruction.strike = Strike { reason, signed: entries.signature(tx) }
  db.ledger.destructions.put(id, destruction)
}
