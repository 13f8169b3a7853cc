// What the beekeeper finds when she opens a hive.
import calls
import time { Date }
import server/backend { Staff, Tx, User }
import server/private_rows { Private }
import ../share/findings { Finding }
import ./access
import ./account
import ./entries
import ./records { Inspection, InspectionNote, Note, Reason, Strength, Strike }
import ./shown_rule { is_latest_inspection, was_last_found, was_last_found_sick }
import ./state { State }
import ./strikes { ShownStrike }

pub data NewInspection { day: Date, finding: Finding, strength: Strength?, note: Note = "" }

// `note` is empty for the crew.
pub data ShownInspection {
  id: Text,
  finding: Finding,
  strength: Int?,
  note: Text,
  by: Text,
  strike: ShownStrike?,
}

pub fn shown(db: State, user: User, id: Str, inspection: Inspection) -> ShownInspection {
  ShownInspection {
    id,
    finding: inspection.finding,
    strength: inspection.strength,
    note: access.inspection_note(db, user, id) else "",
    by: account.name_of(db, inspection.signed.by),
    strike: strikes.shown(db, inspection.strike),
  }
}

pub fn latest(db: State, hive_id: Str) -> Inspection? {
  claim (result?.finding == :sick) == was_last_found_sick(db, hive_id)
  claim every finding: Finding {
    every day: Date {
      was_last_found(db, hive_id, finding, day)
        == (result?.finding == finding and result?.day == day)
    }
  }

  ids = db.inspections.all_with_key(it => it.hive, hive_id).keys()
  var found: (Text, Inspection)? = none
  for done, id in ids {
    invariant if found is some((last_id, last)) {
      db.inspections.row(last_id) == last and last.hive == hive_id and last.strike is none
    }

    invariant every i in 0..done {
      if db.inspections.row(ids[i]) is some(other) and other.strike is none {
        found is some((last_id, last))
          and (other.day < last.day or (other.day == last.day and ids[i] <= last_id))
      }
    }

    inspection = db.inspections.get(id) else panic("the index has just listed it")
    if inspection.strike is not none { continue }
    if found is some((last_id, last)) and (inspection.day, id) < (last.day, last_id) { continue }
    found = (id, inspection)
  }

  prove every id: Text { is_latest_inspection(db, hive_id, id) == (found?.0 == id) }
  found?.1
}

export mutation record(
  _: Staff,
  edit db: State,
  edit tx: Tx,
  hive_id: Text,
  inspection: NewInspection,
) {
  // No finding holds a hive, and even a healthy one clears nothing.
  claim identical(db.ledger, old db.ledger)

  NewInspection { day, finding, strength, note } = inspection
  _ = access.hive(db, hive_id)
  entries.check_day(day, tx.now)
  (id, signed) = (tx.new_id(), entries.signature(tx))
  db.inspections.insert(id, Inspection { hive: hive_id, day, finding, strength, signed })
  db.notes.insert(id, Private(tx.user_id, InspectionNote { text: note }))
}

// A visit to a yard, at which several hives were found healthy.
pub data Round { day: Date, note: Note = "" }

// Gives each hive an ordinary inspection, whether or not it's still held.
export mutation record_round(
  staff: Staff,
  edit db: State,
  edit tx: Tx,
  hive_ids: List<Text>,
  round: Round,
) {
  claim identical(db.ledger, old db.ledger)

  if hive_ids.is_empty() { fail calls.invalid("Tick at least one hive.") }
  inspection = NewInspection { day: round.day, finding: :healthy, strength: none, note: round.note }
  for hive_id in Set.of(hive_ids) { record(staff, edit db, edit tx, hive_id, inspection) }
}

export mutation strike(_: Staff, edit db: State, edit tx: Tx, id: Text, reason: Reason) {
  claim identical(db.ledger, old db.ledger)

  var inspection = db.inspections.get(id) else fail calls.not_found("There's no such inspection.")
  if inspection.strike is not none {
    fail calls.invalid("That inspection has already been struck out.")
  }

  inspection.strike = Strike { reason, signed: entries.signature(tx) }
  db.inspections.put(id, inspection)
}
