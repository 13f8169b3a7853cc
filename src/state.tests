// These tests break each rule in `State.rules` on purpose. The mutations never do, so nothing else
// would notice if a rule were weakened or removed.
import time { Date }
import ./records { Cargo, Plan, Signature, Strike }
import ./helpers/dates { february, march }
import ./helpers/rows {
  cals_move, clearance_of, destruction_of, first_of_march, signed_by, struck_by, suspicion_of,
}

fn three_hives() -> State {
  var db = State {}
  db.hives.insert("a", Hive { tag: "A", yard: "Home yard" })
  db.hives.insert("b", Hive { tag: "B", yard: "Home yard" })
  db.hives.insert("c", Hive { tag: "C", yard: "Home yard" })
  db
}

// Returns whether the rules let this person make the edit. Bea is the beekeeper.
fn allows(before: State, user_id: Str, make_edit: fn(edit State)) -> Bool {
  role = if user_id == "bea" { Role.beekeeper } else { Role.crew }
  var after = copy before, tx = saved_state.fake_tx(user_id, first_of_march, role.rank())
  make_edit(edit after)
  saved_state.run_rules(before, after, edit tx)
  tx.broken_rule is none
}

test "only the beekeeper can set someone else's name" {
  expect allows(State {}, each("cal", "bea"), db => db.names.put("cal", "Cal"))
  expect not allows(State {}, "dev", db => db.names.put("cal", "Cal"))
}

test "a hive is never removed, and only the beekeeper edits one" {
  changed = each(
    Hive { tag: "Z", yard: "Home yard" },
    Hive { tag: "A", yard: "Away" },
    Hive { tag: "A", yard: "Home yard", is_retired: true },
  )
  expect allows(three_hives(), "bea", db => db.hives.put("a", changed))
  expect not allows(three_hives(), "cal", db => db.hives.put("a", changed))
  expect not allows(three_hives(), "bea", db => db.hives.remove("a"))
}

test "a move is in its recorder's name, between real hives, and not in the future" {
  move = cals_move("a", "b", 5)
  expect allows(three_hives(), "cal", db => db.ledger.moves.put("m", move))
  expect not allows(three_hives(), each("dev", "bea"), db => db.ledger.moves.put("m", move))
  wrong = each(Move { ..move, day: march(2) }, Move { ..move, to: "z" }, Move { ..move, from: "z" })
  expect not allows(three_hives(), "cal", db => db.ledger.moves.put("m", wrong))
}

test "a move can only be struck out, by its recorder or the beekeeper" {
  move = cals_move("a", "b", 5)
  var before = three_hives()
  before.ledger.moves.insert("m", move)
  for who in ["cal", "bea", "dev"] {
    struck = Move { ..move, strike: struck_by(who) }
    expect allows(before, who, db => db.ledger.moves.put("m", struck)) == (who != "dev")
    expect not allows(before, who, db => db.ledger.moves.put("m", Move { ..struck, to: "c" }))
    expect not allows(before, who, db => db.ledger.moves.remove("m"))
  }
}

// Hive "a" is suspect, and has given frames to "b".
fn two_held() -> State {
  var db = three_hives()
  db.ledger.suspicions.insert("s", suspicion_of("a", 10))
  db.ledger.moves.insert("m", cals_move("a", "b", 12))
  db
}

test "only the beekeeper raises or withdraws a suspicion, and nobody rewrites one" {
  for who in ["bea", "cal"] {
    raised = Suspicion { ..suspicion_of("c", 1), signed: signed_by(who) }
    withdrawn = Suspicion { ..suspicion_of("a", 10), strike: struck_by(who) }
    expect allows(two_held(), who, db => db.ledger.suspicions.put("t", raised)) == (who == "bea")
    expect allows(two_held(), who, db => db.ledger.suspicions.put("s", withdrawn)) == (who == "bea")
    expect not allows(two_held(), who, db => db.ledger.suspicions.put("s", suspicion_of("a", 20)))
    expect not allows(two_held(), who, db => db.ledger.suspicions.remove("s"))
  }
}

test "only the beekeeper clears a hive" {
  for who in ["bea", "cal"] {
    clearance = Clearance { ..clearance_of("b", 20), signed: signed_by(who) }
    expect allows(two_held(), who, db => db.ledger.clearances.put(("s", "m"), clearance))
      == (who == "bea")
  }
}

test "a clearing isn't dated in the future" {
  day = each(1, 2)
  clearance = Clearance { ..clearance_of("b", 20), day: march(day) }
  expect allows(two_held(), "bea", db => db.ledger.clearances.put(("s", "m"), clearance))
    == (day == 1)
}

test "a clearing answers a hold on the hive that it names" {
  var before = two_held()
  before.ledger.moves.insert("early", cals_move("a", "c", 9))
  before.ledger.suspicions.insert("gone", Suspicion {
    ..suspicion_of("c", 1),
    strike: struck_by("bea"),
  })

  answers: [(Text, Text, Text)] = [("s", "s", "a"), ("s", "m", "b")]
  for suspicion in ["s", "gone", "not yet raised"] {
    for cause in [suspicion, "m", "early", "not yet recorded"] {
      for hive in ["a", "b", "c"] {
        clearance = clearance_of(hive, 20)
        expect allows(before, "bea", db => db.ledger.clearances.put((suspicion, cause), clearance))
          == answers.has((suspicion, cause, hive))
      }
    }
  }
}

test "the crew can't release a hive by striking out a move" {
  for who in ["bea", "cal"] {
    struck = Move { ..cals_move("a", "b", 12), strike: struck_by(who) }
    expect allows(two_held(), who, db => db.ledger.moves.put("m", struck)) == (who == "bea")
  }
}

// Replaces the move "m" of `two_held` with "n".
fn put_correction(edit db: State, who: Str, next: Move) {
  db.ledger.moves.put("n", Move { ..next, signed: signed_by(who) })
  db.ledger.moves.put("m", Move {
    ..cals_move("a", "b", 12),
    strike: struck_by(who),
    replaced_by: "n",
  })
}

test "a move is corrected by its recorder or the beekeeper, and keeps its hives and its note" {
  (who, next) = (each("cal", "bea", "dev"), cals_move("a", "b", 13))
  expect allows(two_held(), who, db => put_correction(edit db, who, next)) == (who != "dev")
  for wrong in [
    Move { ..next, from: "c" },
    Move { ..next, to: "c" },
    Move { ..next, note: "New" },
  ] {
    expect not allows(two_held(), who, db => put_correction(edit db, who, wrong))
  }
}

test "the crew can't release a hive by correcting a move" {
  (who, day) = (each("cal", "bea"), each(9, 10))
  expect allows(two_held(), who, db => put_correction(edit db, who, cals_move("a", "b", day)))
    == (who == "bea" or day == 10)
}

test "a corrected move stops counting, and gives way to one that's new" {
  move = cals_move("a", "b", 12)
  var before = two_held()
  before.ledger.moves.insert("other", move)
  for next_id in ["n", "m", "other", "missing"] {
    replaced = Move { ..move, strike: struck_by("bea"), replaced_by: next_id }
    is_allowed = allows(before, "bea", db => {
      put_correction(edit db, "bea", move)
      db.ledger.moves.put("m", replaced)
    })

    expect is_allowed == (next_id == "n")
  }

  expect not allows(before, "cal", db => {
    db.ledger.moves.put("n", move)
    db.ledger.moves.put("o", Move { ..move, replaced_by: "n" })
  })
}

test "a move that's corrected or struck out gets no further version" {
  struck = Move { ..cals_move("a", "b", 12), strike: struck_by("bea") }
  var before = two_held()
  before.ledger.moves.put("first", cals_move("a", "b", 13))
  before.ledger.moves.put("m", each(struck, Move { ..struck, replaced_by: "first" }))
  expect not allows(before, "bea", db => put_correction(edit db, "bea", cals_move("a", "b", 14)))
}

fn truck_with(hive: Str, by: Str = "cal") -> Truck {
  plan = Plan { name: "Flatbed", destination: "Orchard", day: march(3), room: 5 }
  Truck { plan, cargo: [Cargo { hive, yard: "Home yard", signed: signed_by(by) }] }
}

fn departed_with(hive: Str) -> Truck { Truck { ..truck_with(hive), departure: signed_by("cal") } }

test "a held hive is never loaded" {
  (hive, who) = (each("a", "b", "c"), each("cal", "bea"))
  expect allows(two_held(), who, db => db.trucks.put("t", truck_with(hive, by: who)))
    == (hive == "c")
}

test "a truck never leaves with a held hive" {
  hive = each("b", "c")
  var before = two_held()
  before.trucks.insert("t", truck_with(hive))
  expect allows(before, "cal", db => db.trucks.put("t", departed_with(hive))) == (hive == "c")
}

test "a hive is on one waiting truck at most, and no two hives share a tag" {
  var db = three_hives()
  db.trucks.insert("waiting", truck_with("a"))
  db.trucks.insert("gone", departed_with("b"))
  expect db.trucks.has_conflict("t", truck_with("a"))
  expect not db.trucks.has_conflict("t", truck_with("b"))
  expect db.hives.has_conflict("z", Hive { tag: "a", yard: "Away" })
}

test "no new tag or yard has a hidden difference, though old ones stay" {
  var before = three_hives()
  before.hives.insert("old", Hive { tag: "X  1", yard: "Far  field" })
  added: [(Hive, Bool)] = [
    (Hive { tag: "X 2", yard: "Home yard" }, true),
    (Hive { tag: "X 2", yard: "Far  field" }, true),
    (Hive { tag: "X  2", yard: "Home yard" }, false),
    (Hive { tag: "x 1", yard: "Home yard" }, false),
    (Hive { tag: "X 2", yard: "Far\tfield" }, false),
  ]
  id = each("a", "new")
  for (hive, is_allowed) in added {
    expect allows(before, "bea", db => db.hives.put(id, hive)) == is_allowed
  }

  retired = Hive { tag: "X  1", yard: "Far  field", is_retired: true }
  expect allows(before, "bea", db => db.hives.put("old", retired))
  truck = truck_with("a")
  untidy = Truck { ..truck, plan: Plan { ..truck.plan, destination: "Pear  block" } }
  expect not allows(before, "cal", db => db.trucks.put("t", untidy))
}

test "the crew moves a hive only by sending off the truck that it's on" {
  var before = three_hives()
  before.trucks.insert("t", truck_with("a"))
  before.trucks.insert("other", truck_with("b"))
  hive = each("a", "b", "c")
  is_allowed = allows(before, "cal", db => {
    db.trucks.put("t", departed_with("a"))
    _ = db.hives.update(hive, it => { it.yard = "Orchard" })
  })

  expect is_allowed == (hive == "a")
}

test "a truck that has left never changes" {
  var before = three_hives()
  before.trucks.insert("t", departed_with("c"))
  expect not allows(
    before,
    "bea",
    db => db.trucks.put("t", each(truck_with("c"), departed_with("b"))),
  )
  expect not allows(before, "bea", db => db.trucks.remove("t"))
}

fn beas_inspection() -> Inspection {
  Inspection { hive: "a", day: march(1), finding: :healthy, strength: 9, signed: signed_by("bea") }
}

test "only the beekeeper records inspections" {
  for who in ["bea", "cal"] {
    inspection = Inspection { ..beas_inspection(), signed: signed_by(who) }
    note = Private(who, InspectionNote { text: "Fine" })
    expect allows(three_hives(), who, db => db.inspections.put("i", inspection)) == (who == "bea")
    expect allows(three_hives(), who, db => db.notes.put("i", note)) == (who == "bea")
  }
}

test "nobody loads or sends a truck in another's name" {
  var before = three_hives()
  expect not allows(before, "dev", db => db.trucks.put("t", truck_with("c")))
  before.trucks.insert("t", truck_with("c"))
  expect not allows(before, "dev", db => db.trucks.put("t", departed_with("c")))
}

test "a loading and a departure have the time that they were made" {
  signed = Signature { by: "cal", at: first_of_march + each(-1s, 0s, 1s) }
  loaded = Truck { ..truck_with("c"), cargo: [Cargo { hive: "c", yard: "Home yard", signed }] }
  for truck in [loaded, Truck { ..truck_with("c"), departure: signed }] {
    expect allows(three_hives(), "cal", db => db.trucks.put("t", truck))
      == (signed.at == first_of_march)
  }
}

test "clearing one hive releases no other" {
  day = each(11, 12)
  clearance = clearance_of("a", day)
  expect allows(two_held(), "bea", db => db.ledger.clearances.put(("s", "s"), clearance))
    == (day == 12)
}

test "clearing several hives releases no other" {
  var before = two_held()
  before.ledger.moves.insert("n", cals_move("b", "c", 14))
  day = each(13, 14)
  is_allowed = allows(before, "bea", db => {
    db.ledger.clearances.put(("s", "s"), clearance_of("a", 20))
    db.ledger.clearances.put(("s", "m"), clearance_of("b", day))
  })

  expect is_allowed == (day == 14)
}

test "no move has a suspicion's id" {
  id = each("s", "m", "new")
  expect allows(two_held(), "cal", db => db.ledger.moves.put(id, cals_move("a", "c", 12)))
    == (id == "new")
  expect allows(two_held(), "bea", db => db.ledger.suspicions.put(id, suspicion_of("c", 12)))
    == (id == "new")
}

// ## Destructions

fn with_destruction(take db: State, destruction: Destruction) -> State {
  db.ledger.destructions.insert("d", destruction)
  db
}

test "only the beekeeper records or strikes out a destruction, of a hive that exists" {
  destroyed = with_destruction(three_hives(), destruction_of("c", 5))
  for who in ["bea", "cal"] {
    recorded = Destruction { ..destruction_of("c", 5), signed: signed_by(who) }
    struck = Destruction { ..destruction_of("c", 5), strike: struck_by(who) }
    expect allows(three_hives(), who, db => db.ledger.destructions.put("d", recorded))
      == (who == "bea")
    expect allows(destroyed, who, db => db.ledger.destructions.put("d", struck)) == (who == "bea")
    expect not allows(destroyed, who, db => db.ledger.destructions.remove("d"))
  }

  expect not allows(
    three_hives(),
    "bea",
    db => db.ledger.destructions.put("d", destruction_of("z", 5)),
  )
  expect destroyed.ledger.destructions.has_conflict("again", destruction_of("c", 6))
}

test "a destroyed hive is never on a waiting truck, whichever comes first" {
  hive = each("a", "c")
  destroyed = with_destruction(three_hives(), destruction_of("c", 5))
  expect allows(destroyed, "cal", db => db.trucks.put("t", truck_with(hive))) == (hive == "a")

  var loaded = three_hives()
  loaded.trucks.insert("t", truck_with("c"))
  loaded.trucks.insert("gone", departed_with("a"))
  expect allows(loaded, "bea", db => db.ledger.destructions.put("d", destruction_of(hive, 5)))
    == (hive == "a")
}

test "no move goes into a hive after its destruction, whichever comes first" {
  day = each(11, 12)
  expect allows(two_held(), "bea", db => db.ledger.destructions.put("d", destruction_of("b", day)))
    == (day == 12)
  destroyed = with_destruction(three_hives(), destruction_of("b", day))
  expect allows(destroyed, "cal", db => db.ledger.moves.put("m", cals_move("a", "b", 12)))
    == (day == 12)
}

// ## What holds for every kind of entry

type EntryKind = move | inspection | suspicion | clearing | destruction
data Entry { signed: Signature = signed_by("bea"), day: Date = march(1), strike: Strike? = none }

// Saves an entry in `two_held`, under the same key each time.
fn put_entry(edit db: State, kind: EntryKind, entry: Entry) {
  Entry { signed, day, strike } = entry
  match kind {
    :move => db.ledger.moves.put("e", Move { ..cals_move("c", "a", 1), signed, day, strike })
    :inspection => db.inspections.put("e", Inspection { ..beas_inspection(), signed, day, strike })
    :suspicion => {
      db.ledger.suspicions.put("e", Suspicion {
        ..suspicion_of("c", 1),
        signed,
        since: day,
        strike,
      })
    }
    :destruction => {
      db.ledger.destructions.put("e", Destruction { ..destruction_of("c", 1), signed, day, strike })
    }
    :clearing => {
      db.ledger.clearances.put(("s", "m"), Clearance { ..clearance_of("b", 1), signed, day })
    }
  }
}

fn with_entry(kind: EntryKind, entry: Entry) -> State {
  var db = two_held()
  put_entry(edit db, kind, entry)
  db
}

// Returns whether the beekeeper may save an entry, which is new if `was` is none.
fn may_save(kind: EntryKind, was: Entry?, now: Entry) -> Bool {
  before = if was is some(entry) { with_entry(kind, entry) } else { two_held() }
  allows(before, "bea", db => put_entry(edit db, kind, now))
}

test "an entry has its maker's name and the time, and a day that has come" {
  for kind in EntryKind.all {
    expect may_save(kind, none, Entry {})
    expect not may_save(kind, none, Entry { day: march(2) })
    expect not may_save(kind, none, Entry { signed: signed_by("cal") })
    for at in [first_of_march - 1s, first_of_march + 1s] {
      expect not may_save(kind, none, Entry { signed: Signature { by: "bea", at } })
    }
  }
}

test "a suspicion or an inspection is about a hive that exists" {
  hive = each("c", "z")
  (suspicion, inspection) = (suspicion_of(hive, 1), Inspection { ..beas_inspection(), hive })
  expect allows(three_hives(), "bea", db => db.ledger.suspicions.put("s", suspicion))
    == (hive == "c")
  expect allows(three_hives(), "bea", db => db.inspections.put("i", inspection)) == (hive == "c")
}

test "an entry is never rewritten or erased" {
  for kind in EntryKind.all {
    expect not may_save(kind, Entry { day: february(20) }, Entry {})
  }

  expect not allows(with_entry(:inspection, Entry {}), "bea", db => db.inspections.remove("e"))
  cleared = with_entry(:clearing, Entry {})
  expect not allows(cleared, "bea", db => db.ledger.clearances.remove(("s", "m")))
}

test "an entry is struck out once and for good, in the striker's name, and stays as it was" {
  (struck, forged) = (Entry { strike: struck_by("bea") }, Entry { strike: struck_by("cal") })
  for kind in [EntryKind.move, :inspection, :suspicion, :destruction] {
    expect may_save(kind, Entry {}, struck)
    expect not may_save(kind, Entry { day: february(20) }, struck)
    expect not may_save(kind, Entry {}, forged) and not may_save(kind, none, forged)
    expect not may_save(kind, forged, struck) and not may_save(kind, struck, Entry {})
  }
}

test "an inspection's note is never rewritten or erased" {
  var before = three_hives()
  before.notes.insert("i", Private("bea", InspectionNote { text: "Fine" }))
  rewritten = Private("bea", InspectionNote { text: "Weak" })
  expect not allows(before, "bea", db => db.notes.put("i", rewritten))
  expect not allows(before, "bea", db => db.notes.remove("i"))
}
