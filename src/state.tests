// These tests break each rule in `State.rules` on purpose. The mutations never do, so nothing else
// would notice if a rule were weakened or removed.

fn three_hives() -> State {
  var db = State {}
  db.hives.insert("a", Hive { tag: "A", yard: "Home" })
  db.hives.insert("b", Hive { tag: "B", yard: "Home" })
  db.hives.insert("c", Hive { tag: "C", yard: "Home" })
  db
}

// Returns whether the rules let this person make the edit. Bea is the beekeeper.
fn allows(before: State, user_id: Str, make_edit: fn(edit State)) -> Bool {
  role = if user_id == "bea" { Role.beekeeper } else { Role.crew }
  var after = copy before, tx = saved_state.fake_tx(user_id, Moment.epoch(), role.rank())
  make_edit(edit after)
  saved_state.run_rules(before, after, edit tx)
  tx.broken_rule is none
}

test "only the beekeeper can set someone else's name" {
  expect allows(State {}, each("cal", "bea"), db => db.names.put("cal", "Cal"))
  expect not allows(State {}, "dev", db => db.names.put("cal", "Cal"))
}

test "a hive is never removed, and only the beekeeper edits one" {
  changed = each(
    Hive { tag: "Z", yard: "Home" },
    Hive { tag: "A", yard: "Away" },
    Hive { tag: "A", yard: "Home", is_retired: true },
  )
  expect allows(three_hives(), "bea", db => db.hives.put("a", changed))
  expect not allows(three_hives(), "cal", db => db.hives.put("a", changed))
  expect not allows(three_hives(), "bea", db => db.hives.remove("a"))
}
