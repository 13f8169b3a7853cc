import ./records { Move }
import ./helpers/rows { cals_move, clearance_of, destruction_of, struck_by, suspicion_of }

// Hive "a" is suspect from February 10. A move's id is its place in the list.
fn ledger_with(moves: [(Str, Str, Int)]) -> Ledger {
  var ledger = Ledger {}
  ledger.suspicions.insert("s", suspicion_of("a", 10))
  for i, (from, to, day) in moves { ledger.moves.insert("{i}", cals_move(from, to, day)) }
  ledger
}

fn held(ledger: Ledger) -> Text { held_hives(ledger).into_list().sorted().join("") }

test "a chain begins on or after the suspect day" {
  expect held(Ledger {}) == ""
  expect held(ledger_with([("a", "b", 9), ("a", "c", 10), ("a", "d", 11)])) == "acd"
}

test "a chain goes in date order, whichever move was recorded first" {
  expect held(ledger_with([("b", "c", 11), ("b", "d", 13), ("a", "b", 12)])) == "abd"
}

test "moves on one day count in either order, even in a circle" {
  expect held(ledger_with([("c", "a", 12), ("b", "c", 12), ("a", "b", 12)])) == "abc"
}

test "a hive that only gave frames to the suspect isn't held" {
  expect held(ledger_with([("b", "a", 12)])) == "a"
}

test "a longer chain that arrives sooner explains what a shorter one can't" {
  ledger = ledger_with([("a", "c", 20), ("a", "b", 11), ("b", "c", 12), ("c", "d", 15)])
  chains =
    holds_where(ledger, (_, _) => true).map(hold => hold.chain.map(step => step.hive).join(""))
  expect chains == ["a", "ac", "ab", "abc", "abcd"]
}

test "a cleared hive passes on only the frames that left it by the day of its clearing" {
  var ledger = ledger_with([("a", "b", 11), ("b", "c", 12), ("b", "d", 15), ("b", "e", 16)])
  ledger.clearances.insert(("s", "0"), clearance_of("b", 15))
  expect held(ledger) == "acd"

  ledger.moves.insert("late", cals_move("a", "b", 13))
  expect held(ledger) == "abcde"
}

// ## A slow model
// There are few hives and days, so that chains often cross and dates often tie.

type SomeHive = a | b | c | d
type SomeDay = Int where 9 <= it <= 13
data SomeMove { from: SomeHive, to: SomeHive, day: SomeDay, cleared_on: SomeDay?, is_struck: Bool }

// Frames that are suspect until the end of the day that they're cleared on, if they ever are.
data Taint { hive: SomeHive, cleared_on: SomeDay? }

// Lives through each day in turn, and repeats its moves until their order can't matter.
fn held_by_replay(moves: [SomeMove], cleared_on: SomeDay?) -> Text {
  var taints: List<Taint> = [Taint { hive: :a, cleared_on }]
  for day in 10..=13 {
    for _ in SomeHive.all {
      for move in moves.filter(it => it.day == day and not it.is_struck) {
        if taints.any(it => it.hive == move.from and day <= Int(it.cleared_on else 13)) {
          taints.push(Taint { hive: move.to, cleared_on: move.cleared_on })
        }
      }
    }
  }

  SomeHive.all
    .filter(hive => taints.has(Taint { hive, cleared_on: none }))
    .map(it => Text(it.name))
    .join("")
}

test "the trace agrees with a replay of each day" (
  drawn: List<SomeMove>,
  cleared_on: SomeDay?,
  destroyed: SomeHive,
) {
  moves = drawn.filter(move => move.from != move.to)
  var ledger = ledger_with([])
  if cleared_on is some(day) { ledger.clearances.insert(("s", "s"), clearance_of("a", day)) }
  for i, move in moves {
    strike = if move.is_struck { some(struck_by("bea")) } else { none }
    ledger.moves.insert("{i}", Move { ..cals_move(move.from.name, move.to.name, move.day), strike })
    if move.cleared_on is some(day) {
      ledger.clearances.insert(("s", "{i}"), clearance_of(move.to.name, day))
    }
  }

  expect held(ledger) == held_by_replay(moves, cleared_on)

  // A destruction takes its own hive off the list, and no other.
  ledger.destructions.insert("d", destruction_of(destroyed.name, 11))
  expect held(ledger) == held_by_replay(moves, cleared_on).replace(destroyed.name, "")
  expect ends_where(ledger, (_, _) => true).map(end => end.exposure)
    == holds_where(ledger, (_, _) => true).map(hold => hold.exposure)
}
