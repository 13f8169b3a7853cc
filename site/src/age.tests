import random

fn at(second: Int) -> Moment {
  Moment.checked_from_ms(second * 1_000) else panic("it's in range")
}

test "results that come after their change was undone have their own time" {
  var age = Age(1, at(0))
  age.hear(2, at(60))
  age.hear(1, at(300))
  expect age.as_of == at(300)
  age.show(2)
  expect age.as_of == at(60)
}

test "a screen that's always a little behind keeps a recent time" {
  var age = Age(0, at(0))
  for change in 1..=100 {
    age.hear(u32(change), at(change * 10))
    age.show(u32(max(0, change - 2)))
  }

  expect age.as_of == at(980)
}

// Each turn is ten seconds, in which the server's results may change, and may change back. As with
// `follow_changes`, one answer is on its way at a time. It may take many turns to come.
test "a screen's results are never older than its time" (seed: u32) {
  var rng = random.new(seed), age = Age(0, at(0))
  var on_server: List<Fingerprint> = [0]
  var (shown_turn, sent_turn) = (0, 0)
  for turn in 1..200 {
    on_server.push(if rng.below(4) == 0 { u32(rng.below(4)) } else { on_server[turn - 1] })
    age.hear(on_server[turn], at(turn * 10))
    if on_server[sent_turn] == on_server[shown_turn] { sent_turn = turn }
    if rng.below(8) == 0 and on_server[sent_turn] != on_server[shown_turn] {
      shown_turn = sent_turn
      age.show(on_server[shown_turn])
    }

    // The server had these results at that time, or later.
    expect on_server[age.as_of.ms() / 10_000..].has(on_server[shown_turn])
  }
}
