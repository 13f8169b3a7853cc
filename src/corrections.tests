// Correcting a move, as the server sees it. correction_form.tests goes through the page.
import time { Date }
import server/scenarios { kill, start, wait }
import ./holds
import ./main { play }
import ./moves { Correction, CorrectionReply }
import ./helpers/accounts { crew }
import ./helpers/dates { february, january, march }
import ./helpers/hive_calls { destroy }
import ./helpers/hold_calls { clear_hive, held_tags, seen_grounds }
import ./helpers/move_calls {
  beekeepers_alone, correct_move, correction, counting, listed_moves, move_frames, move_has_changed,
  strike_form, versions,
}
import ./helpers/races { send_together }
import ./helpers/setups { early_move, forked_outbreak }

with scenarios

fn would_release(reply: CorrectionReply) -> Text {
  :would_release(released) = reply else return "It was saved."
  released.map(hive => hive.tag).join(" ")
}

test "a corrected move counts with its new day and number, and is its corrector's" {
  play(() => {
    (bea, cal) = early_move()
    expect correct_move(cal, january(8)) == :saved(false) and held_tags(cal) == "H1"
    expect correct_move(bea, january(11), frames: 4) == :saved(true)
      and held_tags(cal) == "H1 H2 H3"
    kill()
    start([])
    expect versions(cal)
        .map(row => "{row.move.day} {row.move.frames} {row.move.by} {row.move.note}")
      == [
        "2027-01-05 2 cal Capped brood",
        "2027-01-08 2 cal Capped brood",
        "2027-01-11 4 Beekeeper Capped brood",
      ]
    expect counting(cal) == [january(11)]
    expect correct_move(cal, january(10)) fails e
      and e.message == "Only the beekeeper can correct someone else's move."

    bea.send(Server.moves.strike(strike_form(bea, versions(bea)[2]), "Never happened"))
    expect counting(cal).is_empty() and held_tags(cal) == "H1"
    expect correct_move(bea, january(10)) fails e and e.message == move_has_changed
  })
}

test "a correction is checked as a new move is, and one that's refused changes nothing" {
  play(() => {
    (bea, cal) = early_move()
    destroy(bea, "H2", january(15))
    before = listed_moves(cal)
    refused: [(Date, Text)] = [
      (march(2), "That day hasn't come yet."),
      (Date { year: 1999, month: 12, day: 31 }, "Check the year."),
      (january(5), "Change the day or the number of frames."),
      (january(16), "H2 was destroyed on 2027-01-15. Check the day."),
    ]
    for (day, message) in refused {
      expect correct_move(cal, day) fails e and e.message == message
    }

    expect correct_move(crew("dev"), january(6)) fails e and e.kind is :forbidden
    expect cal.send(Server.moves.correct("none", [], Correction {
      frames: 1,
      day: january(6),
    })) fails e and e.kind is :not_found

    expect listed_moves(cal) == before
  })
}

test "the crew correct a move of suspect frames, unless that would release a hive" {
  play(() => {
    (_, cal) = early_move()
    _ = correct_move(cal, january(10))
    before = listed_moves(cal)

    // The first is before the suspect day, and the second is after H2 gave frames to H3.
    for day in [january(8), january(13)] {
      expect cal.send(correction(cal, day, named: ["H2", "H3"])) fails e
        and e.message == beekeepers_alone
    }

    expect listed_moves(cal) == before
    expect correct_move(cal, january(9), frames: 5) == :saved(true)
    expect correct_move(cal, january(12)) == :saved(true) and held_tags(cal) == "H1 H2 H3"
  })
}

test "the beekeeper's correction releases only hives that she has been told of" {
  play(() => {
    (bea, cal) = early_move()
    _ = correct_move(cal, january(10))
    expect would_release(correct_move(bea, january(13))) == "H3"
    expect would_release(correct_move(bea, january(8))) == "H2 H3"

    confirmed = correction(bea, january(8), named: ["H2", "H3"])
    move_frames(cal, "H3", "H4", january(20))
    expect would_release(bea.send(confirmed)) == "H2 H3 H4"
    expect counting(cal) == [january(10)] and held_tags(cal) == "H1 H2 H3 H4"

    expect bea.send(correction(bea, january(8), named: ["H2", "H3", "H4"])) == :saved(false)
    expect counting(cal) == [january(8)] and held_tags(cal) == "H1"
  })
}

test "a clearing doesn't cover a new version of the move that it answered" {
  play(() => {
    (bea, cal) = early_move()
    _ = correct_move(cal, january(10))
    seen = seen_grounds(bea, "H2")
    for tag in ["H2", "H3"] { clear_hive(bea, tag) }
    expect correct_move(cal, each(january(10), january(11)), frames: 9) == :saved(true)
    expect held_tags(cal) == "H1 H2"
    expect bea.send(Server.holds.clear(seen, march(1), "Clean")) fails e
      and e.code == "changed_elsewhere"
  })
}

test "correcting only a number holds a cleared hive again, and one that got its frames since" {
  play(() => {
    (bea, cal) = forked_outbreak()
    clear_hive(bea, "H2")
    wait(48h)
    move_frames(cal, "H2", "H5", march(3))
    expect held_tags(cal) == "H1 H3 H4"
    expect correct_move(cal, february(10), frames: 3) == :saved(true)
    expect held_tags(cal) == "H1 H2 H3 H4 H5"
  })
}

test "a form for striking out a move is told that it has since been corrected" {
  play(() => {
    (bea, cal) = early_move()
    seen = strike_form(bea, versions(bea)[0])
    _ = correct_move(cal, january(6))
    expect bea.send(Server.moves.strike(seen, "Never happened")) fails e
      and e.message == "Someone has corrected that move. Find its new version in the list."
    expect counting(cal) == [january(6)]
  })
}

test "if two people correct or strike out a move at once, just one of them does" {
  play(() => {
    (bea, cal) = early_move()
    is_strike = each(false, true)
    hers = if is_strike {
      bea.new_call(Server.moves.strike(strike_form(bea, versions(bea)[0]), "Never happened"))
    } else {
      bea.new_call(correction(bea, january(6)))
    }

    racing = [cal.new_call(correction(cal, january(7))), hers]
    statuses = send_together(racing, first: each(0, 1)).map(reply => reply.status())
    expect statuses.sorted() == [200, 403]
    her_days: List<Date> = if is_strike { [] } else { [january(6)] }
    expect counting(cal) == if statuses[0] == 200 { [january(7)] } else { her_days }
  })
}

test "a correction is saved once, even if the server crashes and it's sent again" {
  play(() => {
    cal = early_move().1
    (same_call, call) = (cal.with_header("idempotency-key", "once"), correction(cal, january(6)))
    _ = simulate(() => same_call.post_call(call))
    expect same_call.send(call) == :saved(false)
    kill()
    start([])
    expect versions(cal).size == 2 and counting(cal) == [january(6)]
  })
}
