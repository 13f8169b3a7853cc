// Clearing one hive, and the day that its clearing takes.
import test_tabs { css }
import time { Date }
import server/scenarios { kill, move_clock, start, wait }
import ./holds
import ./main { play }
import ./moves { NewMove }
import ./helpers/dates { february, march }
import ./helpers/hive_calls { hive_id }
import ./helpers/hold_calls { clear_hive, cleared_on, held_tags, mark_suspect, seen_grounds }
import ./helpers/move_calls { listed_moves, move_frames, strike_form }
import ./helpers/races { send_together }
import ./helpers/setups { outbreak }

with scenarios, test_tabs

test "only the beekeeper can clear a hive, which releases no other and lasts through a restart" {
  play(() => {
    (bea, cal, _) = outbreak()
    expect clear_hive(cal, "H2") fails e and e.kind is :forbidden
    expect mark_suspect(cal, "H6", march(1)) fails e and e.kind is :forbidden
    expect held_tags(cal) == "H1 H2 H3"
    clear_hive(bea, "H2")
    kill()
    start([])
    expect held_tags(cal) == "H1 H3"
    expect clear_hive(bea, "H2") fails e and e.message == "H2 isn't held any more."
  })
}

test "a hive isn't cleared of a reason that the beekeeper hasn't seen" {
  play(() => {
    (bea, cal, _) = outbreak()
    seen = seen_grounds(bea, "H3")
    move_frames(cal, "H1", "H3", february(20))
    expect bea.send(Server.holds.clear(seen, march(1), "Fine")) fails e
      and e.code == "changed_elsewhere"
    clear_hive(bea, "H3")
    expect held_tags(cal) == "H1 H2"

    _ = mark_suspect(bea, "H2", february(14))
    expect held_tags(cal) == "H1 H2 H3"
  })
}

test "a cleared hive's frames are free from the next day, but a late record still counts" {
  play(() => {
    (bea, cal, _) = outbreak()
    clear_hive(bea, "H2")
    wait(24h)
    move_frames(cal, "H2", "H6", march(2))
    move_frames(cal, "H2", "H5", march(1))
    expect held_tags(cal) == "H1 H3 H5"
  })
}

test "a late record further up its chain doesn't hold a cleared hive again" {
  play(() => {
    (bea, cal, _) = outbreak()
    clear_hive(bea, "H3")
    move_frames(cal, "H1", "H2", february(13))
    expect held_tags(cal) == "H1 H2"
  })
}

test "frames that arrive as a hive is being cleared keep it held, whichever comes first" {
  play(() => {
    (bea, cal, _) = outbreak()
    move = NewMove { from: hive_id(cal, "H1"), to: hive_id(cal, "H3"), frames: 1, day: march(1) }

    racing = [
      bea.new_call(Server.holds.clear(seen_grounds(bea, "H3"), march(1), "Fine")),
      cal.new_call(Server.moves.record(move)),
    ]

    replies = send_together(racing, first: each(0, 1))
    expect replies[0].status() == 200 or replies[0].contains("changed_elsewhere")
    expect replies[1].status() == 200 and held_tags(cal) == "H1 H2 H3"
    expect seen_grounds(cal, "H3").value.keys.size == if replies[0].status() == 200 { 1 } else { 2 }
  })
}

// ## Its day

test "a clearing takes her device's date, and so misses a late record that's dated a day ahead" {
  play(() => {
    (bea, cal, _) = outbreak()
    wait(2h)  // It's now March 2 in the Pacific islands.
    clear_hive(bea, "H2")
    move_frames(cal, "H2", "H6", march(2))
    expect cleared_on(cal, "H2") == march(1) and held_tags(cal) == "H1 H3"
    _ = mark_suspect(bea, "H2", march(1))
    expect held_tags(cal) == "H1 H2 H3 H6"
  })
}

test "no choice of date lets a clearing release another hive" {
  play(() => {
    (bea, cal, _) = outbreak()
    backdated = Server.holds.clear(seen_grounds(bea, "H2"), february(13), "Fine")
    expect bea.send(backdated) fails e and e.message.contains("This device's date is wrong")

    wait(2h)  // It's now March 2 in the Pacific islands.
    move_frames(cal, "H2", "H6", march(2))
    clear_hive(bea, "H2")
    expect held_tags(cal) == "H1 H3 H6"
  })
}

test "a clearing is refused from a device whose date isn't today anywhere" {
  play(() => {
    (bea, cal, _) = outbreak()
    seen = seen_grounds(bea, "H2")
    for wrong in [february(27), march(2), Date { year: 2031, month: 3, day: 1 }] {
      expect bea.send(Server.holds.clear(seen, wrong, "Fine")) fails e
        and e.message == "This device's date is wrong. Set it, and try again."
    }

    bea.send(Server.holds.clear(seen, february(28), "Fine"))  // It still is in Hawaii.
    expect held_tags(cal) == "H1 H3"
  })
}

test "a move that's struck out doesn't put off the day of a clearing" {
  play(() => {
    (bea, cal, _) = outbreak()
    wait(2h)
    move_frames(cal, "H2", "H6", march(2))
    bea.send(Server.moves.strike(strike_form(bea, listed_moves(bea)[0]), "Never happened"))
    clear_hive(bea, "H2")
    expect cleared_on(cal, "H2") == march(1)
    move_frames(cal, "H2", "H5", march(2))
    expect held_tags(cal) == "H1 H3"
  })
}

test "a clearing isn't dated in the future, even once a fast clock has been put right" {
  play(() => {
    (bea, cal, _) = outbreak()
    move_clock(72h)
    move_frames(cal, "H2", "H6", march(4))
    move_clock(-72h)
    expect clear_hive(bea, "H2") fails e
      and e.message.starts_with("A move out of H2 is dated 2027-03-04, which hasn't come yet.")
    expect held_tags(cal) == "H1 H2 H3 H6"

    bea.send(Server.moves.strike(strike_form(bea, listed_moves(bea)[0]), "Wrong day"))
    clear_hive(bea, "H2")
    expect cleared_on(cal, "H2") == march(1)
  })
}

// ## Its form

test "the beekeeper clears a hive, but is stopped once if a chain arrives as she types" {
  play(() => {
    (bea, cal, _) = outbreak()
    address: Text = "/hives/{hive_id(bea, "H3")}"
    expect cal.open_tab(address).count(css("main button")) == 0

    tab = bea.open_tab(address)
    tab.click("Clear this hive")
    tab.type("Reason", "Tested clean")
    move_frames(cal, "H1", "H3", february(20))
    wait(15s)
    tab.click("Clear it")
    expect held_tags(cal) == "H1 H2 H3" and tab.has_text(css("dialog"), "This answers 2 chains.")
    tab.click("Clear it")
    expect held_tags(cal) == "H1 H2" and tab.is_visible("H3 is cleared.")
  })
}

test "the form for clearing a hive says just what would hold it again" {
  play(() => {
    (bea, cal, _) = outbreak()
    tab = bea.open_tab("/hives/{hive_id(bea, "H3")}")
    tab.click("Clear this hive")
    expect tab.has_text(
      css("dialog"),
      "A new suspicion, or another move of suspect frames into it, would hold it again.",
    )
    tab.type("Reason", "Tested clean")
    tab.click("Clear it")

    // This makes a new chain to H3, but by the move that she has just answered.
    move_frames(cal, "H1", "H2", february(13))
    expect held_tags(cal) == "H1 H2"
    if each(true, false) {
      move_frames(cal, "H2", "H3", february(14))
    } else {
      _ = mark_suspect(bea, "H2", february(15))
    }

    expect held_tags(cal) == "H1 H2 H3"
  })
}
