import test_tabs { css }
import server/scenarios { becomes_true, kill, move_clock, start, wait }
import ./hives
import ./main { play }
import ./moves
import ./suspicions { Reach }
import ./helpers/accounts { beekeeper, crew }
import ./helpers/dates { february, march }
import ./helpers/hive_calls { hive_id }
import ./helpers/hold_calls { clear_hive, cleared_on, held_tags, mark_suspect, seen_grounds }
import ./helpers/move_calls { listed_moves, move_frames, strike_form }
import ./helpers/races { send_together }
import ./helpers/screens { fill_in_move }
import ./helpers/setups { forked_outbreak, outbreak }

with scenarios

test "only the beekeeper can clear a hive, which releases no other and lasts through a restart" {
  play(() => {
    (bea, cal, _) = outbreak()
    expect clear_hive(cal, "H2") fails e and e.kind is :forbidden
    expect mark_suspect(cal, "H6", march(1)) fails e and e.kind is :forbidden
    expect held_tags(cal) == "H1 H2 H3"
    clear_hive(bea, "H2")
    kill()
    start([])
    expect held_tags(cal) == "H1 H3"
    expect clear_hive(bea, "H2") fails e and e.message == "H2 isn't held any more."
  })
}

test "a hive isn't cleared of a reason that the beekeeper hasn't seen" {
  play(() => {
    (bea, cal, _) = outbreak()
    seen = seen_grounds(bea, "H3")
    move_frames(cal, "H1", "H3", february(20))
    expect bea.send(Server.holds.clear(seen, march(1), "Fine")) fails e
      and e.code == "changed_elsewhere"
    clear_hive(bea, "H3")
    expect held_tags(cal) == "H1 H2"

    _ = mark_suspect(bea, "H2", february(14))
    expect held_tags(cal) == "H1 H2 H3"
  })
}

test "a cleared hive's frames are free from the next day, but a late record still counts" {
  play(() => {
    (bea, cal, _) = outbreak()
    clear_hive(bea, "H2")
    wait(24h)
    move_frames(cal, "H2", "H6", march(2))
    move_frames(cal, "H2", "H5", march(1))
    expect held_tags(cal) == "H1 H3 H5"
  })
}

test "a late record further up its chain doesn't hold a cleared hive again" {
  play(() => {
    (bea, cal, _) = outbreak()
    clear_hive(bea, "H3")
    move_frames(cal, "H1", "H2", february(13))
    expect held_tags(cal) == "H1 H2"
  })
}

test "a clearing takes her device's date, and so misses a late record that's dated a day ahead" {
  play(() => {
    (bea, cal, _) = outbreak()
    wait(2h)  // It's now March 2 in the Pacific islands.
    clear_hive(bea, "H2")
    move_frames(cal, "H2", "H6", march(2))
    expect cleared_on(cal, "H2") == march(1) and held_tags(cal) == "H1 H3"
    _ = mark_suspect(bea, "H2", march(1))
    expect held_tags(cal) == "H1 H2 H3 H6"
  })
}

test "no choice of date lets a clearing release another hive" {
  play(() => {
    (bea, cal, _) = outbreak()
    backdated = Server.holds.clear(seen_grounds(bea, "H2"), february(13), "Fine")
    expect bea.send(backdated) fails e and e.message.contains("This device's date is wrong")

    wait(2h)  // It's now March 2 in the Pacific islands.
    move_frames(cal, "H2", "H6", march(2))
    clear_hive(bea, "H2")
    expect held_tags(cal) == "H1 H3 H6"
  })
}

test "a clearing is refused from a device whose date isn't today anywhere" {
  play(() => {
    (bea, cal, _) = outbreak()
    seen = seen_grounds(bea, "H2")
    for wrong in [february(27), march(2), Date { year: 2031, month: 3, day: 1 }] {
      expect bea.send(Server.holds.clear(seen, wrong, "Fine")) fails e
        and e.message == "This device's date is wrong. Set it, and try again."
    }

    bea.send(Server.holds.clear(seen, february(28), "Fine"))  // It still is in Hawaii.
    expect held_tags(cal) == "H1 H3"
  })
}

test "a move that's struck out doesn't put off the day of a clearing" {
  play(() => {
    (bea, cal, _) = outbreak()
    wait(2h)
    move_frames(cal, "H2", "H6", march(2))
    bea.send(Server.moves.strike(strike_form(bea, listed_moves(bea)[0]), "Never happened"))
    clear_hive(bea, "H2")
    expect cleared_on(cal, "H2") == march(1)
    move_frames(cal, "H2", "H5", march(2))
    expect held_tags(cal) == "H1 H3"
  })
}

test "a clearing isn't dated in the future, even once a fast clock has been put right" {
  play(() => {
    (bea, cal, _) = outbreak()
    move_clock(72h)
    move_frames(cal, "H2", "H6", march(4))
    move_clock(-72h)
    expect clear_hive(bea, "H2") fails e
      and e.message.starts_with("A move out of H2 is dated 2027-03-04, which hasn't come yet.")
    expect held_tags(cal) == "H1 H2 H3 H6"

    bea.send(Server.moves.strike(strike_form(bea, listed_moves(bea)[0]), "Wrong day"))
    clear_hive(bea, "H2")
    expect cleared_on(cal, "H2") == march(1)
  })
}

test "withdrawing a suspicion releases its hives, if the beekeeper has seen them all" {
  play(() => {
    (bea, cal, id) = outbreak()
    ids = ["H1", "H2", "H3"].map(tag => hive_id(bea, tag))
    stale = Server.suspicions.withdraw(
      Seen.of(Reach { suspicion_id: id, held_ids: ids[..2] }),
      "Negative",
    )
    fresh =
      Server.suspicions.withdraw(Seen.of(Reach { suspicion_id: id, held_ids: ids }), "Negative")
    expect bea.send(stale) fails e and e.code == "changed_elsewhere"
    expect cal.send(fresh) fails e and e.kind is :forbidden
    _ = mark_suspect(bea, "H3", march(1))
    bea.send(fresh)
    expect held_tags(cal) == "H3"
  })
}

test "only the beekeeper can strike out a move that's in a chain" {
  play(() => {
    (bea, cal, _) = outbreak()
    expect listed_moves(cal).map(row => row.may_strike) == [false, false, true, true]
    striking = Server.moves.strike(strike_form(bea, listed_moves(bea)[1]), "Never happened")
    expect cal.send(striking) fails e and e.message.contains("only the beekeeper can strike it out")
    expect held_tags(cal) == "H1 H2 H3"
    bea.send(striking)
    expect held_tags(cal) == "H1"
  })
}

test "the crew is told why they can't break a chain at a cleared hive, whichever suspicion it's from" {
  play(() => {
    (bea, cal, _) = outbreak()
    move_frames(cal, "H4", "H5", february(20))
    move_frames(cal, "H5", "H6", february(21))
    _ = mark_suspect(bea, "H4", february(20))
    for tag in ["H2", "H5"] { clear_hive(bea, tag) }
    traced = listed_moves(cal).filter(row => row.is_traced)
    expect traced.map(row => row.move.to.tag) == ["H6", "H5", "H3", "H2"]
    for row in traced {
      expect cal.send(Server.moves.strike(strike_form(cal, row), "Never happened")) fails e
        and e.message.starts_with("That move carried suspect frames")
    }

    expect held_tags(cal) == "H1 H3 H4 H6"
  })
}

test "a move isn't struck out from a screen that didn't show it in a chain" {
  play(() => {
    (bea, cal, _) = outbreak()
    striking = Server.moves.strike(strike_form(cal, listed_moves(cal)[3]), "Never happened")
    _ = mark_suspect(bea, "H1", february(1))
    expect cal.send(striking) fails e and e.kind is :forbidden
    expect bea.send(striking) fails e and e.code == "changed_elsewhere"
  })
}

// ## Two people at once

test "frames that arrive as a hive is being cleared keep it held, whichever comes first" {
  play(() => {
    (bea, cal, _) = outbreak()
    move = moves.NewMove {
      from: hive_id(cal, "H1"),
      to: hive_id(cal, "H3"),
      frames: 1,
      day: march(1),
    }

    racing = [
      bea.new_call(Server.holds.clear(seen_grounds(bea, "H3"), march(1), "Fine")),
      cal.new_call(Server.moves.record(move)),
    ]

    replies = send_together(racing, first: each(0, 1))
    expect replies[0].status() == 200 or replies[0].contains("changed_elsewhere")
    expect replies[1].status() == 200 and held_tags(cal) == "H1 H2 H3"
    expect seen_grounds(cal, "H3").value.keys.size == if replies[0].status() == 200 { 1 } else { 2 }
  })
}

test "a move that's struck out as its hive is marked is either gone or traced" {
  play(() => {
    (bea, cal, _) = outbreak()
    racing = [
      cal.new_call(Server.moves.strike(strike_form(cal, listed_moves(cal)[3]), "Never happened")),
      bea.new_call(Server.suspicions.mark(hive_id(bea, "H1"), february(9), "Ropy brood")),
    ]

    replies = send_together(racing, first: each(0, 1))
    expect replies[0].status() == 200 or replies[0].contains("carried suspect frames")
    expect replies[1].status() == 200
    expect held_tags(cal) == if replies[0].status() == 200 { "H1 H2 H3" } else { "H1 H2 H3 H4" }
  })
}

test "a strike that races a move releases only the hives that its form named" {
  play(() => {
    (bea, cal) = forked_outbreak()
    move = moves.NewMove {
      from: hive_id(cal, "H3"),
      to: hive_id(cal, "H5"),
      frames: 1,
      day: february(14),
    }

    racing = [
      bea.new_call(Server.moves.strike(strike_form(bea, listed_moves(bea)[3]), "Wrong hive")),
      cal.new_call(Server.moves.record(move)),
    ]

    replies = send_together(racing, first: each(0, 1))
    is_struck = replies[0].status() == 200
    expect is_struck or replies[0].contains("changed_elsewhere")

    // If the strike won, H5 was never held, and so the move's reply doesn't say that it is.
    expect replies[1].status() == 200 and replies[1].contains("true") != is_struck
    expect held_tags(cal) == if is_struck { "H1 H4" } else { "H1 H2 H3 H4 H5" }
  })
}

// ## Through the page

test "the crew sees each held hive with its chain, and new holds as they come" with test_tabs {
  play(() => {
    tab = crew("dev").open_tab("/")
    expect tab.is_visible("Go to the hives")
    (_, cal, _) = outbreak()
    cal.send(Server.hives.add("C1", 1, "Creek"))
    move_frames(cal, "H3", "C1", february(16))
    move_frames(cal, "H1", "C1", february(20))
    expect becomes_true(15s, () => tab.is_visible("Also held by 1 other chain"))

    expect tab.texts(css("section h2")) == ["Creek 1 held, 0 ready", "Home yard 3 held, 0 ready"]
    tab.resize(390, 800)
    expect tab.texts(css(".at-a-glance a")) == ["C1", "H1", "H2", "H3"]
    expect tab.texts(css("h3")) == ["C1", "H1", "H2", "H3"]
    expect tab.texts(css(".held-card .distance")) == ["1 move away", "1 move away", "2 moves away"]
    expect tab.texts(css(".held-card .badge"))
      == ["Inspect from Mar 13", "Suspect", "Inspect from Mar 5", "Inspect from Mar 8"]
    expect tab.texts(css(".held-card:nth-child(3) .chain li")) == [
      "H1 is suspect from Feb 10 Ropy brood",
      "H2 got 2 frames from H1 on Feb 12 Recorded by cal",
      "H3 got 2 frames from H2 on Feb 15 Recorded by cal",
    ]
  })
}

test "a long chain is shown to its end, and a hive with several reasons shows each" with test_tabs {
  play(() => {
    (bea, cal, _) = outbreak()
    move_frames(cal, "H3", "H4", february(16))
    move_frames(cal, "H4", "H5", february(17))
    for day in [18, 19, 20] { move_frames(cal, "H5", "H6", february(day)) }
    tab = cal.open_tab("/")
    expect tab.texts(css(".held-card:last-child .chain .tag")).join(" ") == "H1 H2 H3 H4 H5 H6"
    expect tab.texts(css(".held-card:last-child .distance")) == ["5 moves away"]

    _ = mark_suspect(bea, "H5", february(20))
    tab.reload()
    expect tab.texts(css(".held-card:last-child .chain .tag")) == ["H5", "H6"]
    tab.click("Also held by 3 other chains")
    expect tab.texts(css(".chain li:last-child"))
      == [20, 18, 19, 20].map(day => "H6 got 2 frames from H5 on Feb {day} Recorded by cal")
    expect tab.count(css(".chain li")) == 2 + 3 * 6
  })
}

test "a chain of over ten moves shows its ends, and links to the whole of it" with test_tabs {
  play(() => {
    (bea, cal) = (beekeeper(), crew("cal"))
    bea.send(Server.hives.add("L1", 12, "Home yard"))
    for n in 1..12 { move_frames(cal, "L{n}", "L{n + 1}", february(10)) }
    _ = mark_suspect(bea, "L1", february(10))
    tab = cal.open_tab("/")
    expect tab.texts(css(".held-card:nth-child(11) .chain .tag")).join(" ")
      == "L1 L2 L3 L4 L5 L6 L7 L8 L9 L10 L11"
    expect tab.texts(css(".held-card:last-child .chain li")) == [
      "L1 is suspect from Feb 10 Ropy brood",
      "L2 got 2 frames from L1 on Feb 10 Recorded by cal",
      "L3 got 2 frames from L2 on Feb 10 Recorded by cal",
      "7 moves lie between",
      "L11 got 2 frames from L10 on Feb 10 Recorded by cal",
      "L12 got 2 frames from L11 on Feb 10 Recorded by cal",
    ]
    expect tab.texts(css(".held-card:last-child .distance")) == ["11 moves away"]

    tab.click("7 moves lie between")
    expect tab.title() == "Hive L12" and tab.count(css(".chain .tag")) == 12
  })
}

test "whoever records a move of suspect frames is told of the hold" with test_tabs {
  play(() => {
    tab = outbreak().1.open_tab("/moves")
    fill_in_move(tab, "H3", "H6")
    expect tab.has_text(css("form"), "H3 is held, so leave its frames in it.")
    tab.click("Record move")
    expect tab.is_visible("The move is recorded. H6 is held, so keep it off the truck.")
    expect tab.texts(css("tr:has(.badge) > :nth-child(3)")) == ["H6", "H3", "H2"]
  })
}

test "picking a held hive to take frames from brings a warning, and a free one doesn't"
    with test_tabs {
  play(() => {
    tab = outbreak().1.open_tab("/moves")
    for tag in ["H2", "H4"] {
      tab.type("From hive", "h")
      tab.click(css("[role=option]", text: tag))
      expect tab.has_text(css("form"), "is held") == (tag == "H2")
    }
  })
}

test "the warning comes for a held hive whose tag is typed in small letters" with test_tabs {
  play(() => {
    (bea, cal, _) = outbreak()
    for tag in ["É1", "E1"] { cal.send(Server.hives.add(tag, 1, "Home yard")) }
    _ = mark_suspect(bea, "É1", march(1))
    tab = cal.open_tab("/moves")
    (typed, tag, is_held) =
      each(("h3", "H3", true), ("h4", "H4", false), ("é1", "É1", true), ("e1", "E1", false))
    fill_in_move(tab, typed, "H6")
    expect tab.texts(css("form .alert")).map(it => Text(it.cut(',').0))
      == if is_held { ["{tag} is held"] } else { [] }
    tab.click("Record move")
    expect listed_moves(cal)[0].move.from.tag == tag
  })
}
