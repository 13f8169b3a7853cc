// Striking out a move: who may, and the hives that it releases.
import test_tabs { BrowserTab, css }
import server/scenarios { becomes_true, wait }
import ./hives
import ./main { play }
import ./suspicions
import ./helpers/accounts { beekeeper, crew }
import ./helpers/dates { february }
import ./helpers/hive_calls { add_hives, hive_id }
import ./helpers/hold_calls { clear_hive, held_tags, mark_suspect }
import ./helpers/move_calls { listed_moves, move_frames, strike_form }
import ./helpers/races { send_together }
import ./helpers/setups { forked_outbreak, outbreak }

with scenarios, test_tabs

test "a move can be struck out once, by whoever recorded it or by the beekeeper" {
  play(() => {
    (cal, dev) = (crew("cal"), crew("dev"))
    add_hives(cal, 2)
    move_frames(cal, "H1", "H2", february(3))
    striking = Server.moves.strike(strike_form(cal, listed_moves(cal)[0]), "Wrong hive")
    expect not listed_moves(dev)[0].may_strike
    expect dev.send(striking) fails e and e.kind is :forbidden

    striker = each(copy cal, beekeeper())
    expect listed_moves(striker)[0].may_strike
    striker.send(striking)
    expect listed_moves(dev)[0].move.strike?.reason == "Wrong hive"
    expect striker.send(striking) fails e and e.message == "That move has already been struck out."
  })
}

test "only the beekeeper can strike out a move that's in a chain" {
  play(() => {
    (bea, cal, _) = outbreak()
    expect listed_moves(cal).map(row => row.may_strike) == [false, false, true, true]
    striking = Server.moves.strike(strike_form(bea, listed_moves(bea)[1]), "Never happened")
    expect cal.send(striking) fails e and e.message.contains("only the beekeeper can strike it out")
    expect held_tags(cal) == "H1 H2 H3"
    bea.send(striking)
    expect held_tags(cal) == "H1"
  })
}

test "the crew is told why they can't break a chain at a cleared hive, whichever suspicion it's from" {
  play(() => {
    (bea, cal, _) = outbreak()
    move_frames(cal, "H4", "H5", february(20))
    move_frames(cal, "H5", "H6", february(21))
    _ = mark_suspect(bea, "H4", february(20))
    for tag in ["H2", "H5"] { clear_hive(bea, tag) }
    traced = listed_moves(cal).filter(row => row.is_traced)
    expect traced.map(row => row.move.to.tag) == ["H6", "H5", "H3", "H2"]
    for row in traced {
      expect cal.send(Server.moves.strike(strike_form(cal, row), "Never happened")) fails e
        and e.message.starts_with("That move carried suspect frames")
    }

    expect held_tags(cal) == "H1 H3 H4 H6"
  })
}

test "a move isn't struck out from a screen that didn't show it in a chain" {
  play(() => {
    (bea, cal, _) = outbreak()
    striking = Server.moves.strike(strike_form(cal, listed_moves(cal)[3]), "Never happened")
    _ = mark_suspect(bea, "H1", february(1))
    expect cal.send(striking) fails e and e.kind is :forbidden
    expect bea.send(striking) fails e and e.code == "changed_elsewhere"
  })
}

// ## Two people at once

test "a move that's struck out as its hive is marked is either gone or traced" {
  play(() => {
    (bea, cal, _) = outbreak()
    racing = [
      cal.new_call(Server.moves.strike(strike_form(cal, listed_moves(cal)[3]), "Never happened")),
      bea.new_call(Server.suspicions.mark(hive_id(bea, "H1"), february(9), "Ropy brood")),
    ]

    replies = send_together(racing, first: each(0, 1))
    expect replies[0].status() == 200 or replies[0].contains("carried suspect frames")
    expect replies[1].status() == 200
    expect held_tags(cal) == if replies[0].status() == 200 { "H1 H2 H3" } else { "H1 H2 H3 H4" }
  })
}

test "a strike that races a move releases only the hives that its form named" {
  play(() => {
    (bea, cal) = forked_outbreak()
    move = NewMove {
      from: hive_id(cal, "H3"),
      to: hive_id(cal, "H5"),
      frames: 1,
      day: february(14),
    }

    racing = [
      bea.new_call(Server.moves.strike(strike_form(bea, listed_moves(bea)[3]), "Wrong hive")),
      cal.new_call(Server.moves.record(move)),
    ]

    replies = send_together(racing, first: each(0, 1))
    is_struck = replies[0].status() == 200
    expect is_struck or replies[0].contains("changed_elsewhere")

    // If the strike won, H5 was never held, and so the move's reply doesn't say that it is.
    expect replies[1].status() == 200 and replies[1].contains("true") != is_struck
    expect held_tags(cal) == if is_struck { "H1 H4" } else { "H1 H2 H3 H4 H5" }
  })
}

// ## Its form

fn named(tab: BrowserTab) -> Text { tab.texts(css("dialog .tag")).join(" ") }

test "the form names just the hives that would stop being held, or says that none would" {
  play(() => {
    tab = forked_outbreak().0.open_tab("/moves")
    tab.click("Strike out H1 to H2")
    expect named(tab) == "H2 H3"
    expect tab.has_text(css("dialog"), "To correct the move, record the right one first.")
    tab.click("Cancel")

    tab.click("Strike out H2 to H4")
    expect named(tab) == "" and tab.is_visible("No hive would be released.")
    expect not tab.has_text(css("dialog"), "To correct")
  })
}

test "nothing is struck out if the hives have changed, whether or not the screen has heard" {
  play(() => {
    (bea, cal) = forked_outbreak()
    tab = bea.open_tab("/moves")
    tab.click("Strike out H1 to H2")
    tab.type("Reason", "Wrong hive")
    tab.set_network(each(:offline, :ok))
    move_frames(cal, "H3", "H5", february(14))
    wait(2s)
    tab.click("Strike it out")
    tab.set_network(:ok)
    wait(15s)
    expect held_tags(cal) == "H1 H2 H3 H4 H5"
    expect named(tab) == "H2 H3 H5" and tab.value("Reason") == "Wrong hive"

    tab.click("Strike it out")
    expect held_tags(cal) == "H1 H4" and tab.count(css("dialog")) == 0
  })
}

test "the form stays, with the new list, when the crew's moves push its row off the page" {
  play(() => {
    (bea, cal) = forked_outbreak()
    tab = bea.open_tab("/moves")
    tab.click("Strike out H1 to H2")
    tab.type("Reason", "Wrong hive")
    for _ in 0..25 { move_frames(cal, "H3", "H5", february(14)) }
    expect becomes_true(15s, () => named(tab) == "H2 H3 H5")
    expect tab.value("Reason") == "Wrong hive"
  })
}

test "the hives are in the order of their tags, whenever they were added or reached" {
  play(() => {
    (bea, cal) = forked_outbreak()
    for tag in ["H10", "a7"] {
      bea.send(Server.hives.add(tag, 1, "Creek"))
      move_frames(cal, "H3", tag, february(14))
    }

    first_move = listed_moves(bea)[5].move
    expect bea.send(Server.moves.forecast(first_move.id)).released.map(hive => hive.tag)
      == ["a7", "H2", "H3", "H10"]
  })
}
