import calls { Edit }
import test_tabs { css }
import server/scenarios { kill, start, wait }
import ./hives
import ./main { play }
import ./helpers/accounts { crew }
import ./helpers/dates { february, march }
import ./helpers/hive_calls { add_hives, hive_id }
import ./helpers/move_calls { listed_moves, move_frames }
import ./helpers/screens { column_of, fill_in_move }
import ./helpers/setups { forked_outbreak }

with scenarios

test "a move needs two hives, and a day that has come" {
  play(() => {
    cal = crew("cal")
    add_hives(cal, 2)
    expect move_frames(cal, "H1", "H1", march(1)) fails e
      and e.message == "Choose two different hives."
    expect move_frames(cal, "H1", "H2", march(2)) fails e
      and e.message == "That day hasn't come yet."
    expect move_frames(cal, "H1", "H2", Date { year: 27, month: 2, day: 1 }) fails e
      and e.message == "Check the year."
    to_nowhere = NewMove { from: hive_id(cal, "H1"), to: "nowhere", frames: 1, day: march(1) }
    expect cal.send(Server.moves.record(to_nowhere)) fails e and e.kind is :not_found
    expect listed_moves(cal).is_empty()
  })
}

test "a move is saved once, even if the server crashes and it's sent again" {
  play(() => {
    cal = crew("cal")
    add_hives(cal, 2)
    move = NewMove { from: hive_id(cal, "H1"), to: hive_id(cal, "H2"), frames: 1, day: march(1) }
    same_call = cal.with_header("idempotency-key", "first-move")
    _ = simulate(() => same_call.post_call(Server.moves.record(move)))
    _ = same_call.send(Server.moves.record(move))
    kill()
    start([])
    expect listed_moves(cal).size == 1
  })
}

// ## Through the page

test "a move is recorded once, under today's date, whatever the network does" with test_tabs {
  play(() => {
    cal = crew("cal")
    add_hives(cal, 2)
    tab = cal.open_tab("/moves")
    expect tab.is_visible("No moves have been recorded yet.")
    fill_in_move(tab, "H2", "H1")
    tab.type("Note", "Brood")
    tab.set_network(each(:ok, :lost_request(1), :lost_reply(1)))
    tab.click("Record move")
    wait(45s)
    expect tab.texts(css("tbody tr > *"))
      == ["Mar 1", "H2", "H1", "3", "cal", "Brood", "Correct Strike out"]
  })
}

test "moves are listed by their day, and can be searched and struck out" with test_tabs {
  play(() => {
    cal = crew("cal")
    add_hives(cal, 3)
    move_frames(cal, "H1", "H2", february(9))
    move_frames(cal, "H2", "H3", february(20))
    tab = cal.open_tab("/moves")
    fill_in_move(tab, "H3", "H1")
    tab.type("Moved on", "2026-12-30")
    tab.click("Record move")
    expect column_of(tab, 1) == ["Feb 20", "Feb 9", "Dec 30, 2026"]
    expect tab.value("Moved on") == "2026-12-30" and tab.value("From hive") == ""

    tab.type("Search moves", "h3")
    wait(1s)
    expect column_of(tab, 1) == ["Feb 20", "Dec 30, 2026"]
    tab.click("Strike out H2 to H3")
    tab.type("Reason", "Wrong hive")
    tab.click("Strike it out")
    expect column_of(tab, 6) == ["Struck out by cal: Wrong hive", ""]
  })
}

test "a hive can be picked even if many other tags contain its own" with test_tabs {
  play(() => {
    cal = crew("cal")
    add_hives(cal, 2)
    cal.send(Server.hives.add("AH100", 60, "Home yard"))
    tab = cal.open_tab("/moves")
    fill_in_move(tab, "H1", "H2")
    tab.click("Record move")
    expect column_of(tab, 2) == ["H1"]
  })
}

test "moves are sorted either way, and found by their hives and their recorder's present name"
    with test_tabs {
  play(() => {
    bea = forked_outbreak().0
    move_frames(bea, "H5", "H6", february(1))
    _ = bea.send(Server.account.rename(Edit.of("Beekeeper", "Bea")))
    tab = bea.open_tab("/moves")
    expect column_of(tab, 1) == ["Feb 13", "Feb 12", "Feb 11", "Feb 10", "Feb 1"]
    tab.click("Day")
    expect column_of(tab, 1) == ["Feb 1", "Feb 10", "Feb 11", "Feb 12", "Feb 13"]

    tab.type("Search moves", "cal h4")
    wait(1s)
    expect column_of(tab, 1) == ["Feb 12", "Feb 13"]
    tab.reload()
    expect column_of(tab, 1) == ["Feb 12", "Feb 13"]

    tab.type("Search moves", "bea")
    wait(1s)
    expect column_of(tab, 1) == ["Feb 1"] and column_of(tab, 5) == ["Bea"]
  })
}
