// The list of moves.
import calls { Edit }
import test_tabs
import server/scenarios { wait }
import ./main { play }
import ./helpers/accounts { crew }
import ./helpers/dates { february }
import ./helpers/hive_calls { add_hives }
import ./helpers/move_calls { move_frames }
import ./helpers/screens { column_of, fill_in_move }
import ./helpers/setups { forked_outbreak }

with scenarios, test_tabs

test "moves are listed by their day, and can be searched and struck out" {
  play(() => {
    cal = crew("cal")
    add_hives(cal, 3)
    move_frames(cal, "H1", "H2", february(9))
    move_frames(cal, "H2", "H3", february(20))
    tab = cal.open_tab("/moves")
    fill_in_move(tab, "H3", "H1")
    tab.type("Moved on", "2026-12-30")
    tab.click("Record move")
    expect column_of(tab, 1) == ["Feb 20", "Feb 9", "Dec 30, 2026"]
    expect tab.value("Moved on") == "2026-12-30" and tab.value("From hive") == ""

    tab.type("Search moves", "h3")
    wait(1s)
    expect column_of(tab, 1) == ["Feb 20", "Dec 30, 2026"]
    tab.click("Strike out H2 to H3")
    tab.type("Reason", "Wrong hive")
    tab.click("Strike it out")
    expect column_of(tab, 6) == ["Struck out by cal: Wrong hive", ""]
  })
}

test "moves are sorted either way, and found by their hives and their recorder's present name" {
  play(() => {
    bea = forked_outbreak().0
    move_frames(bea, "H5", "H6", february(1))
    _ = bea.send(Server.account.rename(Edit.of("Beekeeper", "Bea")))
    tab = bea.open_tab("/moves")
    expect column_of(tab, 1) == ["Feb 13", "Feb 12", "Feb 11", "Feb 10", "Feb 1"]
    tab.click("Day")
    expect column_of(tab, 1) == ["Feb 1", "Feb 10", "Feb 11", "Feb 12", "Feb 13"]

    tab.type("Search moves", "cal h4")
    wait(1s)
    expect column_of(tab, 1) == ["Feb 12", "Feb 13"]
    tab.reload()
    expect column_of(tab, 1) == ["Feb 12", "Feb 13"]

    tab.type("Search moves", "bea")
    wait(1s)
    expect column_of(tab, 1) == ["Feb 1"] and column_of(tab, 5) == ["Bea"]
  })
}
