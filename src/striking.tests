// The form for striking out a move, and the hives that it says would be released.
import test_tabs { BrowserTab, css }
import server/scenarios { becomes_true, wait }
import ./hives
import ./main { play }
import ./moves
import ./helpers/dates { february }
import ./helpers/hold_calls { held_tags }
import ./helpers/move_calls { listed_moves, move_frames }
import ./helpers/setups { forked_outbreak }

with scenarios, test_tabs

fn named(tab: BrowserTab) -> Text { tab.texts(css("dialog .tag")).join(" ") }

test "the form names just the hives that would stop being held, or says that none would" {
  play(() => {
    tab = forked_outbreak().0.open_tab("/moves")
    tab.click("Strike out H1 to H2")
    expect named(tab) == "H2 H3"
    expect tab.has_text(css("dialog"), "To correct the move, record the right one first.")
    tab.click("Cancel")

    tab.click("Strike out H2 to H4")
    expect named(tab) == "" and tab.is_visible("No hive would be released.")
    expect not tab.has_text(css("dialog"), "To correct")
  })
}

test "nothing is struck out if the hives have changed, whether or not the screen has heard" {
  play(() => {
    (bea, cal) = forked_outbreak()
    tab = bea.open_tab("/moves")
    tab.click("Strike out H1 to H2")
    tab.type("Reason", "Wrong hive")
    tab.set_network(each(:offline, :ok))
    move_frames(cal, "H3", "H5", february(14))
    wait(2s)
    tab.click("Strike it out")
    tab.set_network(:ok)
    wait(15s)
    expect held_tags(cal) == "H1 H2 H3 H4 H5"
    expect named(tab) == "H2 H3 H5" and tab.value("Reason") == "Wrong hive"

    tab.click("Strike it out")
    expect held_tags(cal) == "H1 H4" and tab.count(css("dialog")) == 0
  })
}

test "the form stays, with the new list, when the crew's moves push its row off the page" {
  play(() => {
    (bea, cal) = forked_outbreak()
    tab = bea.open_tab("/moves")
    tab.click("Strike out H1 to H2")
    tab.type("Reason", "Wrong hive")
    for _ in 0..25 { move_frames(cal, "H3", "H5", february(14)) }
    expect becomes_true(15s, () => named(tab) == "H2 H3 H5")
    expect tab.value("Reason") == "Wrong hive"
  })
}

test "the hives are in the order of their tags, whenever they were added or reached" {
  play(() => {
    (bea, cal) = forked_outbreak()
    for tag in ["H10", "a7"] {
      bea.send(Server.hives.add(tag, 1, "Creek"))
      move_frames(cal, "H3", tag, february(14))
    }

    first_move = listed_moves(bea)[5].move
    expect bea.send(Server.moves.forecast(first_move.id)).released.map(hive => hive.tag)
      == ["a7", "H2", "H3", "H10"]
  })
}
