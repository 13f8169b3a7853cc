import test_tabs { css }
import time { Date }
import server/scenarios { kill, start, wait }
import ./hives
import ./main { play }
import ./moves
import ./helpers/accounts { crew }
import ./helpers/dates { march }
import ./helpers/hive_calls { add_hives, hive_id }
import ./helpers/move_calls { listed_moves, move_frames }
import ./helpers/screens { column_of, fill_in_move }

with scenarios

test "a move needs two hives, and a day that has come" {
  play(() => {
    cal = crew("cal")
    add_hives(cal, 2)
    expect move_frames(cal, "H1", "H1", march(1)) fails e
      and e.message == "Choose two different hives."
    expect move_frames(cal, "H1", "H2", march(2)) fails e
      and e.message == "That day hasn't come yet."
    expect move_frames(cal, "H1", "H2", Date { year: 27, month: 2, day: 1 }) fails e
      and e.message == "Check the year."
    to_nowhere = NewMove { from: hive_id(cal, "H1"), to: "nowhere", frames: 1, day: march(1) }
    expect cal.send(Server.moves.record(to_nowhere)) fails e and e.kind is :not_found
    expect listed_moves(cal).is_empty()
  })
}

test "a move is saved once, even if the server crashes and it's sent again" {
  play(() => {
    cal = crew("cal")
    add_hives(cal, 2)
    move = NewMove { from: hive_id(cal, "H1"), to: hive_id(cal, "H2"), frames: 1, day: march(1) }
    same_call = cal.with_header("idempotency-key", "first-move")
    _ = simulate(() => same_call.post_call(Server.moves.record(move)))
    _ = same_call.send(Server.moves.record(move))
    kill()
    start([])
    expect listed_moves(cal).size == 1
  })
}

// ## Through the page

test "a move is recorded once, under today's date, whatever the network does" with test_tabs {
  play(() => {
    cal = crew("cal")
    add_hives(cal, 2)
    tab = cal.open_tab("/moves")
    expect tab.is_visible("No moves have been recorded yet.")
    fill_in_move(tab, "H2", "H1")
    tab.type("Note", "Brood")
    tab.set_network(each(:ok, :lost_request(1), :lost_reply(1)))
    tab.click("Record move")
    wait(45s)
    expect tab.texts(css("tbody tr > *"))
      == ["Mar 1", "H2", "H1", "3", "cal", "Brood", "Correct Strike out"]
  })
}

test "a hive can be picked even if many other tags contain its own" with test_tabs {
  play(() => {
    cal = crew("cal")
    add_hives(cal, 2)
    cal.send(Server.hives.add("AH100", 60, "Home yard"))
    tab = cal.open_tab("/moves")
    fill_in_move(tab, "H1", "H2")
    tab.click("Record move")
    expect column_of(tab, 2) == ["H1"]
  })
}
