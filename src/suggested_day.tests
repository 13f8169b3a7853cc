// The day that the form for a move suggests.
import test_tabs { BrowserTab, css }
import server/scenarios { wait }
import ./holds { lone_suspect }
import ./loading { add_truck, load_hives }
import ./main { play }
import ./moves { fill_in_move, listed_moves, march }

with scenarios, test_tabs

const past_day = "2027-01-05"
const today = "2027-03-01"

fn record(tab: BrowserTab, from: Str, to: Str) {
  fill_in_move(tab, from, to)
  tab.click("Record move")
}

fn record_late_move(tab: BrowserTab) {
  tab.type("Moved on", past_day)
  record(tab, "H5", "H6")
}

test "hours after a late move, the next is saved for today, and holds its hive" {
  set_time_limit(3m)
  play(() => {
    (_, cal, _) = lone_suspect()
    tab = cal.open_tab("/moves")
    record_late_move(tab)
    is_hidden = each(false, true)
    if is_hidden { tab.hide() }
    wait(6h)
    if is_hidden { tab.show() }
    expect tab.value("Moved on") == today

    record(tab, "H1", "H6")
    expect listed_moves(cal)[0].move.day == march(1)
    expect tab.is_visible("The move is recorded. H6 is held, so keep it off the truck.")
    expect load_hives(cal, add_truck(cal, "Flatbed"), ["H6"]) fails e
      and e.message == "H6 is held. Keep it off the truck."
  })
}

test "the message names the day of a move that isn't today's" {
  play(() => {
    tab = lone_suspect().1.open_tab("/moves")
    record_late_move(tab)
    expect tab.is_visible("The move is recorded for Jan 5.")
    tab.type("Moved on", "2027-02-28")
    record(tab, "H1", "H2")
    expect tab.is_visible("The move is recorded for Feb 28. H2 is held, so keep it off the truck.")
  })
}

test "a past day is kept for ten minutes after each move, or until one that's begun is recorded" {
  play(() => {
    tab = lone_suspect().1.open_tab("/moves")
    record_late_move(tab)
    wait(8m)
    expect tab.value("Moved on") == past_day
    record(tab, "H4", "H5")
    wait(8m)
    expect tab.value("Moved on") == past_day

    has_begun = each(false, true)
    if has_begun { tab.type("From hive", "H3") }
    wait(if has_begun { 14m } else { 3m })
    expect tab.value("Moved on") == if has_begun { past_day } else { today }
  })
}
