// The forms for an outbreak and for a correction, on a small screen and with the longest names.
import test_tabs { BrowserTab, css }
import server/scenarios { wait }
import ./hives
import ./main { play }
import ./helpers/accounts { beekeeper }
import ./helpers/dates { january }
import ./helpers/hive_calls { hive_id }
import ./helpers/hold_calls { held_tags, mark_suspect }
import ./helpers/move_calls { move_frames }
import ./helpers/screens { tick }

with scenarios, test_tabs

const yard = "The far side of the almonds, behind the second pumping house"
const suspect = "WESTERN-MEADOW-BOX-1"
const taker = "WESTERN-MEADOW-BOX-2"

fn expect_fit(tab: BrowserTab, parts: [Str]) {
  for part in parts { expect not tab.overflows_horizontally(css(part)) }
}

test "a round, clearing together and a destruction all fit on a phone" {
  set_time_limit(3m)
  play(() => {
    bea = beekeeper()
    bea.send(Server.hives.add(suspect, 2, yard))
    move_frames(bea, suspect, taker, january(10))
    _ = mark_suspect(bea, suspect, january(9))
    tab = bea.open_tab("/")
    tab.resize(360, 640)
    expect_fit(tab, ["html"])

    tab.click("Record a round at {yard}")
    tick(tab, taker)
    expect_fit(tab, ["dialog", ".ticks"])
    tab.click("Save the round")
    expect tab.is_visible("The round is saved, with 1 hive.")
    wait(10s)  // The toast is over the foot of the screen until it fades.

    tab.click("Clear ready hives at {yard}")
    tab.type("Reason", "Three weeks clean")
    expect_fit(tab, ["html", "dialog", ".ticks"])
    tab.click("Clear 1 hive")

    tab.visit("/hives/{hive_id(bea, suspect)}")
    tab.click("Record as destroyed")
    tab.type("Reason", "The lab confirmed foulbrood, so it was burned")
    expect_fit(tab, ["dialog"])
    tab.click("It was destroyed")
    expect_fit(tab, ["html", ".history li:first-child small"])
    expect held_tags(bea) == ""
  })
}

test "correcting a move fits on a phone" {
  set_time_limit(3m)
  play(() => {
    bea = beekeeper()
    bea.send(Server.hives.add(suspect, 2, yard))
    move_frames(bea, suspect, taker, january(10))
    _ = mark_suspect(bea, suspect, january(9))
    tab = bea.open_tab("/moves")
    tab.resize(360, 640)
    expect_fit(tab, ["html"])

    tab.click("Correct {suspect} to {taker}")
    tab.type("Moved on", "2027-01-08")
    expect_fit(tab, ["dialog"])
    tab.click("Save")
    tab.click("Save and release")
    expect_fit(tab, ["html"])
    expect held_tags(bea) == suspect
  })
}
