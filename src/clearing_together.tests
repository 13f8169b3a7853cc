// The form for clearing a yard's ready hives. ready.tests calls the server directly.
import test_server
import test_tabs { BrowserTab, css }
import server/scenarios { TestClient, wait }
import ./main { play }
import ./helpers/dates { february, january }
import ./helpers/hive_calls { hive_id, inspect, strike_last_inspection }
import ./helpers/hold_calls { clear_hive, held_tags, mark_suspect }
import ./helpers/move_calls { move_frames }
import ./helpers/screens { tick, ticks }
import ./helpers/setups { after_the_round }

with scenarios, test_tabs

// Whether the screen hears of some news before the form is confirmed.
type Hearing = in_time | too_late | never_told

fn open_form(bea: TestClient, hearing: Hearing = :in_time) -> BrowserTab {
  tab = bea.open_tab("/")
  if hearing is :never_told {
    tab.set_network(:lost_request(test_server.every_time), only: "/_calls/live")
    tab.reload()
  }

  tab.click("Clear ready hives at Home yard")
  tab.type("Reason", "Three weeks clean")
  tab
}

fn confirm(tab: BrowserTab) { tab.click(css("dialog button.primary")) }

fn confirm_after(tab: BrowserTab, hearing: Hearing, news: fn()) {
  if hearing is :too_late { tab.set_network(:offline) }
  news()
  wait(if hearing is :in_time { 15s } else { 2s })
  confirm(tab)
  if hearing is :too_late { tab.set_network(:ok) }
  wait(15s)
}

test "the form lists a yard's ready hives, and clears those that stay ticked" {
  play(() => {
    (bea, cal) = after_the_round()
    inspect(bea, "C1", february(5), :healthy)
    tab = open_form(bea)
    expect ticks(tab) == "H2* H3*"
    expect tab.texts(css(".ticks > li")) == [
      "H2 Healthy on Feb 2 Got 2 frames from H1 on Jan 10 Suspect: H1 from Jan 9",
      "H3 Healthy on Feb 2 Got 2 frames from H2 on Jan 12 Suspect: H1 from Jan 9",
    ]

    tick(tab, "H2")
    tab.click("Clear 1 hive")
    expect held_tags(cal) == "C1 H1 H2 H4" and tab.count(css("dialog")) == 0
    tab.visit("/hives/{hive_id(bea, "H3")}")
    expect tab.texts(css(".history li"))[0] == "Mar 1 Cleared Beekeeper: Three weeks clean"

    tab.visit("/hives/{hive_id(bea, "H4")}")
    tab.click("Clear this hive")
    tab.type("Reason", "The lab found nothing")
    tab.click("Clear it")
    expect held_tags(cal) == "C1 H1 H2"
  })
}

test "the form needs a tick, and names each suspect whose chain ends in one move" {
  play(() => {
    (bea, cal) = after_the_round()
    _ = mark_suspect(bea, "H2", january(11))
    tab = open_form(bea)
    expect tab.texts(css(".chain-ends li"))
      == ["Got 2 frames from H2 on Jan 12 Suspect: H1 from Jan 9; H2 from Jan 11"]
    tick(tab, "H3")
    confirm(tab)
    expect tab.is_visible("Tick at least one hive.") and held_tags(cal) == "C1 H1 H2 H3 H4"
  })
}

test "a new chain to a ticked hive stops the form once, though the hive is still ready" {
  play(() => {
    (bea, cal) = after_the_round()
    hearing = each(Hearing.all)
    tab = open_form(bea, hearing: hearing)
    confirm_after(tab, hearing, () => move_frames(cal, "H1", "H3", january(11)))
    expect held_tags(cal) == "C1 H1 H2 H3 H4"
    expect ticks(tab) == "H2* H3*" and tab.value("Reason") == "Three weeks clean"
    expect tab.texts(css(".ticks > li:last-child .chain-ends li")) == [
      "Got 2 frames from H1 on Jan 11 Suspect: H1 from Jan 9",
      "Got 2 frames from H2 on Jan 12 Suspect: H1 from Jan 9",
    ]

    confirm(tab)
    expect held_tags(cal) == "C1 H1 H4"
  })
}

test "a ticked hive that's no longer ready stops the form once, and leaves its list" {
  play(() => {
    (bea, cal) = after_the_round()
    hearing = each(Hearing.all)
    tab = open_form(bea, hearing: hearing)
    confirm_after(tab, hearing, () => inspect(bea, "H2", february(20), :sick))
    expect held_tags(cal) == "C1 H1 H2 H3 H4"
    expect ticks(tab) == "H3*" and tab.value("Reason") == "Three weeks clean"
    confirm(tab)
    expect held_tags(cal) == "C1 H1 H2 H4"
  })
}

test "ticking another hive doesn't hide a change to one that's ticked" {
  play(() => {
    (bea, cal) = after_the_round()
    tab = open_form(bea)
    move_frames(cal, "H1", "H3", january(11))
    wait(each(15s, 15m))
    tick(tab, "H2")
    confirm(tab)
    expect held_tags(cal) == "C1 H1 H2 H3 H4" and ticks(tab) == "H2 H3*"
    confirm(tab)
    expect held_tags(cal) == "C1 H1 H2 H4"
  })
}

test "a hive that joins the form is unticked, and news of unticked hives stops nothing" {
  play(() => {
    (bea, cal) = after_the_round()
    hearing = each(Hearing.all)
    tab = open_form(bea, hearing: hearing)
    tick(tab, "H3")
    confirm_after(tab, hearing, () => {
      inspect(bea, "H4", february(10), :healthy)
      move_frames(cal, "H1", "H3", january(11))
    })

    expect held_tags(cal) == "C1 H1 H3 H4"
  })
}

test "ticking a hive that has joined the form doesn't stop it" {
  play(() => {
    (bea, cal) = after_the_round()
    tab = open_form(bea)
    inspect(bea, "H4", february(10), :healthy)
    wait(15s)
    expect ticks(tab) == "H2* H3* H4"
    tick(tab, "H4")
    tab.click("Clear 3 hives")
    expect held_tags(cal) == "C1 H1"
  })
}

test "a hive that leaves the form and comes back is unticked, and can be ticked again" {
  play(() => {
    (bea, cal) = after_the_round()
    tab = open_form(bea)
    inspect(bea, "H2", february(20), :doubtful)
    wait(15s)
    strike_last_inspection(bea, "H2")
    inspect(bea, "H4", february(10), :healthy)
    wait(15s)
    expect ticks(tab) == "H2 H3* H4"
    confirm(tab)
    expect held_tags(cal) == "C1 H1 H2 H3 H4"
    for tag in ["H2", "H4"] { tick(tab, tag) }
    confirm(tab)
    expect held_tags(cal) == "C1 H1"
  })
}

test "the form stays open when its yard leaves the hold list" {
  play(() => {
    bea = after_the_round().0
    tab = open_form(bea)
    for tag in ["H1", "H2", "H3", "H4"] { clear_hive(bea, tag) }
    wait(15s)
    expect tab.is_visible("No hive here is ready now.")
    expect tab.value("Reason") == "Three weeks clean"
  })
}
