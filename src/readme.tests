// The example in README.md, step by step. Change the two together.
import test_tabs { BrowserTab, css, open_tab }
import server/scenarios { wait }
import ./main { play }
import ./helpers/accounts { sign_in_by_form }

with scenarios, test_tabs

fn record_move(tab: BrowserTab, from: Str, to: Str, day: Str) {
  tab.type("From hive", from)
  tab.type("To hive", to)
  tab.type("Frames", "2")
  tab.type("Moved on", day)
  tab.click("Record move")
  wait(1s)
}

test "the example in README.md runs as shown" {
  play(() => {
    tab = open_tab("/")
    sign_in_by_form(tab, "bea", "a-password")

    tab.click("Hives")
    tab.click("Add hives")
    tab.type("Tag", "H1")
    tab.type("How many", "5")
    tab.type("Yard", "Home yard")
    tab.click("Add")
    expect tab.is_visible("5 hives in 1 yard")

    tab.click("Moves")
    record_move(tab, "H1", "H4", "2026-02-05")
    expect tab.is_visible("The move is recorded for Feb 5, 2026.")
    record_move(tab, "H1", "H2", "2026-02-10")
    record_move(tab, "H2", "H3", "2026-02-12")

    tab.click("Hives")
    tab.click("H1")
    tab.click("Mark as suspect")
    tab.type("Suspect from", "2026-02-09")
    wait(1s)
    expect tab.is_visible("Its frames reach 2 other hives: H2, H3.")
    tab.type("Reason", "Ropy brood")
    tab.click("Hold and trace")
    expect tab.is_visible("Where H1's frames went") and tab.is_visible("3 hives reached")

    tab.click(css("nav a", text: "Held"))
    expect tab.is_visible("Keep off the truck") and tab.is_visible("Home yard 3 held, 0 ready")
    expect tab.texts(css(".held-card .badge"))
      == ["Suspect", "Inspect from Mar 3, 2026", "Inspect from Mar 5, 2026"]
    expect tab.texts(css(".held-card:last-child .chain li")) == [
      "H1 is suspect from Feb 9, 2026 Ropy brood",
      "H2 got 2 frames from H1 on Feb 10, 2026 Recorded by Beekeeper",
      "H3 got 2 frames from H2 on Feb 12, 2026 Recorded by Beekeeper",
    ]

    tab.click("Trucks")
    tab.click("Plan a truck")
    tab.type("Truck", "Flatbed")
    tab.type("Going to", "Orchard")
    tab.type("Hives it can take", "10")
    tab.click("Start loading")
    expect tab.texts(css(".tile")) == ["H1 Held", "H2 Held", "H3 Held", "H4 Free", "H5 Free"]
    for tag in ["H4", "H5"] { tab.click("Load {tag}") }
    expect tab.is_visible("2 of 10 loaded")
    tab.click("Why H2 is held")
    expect tab.is_visible("Keep H2 off the truck")
    tab.click("Close")

    tab.click("Hives")
    tab.click("H2")
    tab.click("Clear this hive")
    tab.type("Reason", "Tested clean")
    tab.click("Clear it")
    expect tab.is_visible("H2 is cleared.")
    tab.click(css("nav a", text: "Held"))
    expect tab.texts(css(".held-card h3")) == ["H1", "H3"]

    tab.click("Trucks")
    tab.click("Flatbed")
    tab.click("Load H2")
    tab.click("Send off")
    expect tab.is_visible("Send 3 hives to Orchard?")
    tab.click("Send it")
    expect tab.is_visible("3 hives from Home yard, loaded by Beekeeper")
  })
}
