import test_tabs { BrowserTab, css }
import server/scenarios { wait }
import ./main { play }
import ./helpers/accounts { crew }
import ./helpers/dates { february, march }
import ./helpers/hold_calls { clear_hive, held_tags, mark_suspect }
import ./helpers/move_calls { move_frames }
import ./helpers/setups { forked_outbreak, outbreak }

with scenarios, test_tabs

test "a trace lists each hive once, from its first exposure, with what has become of it" {
  play(() => {
    expect crew("dev").open_tab("/traces").is_visible("No hive has been marked as suspect.")
    (bea, cal, _) = outbreak()
    move_frames(cal, "H1", "H3", february(20))
    for tag in ["H2", "H3"] { clear_hive(bea, tag) }
    _ = mark_suspect(bea, "H3", february(25))

    tab = cal.open_tab("/traces")
    expect tab.texts(css(".cards .badge")) == ["1 of 1 still held", "1 of 3 still held"]
    tab.click("H1 from Feb 10")
    expect tab.is_visible("3 hives reached") and not tab.is_visible("Withdraw suspicion")
    expect tab.texts(css("tbody tr > *")).join(", ")
      == "H1, Held, Feb 10, Home yard, "
        + "H2, Cleared, Feb 12, Home yard, "
        + "H3, Held by another trace, Feb 15, Home yard"
  })
}

test "the beekeeper withdraws a suspicion, which stays in the record" {
  play(() => {
    (bea, cal, id) = outbreak()
    tab = bea.open_tab("/traces/{id}")
    tab.click("Withdraw suspicion")
    expect tab.has_text(css("dialog"), "from 3 hives at once")
    tab.type("Reason", "The lab found nothing")
    tab.click("Withdraw it")
    expect tab.is_visible("Withdrawn by Beekeeper: The lab found nothing") and held_tags(cal) == ""
    tab.click("Traces")
    expect tab.texts(css(".cards .badge")) == ["Withdrawn"]
    tab.click("Held")
    expect tab.is_visible("No hive is held.")
  })
}

test "the picture has a lane for each hive, and an arrow for each move in date order" {
  play(() => {
    (bea, cal, id) = outbreak()
    move_frames(cal, "H3", "H6", february(22))
    move_frames(cal, "H1", "H6", february(20))
    clear_hive(bea, "H2")
    tab = cal.open_tab("/traces/{id}")
    expect tab.texts(css(".trail .name")) == ["H1", "H6", "H2", "H3"]  // These are rows 2 to 5.
    expect tab.texts(css(".trail .day")) == ["Feb 10", "Feb 12", "Feb 15", "Feb 20", "Feb 22"]

    // An area is its first row, its column, and the row after its last.
    for (part, area) in [
      (".arrow:not(.up)[aria-label='2 frames from H1 to H2']", "2 / 3 / 5"),
      (".arrow:not(.up)[aria-label='2 frames from H2 to H3']", "4 / 4 / 6"),
      (".arrow:not(.up)[aria-label='2 frames from H1 to H6']", "2 / 5 / 4"),
      (".arrow.up[aria-label='2 frames from H3 to H6']", "3 / 6 / 6"),
      (".lane.cleared", "4 / 3 / auto"),
    ] {
      expect (tab.attribute(css(part), "style") else "").contains(area)
    }
  })
}

test "the picture of a long trace says that it leaves moves out" {
  play(() => {
    (_, cal, id) = outbreak()
    for _ in 0..38 { move_frames(cal, "H1", "H2", february(16)) }
    move_frames(cal, "H3", "H6", february(20))
    tab = cal.open_tab("/traces/{id}")
    expect tab.has_text(css("figcaption"), "These are the first 40 of 41 moves.")
    expect tab.count(css(".arrow")) == 40 and tab.is_visible("4 hives reached")
  })
}

test "a trace doesn't deny the frames that left a hive after it was cleared" {
  play(() => {
    (bea, cal, _) = outbreak()
    id = mark_suspect(bea, "H6", february(10))
    clear_hive(bea, "H6")
    wait(24h)
    move_frames(cal, "H6", "H5", march(2))
    expect cal.open_tab("/traces/{id}").texts(css("figcaption"))
      == ["No suspect frames have left this hive."]
  })
}

// What the list of traces says of each, once it has heard of the last change.
fn badges(tab: BrowserTab) -> List<Text> {
  wait(15s)
  tab.texts(css(".cards .badge"))
}

test "the list counts the hives that are still held, even once all had been cleared" {
  play(() => {
    (bea, cal) = forked_outbreak()
    tab = cal.open_tab("/traces")
    for tag in ["H1", "H2", "H3"] { clear_hive(bea, tag) }
    expect badges(tab) == ["1 of 4 still held"]
    clear_hive(bea, "H4")
    expect badges(tab) == ["All cleared"]
    move_frames(cal, "H3", "H5", february(20))
    expect badges(tab) == ["1 of 5 still held"] and held_tags(cal) == "H5"
  })
}
