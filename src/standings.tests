import test_tabs { BrowserTab, css }
import server/scenarios { TestClient, wait }
import ./hives
import ./main { play }
import ./moves
import ./helpers/accounts { beekeeper, crew }
import ./helpers/dates { february, january }
import ./helpers/hive_calls { inspect, record_round, strike_last_recorded }
import ./helpers/hold_calls { clear_hive, held_tags, mark_suspect }
import ./helpers/move_calls { listed_moves, move_frames, strike_form }

with scenarios, test_tabs

// H1 is suspect from January 9, and its frames reach H2, H3, H4 and, in another yard, C1. H5 and H6
// are free. Returns the beekeeper, Cal of the crew, and the suspicion's id.
pub fn january_outbreak() -> (TestClient, TestClient, Text) {
  (bea, cal) = (beekeeper(), crew("cal"))
  bea.send(Server.hives.add("H1", 6, "Home yard"))
  bea.send(Server.hives.add("C1", 1, "Creek"))
  move_frames(cal, "H1", "H2", january(10))
  move_frames(cal, "H2", "H3", january(12))
  move_frames(cal, "H2", "H4", january(12))
  move_frames(cal, "H3", "C1", january(15))
  move_frames(cal, "H1", "H4", january(20))
  id = mark_suspect(bea, "H1", january(9))
  (bea, cal, id)
}

// That outbreak, once H1 to H4 have been found healthy on February 2.
pub fn after_the_round() -> (TestClient, TestClient) {
  (bea, cal, _) = january_outbreak()
  record_round(bea, ["H1", "H2", "H3", "H4"], february(2))
  (bea, cal)
}

// What the hold list says of a hive, once it has heard of the last change.
pub fn standing(tab: BrowserTab, tag: Str) -> Text {
  wait(15s)
  place = tab.texts(css(".held-card h3")).find(Text(tag)) else return "Not held"
  copy tab.texts(css(".held-card .badge"))[place]
}

test "a hive is due 21 days after the latest move that holds it, whichever chain is shown" {
  play(() => {
    tab = january_outbreak().1.open_tab("/")
    expect tab.texts(css(".held-card h3")) == ["C1", "H1", "H2", "H3", "H4"]
    expect tab.texts(css(".held-card .badge")) == [
      "Inspect from Feb 5",
      "Suspect",
      "Inspect from Jan 31",
      "Inspect from Feb 2",
      "Inspect from Feb 10",
    ]
  })
}

test "the crew sees which hives are ready, on paper too" {
  play(() => {
    tab = after_the_round().1.open_tab("/")
    tab.set_printing(each(false, true))
    expect tab.texts(css("section h2")) == ["Creek 1 held, 0 ready", "Home yard 4 held, 2 ready"]
    expect tab.texts(css(".held-card .badge"))[1..]
      == ["Suspect", "Ready to clear", "Ready to clear", "Inspect from Feb 10"]
  })
}

test "a hive's standing follows its latest inspection, and moves that are recorded late" {
  play(() => {
    (bea, cal) = after_the_round()
    tab = cal.open_tab("/")
    inspect(bea, "H3", 1, :doubtful)
    expect standing(tab, "H3") == "Ready to clear"
    inspect(bea, "H3", 2, :doubtful)
    expect standing(tab, "H3") == "Doubtful"
    strike_last_recorded(bea, "H3")
    expect standing(tab, "H3") == "Ready to clear"
    move_frames(cal, "H1", "H3", january(13))
    expect standing(tab, "H3") == "Inspect from Feb 3"
  })
}

test "a bad finding counts however early it was, but a suspect is only called that" {
  play(() => {
    (bea, cal, _) = january_outbreak()
    for tag in ["H1", "H4"] { inspect(bea, tag, 1, :sick) }
    inspect(bea, "C1", 1, :doubtful)
    tab = cal.open_tab("/")
    expect ["H1", "H4", "C1"].map(tag => standing(tab, tag))
      == ["Suspect", "Signs of disease", "Doubtful"]
  })
}

test "only the chains that hold a hive now count toward its due day" {
  play(() => {
    (bea, cal) = after_the_round()
    tab = cal.open_tab("/")
    bea.send(Server.moves.strike(strike_form(bea, listed_moves(bea)[0]), "Never happened"))
    move_frames(cal, "H5", "H4", february(1))
    expect standing(tab, "H4") == "Ready to clear"

    // A cleared chain doesn't count, and nor does a cleared suspicion of the hive itself.
    _ = mark_suspect(bea, "C1", february(1))
    expect standing(tab, "C1") == "Suspect"
    clear_hive(bea, "C1")
    move_frames(cal, "H1", "C1", january(11))
    expect standing(tab, "C1") == "Inspect from Feb 1" and held_tags(cal) == "C1 H1 H2 H3 H4"
  })
}
