import test_tabs { css }
import server/scenarios
import ./main { play }
import ./moves
import ./helpers/dates { february, january }
import ./helpers/hive_calls { inspect, strike_last_inspection }
import ./helpers/hold_calls { clear_hive, held_tags, mark_suspect }
import ./helpers/move_calls { listed_moves, move_frames, strike_form }
import ./helpers/screens { standing }
import ./helpers/setups { after_the_round, january_outbreak }

with scenarios, test_tabs

test "a hive is due 21 days after the latest move that holds it, whichever chain is shown" {
  play(() => {
    tab = january_outbreak().1.open_tab("/")
    expect tab.texts(css(".held-card h3")) == ["C1", "H1", "H2", "H3", "H4"]
    expect tab.texts(css(".held-card .badge")) == [
      "Inspect from Feb 5",
      "Suspect",
      "Inspect from Jan 31",
      "Inspect from Feb 2",
      "Inspect from Feb 10",
    ]
  })
}

test "the crew sees which hives are ready, on paper too" {
  play(() => {
    tab = after_the_round().1.open_tab("/")
    tab.set_printing(each(false, true))
    expect tab.texts(css("section h2")) == ["Creek 1 held, 0 ready", "Home yard 4 held, 2 ready"]
    expect tab.texts(css(".held-card .badge"))[1..]
      == ["Suspect", "Ready to clear", "Ready to clear", "Inspect from Feb 10"]
  })
}

test "a hive's standing follows its latest inspection, and moves that are recorded late" {
  play(() => {
    (bea, cal) = after_the_round()
    tab = cal.open_tab("/")
    inspect(bea, "H3", february(1), :doubtful)
    expect standing(tab, "H3") == "Ready to clear"
    inspect(bea, "H3", february(2), :doubtful)
    expect standing(tab, "H3") == "Doubtful"
    strike_last_inspection(bea, "H3")
    expect standing(tab, "H3") == "Ready to clear"
    move_frames(cal, "H1", "H3", january(13))
    expect standing(tab, "H3") == "Inspect from Feb 3"
  })
}

test "a bad finding counts however early it was, but a suspect is only called that" {
  play(() => {
    (bea, cal, _) = january_outbreak()
    for tag in ["H1", "H4"] { inspect(bea, tag, february(1), :sick) }
    inspect(bea, "C1", february(1), :doubtful)
    tab = cal.open_tab("/")
    expect ["H1", "H4", "C1"].map(tag => standing(tab, tag))
      == ["Suspect", "Signs of disease", "Doubtful"]
  })
}

test "only the chains that hold a hive now count toward its due day" {
  play(() => {
    (bea, cal) = after_the_round()
    tab = cal.open_tab("/")
    bea.send(Server.moves.strike(strike_form(bea, listed_moves(bea)[0]), "Never happened"))
    move_frames(cal, "H5", "H4", february(1))
    expect standing(tab, "H4") == "Ready to clear"

    // A cleared chain doesn't count, and nor does a cleared suspicion of the hive itself.
    _ = mark_suspect(bea, "C1", february(1))
    expect standing(tab, "C1") == "Suspect"
    clear_hive(bea, "C1")
    move_frames(cal, "H1", "C1", january(11))
    expect standing(tab, "C1") == "Inspect from Feb 1" and held_tags(cal) == "C1 H1 H2 H3 H4"
  })
}
