// What the screens make of a destroyed hive. destructions.tests has when one may be recorded.
import calls
import test_tabs { css }
import server/scenarios { wait }
import ./hives
import ./main { play }
import ./moves
import ./ready
import ./helpers/dates { february, march }
import ./helpers/hive_calls { destroy, hive_id, inspect, retirement, strike_destruction }
import ./helpers/hold_calls { clear_hive, held_tags, mark_suspect }
import ./helpers/move_calls { listed_moves, move_frames, strike_form }
import ./helpers/screens { fill_in_move, standing, ticks, warnings }
import ./helpers/setups { after_the_round, january_outbreak }
import ./helpers/truck_calls { aboard, add_truck }

with scenarios, test_tabs

test "the beekeeper records a destruction on a hive's screen, and strikes it out there" {
  play(() => {
    (bea, cal, _) = january_outbreak()
    address: Text = "/hives/{hive_id(bea, "H4")}"
    tab = bea.open_tab(address)
    tab.click("Record as destroyed")
    tab.type("Destroyed on", "2027-01-19")
    tab.type("Reason", "Foulbrood")
    tab.click("It was destroyed")
    expect tab.has_text(css("dialog"), "Check the tag and the day.")
    tab.type("Destroyed on", "2027-01-20")
    tab.click("It was destroyed")
    expect tab.texts(css("hgroup .badge")) == ["Destroyed"]
      and not tab.is_visible("Record as destroyed")

    crew_tab = cal.open_tab(address)
    expect crew_tab.texts(css(".history li"))[0]
      == "Jan 20 Destroyed with its combs Beekeeper: Foulbrood"
    expect crew_tab.count(css("main button")) == 0

    tab.click("Strike out the destruction")
    tab.type("Reason", "Wrong hive")
    tab.click("Strike it out")
    expect tab.texts(css("hgroup .badge")) == ["Held"] and tab.count(css(".history button")) == 0
  })
}

test "the crew is told to check the tag of a hive that was destroyed before their move" {
  play(() => {
    (bea, cal, _) = january_outbreak()
    destroy(bea, "H2", february(1))
    tab = cal.open_tab("/moves")
    fill_in_move(tab, "H5", "H2")
    tab.click("Record move")
    expect tab.texts(css(".field-error")) == ["H2 was destroyed on 2027-02-01. Check the tag."]
  })
}

test "a destroyed hive isn't held, and chains go on through it" {
  play(() => {
    (bea, cal, suspicion) = january_outbreak()
    destroy(bea, "H2", february(1))
    tab = cal.open_tab("/")
    expect tab.texts(css(".held-card h3")) == ["C1", "H1", "H3", "H4"]
    expect tab.texts(css(".stats dd")) == ["4", "2", "0"]
    expect tab.texts(css(".held-card:nth-child(2) .chain .tag")) == ["H1", "H2", "H3"]

    tab.visit("/traces/{suspicion}")
    expect tab.texts(css("tbody .badge")) == ["Held", "Destroyed", "Held", "Held", "Held"]
    expect tab.texts(css(".trail .name")).has("H2 Destroyed")
      and tab.count(css(".lane.destroyed")) == 1
    tab.visit("/hives")
    expect tab.texts(css("tbody .badge"))[1..4] == ["Held", "Destroyed", "Held"]
    tab.click("H2")
    expect tab.texts(css("hgroup .badge")) == ["Destroyed"] and not tab.is_visible("Why it's held")

    move_frames(cal, "H2", "H5", february(5))
    move_frames(cal, "H1", "H2", february(1))
    expect held_tags(cal) == "C1 H1 H3 H4 H5"
    expect clear_hive(bea, "H2") fails e and e.message == "H2 isn't held any more."
  })
}

test "no form names a destroyed hive as one that would be held or released" {
  play(() => {
    (bea, _, suspicion) = january_outbreak()
    destroy(bea, "H2", february(1))
    tab = bea.open_tab("/moves")
    tab.click("Strike out H1 to H2")
    expect tab.texts(css("dialog .tag")) == ["C1", "H3"]

    tab.visit("/traces/{suspicion}")
    tab.click("Withdraw suspicion")
    expect tab.has_text(css("dialog"), "from 4 hives at once")
    tab.visit("/")
    tab.click("Record a round at Home yard")
    expect ticks(tab) == "H1 H3 H4"

    tab.visit("/hives/{hive_id(bea, "H1")}")
    tab.click("Mark as suspect")
    tab.type("Suspect from", "2027-01-10")
    wait(1s)
    expect tab.is_visible(
      "Its frames reach 3 other hives: C1, H3, H4. That leaves out 1 destroyed."
    )
    destroy(bea, "H4", february(1))
    tab.type("Suspect from", "2027-01-11")
    wait(1s)
    expect tab.is_visible("Its frames reach only hives that have been destroyed.")
  })
}

test "a ready hive that's destroyed stops an open form for clearing it" {
  play(() => {
    (bea, cal) = after_the_round()
    seen = calls.Seen.of(bea.send(Server.ready.list("Home yard")).hives.map(it => it.grounds))
    destroy(bea, "H2", march(1))
    expect bea.send(Server.ready.clear(seen, march(1), "Clean")) fails e
      and e.code == "changed_elsewhere"
    expect held_tags(cal) == "C1 H1 H3 H4" and standing(cal.open_tab("/"), "H3") == "Ready to clear"
  })
}

test "a destroyed hive has no tile, and an old screen that has one can't load it" {
  play(() => {
    (bea, cal, _) = january_outbreak()
    truck = add_truck(cal, "Flatbed")
    tab = cal.open_tab("/trucks/{truck}")
    tab.click("Home yard")
    tab.set_network(:offline)
    destroy(bea, "H6", march(1))
    tab.click("Load H6")
    tab.set_network(:ok)
    wait(15s)
    expect aboard(cal, truck) == "" and tab.screen().contains("H6 has been destroyed.")
    expect tab.texts(css(".tile b")) == ["H1", "H2", "H3", "H4", "H5"]
  })
}

test "a destroyed hive can be marked as suspect, and is held if its destruction is struck out" {
  play(() => {
    (bea, cal, _) = january_outbreak()
    move_frames(cal, "H6", "H5", february(3))
    inspect(bea, "H6", february(4), :sick)
    tab = cal.open_tab("/")
    expect warnings(tab) == ["H6 at Home yard"]
    destroy(bea, "H6", february(5))
    expect warnings(tab).is_empty()
    _ = mark_suspect(bea, "H6", february(1))
    expect held_tags(cal) == "C1 H1 H2 H3 H4 H5"

    strike_destruction(bea, "H6")
    expect held_tags(cal) == "C1 H1 H2 H3 H4 H5 H6"
    tab.visit("/hives/{hive_id(cal, "H6")}")
    expect tab.texts(css(".history li"))[0]
      == "Feb 5 Destroyed with its combs Beekeeper: Burned Struck out by Beekeeper: Wrong hive"
  })
}

test "a destroyed hive is never called cleared or retired, and the crew can't break its chain" {
  play(() => {
    (bea, cal, _) = january_outbreak()
    for tag in ["H1", "H2", "H3", "H4"] { clear_hive(bea, tag) }
    _ = bea.send(retirement(bea, "H4"))
    for tag in ["C1", "H4"] { destroy(bea, tag, march(1)) }
    tab = cal.open_tab("/traces")
    expect tab.texts(css(".cards li")) == ["H1 from Jan 9 None held Ropy brood Destroyed: 2 hives"]
    tab.click("H1 from Jan 9")
    expect tab.texts(css("tbody .badge"))
      == ["Cleared", "Cleared", "Cleared", "Destroyed", "Destroyed"]
    expect cal.send(Server.hives.one(hive_id(cal, "H4"))).listed.status is :destroyed

    to_c1 = listed_moves(cal)[1]
    expect cal.send(Server.moves.strike(strike_form(cal, to_c1), "Never happened")) fails e
      and e.message.starts_with("That move carried suspect frames")
  })
}
