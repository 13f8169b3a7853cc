// Recording that several of a yard's hives were found healthy.
import test_tabs { css }
import server/scenarios { TestClient, wait }
import ./history
import ./hives
import ./inspections { Round }
import ./main { play }
import ./helpers/dates { february, january, march }
import ./helpers/hive_calls { destroy, hive_id, record_round }
import ./helpers/hold_calls { clear_hive, held_tags }
import ./helpers/move_calls { move_frames }
import ./helpers/screens { tick, ticks }
import ./helpers/setups { forked_outbreak, january_outbreak }
import ./helpers/truck_calls { add_truck, load_hives }

with scenarios, test_tabs

// Has a hive's tag once for each of its inspections.
fn inspected(member: TestClient) -> Text {
  tags = member.send(Server.hives.list()).flat_map(hive => {
    entries = member.send(Server.history.of_hive(hive.id))
    entries.filter(it => it.event is :inspected(_)).map(_ => hive.tag)
  })

  tags.join(" ")
}

test "a round gives each hive an inspection, whose note the crew doesn't see, and frees none" {
  play(() => {
    (bea, cal, _) = january_outbreak()
    tab = bea.open_tab("/")
    tab.click("Record a round at Home yard")
    expect ticks(tab) == "H1 H2 H3 H4"
    tab.click("Tick all")
    tab.type("Inspected on", "2027-02-02")
    tab.type("Note", "Lab ref 77")
    tab.click("Save the round")
    expect tab.count(css("dialog")) == 0 and inspected(cal) == "H1 H2 H3 H4"
    tab.visit("/hives/{hive_id(bea, "H3")}")
    expect tab.texts(css(".history li"))[0].contains("Beekeeper: Lab ref 77")

    crew_tab = cal.open_tab("/")
    expect crew_tab.is_visible("Home yard 4 held, 2 ready")
    expect crew_tab.count(css("section button")) == 0
    for tag in ["H1", "H2", "H3", "H4"] {
      crew_tab.visit("/hives/{hive_id(cal, tag)}")
      expect crew_tab.texts(css(".history li"))[0] == "Feb 2 Inspected: Healthy Beekeeper"
    }

    expect not crew_tab.received_text().contains("Lab ref 77")
    expect load_hives(cal, add_truck(cal, "Flatbed"), ["H2"]) fails e
      and e.message == "H2 is held. Keep it off the truck."
  })
}

test "a round needs a tick, inspects just those ticked, and starts afresh each time" {
  play(() => {
    (bea, cal, _) = january_outbreak()
    tab = bea.open_tab("/")
    tab.click("Record a round at Home yard")
    tab.click("Save the round")
    expect tab.is_visible("Tick at least one hive.")
    tab.click("Tick all")
    tick(tab, "H3")
    expect ticks(tab) == "H1* H2* H3 H4*" and tab.is_visible("3 of 4 ticked")
    is_saved = each(true, false)
    tab.click(if is_saved { "Save the round" } else { "Cancel" })
    expect inspected(cal) == if is_saved { "H1 H2 H4" } else { "" }

    wait(2s)
    tab.click("Record a round at Home yard")
    expect ticks(tab) == "H1 H2 H3 H4"
    tick(tab, "H2")
    tab.reload()
    (yard, unticked) = each(("Creek", "C1"), ("Home yard", "H1 H2 H3 H4"))
    tab.click("Record a round at {yard}")
    expect ticks(tab) == unticked
  })
}

test "a hive that's released stays in an open round, and one that joins it is unticked" {
  play(() => {
    (bea, cal, _) = january_outbreak()
    tab = bea.open_tab("/")
    tab.click("Record a round at Home yard")
    tab.click("Tick all")
    for tag in ["H1", "H2", "H3", "H4"] { clear_hive(bea, tag) }
    wait(15s)
    expect ticks(tab) == "H1* H2* H3* H4*"
    move_frames(cal, "H1", "H5", january(11))
    wait(15s)
    expect ticks(tab) == "H1* H2* H3* H4* H5"
    tab.click("Save the round")
    expect inspected(cal) == "H1 H2 H3 H4" and held_tags(cal) == "C1 H5"
  })
}

test "a round is saved whole or not at all, and only by the beekeeper" {
  play(() => {
    (bea, cal, _) = january_outbreak()
    expect record_round(cal, ["H2"], february(2)) fails e and e.kind is :forbidden
    expect record_round(bea, ["H2"], march(3)) fails e and e.field == "day"
    with_stranger = [hive_id(bea, "H2"), "nowhere"]
    expect bea.send(Server.inspections.record_round(with_stranger, Round { day: march(1) })) fails e
      and e.kind is :not_found
    expect inspected(cal) == ""
    record_round(bea, ["H2", "H6", "H2"], february(2))
    expect inspected(cal) == "H2 H6"
  })
}

test "a hive that's destroyed stays ticked in an open round, and is still inspected" {
  play(() => {
    (bea, cal) = forked_outbreak()
    tab = bea.open_tab("/")
    tab.click("Record a round at Home yard")
    tab.click("Tick all")
    destroy(bea, "H3", march(1))
    wait(15s)
    expect ticks(tab) == "H1* H2* H3* H4*" and tab.texts(css(".tick"))[2] == "H3 Destroyed"

    tab.click("Save the round")
    expect tab.is_visible("The round is saved, with 4 hives.")
    tab.visit("/hives/{hive_id(bea, "H3")}")
    expect tab.texts(css(".history p"))[0] == "Inspected: Healthy"
    expect tab.texts(css("hgroup .badge")) == ["Destroyed"] and held_tags(cal) == "H1 H2 H4"
  })
}
