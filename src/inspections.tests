import test_tabs { css }
import server/scenarios { wait }
import ./main { play }
import ./helpers/accounts { beekeeper }
import ./helpers/dates { february, march }
import ./helpers/hive_calls { add_hives, healthy, hive_id }
import ./helpers/hold_calls { held_tags }
import ./helpers/move_calls { move_frames }
import ./helpers/setups { outbreak }

with scenarios, test_tabs

test "signs of disease lead to the suspect form, and the crew sees all but the notes" {
  play(() => {
    (bea, cal, _) = outbreak()
    address: Text = "/hives/{hive_id(bea, "H6")}"
    tab = bea.open_tab(address)
    tab.click("Record inspection")
    tab.click("Signs of disease")
    tab.type("Frames of bees", "4")
    tab.type("Notes", "Lab ref 77")
    tab.click("Save inspection")
    expect tab.is_visible("Mark H6 as suspect")
    tab.click("Cancel")
    expect tab.texts(css(".history small")) == ["Beekeeper: Lab ref 77"]

    crew_tab = cal.open_tab(address)
    expect crew_tab.texts(css(".history p")) == ["Inspected: Signs of disease, 4 frames of bees"]
    expect crew_tab.texts(css(".history small")) == ["Beekeeper"]
      and not crew_tab.is_visible("Strike out")
  })
}

test "only the beekeeper inspects, and a healthy finding clears nothing" {
  play(() => {
    (bea, cal, _) = outbreak()
    id = hive_id(bea, "H2")
    expect cal.send(Server.inspections.record(id, healthy(march(1)))) fails e
      and e.kind is :forbidden
    expect bea.send(Server.inspections.record(id, healthy(march(5)))) fails e and e.field == "day"
    bea.send(Server.inspections.record(id, healthy(march(1))))
    expect held_tags(cal) == "H1 H2 H3"
  })
}

test "the list of hives has each one's latest inspection that still counts" {
  play(() => {
    bea = beekeeper()
    add_hives(bea, 1)
    id = hive_id(bea, "H1")
    weak = NewInspection { day: february(20), finding: :doubtful, strength: 3 }
    bea.send(Server.inspections.record(id, weak))
    bea.send(Server.inspections.record(id, healthy(february(5))))
    tab = bea.open_tab("/hives")
    expect tab.texts(css("tbody tr > *")) == ["H1", "Free", "Home yard", "Feb 20", "Doubtful", "3"]

    tab.click("H1")
    tab.click(css(".history li:first-child button"))
    tab.type("Reason", "Wrong hive")
    tab.click("Strike it out")
    tab.click("Hives")
    expect tab.texts(css("tbody tr > *")) == ["H1", "Free", "Home yard", "Feb 5", "Healthy", "9"]
  })
}

test "the form for striking out an inspection stays open when the crew records a move" {
  play(() => {
    (bea, cal, _) = outbreak()
    id = hive_id(bea, "H6")
    bea.send(Server.inspections.record(id, healthy(february(5))))
    tab = bea.open_tab("/hives/{id}")
    tab.click("Strike out")
    tab.type("Reason", "Wrong hive")
    move_frames(cal, "H6", "H5", march(1))
    wait(15s)
    tab.click("Strike it out")
    expect tab.is_visible("Struck out by Beekeeper: Wrong hive")
  })
}
