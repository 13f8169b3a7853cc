import test_tabs { css }
import server/scenarios { anonymous, wait }
import ./main { play }
import ./helpers/accounts { beekeeper, crew }
import ./helpers/hive_calls { add_hives, hive_id, retirement }
import ./helpers/hold_calls { held_tags }
import ./helpers/setups { forked_outbreak, outbreak }
import ./helpers/truck_calls { aboard, add_truck, load_hives }

with scenarios

test "the crew adds a run of hives, which are listed in the order of their tags" with test_tabs {
  play(() => {
    tab = crew("cal").open_tab("/hives")
    expect tab.is_visible("There are no hives yet.")
    tab.click("Add hives")
    tab.type("Tag", "A-9")
    tab.type("How many", "3")
    tab.type("Yard", "Creek")
    expect tab.is_visible("This adds A-9 to A-11.")
    tab.click("Add")
    expect tab.texts(css("tbody .tag")) == ["A-9", "A-10", "A-11"]
    expect tab.is_visible("3 hives in 1 yard")
  })
}

test "a run that has a tag in use adds nothing, and a yard keeps its first spelling" {
  play(() => {
    bea = beekeeper()
    add_hives(bea, 1)
    expect bea.send(Server.hives.add("h0", 3, "Home yard")) fails e
      and e.message == "There's already a hive tagged H1."
    expect bea.send(Server.hives.add("Blue", 2, "Home yard")) fails e
      and e.message == "To add several, end the tag with a number."
    bea.send(Server.hives.add(" Blue ", 1, "home yard "))
    expect bea.send(Server.hives.list()).map(it => "{it.tag} in {it.yard}")
      == ["Blue in Home yard", "H1 in Home yard"]
    expect anonymous().send(Server.hives.list()) fails e and e.kind is :signed_out
  })
}

test "the list says which hives are held, loaded, retired and free" with test_tabs {
  play(() => {
    (bea, cal, _) = outbreak()
    truck = add_truck(cal, "Flatbed")
    load_hives(cal, truck, ["H4"])
    expect bea.send(retirement(bea, "H4")) fails e and e.message.contains("Take it off Flatbed")
    expect cal.send(retirement(cal, "H5")) fails e and e.kind is :forbidden
    _ = bea.send(retirement(bea, "H5"))
    expect load_hives(cal, truck, ["H5"]) fails e and e.message == "H5 has been retired."
    expect cal.open_tab("/hives").texts(css("tbody .badge"))
      == ["Held", "Held", "Held", "On Flatbed", "Retired", "Free"]
  })
}

test "a hive that's given a new tag and retired keeps its place in a chain" with test_tabs {
  play(() => {
    (bea, cal, _) = outbreak()
    address: Text = "/hives/{hive_id(bea, "H2")}"
    expect not cal.open_tab(address).is_visible("Edit")
    tab = bea.open_tab(address)
    tab.click("Edit")
    tab.type("Tag", "h3")
    tab.click("Save")
    expect tab.is_visible("There's already a hive tagged H3.")
    tab.type("Tag", "X2")
    tab.click("Retired")
    tab.click("Save")
    expect held_tags(cal) == "H1 H3 X2" and tab.texts(css("hgroup .badge")) == ["Held"]
  })
}

test "a retired hive has no tile, and can be loaded once it's brought back" with test_tabs {
  play(() => {
    (bea, cal) = forked_outbreak()
    truck = add_truck(cal, "Flatbed")
    (tab, crew_tab) = (bea.open_tab("/hives/{hive_id(bea, "H6")}"), cal.open_tab("/trucks/{truck}"))
    for (status, last_tile) in [("Retired", "H5"), ("Free", "H6")] {
      tab.click("Edit")
      tab.click(css("dialog [type=checkbox]"))
      tab.click("Save")
      wait(15s)
      expect tab.texts(css("hgroup .badge")) == [status]
      expect crew_tab.texts(css(".tile b")).last() == last_tile
    }

    crew_tab.click("Load H6")
    expect aboard(cal, truck) == "H6"
  })
}
