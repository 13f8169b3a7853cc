// Trucks through the page. loading.tests calls the server directly.
import test_tabs { css }
import server/scenarios { becomes_true, wait }
import ./main { play }
import ./helpers/dates { february, march }
import ./helpers/hold_calls { mark_suspect }
import ./helpers/setups { forked_outbreak, outbreak }
import ./helpers/truck_calls { aboard, add_truck, departure, load_hives, redirect, send_to }

with scenarios, test_tabs

test "the crew plans a truck, loads the free hives and sends it off" {
  play(() => {
    tab = outbreak().1.open_tab("/trucks")
    expect tab.is_visible("No truck is being loaded.")
    tab.click("Plan a truck")
    tab.type("Truck", "Flatbed")
    tab.type("Going to", "Orchard")
    tab.type("Hives it can take", "8")
    tab.click("Start loading")
    expect tab.texts(css(".tile.held b")) == ["H1", "H2", "H3"] and tab.is_disabled("Send off")

    tab.click("Why H2 is held")
    expect tab.texts(css("dialog .chain .tag")) == ["H1", "H2"]
    tab.click("Close")
    tab.click("Load H5")
    expect tab.texts(css(".tile.loaded b")) == ["H5"]
    tab.click("Load all free hives")
    tab.click("They're on")
    tab.click("Unload H4")
    tab.click("It's off")
    expect tab.is_visible("2 of 8 loaded")

    tab.click("Send off")
    tab.click("Send it")
    expect tab.texts(css(".manifest .tag")) == ["H5", "H6"] and tab.count(css(".tile")) == 0
    expect tab.is_visible("2 hives from Home yard, loaded by cal")
    tab.click("Trucks")
    expect tab.is_visible("Took 2 hives to Orchard on Mar 1")
  })
}

test "a held hive can't be marked loaded from an old screen" {
  play(() => {
    (bea, cal, _) = outbreak()
    truck = add_truck(cal, "Flatbed")
    tab = cal.open_tab("/trucks/{truck}")
    tab.set_network(:offline)
    _ = mark_suspect(bea, "H1", february(9))
    if each(true, false) {
      tab.click("Load H4")
    } else {
      tab.click("Load all free hives")
      tab.click("They're on")
    }

    tab.set_network(:ok)
    expect becomes_true(30s, () => tab.is_visible("H4 is held. Keep it off the truck."))
    expect aboard(bea, truck) == ""
  })
}

test "a tap that's still on its way when the hive is held loads nothing" {
  play(() => {
    (bea, cal, _) = outbreak()
    truck = add_truck(cal, "Flatbed")
    tab = cal.open_tab("/trucks/{truck}")
    tab.set_network(:late_request(3s))
    tab.click("Load H4")
    _ = mark_suspect(bea, "H1", february(9))
    expect becomes_true(15s, () => tab.is_visible("H4 is held. Keep it off the truck."))
    expect becomes_true(15s, () => tab.is_visible("Why H4 is held"))
    wait(1m)  // A delayed copy of the call is still on its way.
    expect aboard(bea, truck) == ""
  })
}

test "everyone is told of a hive that's held after it was loaded" {
  play(() => {
    (bea, cal, _) = outbreak()
    load_hives(cal, add_truck(cal, "Flatbed"), ["H4", "H6"])
    _ = mark_suspect(bea, "H6", february(9))
    tab = cal.open_tab("/trucks")
    expect tab.is_visible("1 held since loading")
    tab.click("Held")
    expect tab.is_visible("Take H6 off Flatbed before it leaves.")
    expect tab.texts(css(".stats dd")) == ["4", "1", "2"]

    tab.click("Open Flatbed")
    expect tab.is_disabled("Send off")
    tab.click("Unload H6")
    expect not tab.is_disabled("Send off") and tab.is_visible("1 of 10 loaded")
  })
}

test "someone who is sending a truck off is stopped once if it's redirected as they decide" {
  play(() => {
    (bea, cal, _) = outbreak()
    truck = add_truck(cal, "Flatbed")
    load_hives(cal, truck, ["H4"])
    tab = cal.open_tab("/trucks/{truck}")
    tab.click("Send off")
    redirect(bea, truck, "Clover")
    wait(15s)
    expect tab.has_text(css("dialog"), "Send 1 hive to Orchard?")
    tab.click("Send it")
    expect bea.send(Server.trucks.one(truck)).departure is none

    tab.click("Send off")
    expect tab.has_text(css("dialog"), "Send 1 hive to Clover?")
    tab.click("Send it")
    expect bea.send(Server.trucks.one(truck)).departure?.by == "cal"
  })
}

test "a truck's plan can be changed, and an empty one canceled" {
  play(() => {
    (_, cal, _) = outbreak()
    load_hives(cal, add_truck(cal, "Pickup"), ["H4"])
    tab = cal.open_tab("/trucks/{add_truck(cal, "Flatbed")}")
    expect tab.is_disabled("Load H4")
    tab.click("Edit")
    tab.type("Going to", "Clover")
    tab.click("Save")
    expect tab.is_visible("Leaves for Clover on Mar 3")
    tab.click("Cancel truck")
    tab.click("Cancel it")
    expect tab.texts(css("h3")) == ["Pickup"]
  })
}

test "a truck is loaded one yard at a time, and its manifest keeps the yards apart" {
  play(() => {
    (bea, cal, _) = outbreak()
    bea.send(Server.hives.add("C1", 2, "Creek"))
    truck = add_truck(cal, "Flatbed")
    load_hives(bea, truck, ["H4", "H6"])
    tab = cal.open_tab("/trucks/{truck}")
    tab.click("Creek")
    expect tab.texts(css(".tile b")) == ["C1", "C2"]
    tab.click("Load C2")
    expect tab.is_visible("1 hive from Creek, loaded by cal")
    expect tab.is_visible("2 hives from Home yard, loaded by Beekeeper")
    tab.click("Trucks")
    expect tab.is_visible("3 of 10 loaded")
  })
}

test "a hive that's held after its truck has left is listed in its new yard" {
  play(() => {
    (bea, cal, _) = outbreak()
    truck = add_truck(cal, "Flatbed")
    load_hives(cal, truck, ["H4", "H6"])
    cal.send(departure(cal, truck))
    _ = mark_suspect(bea, "H6", february(9))
    tab = cal.open_tab("/")
    expect tab.texts(css("section h2")) == ["Home yard 3 held, 0 ready", "Orchard 1 held, 0 ready"]
    expect not tab.is_visible("Open Flatbed")
    tab.visit("/trucks/{truck}")
    expect tab.is_visible("H6 has been held since this truck left.")
  })
}

test "the yard that's being loaded stays on the screen when another truck reaches a new one" {
  play(() => {
    (bea, cal, _) = outbreak()
    tab = cal.open_tab("/trucks/{add_truck(cal, "Flatbed")}")
    tab.click("Load H4")
    send_to(bea, "Almonds", ["H6"])
    wait(15s)
    expect tab.texts(css(".tile b")) == ["H1", "H2", "H3", "H4", "H5"]
  })
}

test "after a hive is loaded from the keyboard, Tab goes on to the next" {
  play(() => {
    (_, cal, _) = outbreak()
    tab = cal.open_tab("/trucks/{add_truck(cal, "Flatbed")}")
    tab.press_in("Load H4", "enter")
    tab.press("tab")
    expect tab.is_focused("Load H5")
  })
}

test "a double tap loads a hive, and doesn't offer to take it off again" {
  play(() => {
    (_, cal, _) = outbreak()
    truck = add_truck(cal, "Flatbed")
    tab = cal.open_tab("/trucks/{truck}")
    tab.double_click("Load H4")
    expect aboard(cal, truck) == "H4" and tab.count(css("dialog")) == 0
  })
}

test "trucks are listed by their planned days, and a canceled one's address says that it's gone" {
  play(() => {
    cal = forked_outbreak().1
    flatbed = add_truck(cal, "Flatbed", day: march(3))
    _ = add_truck(cal, "Pickup", day: march(2))
    tab = cal.open_tab("/trucks")
    expect tab.texts(css("h3")) == ["Pickup", "Flatbed"]

    tab.click("Flatbed")
    tab.click("Cancel truck")
    tab.click("Cancel it")
    tab.visit("/trucks/{flatbed}")
    expect tab.is_visible("There's no such truck. It may have been canceled.")
  })
}
