import tasks
import server/scenarios { TestClient }
import ./hives
import ./main { play }
import ./records { Plan }
import ./trucks
import ./helpers/dates { february }
import ./helpers/hive_calls { hive_id }
import ./helpers/hold_calls { clear_hive, held_tags, mark_suspect }
import ./helpers/move_calls { move_frames }
import ./helpers/setups { outbreak }
import ./helpers/truck_calls { aboard, add_truck, departure, load_hives, loading_of, redirect }

with scenarios

test "nobody can load a held hive until it's cleared, even among free ones" {
  play(() => {
    (bea, cal, _) = outbreak()
    truck = add_truck(cal, "Flatbed")
    expect load_hives(each(copy cal, copy bea), truck, ["H4", "H3"]) fails e
      and e.message == "H3 is held. Keep it off the truck."
    expect aboard(cal, truck) == ""
    clear_hive(bea, "H3")
    load_hives(cal, truck, ["H4", "H3", "H4"])
    expect aboard(cal, truck) == "H3 H4"
  })
}

test "a hive that's held after loading stops the truck until it's taken off" {
  play(() => {
    (_, cal, _) = outbreak()
    truck = add_truck(cal, "Flatbed")
    load_hives(cal, truck, ["H4", "H5"])
    stale = departure(cal, truck)
    move_frames(cal, "H3", "H5", february(20))
    expect load_hives(cal, truck, ["H5"]) fails e and e.message.starts_with("H5 is held.")
    expect cal.send(stale) fails e
      and e.message == "H5 is held. Take it off before the truck leaves."

    cal.send(Server.loading.unload(truck, hive_id(cal, "H5")))
    expect cal.send(stale) fails e and e.code == "changed_elsewhere"
    cal.send(departure(cal, truck))
    expect cal.send(Server.hives.list()).filter(it => it.yard == "Orchard").map(it => it.tag)
      == ["H4"]
  })
}

fn yards(member: TestClient) -> List<Text> { member.send(Server.hives.list()).map(it => it.yard) }

test "a truck isn't sent off from a screen that showed another destination" {
  play(() => {
    (bea, cal, _) = outbreak()
    cal.send(Server.hives.add("C1", 1, "Creek"))
    truck = add_truck(cal, "Flatbed")
    load_hives(cal, truck, ["H4"])
    stale = departure(cal, truck)
    redirect(bea, truck, "creek")
    expect cal.send(stale) fails e and e.code == "changed_elsewhere"
    expect yards(cal)
      == ["Creek", "Home yard", "Home yard", "Home yard", "Home yard", "Home yard", "Home yard"]

    fresh = Manifest { truck_id: truck, destination: "creek", hive_ids: [hive_id(cal, "H4")] }
    cal.send(Server.loading.depart(Seen.of(fresh)))
    expect yards(cal)
      == ["Creek", "Home yard", "Home yard", "Home yard", "Creek", "Home yard", "Home yard"]
  })
}

test "a truck that has left never changes, and its hives can still be held" {
  play(() => {
    (bea, cal, _) = outbreak()
    (truck, other) = (add_truck(cal, "Flatbed"), add_truck(cal, "Pickup"))
    expect cal.send(departure(cal, truck)) fails e and e.message == "There are no hives on it yet."
    load_hives(cal, truck, ["H4"])
    expect cal.send(Server.trucks.cancel(truck)) fails e and e.message.contains("Unload them first")
    cal.send(departure(cal, truck))
    for call in [
      loading_of(cal, truck, ["H5"]),
      Server.loading.unload(truck, hive_id(cal, "H4")),
      Server.trucks.cancel(truck),
      departure(cal, truck),
    ] {
      expect bea.send(call) fails e and e.message == "Flatbed has already left."
    }

    expect load_hives(cal, other, ["H4"]) fails e and e.message == "H4 is now at Orchard."
    _ = mark_suspect(bea, "H1", february(9))
    expect held_tags(cal) == "H1 H2 H3 H4"
  })
}

test "a truck takes no more hives than it has room for" {
  play(() => {
    (_, cal, _) = outbreak()
    truck = add_truck(cal, "Pickup", room: 2)
    load_hives(cal, truck, ["H4", "H5"])
    expect load_hives(cal, truck, ["H6"]) fails e
      and e.message == "Pickup only has room for 2 hives."
    plan = cal.send(Server.trucks.one(truck)).plan
    expect cal.send(Server.trucks.replan(truck, calls.Edit.of(plan, Plan {
      ..plan,
      room: 1,
    }))) fails e and e.message == "It already has 2 hives on it."
  })
}

test "of two people who load one hive onto different trucks at once, one succeeds" {
  play(() => {
    (bea, cal, _) = outbreak()
    (hive, truck_ids) = (hive_id(cal, "H6"), [add_truck(cal, "Flatbed"), add_truck(cal, "Pickup")])
    loaders = [bea, cal]
    simulate(only: [], () => {
      replies = tasks.map_index(
        2,
        i => loaders[i].post_call(Server.loading.load(truck_ids[i], "Home yard", [hive])),
      )
      expect replies.count(reply => reply.status() == 200) == 1
      expect replies.count(reply => reply.contains("H6 is already on")) == 1
    })
  })
}
