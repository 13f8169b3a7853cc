import server/scenarios { kill, start }
import ./hives
import ./loading
import ./main { play }
import ./moves { NewMove }
import ./helpers/dates { february, january, march }
import ./helpers/hive_calls { destroy, destructions_of, hive_id, rename, strike_destruction }
import ./helpers/move_calls { listed_moves, move_frames, strike_form }
import ./helpers/races { send_together }
import ./helpers/setups { january_outbreak }
import ./helpers/truck_calls { aboard, add_truck, departure, load_hives, loading_of }

with scenarios

test "only the beekeeper destroys a hive or strikes that out, and everyone can read both" {
  play(() => {
    (bea, cal, _) = january_outbreak()
    expect destroy(cal, "H6", february(5)) fails e and e.kind is :forbidden
    expect destroy(bea, "H6", march(3)) fails e and e.message == "That day hasn't come yet."
    destroy(bea, "H6", february(5))
    kill()
    start([])
    expect destroy(bea, "H6", february(6)) fails e and e.message == "H6 has already been destroyed."
    expect bea.send(Server.hives.add("h6", 1, "Creek")) fails e
      and e.message == "There's already a hive tagged H6."

    expect strike_destruction(cal, "H6") fails e and e.kind is :forbidden
    strike_destruction(bea, "H6")
    expect strike_destruction(bea, "H6") fails e and e.message.contains("already been struck out")
    destroy(bea, "H6", february(6))
    expect destructions_of(cal, "H6").map(it => "{it.by}: {it.reason}; {it.strike?.reason else ""}")
      == ["Beekeeper: Burned; Wrong hive", "Beekeeper: Burned; "]
  })
}

test "a move into a hive is refused if it's dated after its destruction, and a move out never is" {
  play(() => {
    (bea, cal, _) = january_outbreak()
    destroy(bea, "H2", february(1))
    expect move_frames(cal, "H1", "H2", february(2)) fails e
      and e.message == "H2 was destroyed on 2027-02-01. Check the tag."
    move_frames(cal, "H1", "H2", february(1))
    move_frames(cal, "H2", "H5", february(5))
    strike_destruction(bea, "H2")
    move_frames(cal, "H1", "H2", february(2))
  })
}

test "a destruction is refused if it's dated before a move in that isn't struck out" {
  play(() => {
    (bea, cal, _) = january_outbreak()
    expect destroy(bea, "H4", january(19)) fails e
      and e.message == "H4 got frames after that, on 2027-01-20. Check the tag and the day."
    destroy(bea, "H4", january(20))

    move_frames(cal, "H5", "H6", february(10))
    bea.send(Server.moves.strike(strike_form(bea, listed_moves(bea)[0]), "Never happened"))
    destroy(bea, "H6", february(9))
    destroy(bea, "H1", january(1))
  })
}

test "a hive on a waiting truck can't be destroyed, and a destroyed hive can't be loaded" {
  play(() => {
    (bea, cal, _) = january_outbreak()
    truck = add_truck(cal, "Flatbed")
    load_hives(cal, truck, ["H5", "H6"])
    expect destroy(bea, "H6", march(1)) fails e
      and e.message == "H6 is on Flatbed. Take it off first."
    cal.send(Server.loading.unload(truck, hive_id(cal, "H6")))
    destroy(bea, "H6", march(1))
    expect load_hives(cal, truck, ["H6"]) fails e and e.message == "H6 has been destroyed."

    cal.send(departure(cal, truck))
    destroy(bea, "H5", march(1))
    expect aboard(cal, truck) == "H5"
  })
}

test "a hive that's destroyed as it's loaded, or given frames, ends up with just one of the two" {
  play(() => {
    (bea, cal, _) = january_outbreak()
    (truck, id) = (add_truck(cal, "Flatbed"), hive_id(cal, "H6"))
    move = NewMove { from: hive_id(cal, "H5"), to: id, frames: 1, day: march(1) }
    racing = [
      bea.new_call(Server.destructions.record(id, february(5), "Burned")),
      each(cal.new_call(loading_of(cal, truck, ["H6"])), cal.new_call(Server.moves.record(move))),
    ]

    statuses = send_together(racing, first: each(0, 1)).map(reply => reply.status())
    expect statuses.sorted() == [200, 400]
    expect destructions_of(cal, "H6").size == if statuses[0] == 200 { 1 } else { 0 }
  })
}

test "a destroyed hive's tag stays taken until the beekeeper renames it" {
  play(() => {
    (bea, cal, _) = january_outbreak()
    destroy(bea, "H6", february(5))
    expect cal.send(Server.hives.add("H6", 1, "Creek")) fails e and e.kind is :invalid

    rename(bea, "H6", "Old H6")
    cal.send(Server.hives.add("H6", 1, "Creek"))
    expect destructions_of(cal, "Old H6").size == 1 and destructions_of(cal, "H6").is_empty()
  })
}
