// Every screen follows other people's changes. None of those may take someone from what they're in
// the middle of.
import test_tabs { css }
import server/scenarios { TestClient, wait }
import ./hives { hive_id }
import ./holds { clear_hive, mark_suspect, outbreak }
import ./loading { add_truck, load_hives, send_to }
import ./main { play }
import ./moves { february, march, move_frames }
import ./inspections

with scenarios, test_tabs

// The yard Almonds comes before Creek and Home.
type Interruption = new_yard | creek_left | move | inspection | suspicion | clearing | loading

// An outbreak at Home, with one more hive at Creek. Returns the beekeeper and Cal of the crew.
fn two_yards() -> (TestClient, TestClient) {
  (bea, cal, _) = outbreak()
  bea.send(Server.hives.add("C1", 1, "Creek"))
  (bea, cal)
}

fn interrupt(bea: TestClient, interruption: Interruption) {
  match interruption {
    :new_yard => send_to(bea, "Almonds", ["H6"])
    :creek_left => send_to(bea, "Orchard", ["C1"], from: "Creek")
    :move => move_frames(bea, "H2", "H5", march(1))
    :inspection =>
      bea.send(Server.inspections.record(hive_id(bea, "H2"), inspections.healthy(march(1))))
    :suspicion => _ = mark_suspect(bea, "H2", february(20))
    :clearing => clear_hive(bea, "H1")
    :loading => load_hives(bea, add_truck(bea, "Pickup"), ["H5"])
  }

  wait(15s)
}

test "only the person at a truck's screen changes the yard that it shows" {
  set_time_limit(3m)
  play(() => {
    (bea, cal) = two_yards()
    tab = cal.open_tab("/trucks/{add_truck(cal, "Flatbed")}")
    yard = each("Creek", "Home")
    if yard == "Home" { tab.click(yard) }
    interrupt(bea, each(Interruption.all))
    expect tab.texts(css("[role=tab][aria-selected=true]")) == [yard]
    expect tab.texts(css(".tile b")).all(tag => tag[0] == yard[0])
  })
}
