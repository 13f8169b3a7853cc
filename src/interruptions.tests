// Every screen follows other people's changes. None of those may take someone from what they're in
// the middle of.
import test_tabs { BrowserTab, css }
import server/scenarios { TestClient, wait }
import ./hives
import ./loading
import ./main { play }
import ./traces
import ./helpers/dates { february, march }
import ./helpers/hive_calls { destroy, hive_id, inspect }
import ./helpers/hold_calls { clear_hive, mark_suspect }
import ./helpers/move_calls { correct_move, move_frames }
import ./helpers/setups { outbreak }
import ./helpers/truck_calls { add_truck, load_hives, send_to }

with scenarios, test_tabs

// The yard Almonds comes before Creek and Home yard.
type Interruption =
  | new_yard
  | creek_left
  | move
  | correction
  | inspection
  | suspicion
  | clearing
  | loading
  | destruction

// An outbreak at Home yard, with one more hive at Creek. Returns the beekeeper and Cal of the crew.
fn two_yards() -> (TestClient, TestClient) {
  (bea, cal, _) = outbreak()
  bea.send(Server.hives.add("C1", 1, "Creek"))
  (bea, cal)
}

fn interrupt(bea: TestClient, interruption: Interruption) {
  match interruption {
    :new_yard => send_to(bea, "Almonds", ["H6"])
    :creek_left => send_to(bea, "Orchard", ["C1"], from: "Creek")
    :move => move_frames(bea, "H2", "H5", march(1))
    :correction => _ = correct_move(bea, february(13))
    :inspection => inspect(bea, "H2", march(1), :healthy)
    :suspicion => _ = mark_suspect(bea, "H2", february(20))
    :clearing => clear_hive(bea, "H1")
    :loading => load_hives(bea, add_truck(bea, "Pickup"), ["H4"])
    :destruction => destroy(bea, "H5", march(1))
  }

  wait(15s)
}

test "only the person at a truck's screen changes the yard that it shows" {
  set_time_limit(3m)
  play(() => {
    (bea, cal) = two_yards()
    tab = cal.open_tab("/trucks/{add_truck(cal, "Flatbed")}")
    yard = each("Creek", "Home yard")
    if yard == "Home yard" { tab.click(yard) }
    interrupt(bea, each(Interruption.all))
    expect tab.texts(css("[role=tab][aria-selected=true]")) == [yard]
    expect tab.texts(css(".tile b")).all(tag => tag[0] == yard[0])
  })
}

type Screen = held | hives | hive | destroyed_hive | moves | trace | trucks | truck

// `opener` is the button that brings a form up, and `field` is one that's typed in.
table Form           | screen: Screen  | opener: Str                   | field: Str {
  round              | :held           | "Record a round at Home yard" | "Note"
  clear_ready        | :held           | "Clear ready hives at Creek"  | "Reason"
  add_hives          | :hives          | "Add hives"                   | "Tag"
  edit_hive          | :hive           | "Edit"                        | "Tag"
  inspect            | :hive           | "Record inspection"           | "Notes"
  strike_inspection  | :hive           | "Strike out"                  | "Reason"
  mark               | :hive           | "Mark as suspect"             | "Reason"
  clear              | :hive           | "Clear this hive"             | "Reason"
  destroy            | :hive           | "Record as destroyed"         | "Reason"
  strike_destruction | :destroyed_hive | "Strike out the destruction"  | "Reason"
  correct_move       | :moves          | "Correct H2 to H3"            | "Frames"
  strike_move        | :moves          | "Strike out H2 to H3"         | "Reason"
  withdraw           | :trace          | "Withdraw suspicion"          | "Reason"
  plan_truck         | :trucks         | "Plan a truck"                | "Truck"
  replan             | :truck          | "Edit"                        | "Truck"
}

fn add_ready_hive(bea: TestClient) {
  bea.send(Server.hives.add("C2", 2, "Creek"))
  move_frames(bea, "C3", "C2", february(1))
  _ = mark_suspect(bea, "C3", february(1))
  inspect(bea, "C2", march(1), :healthy)
}

test "an open form keeps what's typed in it, whatever someone else records" {
  set_time_limit(3m)
  play(() => {
    (bea, cal) = two_yards()
    inspect(bea, "H2", february(5), :healthy)
    form = each(Form.all)
    if form is :clear_ready { add_ready_hive(bea) }
    address: Text = match form.screen {
      :held => "/"
      :hive => "/hives/{hive_id(bea, "H2")}"
      :destroyed_hive => {
        destroy(bea, "H3", march(1))
        "/hives/{hive_id(bea, "H3")}"
      }
      :trace => "/traces/{bea.send(Server.traces.list())[0].suspicion.id}"
      :truck => "/trucks/{add_truck(cal, "Flatbed")}"
      :hives | :moves | :trucks => "/{form.screen.name}"
    }

    tab = bea.open_tab(address)
    tab.click(form.opener)
    tab.type(form.field, "Half typed")
    for interruption in Interruption.all {
      interrupt(bea, interruption)
      expect tab.count(css("dialog")) == 1 and tab.value(form.field) == "Half typed"
    }
  })
}

fn expect_focus(tab: BrowserTab, label: Str) {
  wait(15s)
  expect tab.is_focused(label)
}

test "a tile keeps the keyboard through all that can become of its hive" {
  play(() => {
    (bea, cal, _) = outbreak()
    (truck, id) = (add_truck(cal, "Flatbed"), hive_id(cal, "H6"))
    tab = cal.open_tab("/trucks/{truck}")
    tab.focus("Load H6")
    inspect(bea, "H6", march(1), :sick)
    expect_focus(tab, "Load H6")
    load_hives(bea, truck, ["H6"])
    expect_focus(tab, "Unload H6")
    _ = mark_suspect(bea, "H6", march(1))
    expect_focus(tab, "Why H6 is held")
    clear_hive(bea, "H6")
    expect_focus(tab, "Unload H6")
    bea.send(Server.loading.unload(truck, id))
    expect_focus(tab, "Load H6")
  })
}
