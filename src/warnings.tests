// The warning of a hive that has signs of disease, and isn't held.
import test_tabs { css }
import server/scenarios
import ./hives
import ./main { play }
import ./records { Tag }
import ./helpers/accounts { beekeeper, crew }
import ./helpers/dates { february }
import ./helpers/hive_calls { destroy, inspect, retirement, strike_last_inspection }
import ./helpers/hold_calls { clear_hive, held_tags, mark_suspect }
import ./helpers/screens { warnings }
import ./helpers/setups { forked_outbreak }
import ./helpers/truck_calls { aboard, add_truck, load_hives }

with scenarios, test_tabs

test "the hold list names a sick hive and its yard, outside the count of held hives" {
  play(() => {
    (bea, cal) = forked_outbreak()
    inspect(bea, "H6", february(20), :sick)
    inspect(bea, "H5", february(20), :doubtful)
    tab = cal.open_tab("/")
    expect warnings(tab) == ["H6 at Home yard"]
    expect tab.texts(css(".stats dd")) == ["4", "2", "0"]
      and tab.is_visible("Home yard 4 held, 0 ready")
    expect tab.texts(css(".held-card h3")) == ["H1", "H2", "H3", "H4"]
    expect not tab.received_text().contains("Lab ref 77")
  })
}

test "tapping a sick hive asks first, and it can then be loaded and sent off" {
  play(() => {
    (bea, cal) = forked_outbreak()
    inspect(bea, "H6", february(20), :sick)
    (truck, other) = (add_truck(cal, "Flatbed"), add_truck(cal, "Pickup"))
    tab = cal.open_tab("/trucks/{truck}")
    expect tab.texts(css(".tile"))[4..] == ["H5 Free", "H6 Signs of disease"]
    tab.click("Load H6")
    tab.click("Leave it off")
    expect aboard(cal, truck) == ""

    tab.click("Load H6")
    tab.click("Load it")
    expect tab.texts(css(".tile.loaded")) == ["H6 Loaded Signs of disease"]
    expect cal.open_tab("/trucks/{other}").texts(css(".tile"))[5]
      == "H6 Other truck Signs of disease"
    tab.show()
    tab.click("Send off")
    tab.click("Send it")
    expect warnings(cal.open_tab("/")) == ["H6 at Orchard"]
  })
}

test "the question for loading all the free hives names the sick ones among them" {
  play(() => {
    (bea, cal) = forked_outbreak()
    bea.send(Server.hives.add("C1", 1, "Orchard"))
    for tag in ["C1", "H4", "H6"] { inspect(bea, tag, february(20), :sick) }
    truck = add_truck(cal, "Flatbed")
    tab = cal.open_tab("/trucks/{truck}")
    tab.click("Load all free hives")
    expect tab.texts(css("dialog p")) == ["Signs of disease were found in H6."]
    tab.click("They're on")
    expect aboard(cal, truck) == "H5 H6"
  })
}

test "the warning follows the latest inspection, and gives way to a hold" {
  play(() => {
    (bea, cal) = forked_outbreak()
    tab = cal.open_tab("/")
    inspect(bea, "H6", february(20), :sick)
    inspect(bea, "H6", february(19), :healthy)
    expect warnings(tab) == ["H6 at Home yard"]
    inspect(bea, "H6", february(20), :healthy)
    expect warnings(tab).is_empty()

    strike_last_inspection(bea, "H6")
    expect warnings(tab) == ["H6 at Home yard"] and held_tags(cal) == "H1 H2 H3 H4"

    _ = mark_suspect(bea, "H6", february(20))
    expect warnings(tab).is_empty() and held_tags(cal) == "H1 H2 H3 H4 H6"
    clear_hive(bea, "H6")
    expect warnings(tab) == ["H6 at Home yard"]
    _ = bea.send(retirement(bea, "H6"))
    expect warnings(tab).is_empty()
  })
}

// ## Drawn inspections
// There are few days, so that they often tie.

type SomeDay = Int where 19 <= it <= 21
data SomeInspection { day: SomeDay, is_sick: Bool, is_struck: Bool }
type SomeInspections = List<SomeInspection> where it.size <= 6
type Fate = standing | loaded | held | retired | destroyed

fn ends_sick(drawn: [SomeInspection]) -> Bool {
  var is_sick = false
  for day in 19..=21 {
    for one in drawn {
      if one.day == day and not one.is_struck { is_sick = one.is_sick }
    }
  }

  is_sick
}

test "a hive is warned of just when its latest inspection found disease, unless it's held, retired or destroyed" (
  drawn: SomeInspections,
) {
  set_time_limit(3m)
  play(() => {
    (bea, cal) = (beekeeper(), crew("cal"))
    truck = add_truck(cal, "Flatbed")
    for fate in Fate.all {
      bea.send(Server.hives.add(Tag.of(fate.name) else panic("it's short"), 1, "Home yard"))
      for one in drawn {
        inspect(bea, fate.name, february(one.day), if one.is_sick { :sick } else { :healthy })
        if one.is_struck { strike_last_inspection(bea, fate.name) }
      }
    }

    load_hives(cal, truck, ["loaded"])
    destroy(bea, "destroyed", february(20))
    _ = (mark_suspect(bea, "held", february(20)), bea.send(retirement(bea, "retired")))
    warned: List<Text> = if ends_sick(drawn) { ["loaded", "standing"] } else { [] }
    tab = cal.open_tab("/")
    expect tab.texts(css(".signs .tag")) == warned and held_tags(cal) == "held"
    tab.visit("/trucks/{truck}")
    tiles = tab.texts(css(".tile")).filter(tile => tile.ends_with("Signs of disease"))
    expect tiles.map(tile => Text(tile.cut(' ').0)) == warned
  })
}
