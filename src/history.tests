import test_tabs { css }
import server/scenarios { wait }
import ./main { play }
import ./helpers/dates { february }
import ./helpers/hive_calls { hive_id }
import ./helpers/hold_calls { clear_hive, mark_suspect }
import ./helpers/setups { outbreak }
import ./helpers/truck_calls { add_truck, departure, load_hives }

with scenarios, test_tabs

test "a hive's screen has every chain that holds it, and its whole history" {
  play(() => {
    (bea, cal, _) = outbreak()
    _ = mark_suspect(bea, "H2", february(13))
    tab = cal.open_tab("/hives/{hive_id(cal, "H2")}")
    expect tab.texts(css(".chain .tag")) == ["H2", "H1", "H2"]

    clear_hive(bea, "H2")
    truck = add_truck(cal, "Flatbed")
    load_hives(cal, truck, ["H2"])
    wait(1m)
    cal.send(departure(cal, truck))
    tab.reload()
    expect not tab.is_visible("Why it's held")
    expect tab.texts(css(".history .day"))
      == ["Mar 1", "Mar 1", "Feb 15", "Feb 13", "Feb 12", "Feb 11"]
    expect tab.texts(css(".history p")) == [
      "Went from Home yard to Orchard on Flatbed",
      "Cleared",
      "Gave 2 frames to H3",
      "Suspect from this day",
      "Got 2 frames from H1",
      "Gave 2 frames to H5",
    ]

    tab.visit("/hives/{hive_id(cal, "H6")}")
    expect tab.is_visible("Nothing has been recorded for this hive.")
    tab.visit("/hives/nothing")
    expect tab.is_visible("There's no such hive.")
  })
}
