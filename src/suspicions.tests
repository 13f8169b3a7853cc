import test_tabs { css }
import server/scenarios { wait }
import ./main { play }
import ./helpers/dates { february }
import ./helpers/hive_calls { hive_id }
import ./helpers/hold_calls { held_tags, mark_suspect }
import ./helpers/move_calls { move_frames }
import ./helpers/setups { outbreak }

with scenarios, test_tabs

test "the beekeeper sees what a suspect day would hold before she marks the hive" {
  play(() => {
    (bea, cal, _) = outbreak()
    tab = bea.open_tab("/hives/{hive_id(bea, "H2")}")
    tab.click("Mark as suspect")
    tab.type("Suspect from", "2027-02-16")
    wait(1s)
    expect tab.is_visible("No frames have left it since then.")
    tab.type("Suspect from", "2027-02-11")
    wait(1s)
    expect tab.is_visible("Its frames reach 2 other hives: H3, H5.")
    expect held_tags(cal) == "H1 H2 H3"

    tab.type("Reason", "Sunken caps")
    tab.click("Hold and trace")
    expect held_tags(cal) == "H1 H2 H3 H5" and tab.is_visible("Where H2's frames went")
  })
}

test "the beekeeper clears a hive, but is stopped once if a chain arrives as she types" {
  play(() => {
    (bea, cal, _) = outbreak()
    address: Text = "/hives/{hive_id(bea, "H3")}"
    expect cal.open_tab(address).count(css("main button")) == 0

    tab = bea.open_tab(address)
    tab.click("Clear this hive")
    tab.type("Reason", "Tested clean")
    move_frames(cal, "H1", "H3", february(20))
    wait(15s)
    tab.click("Clear it")
    expect held_tags(cal) == "H1 H2 H3" and tab.has_text(css("dialog"), "This answers 2 chains.")
    tab.click("Clear it")
    expect held_tags(cal) == "H1 H2" and tab.is_visible("H3 is cleared.")
  })
}

test "the form for clearing a hive says just what would hold it again" {
  play(() => {
    (bea, cal, _) = outbreak()
    tab = bea.open_tab("/hives/{hive_id(bea, "H3")}")
    tab.click("Clear this hive")
    expect tab.has_text(
      css("dialog"),
      "A new suspicion, or another move of suspect frames into it, would hold it again.",
    )
    tab.type("Reason", "Tested clean")
    tab.click("Clear it")

    // This makes a new chain to H3, but by the move that she has just answered.
    move_frames(cal, "H1", "H2", february(13))
    expect held_tags(cal) == "H1 H2"
    if each(true, false) {
      move_frames(cal, "H2", "H3", february(14))
    } else {
      _ = mark_suspect(bea, "H2", february(15))
    }

    expect held_tags(cal) == "H1 H2 H3"
  })
}
