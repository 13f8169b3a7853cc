import test_tabs
import server/scenarios { wait }
import ./main { play }
import ./helpers/dates { march }
import ./helpers/hive_calls { hive_id }
import ./helpers/hold_calls { held_tags, mark_suspect }
import ./helpers/setups { outbreak }

with scenarios, test_tabs

test "the beekeeper sees what a suspect day would hold before she marks the hive" {
  play(() => {
    (bea, cal, _) = outbreak()
    tab = bea.open_tab("/hives/{hive_id(bea, "H2")}")
    tab.click("Mark as suspect")
    tab.type("Suspect from", "2027-02-16")
    wait(1s)
    expect tab.is_visible("No frames have left it since then.")
    tab.type("Suspect from", "2027-02-11")
    wait(1s)
    expect tab.is_visible("Its frames reach 2 other hives: H3, H5.")
    expect held_tags(cal) == "H1 H2 H3"

    tab.type("Reason", "Sunken caps")
    tab.click("Hold and trace")
    expect held_tags(cal) == "H1 H2 H3 H5" and tab.is_visible("Where H2's frames went")
  })
}

test "withdrawing a suspicion releases its hives, if the beekeeper has seen them all" {
  play(() => {
    (bea, cal, id) = outbreak()
    ids = ["H1", "H2", "H3"].map(tag => hive_id(bea, tag))
    stale = Server.suspicions.withdraw(
      Seen.of(Reach { suspicion_id: id, held_ids: ids[..2] }),
      "Negative",
    )
    fresh =
      Server.suspicions.withdraw(Seen.of(Reach { suspicion_id: id, held_ids: ids }), "Negative")
    expect bea.send(stale) fails e and e.code == "changed_elsewhere"
    expect cal.send(fresh) fails e and e.kind is :forbidden
    _ = mark_suspect(bea, "H3", march(1))
    bea.send(fresh)
    expect held_tags(cal) == "H3"
  })
}
