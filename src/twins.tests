// Tags and yards that differ only in their spacing, or by characters that can't be seen.
import test_tabs { css }
import server/scenarios { TestClient }
import ./hives
import ./main { play }
import ./records { Plan, Tag }
import ./trucks
import ./helpers/accounts { beekeeper }
import ./helpers/dates { march }
import ./helpers/hive_calls { rename }
import ./helpers/move_calls { listed_moves }
import ./helpers/truck_calls { redirect }

with scenarios

// Returns the beekeeper, who has the hives "A 1" and "H1" in "Home yard".
fn two_hives() -> TestClient {
  bea = beekeeper()
  bea.send(Server.hives.add("A 1", 1, "Home yard"))
  bea.send(Server.hives.add("H1", 1, "Home yard"))
  bea
}

fn hives_and_yards(bea: TestClient) -> List<Text> {
  bea.send(Server.hives.list()).map(it => "{it.tag} in {it.yard}")
}

test "a tag is taken however it's spaced, and whatever is hidden in it" {
  play(() => {
    bea = two_hives()
    twins: List<Tag> = ["a  1", "a\u{a0}1", "a\n1"]
    for twin in twins {
      expect bea.send(Server.hives.add(twin, 1, "Home yard")) fails e
        and e.message == "There's already a hive tagged A 1."
      expect rename(bea, "H1", twin) fails e and e.message == "There's already a hive tagged A 1."
    }

    expect bea.send(Server.hives.add("H\u{200b}1", 1, "Home yard")) fails e
      and e.message == "There's already a hive tagged H1."
    bea.send(Server.hives.add("A1", 1, "home  yard"))
    expect hives_and_yards(bea) == ["A1 in Home yard", "A 1 in Home yard", "H1 in Home yard"]
  })
}

test "tags, yards and destinations are saved tidy, and none can be wholly invisible" {
  play(() => {
    bea = beekeeper()
    bea.send(Server.hives.add("B\t 1\u{200b}", 2, "Far\u{ad} \u{2003}field"))
    expect hives_and_yards(bea) == ["B 1 in Far field", "B 2 in Far field"]
    expect bea.send(Server.hives.add("\u{ad}", 1, "Home yard")) fails e and e.kind is :invalid
    expect bea.send(Server.hives.add("C1", 1, "\u{ad}")) fails e and e.kind is :invalid

    plan = Plan { name: "Flatbed", destination: " Pear  block", day: march(3), room: 5 }
    truck = bea.send(Server.trucks.add(plan))
    expect bea.send(Server.trucks.one(truck)).plan.destination == "Pear block"
    redirect(bea, truck, "Clo\u{2060}ver")
    expect bea.send(Server.trucks.one(truck)).plan.destination == "Clover"
    expect redirect(bea, truck, "\u{ad}") fails e and e.kind is :invalid
    expect bea.send(Server.trucks.add(Plan { ..plan, destination: "\u{ad}" })) fails e
      and e.kind is :invalid
  })
}

test "the page finds a hive, and counts up a tag, as the server reads it" with test_tabs {
  play(() => {
    bea = two_hives()
    tab = bea.open_tab("/moves")
    tab.type("From hive", "a  1")
    tab.click(css("[role=option]", text: "A 1"))
    tab.type("To hive", "H\u{200b}1")
    tab.click(css("[role=option]", text: "H1"))
    tab.click("Record move")
    expect listed_moves(bea).map(it => "{it.move.from.tag} to {it.move.to.tag}") == ["A 1 to H1"]

    tab.visit("/hives")
    tab.click("Add hives")
    tab.type("Tag", "B1\u{200b}")
    tab.type("How many", "3")
    expect tab.is_visible("This adds B1 to B3.")
  })
}
