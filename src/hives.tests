import test_tabs { css }
import server/scenarios { TestClient, anonymous }
import ./main { play }
import ./people { beekeeper, crew }

with scenarios

// Adds the hives H1, H2 and so on to the yard Home.
pub fn add_hives(member: TestClient, count: BatchSize) {
  member.send(Server.hives.add("H1", count, "Home"))
}

pub fn hive_id(member: TestClient, tag: Str) -> Text {
  member.send(Server.hives.list()).first_where(hive => hive.tag == tag)?.id
    else panic("no such tag")
}

test "the crew adds a run of hives, which are listed in the order of their tags" with test_tabs {
  play(() => {
    tab = crew("cal").open_tab("/hives")
    expect tab.is_visible("There are no hives yet.")
    tab.click("Add hives")
    tab.type("Tag", "A-9")
    tab.type("How many", "3")
    tab.type("Yard", "Creek")
    expect tab.is_visible("This adds A-9 to A-11.")
    tab.click("Add")
    expect tab.texts(css("tbody .tag")) == ["A-9", "A-10", "A-11"]
    expect tab.is_visible("3 hives in 1 yard")
  })
}

test "a run that has a tag in use adds nothing, and a yard keeps its first spelling" {
  play(() => {
    bea = beekeeper()
    add_hives(bea, 1)
    expect bea.send(Server.hives.add("h0", 3, "Home")) fails e
      and e.message == "There's already a hive tagged H1."
    expect bea.send(Server.hives.add("Blue", 2, "Home")) fails e
      and e.message == "To add several, end the tag with a number."
    bea.send(Server.hives.add(" Blue ", 1, "home "))
    expect bea.send(Server.hives.list()).map(it => "{it.tag} in {it.yard}")
      == ["Blue in Home", "H1 in Home"]
    expect anonymous().send(Server.hives.list()) fails e and e.kind is :signed_out
  })
}
