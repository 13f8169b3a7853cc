// The warning not to take frames from a held hive.
import test_tabs { BrowserTab, css }
import server/scenarios
import ./holds { held_tags, lone_suspect }
import ./main { play }

with scenarios, test_tabs

// The tags that the form warns of.
fn warned_of(tab: BrowserTab) -> List<Text> {
  tab.texts(css("form .alert"))
    .map(it => Text(it.cut_text(" is held, so leave its frames in it").0))
}

test "spaces round a held hive's tag don't lose its warning" {
  play(() => {
    (_, cal, _) = lone_suspect()
    tab = cal.open_tab("/moves")
    tab.type("From hive", "H2 ")
    expect warned_of(tab).is_empty()
    tab.type("From hive", each("H1 ", " h1", "h1 "))
    expect warned_of(tab) == ["H1"]
    tab.type("To hive", "H2")
    expect warned_of(tab) == ["H1"]
    tab.click("Record move")
    expect held_tags(cal) == "H1 H2" and warned_of(tab).is_empty()
  })
}
