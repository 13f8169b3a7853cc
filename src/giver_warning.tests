// The warning not to take frames from a held hive.
import test_tabs { BrowserTab, css }
import server/scenarios { wait }
import ./hives
import ./main { play }
import ./helpers/dates { march }
import ./helpers/hive_calls { rename }
import ./helpers/hold_calls { clear_hive, held_tags, mark_suspect }
import ./helpers/move_calls { listed_moves }
import ./helpers/screens { fill_in_move }
import ./helpers/setups { lone_suspect, outbreak }

with scenarios, test_tabs

// The tags that the form warns of.
fn warned_of(tab: BrowserTab) -> List<Text> {
  tab.texts(css("form .alert"))
    .map(it => Text(it.cut_text(" is held, so leave its frames in it").0))
}

test "whoever records a move of suspect frames is told of the hold" {
  play(() => {
    tab = outbreak().1.open_tab("/moves")
    fill_in_move(tab, "H3", "H6")
    expect tab.has_text(css("form"), "H3 is held, so leave its frames in it.")
    tab.click("Record move")
    expect tab.is_visible("The move is recorded. H6 is held, so keep it off the truck.")
    expect tab.texts(css("tr:has(.badge) > :nth-child(3)")) == ["H6", "H3", "H2"]
  })
}

test "picking a held hive to take frames from brings a warning, and a free one doesn't" {
  play(() => {
    tab = outbreak().1.open_tab("/moves")
    for tag in ["H2", "H4"] {
      tab.type("From hive", "h")
      tab.click(css("[role=option]", text: tag))
      expect tab.has_text(css("form"), "is held") == (tag == "H2")
    }
  })
}

test "the warning comes for a held hive whose tag is typed in small letters" {
  play(() => {
    (bea, cal, _) = outbreak()
    for tag in ["É1", "E1"] { cal.send(Server.hives.add(tag, 1, "Home yard")) }
    _ = mark_suspect(bea, "É1", march(1))
    tab = cal.open_tab("/moves")
    (typed, tag, is_held) =
      each(("h3", "H3", true), ("h4", "H4", false), ("é1", "É1", true), ("e1", "E1", false))
    fill_in_move(tab, typed, "H6")
    expect tab.texts(css("form .alert")).map(it => Text(it.cut(',').0))
      == if is_held { ["{tag} is held"] } else { [] }
    tab.click("Record move")
    expect listed_moves(cal)[0].move.from.tag == tag
  })
}

test "spaces round a held hive's tag don't lose its warning" {
  play(() => {
    (_, cal, _) = lone_suspect()
    tab = cal.open_tab("/moves")
    tab.type("From hive", "H2 ")
    expect warned_of(tab).is_empty()
    tab.type("From hive", each("H1 ", " h1", "h1 "))
    expect warned_of(tab) == ["H1"]
    tab.type("To hive", "H2")
    expect warned_of(tab) == ["H1"]
    tab.click("Record move")
    expect held_tags(cal) == "H1 H2" and warned_of(tab).is_empty()
  })
}

type Entry = typed | picked | typed_and_left | typed_over | taken_back
type News = nothing | h1_cleared | h2_held | tags_swapped

// This doesn't say which spellings the form takes, but records the move to find out.
test "the form warns just when the move that it would record is out of a held hive" {
  set_time_limit(5m)
  play(() => {
    (bea, cal, _) = lone_suspect()
    tab = cal.open_tab("/moves")
    tab.type("To hive", "H6")
    (tag, entry, news) = (each("H1", "H2"), each(Entry.all), each(News.all))
    spelling = if entry is :typed and news is :nothing {
      each(
        copy tag,
        " {tag}",
        "{tag}  ",
        "{tag.lower_ascii()} ",
        "{tag}\u{a0}",
        "\u{200b}{tag}",
        "{tag}0",
      )
    } else {
      "{tag} "
    }

    if entry is :typed_over | :taken_back {
      tab.type("From hive", if tag == "H1" { "H2" } else { "H1" })
      tab.press("tab")
    }

    tab.type("From hive", spelling)
    match entry {
      :typed | :typed_over => {}
      :picked => tab.click(css("[role=option]", text: tag))
      :typed_and_left => tab.press("tab")
      :taken_back => for _ in 0..2 { tab.press("escape") }
    }

    match news {
      :nothing => {}
      :h1_cleared => clear_hive(bea, "H1")
      :h2_held => _ = mark_suspect(bea, "H2", march(1))
      :tags_swapped => {
        rename(bea, "H1", "X1")
        rename(bea, "H2", "H1")
        rename(bea, "X1", "H2")
      }
    }

    wait(2s)
    (warned, held) = (warned_of(tab), held_tags(cal))
    tab.press_in("Note", "enter")
    givers = listed_moves(cal).map(row => row.move.from.tag)
    expect warned == givers.filter(giver => held.contains(giver))
    if spelling == "{tag} " and entry is not :taken_back { expect givers.size == 1 }
  })
}
