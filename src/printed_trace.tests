// What a trace has on paper.
import random
import test_tabs { BrowserTab, css }
import server/scenarios { wait }
import ./hives
import ./main { play }
import ./records { Tag }
import ./helpers/accounts { beekeeper }
import ./helpers/dates { february }
import ./helpers/hold_calls { mark_suspect }
import ./helpers/move_calls { move_frames }
import ./helpers/screens { column_of }
import ./helpers/setups { lone_suspect }

with scenarios, test_tabs

// What's left of each sheet's width by Chromium's margins, in pixels.
const letter = 739
const a4 = 717

fn print(tab: BrowserTab, width: Int) {
  tab.resize(width, 1_000)
  tab.set_printing(true)
}

// `count` would include those that are hidden.
fn arrow_count(tab: BrowserTab) -> Size { tab.texts(css(".arrow")).size }

test "a long line of moves prints within the paper, above every hive that it reached" {
  set_time_limit(3m)
  play(() => {
    (_, cal, id) = lone_suspect()
    cal.send(Server.hives.add("H7", 25, "Home yard"))
    tags = List.filled_by(31, i => "H{i + 1}")
    for i in 0..30 { move_frames(cal, tags[i], tags[i + 1], february(10)) }
    tab = cal.open_tab("/traces/{id}")
    if each(1, 2) == 2 { tab.click("Next page") }
    expect arrow_count(tab) == 30 and column_of(tab, 1).size < 31

    print(tab, letter)
    expect not tab.overflows_horizontally(css(".trail"))
    expect tab.has_text(css("figcaption"), "These are the first 10 of 30 moves.")
    expect arrow_count(tab) == 10 and tab.texts(css(".trail .name")) == tags[..11]
    expect column_of(tab, 1) == tags and column_of(tab, 2) == List.filled(31, Text("Held"))
  })
}

test "a short trace prints whole, and says nothing of missing moves" {
  play(() => {
    (_, cal, id) = lone_suspect()
    move_frames(cal, "H1", "H2", february(10))
    move_frames(cal, "H2", "H3", february(11))
    tab = cal.open_tab("/traces/{id}")
    for _ in 0..2 { tab.click("Hive") }  // This sorts the table backward.
    print(tab, letter)
    expect arrow_count(tab) == 2 and not tab.has_text(css("figcaption"), "the first")
    expect tab.texts(css(".trail .name")) == ["H1", "H2", "H3"]
    expect column_of(tab, 1) == ["H3", "H2", "H1"]
  })
}

test "whatever its size and shape, a printed trace shows no hive that was reached as untouched" {
  set_time_limit(5m)
  play(() => {
    (move_count, width) = (each(0, 9, 10, 11, 45), each(letter, a4))
    prefix = each("H", "WWWWWWWWWWWWWWWWWW")
    bea = beekeeper()
    bea.send(Server.hives.add(Tag.of("{prefix}10") else panic("it fits"), 50, "W".repeat(60)))
    tab = bea.open_tab("/traces/{mark_suspect(bea, "{prefix}10", february(1))}")

    // Most moves reach a new hive, and the rest go back to one that's been reached.
    var rng = random.new(u32(move_count)), reached: List<Text> = ["{prefix}10"]
    var takers = List<Text>()
    for i in 0..move_count {
      (giver, other) = (rng.below(reached.size), rng.below(reached.size * 4))
      taker = if other < reached.size and other != giver { other } else { reached.size }
      if taker == reached.size { reached.push("{prefix}{10 + taker}") }
      move_frames(bea, reached[giver], reached[taker], february(1 + min(i, 27)))
      takers.push(reached[taker])
    }

    wait(2s)
    print(tab, width)
    expect column_of(tab, 1).sorted() == reached
    expect not tab.overflows_horizontally(css("html"))
    expect not tab.overflows_horizontally(css(".trail"))

    // The picture has the earliest moves, and a row for just the hives that those reach.
    drawn = arrow_count(tab)
    expect drawn >= min(move_count, 10)
    expect tab.has_text(css("figcaption"), "the first {drawn} of {move_count} moves")
      == (drawn < move_count)
    rows = tab.texts(css(".trail .name"))
    expect rows.sorted() == Set.of(reached[..1] + takers[..drawn]).into_list().sorted()
    for row in rows[1..] {
      expect tab.is_visible(css(".arrow[aria-label$=' to {row}']"))
    }
  })
}
