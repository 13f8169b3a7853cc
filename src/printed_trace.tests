// What a trace has on paper.
import test_tabs { BrowserTab, css }
import server/scenarios
import ./hives
import ./holds { lone_suspect }
import ./main { play }
import ./moves { february, move_frames }

with scenarios, test_tabs

// What's left of each sheet's width by Chromium's margins, in pixels.
const letter = 739

fn print(tab: BrowserTab, width: Int) {
  tab.resize(width, 1_000)
  tab.set_printing(true)
}

fn column_of(tab: BrowserTab, number: Int) -> List<Text> {
  tab.texts(css("tbody tr > :nth-child({number})"))
}

test "a long line of moves prints within the paper, above every hive that it reached" {
  set_time_limit(3m)
  play(() => {
    (_, cal, id) = lone_suspect()
    cal.send(Server.hives.add("H7", 25, "Home"))
    tags = List.filled_by(31, i => "H{i + 1}")
    for i in 0..30 { move_frames(cal, tags[i], tags[i + 1], february(10)) }
    tab = cal.open_tab("/traces/{id}")
    if each(1, 2) == 2 { tab.click("Next page") }
    expect tab.count(css(".arrow")) == 30 and column_of(tab, 1).size < 31

    print(tab, letter)
    expect not tab.overflows_horizontally(css(".trail"))
    expect tab.has_text(css("figcaption"), "These are the first 10 of 30 moves.")
    expect tab.count(css(".arrow")) == 10 and tab.texts(css(".trail .name")) == tags[..11]
    expect column_of(tab, 1) == tags and column_of(tab, 2) == List.filled(31, Text("Held"))
  })
}

test "a short trace prints whole, and says nothing of missing moves" {
  play(() => {
    (_, cal, id) = lone_suspect()
    move_frames(cal, "H1", "H2", february(10))
    move_frames(cal, "H2", "H3", february(11))
    tab = cal.open_tab("/traces/{id}")
    print(tab, letter)
    expect tab.count(css(".arrow")) == 2 and not tab.has_text(css("figcaption"), "the first")
    expect tab.texts(css(".trail .name")) == ["H1", "H2", "H3"]
    expect column_of(tab, 1) == ["H1", "H2", "H3"]
  })
}
