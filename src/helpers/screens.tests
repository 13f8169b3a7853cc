// Reading and filling in the screens.
import test_tabs { BrowserTab, css }
import server/scenarios { wait }

// The text of a table's column, counting from 1.
pub fn column_of(tab: BrowserTab, number: Int) -> List<Text> {
  tab.texts(css("tbody tr > :nth-child({number})"))
}

pub fn fill_in_move(tab: BrowserTab, from: Str, to: Str) {
  tab.type("From hive", from)
  tab.type("To hive", to)
  tab.type("Frames", "3")
}

// The tags in the open form, each with a star if it's ticked.
pub fn ticks(tab: BrowserTab) -> Text {
  tags = tab.texts(css(".tick .tag"))
  tags
    .map(tag => if tab.is_checked(css("input[aria-label='{tag}']")) { "{tag}*" } else { tag })
    .join(" ")
}

pub fn tick(tab: BrowserTab, tag: Str) { tab.click(css("input[aria-label='{tag}']")) }

// What the hold list says of a hive, once it has heard of the last change.
pub fn standing(tab: BrowserTab, tag: Str) -> Text {
  wait(15s)
  place = tab.texts(css(".held-card h3")).find(Text(tag)) else return "Not held"
  copy tab.texts(css(".held-card .badge"))[place]
}

// What the hold list warns of, once it has heard of the last change.
pub fn warnings(tab: BrowserTab) -> List<Text> {
  wait(15s)
  tab.texts(css(".signs li"))
}
