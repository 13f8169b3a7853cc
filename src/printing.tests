// What a printout says about its own age.
import test_tabs { BrowserTab, css }
import server/scenarios { wait }
import ./holds { outbreak }
import ./main { play }

with scenarios, test_tabs

// The first line of a printout.
fn top_of_paper(tab: BrowserTab) -> Text {
  tab.set_printing(true)
  top = tab.texts(css("main > *")).first() else ""
  tab.set_printing(false)
  top.replace("\u{202f}", " ")
}

fn as_of(time: Str) -> Text { "Last up to date on {time}. Check the app before loading." }

test "a printout says when its screen was last up to date, and warns if that's a while ago" {
  set_time_limit(3m)
  play(() => {
    wait(14h + 45m + 30s)
    (_, cal, suspicion) = outbreak()
    tab = cal.open_tab(each(Text("/"), "/traces/{suspicion}"))
    wait(10m)
    expect top_of_paper(tab) == as_of("Mar 1, 2027, 11:55 PM")

    tab.set_network(:offline)
    wait(10m)
    expect top_of_paper(tab) == "Out of date. " + as_of("Mar 1, 2027, 11:55 PM")

    tab.set_network(:ok)
    wait(15s)
    expect top_of_paper(tab) == as_of("Mar 2, 2027, 12:05 AM")
  })
}
