// What a printout says about its own age.
import random
import test_server
import test_tabs { BrowserTab, css }
import time
import server/scenarios { kill, move_clock, start, wait }
import ./hives
import ./main { play }
import ./helpers/dates { march }
import ./helpers/hold_calls { mark_suspect }
import ./helpers/move_calls { move_frames }
import ./helpers/setups { lone_suspect, outbreak }
import ./helpers/truck_calls { add_truck, departure, load_hives }

with scenarios, test_tabs

// The first line of a printout.
fn top_of_paper(tab: BrowserTab) -> Text {
  tab.set_printing(true)
  top = tab.texts(css("main > *")).first() else ""
  tab.set_printing(false)
  top.replace("\u{202f}", " ")
}

fn as_of(when: Str) -> Text { "Last up to date on {when}. Check the app before loading." }

test "a printout says when its screen was last up to date, and warns if that's a while ago" {
  set_time_limit(3m)
  play(() => {
    wait(14h + 45m + 30s)
    (_, cal, suspicion) = outbreak()
    tab = cal.open_tab(each(Text("/"), "/traces/{suspicion}"))
    wait(10m)
    expect top_of_paper(tab) == as_of("Mar 1, 2027, 11:55 PM")

    tab.set_network(:offline)
    wait(10m)
    expect top_of_paper(tab) == "Out of date. " + as_of("Mar 1, 2027, 11:55 PM")

    tab.set_network(:ok)
    wait(15s)
    expect top_of_paper(tab) == as_of("Mar 2, 2027, 12:05 AM")
  })
}

type Paper = hold_list | trace | manifest | waiting_truck
type Lapse = no_signal | dead_line | hidden_tab | server_down

fn address_of(paper: Paper, suspicion: Str, truck: Str) -> Text {
  match paper {
    :hold_list => "/"
    :trace => "/traces/{suspicion}"
    :manifest | :waiting_truck => "/trucks/{truck}"
  }
}

test "whatever keeps a screen from hearing of changes, its printout has the time that it last did" {
  set_time_limit(10m)
  play(() => {
    wait(30s)
    (_, cal, suspicion) = outbreak()
    truck = add_truck(cal, "Flatbed")
    load_hives(cal, truck, ["H6"])
    paper = each(Paper.all)
    if paper is :manifest { cal.send(departure(cal, truck)) }
    tab = cal.open_tab(address_of(paper, suspicion, truck))
    wait(1m)
    lapse = each(Lapse.all)
    match lapse {
      :no_signal => tab.set_network(:offline)
      :dead_line => tab.set_network(:lost_reply(test_server.every_time), only: "/_calls/")
      :hidden_tab => tab.hide()
      :server_down => kill()
    }

    wait(1m + 45s)
    expect top_of_paper(tab) == as_of("Mar 1, 2027, 9:01 AM")
    wait(20s)
    expect top_of_paper(tab) == "Out of date. " + as_of("Mar 1, 2027, 9:01 AM")

    match lapse {
      :no_signal | :dead_line => tab.set_network(:ok)
      :hidden_tab => tab.show()
      :server_down => start([])
    }

    wait(45s)
    expect top_of_paper(tab) == as_of("Mar 1, 2027, 9:04 AM")
  })
}

test "a screen that Back brings up with no signal is as old as when it was left" {
  set_time_limit(3m)
  play(() => {
    wait(30s)
    tab = outbreak().1.open_tab("/")
    tab.click("Traces")
    tab.click("H1 from Feb 10")
    wait(3m)
    tab.set_network(:offline)
    for _ in 0..2 { tab.back() }
    expect tab.title() == "Keep off the truck"
    expect top_of_paper(tab) == "Out of date. " + as_of("Mar 1, 2027, 9:00 AM")
  })
}

test "the warning doesn't depend on the device's clock agreeing with the server's" {
  set_time_limit(3m)
  play(() => {
    move_clock(each(-10m, 10m))
    tab = outbreak().1.open_tab("/")
    wait(3m)
    expect top_of_paper(tab).starts_with("Last up to date")
    tab.set_network(:offline)
    wait(3m)
    expect top_of_paper(tab).starts_with("Out of date")
  })
}

test "a printout isn't called up to date while other answers get through and the new holds don't" {
  set_time_limit(3m)
  play(() => {
    wait(30s)
    (bea, cal, _) = outbreak()
    tab = cal.open_tab("/")
    tab.hide()
    wait(5m)
    _ = mark_suspect(bea, "H6", march(1))
    tab.set_network(:lost_reply(test_server.every_time), only: "/_calls/holds/list")
    tab.show()
    for _ in 0..20 {
      expect tab.count(css(".held-card")) == 4
        or top_of_paper(tab) == "Out of date. " + as_of("Mar 1, 2027, 9:00 AM")
      wait(1s)
    }

    tab.set_network(:ok)
    wait(15s)
    expect tab.count(css(".held-card")) == 4
    expect top_of_paper(tab) == as_of("Mar 1, 2027, 9:06 AM")
  })
}

test "a screen that's out of date can still be printed" {
  play(() => {
    tab = outbreak().1.open_tab("/")
    tab.set_network(:offline)
    wait(3m)
    tab.click("Print")
    expect tab.is_enabled("Print") and tab.browser_messages().is_empty()
    expect top_of_paper(tab).starts_with("Out of date")
  })
}

test "a waiting truck's printout has a time, which is true of its tiles" {
  set_time_limit(3m)
  play(() => {
    wait(30s)
    (bea, cal, _) = lone_suspect()
    truck = add_truck(cal, "Flatbed")
    load_hives(cal, truck, ["H6"])
    tab = cal.open_tab("/trucks/{truck}")
    expect top_of_paper(tab) == as_of("Mar 1, 2027, 9:00 AM")

    wait(45s)
    tab.set_network(:offline)
    _ = mark_suspect(bea, "H5", march(1))
    wait(10m)
    expect top_of_paper(tab) == "Out of date. " + as_of("Mar 1, 2027, 9:01 AM")

    tab.set_network(:ok)
    wait(30s)
    expect top_of_paper(tab) == as_of("Mar 1, 2027, 9:11 AM")
    tab.set_printing(true)
    expect tab.texts(css(".tile.held")) == ["H1 Held", "H5 Held"]
  })
}

test "no tile moves when its screen says that it's behind" {
  set_time_limit(3m)
  play(() => {
    (_, cal, _) = lone_suspect()
    tab = cal.open_tab("/trucks/{add_truck(cal, "Flatbed")}")
    tab.resize(360, 640)
    places = tab.bounding_boxes(css(".tile"))
    tab.set_network(:offline)
    wait(3m)
    expect says_behind(tab) and tab.bounding_boxes(css(".tile")) == places
  })
}

// ## Slow signals, which slow/slow_signal.py also tries

// On `small_answers`, the lists and the news of changes to them are lost, and all else gets
// through.
type Signal = good | small_answers | none_at_all

// A fault takes only one piece of an address. This one begins both "/list", which ends the address
// of each list, and "/live", by which the news of changes comes.
const lists_and_live = "/li"

fn set_signal(tab: BrowserTab, signal: Signal) {
  match signal {
    :good => tab.set_network(:ok)
    :small_answers =>
      tab.set_network(:lost_reply(test_server.every_time), only: lists_and_live, optional: true)
    :none_at_all => tab.set_network(:offline)
  }
}

fn says_behind(tab: BrowserTab) -> Bool { tab.screen().contains("This screen is behind") }

test "a screen that a change can't reach says that it's behind, until that comes" {
  set_time_limit(3m)
  play(() => {
    (_, cal, _) = lone_suspect()
    tab = cal.open_tab("/")
    set_signal(tab, :small_answers)
    wait(1m + 15s)
    move_frames(cal, "H1", "H2", march(1))
    wait(4m)
    tab.click("Dismiss")
    expect says_behind(tab) and top_of_paper(tab) == "Out of date. " + as_of("Mar 1, 2027, 9:01 AM")

    set_signal(tab, :good)
    wait(55s)
    expect not says_behind(tab) and top_of_paper(tab) == as_of("Mar 1, 2027, 9:06 AM")
    expect tab.texts(css(".held-card h3")) == ["H1", "H2"]
  })
}

test "a screen that has missed nothing stays up to date, without being sent its results again" {
  set_time_limit(3m)
  play(() => {
    (_, cal, _) = lone_suspect()
    tab = cal.open_tab("/")
    at_first = tab.received_text().split_text("Ropy brood").size
    move_frames(cal, "H5", "H6", march(1))
    wait(10m + 15s)
    expect not says_behind(tab) and top_of_paper(tab) == as_of("Mar 1, 2027, 9:10 AM")
    expect at_first > 1 and tab.received_text().split_text("Ropy brood").size == at_first
  })
}

test "a link doesn't make old results new, and its screen warns only if they are old" {
  set_time_limit(3m)
  play(() => {
    (bea, cal, _) = lone_suspect()
    load_hives(cal, add_truck(cal, "Flatbed"), ["H6"])
    _ = mark_suspect(bea, "H6", march(1))

    // The hold list hands its list of hives on to the truck's screen.
    tab = cal.open_tab("/")
    signal = each(Signal.good, :small_answers)
    set_signal(tab, signal)
    wait(1m + 15s)
    move_frames(cal, "H1", "H2", march(1))
    wait(4m)
    if signal is :good {
      always(() => not says_behind(tab), () => tab.click("Open Flatbed"))
      expect held_on(tab, :waiting_truck) == 3
        and top_of_paper(tab) == as_of("Mar 1, 2027, 9:05 AM")
    } else {
      tab.click("Open Flatbed")
      expect held_on(tab, :waiting_truck) == 2 and says_behind(tab)
      expect top_of_paper(tab) == "Out of date. " + as_of("Mar 1, 2027, 9:00 AM")
    }
  })
}

// The start of the minute that a printout gives, which has to be between nine and ten.
fn time_on(top: Str) -> Moment {
  minute = top.cut_text("Last up to date on Mar 1, 2027, 9:").1 else panic("it has no time")
  time.parse("2027-03-01T09:{minute[..2]}:00Z") else panic("that isn't a minute")
}

// How many hives a printout calls held.
fn held_on(tab: BrowserTab, paper: Paper) -> Int {
  tab.set_printing(true)
  held = tab.texts(css(match paper {
    :hold_list => ".held-card"
    :trace => "td .badge.danger"
    :manifest => "main .alert.danger.notice"
    :waiting_truck => ".tile.held"
  }))

  tab.set_printing(false)
  held.size
}

test "on any signal, a printout has all that was saved by its time, and its screen warns when it does" {
  set_time_limit(10m)
  play(() => {
    (bea, cal, suspicion) = lone_suspect()
    bea.send(Server.hives.add("H7", 12, "Home yard"))
    takers = List.filled_by(17, i => "H{i + 2}")
    truck = add_truck(cal, "Flatbed", room: 20)
    paper = each(Paper.all)
    if paper is :manifest {
      load_hives(cal, truck, takers.map(tag => tag[..]))
      cal.send(departure(cal, truck))
    }

    tab = cal.open_tab(address_of(paper, suspicion, truck))
    var rng = random.new(each(1, 2))

    // When each hive on the paper was held. H1 isn't on the manifest.
    var held_at: List<Moment> = if paper is :manifest { [] } else { [Clock.now()] }
    for taker in takers {
      signal = Signal.all[rng.below(Signal.all.size)]
      set_signal(tab, signal)
      wait(30s * rng.below(2))
      if rng.below(2) == 0 {
        move_frames(cal, "H1", taker, march(1))
        held_at.push(Clock.now())
      }

      wait([45s, 55s, 135s][rng.below(3)])
      (top, held) = (top_of_paper(tab), held_on(tab, paper))
      expect held >= held_at.count(at => at < time_on(top))
      expect says_behind(tab) == top.starts_with("Out of date")
      if time_on(top) + 3m < Clock.now() { expect top.starts_with("Out of date") }

      // A screen that has missed nothing, and can be told so, is up to date.
      if signal is :good or (signal is :small_answers and held == held_at.size) {
        expect held == held_at.size and time_on(top) + 75s > Clock.now()
      }
    }
  })
}
