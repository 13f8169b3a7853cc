// The day that the form for a move suggests.
import random
import test_tabs { BrowserTab, css }
import time { Date }
import server/scenarios { wait }
import ./main { play }
import ./helpers/accounts { crew }
import ./helpers/dates { january, march }
import ./helpers/hive_calls { add_hives }
import ./helpers/move_calls { listed_moves, move_frames }
import ./helpers/screens { fill_in_move }
import ./helpers/setups { lone_suspect }
import ./helpers/truck_calls { add_truck, load_hives }

with scenarios, test_tabs

const past_day = "2027-01-05"
const today = "2027-03-01"

fn record(tab: BrowserTab, from: Str, to: Str) {
  fill_in_move(tab, from, to)
  tab.click("Record move")
}

fn record_late_move(tab: BrowserTab) {
  tab.type("Moved on", past_day)
  record(tab, "H5", "H6")
}

const entries: List<(Text, Text)> = [
  ("From hive", "H3"), ("To hive", "H4"), ("Frames", "2"), ("Note", "Brood"),
]

fn erase_entries(tab: BrowserTab) {
  for (field, _) in entries {
    tab.type(field, if field == "Frames" { "1" } else { "" })
  }
}

test "a form that's left open overnight offers the new day" {
  play(() => {
    cal = crew("cal")
    add_hives(cal, 2)
    wait(14h + 50m)  // It's now ten to midnight.
    tab = cal.open_tab("/moves")
    fill_in_move(tab, "H1", "H2")
    tab.type("Moved on", each("2027-03-01", "2027-02-20"))
    tab.click("Record move")
    tab.hide()
    wait(15m)
    tab.show()
    expect tab.value("Moved on") == "2027-03-02"
  })
}

test "hours after a late move, the next is saved for today, and holds its hive" {
  set_time_limit(3m)
  play(() => {
    (_, cal, _) = lone_suspect()
    tab = cal.open_tab("/moves")
    record_late_move(tab)
    is_hidden = each(false, true)
    if is_hidden { tab.hide() }
    wait(6h)
    if is_hidden { tab.show() }
    expect tab.value("Moved on") == today

    record(tab, "H1", "H6")
    expect listed_moves(cal)[0].move.day == march(1)
    expect tab.is_visible("The move is recorded. H6 is held, so keep it off the truck.")
    expect load_hives(cal, add_truck(cal, "Flatbed"), ["H6"]) fails e
      and e.message == "H6 is held. Keep it off the truck."
  })
}

test "the message names the day of a move that isn't today's" {
  play(() => {
    tab = lone_suspect().1.open_tab("/moves")
    record_late_move(tab)
    expect tab.is_visible("The move is recorded for Jan 5.")
    tab.type("Moved on", "2027-02-28")
    record(tab, "H1", "H2")
    expect tab.is_visible("The move is recorded for Feb 28. H2 is held, so keep it off the truck.")
  })
}

test "a past day is kept for ten minutes after each move, or until one that's begun is recorded" {
  set_time_limit(3m)
  play(() => {
    tab = lone_suspect().1.open_tab("/moves")
    record_late_move(tab)
    wait(8m)
    expect tab.value("Moved on") == past_day
    record(tab, "H4", "H5")
    wait(8m)
    expect tab.value("Moved on") == past_day

    has_begun = each(false, true)
    if has_begun { tab.type("From hive", "H3") }
    wait(if has_begun { 14m } else { 3m })
    expect tab.value("Moved on") == if has_begun { past_day } else { today }
  })
}

test "a past day stays while any entry is typed, or wiped and typed again, but not once it's given up" {
  set_time_limit(3m)
  play(() => {
    tab = lone_suspect().1.open_tab("/moves")
    record_late_move(tab)
    (field, text) = entries[each(0..entries.size)]
    for _ in 0..2 {
      tab.type(field, text)
      wait(15m)
      erase_entries(tab)
      wait(20s)
      expect tab.value("Moved on") == past_day
    }

    wait(45s)
    expect tab.value("Moved on") == today
  })
}

test "a past day gives way to today, whichever field was left with the keyboard" {
  set_time_limit(3m)
  play(() => {
    tab = lone_suspect().1.open_tab("/moves")
    fill_in_move(tab, "H5", "H6")
    tab.type("Moved on", past_day)
    tab.press_in(each("Moved on", "Note"), "enter")
    expect tab.value("From hive") == "" and tab.value("Moved on") == past_day
    wait(11m)
    expect tab.value("Moved on") == today
  })
}

// ## Drawn sittings at the form

type Step =
  | record
  | record_late
  | record_today
  | begin
  | retype
  | erase
  | pause
  | pocket
  | other_move

// Every wait is a number of these, so that no step ends on the tenth minute or at midnight.
const beat = 90s

test "a move is saved for today, unless its day was typed or is still being copied from a notebook" {
  set_time_limit(5m)
  play(() => {
    wait(14h + 40m + 45s)  // Midnight is under twenty minutes away.
    (bea, cal, _) = lone_suspect()
    tab = cal.open_tab("/moves")
    var rng = random.new(each(1, 2, 3, 4990)), has_begun = false
    var last_late: (Date, Moment)? = none
    for _ in 0..30 {
      if not has_begun and last_late is some((_, at)) and Clock.now() > at + 10m {
        last_late = none
      }

      this_day = time.date(Clock.now())
      suggested = last_late?.0 else this_day
      expect tab.value("Moved on") == "{suggested}"

      step = Step.all[rng.below(Step.all.size)]
      (field, text) = entries[rng.below(entries.size)]
      pause = beat * [1, 3, 5, 6, 40][rng.below(5)]
      match step {
        :record | :record_late | :record_today => {
          day = match step {
            :record_late => january(1 + rng.below(9))
            :record_today => this_day
            else => suggested
          }

          if step is not :record { tab.type("Moved on", "{day}") }
          record(tab, "H5", "H6")
          expect listed_moves(cal).max_by(row => copy row.move.id)?.move.day == day
          expect tab.has_text(css("body"), "The move is recorded for") == (day != this_day)
          (last_late, has_begun) =
            (if day != this_day { some((day, Clock.now())) } else { none }, false)
        }
        :begin => {
          tab.type(field, text)
          has_begun = true
        }
        :retype => if has_begun {
          erase_entries(tab)
          wait(20s)
          tab.type(field, text)
          wait(beat - 20s)
        }
        :erase => {
          erase_entries(tab)
          has_begun = false
        }
        :pause => wait(pause)
        :pocket => {
          tab.hide()
          wait(pause)
          tab.show()
        }
        :other_move => move_frames(bea, "H2", "H3", january(20))
      }

      wait(beat)
    }
  })
}
