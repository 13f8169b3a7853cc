// Correcting a move through the page. corrections.tests calls the server directly.
import test_tabs { BrowserTab, css }
import server/scenarios { TestClient, kill, start, wait }
import ./main { play }
import ./moves
import ./traces
import ./helpers/accounts { crew }
import ./helpers/dates { january }
import ./helpers/hive_calls { destroy, hive_id }
import ./helpers/hold_calls { held_tags }
import ./helpers/move_calls {
  beekeepers_alone, correct_move, counting, listed_moves, move_frames, move_has_changed,
  strike_form, versions,
}
import ./helpers/screens { standing }
import ./helpers/setups { early_move }

with scenarios, test_tabs

fn open_form(member: TestClient) -> BrowserTab {
  tab = member.open_tab("/moves")
  tab.click("Correct H1 to H2")
  tab
}

fn save(tab: BrowserTab, day: Str, frames: Str = "2") {
  tab.type("Moved on", day)
  tab.type("Frames", frames)
  tab.click("Save")
}

// The list of moves, without its buttons.
fn rows(tab: BrowserTab) -> List<Text> {
  tab.texts(css("tbody tr > *")).chunks(7).map(cells => cells[..6].join(" | ")).list()
}

fn is_open_with(tab: BrowserTab, day: Str, frames: Str) -> Bool {
  tab.count(css("dialog")) == 1 and tab.value("Moved on") == day and tab.value("Frames") == frames
}

test "a corrected number is in the list and both histories, with the old one crossed through" {
  play(() => {
    cal = early_move().1
    tab = open_form(cal)
    expect tab.is_visible("Correct the move from H1 to H2") and is_open_with(tab, "2027-01-05", "2")
    tab.type("Frames", "3")
    tab.click("Save")
    expect tab.is_visible("The move is corrected.") and tab.count(css("dialog")) == 0
    expect rows(tab) == [
      "Jan 12 | H2 | H3 | 2 | cal | ",
      "Jan 5 | H1 | H2 | 3 | cal | Capped brood",
      "Jan 5 | H1 | H2 | 2 | cal | Capped brood Corrected by cal",
    ]
    expect tab.texts(css(".struck")) == ["Jan 5", "H1", "H2", "2"]
    expect tab.texts(css("tbody tr > :last-child"))
      == ["Correct Strike out", "Correct Strike out", ""]
    expect held_tags(cal) == "H1"

    for (tag, verb, other) in [("H1", "Gave", "to H2"), ("H2", "Got", "from H1")] {
      tab.visit("/hives/{hive_id(cal, tag)}")
      expect tab.texts(css(".history .day"))[1..] == ["Jan 5", "Jan 5"]
      expect tab.texts(css(".history p"))[1..]
        == ["{verb} 3 frames {other}", "{verb} 2 frames {other}"]
      expect tab.texts(css(".history .struck")) == ["{verb} 2 frames {other}"]
      expect tab.texts(css(".history small"))[1..]
        == ["cal: Capped brood", "cal: Capped brood", "Corrected by cal"]
    }
  })
}

test "a move can be corrected again, and its corrector is told if that holds a hive" {
  play(() => {
    cal = early_move().1
    tab = open_form(cal)
    save(tab, "2027-01-08")
    expect tab.is_visible("The move is corrected.") and held_tags(cal) == "H1"

    tab.click("Correct H1 to H2")
    expect is_open_with(tab, "2027-01-08", "2")
    save(tab, "2027-01-10")
    expect tab.is_visible("The move is corrected. H2 is held, so keep it off the truck.")
    expect tab.texts(css("tbody tr > :first-child")) == ["Jan 12", "Jan 10", "Jan 8", "Jan 5"]
    expect tab.texts(css(".strike-note")) == ["Corrected by cal", "Corrected by cal"]

    tab.visit("/")
    expect held_tags(cal) == "H1 H2 H3"
    expect standing(tab, "H2") == "Inspect from Jan 31"
      and standing(tab, "H3") == "Inspect from Feb 2"
  })
}

test "the beekeeper's correction is in the chains and the trace, under her name" {
  play(() => {
    (bea, cal) = early_move()
    tab = open_form(bea)
    save(tab, "2027-01-11", frames: "4")
    expect rows(tab)[1..] == [
      "Jan 11 | H1 | H2 | 4 | Beekeeper | Suspect frames Capped brood",
      "Jan 5 | H1 | H2 | 2 | cal | Capped brood Corrected by Beekeeper",
    ]
    expect cal.open_tab("/moves").count("Correct H1 to H2") == 0

    tab.visit("/")
    expect held_tags(cal) == "H1 H2 H3" and standing(tab, "H2") == "Inspect from Feb 1"
    tab.visit("/hives/{hive_id(bea, "H3")}")
    expect tab.texts(css(".chain li"))[1..] == [
      "H2 got 4 frames from H1 on Jan 11 Recorded by Beekeeper",
      "H3 got 2 frames from H2 on Jan 12 Recorded by cal",
    ]

    trace = bea.send(Server.traces.one(bea.send(Server.traces.list())[0].suspicion.id))
    expect trace.moves.map(move => (move.day, move.frames)) == [(january(11), 4), (january(12), 2)]
  })
}

test "a refusal says why, and keeps what was typed" {
  play(() => {
    cal = early_move().1
    tab = open_form(cal)
    (day, frames, why) = each(
      ("2027-01-05", "0", "Enter from 1 to 99 frames."),
      ("2027-01-05", "100", "Enter from 1 to 99 frames."),
      ("2027-03-05", "2", "Value must be"),  // The browser says this, as for a new move.
      ("1999-01-05", "2", "Check the year."),
      ("2027-01-05", "2", "Change the day or the number of frames."),
    )
    save(tab, day, frames: frames)
    expect tab.has_text(css("dialog"), why)
    expect is_open_with(tab, day, frames) and listed_moves(cal).size == 2
  })
}

test "the crew have no button for someone else's move" {
  play(() => {
    _ = early_move()
    expect crew("dev").open_tab("/moves").texts(css("tbody tr > :last-child")) == ["", ""]
  })
}

test "a move can be corrected to the day that its taker was destroyed, and no later" {
  play(() => {
    (bea, cal) = early_move()
    destroy(bea, "H2", january(15))
    tab = open_form(cal)
    save(tab, "2027-01-16")
    expect tab.is_visible("H2 was destroyed on 2027-01-15. Check the day.")
    expect is_open_with(tab, "2027-01-16", "2") and counting(cal) == [january(5)]

    save(tab, "2027-01-15")
    expect tab.is_visible("The move is corrected.")
    expect counting(cal) == [january(15)] and held_tags(cal) == "H1"
  })
}

test "a move that has changed since its form opened is refused, whether or not the screen has heard" {
  play(() => {
    (bea, cal) = early_move()
    (tab, hers) = (open_form(cal), open_form(bea))
    tab.set_network(each(:offline, :ok))
    is_struck = each(false, true)
    if is_struck {
      bea.send(Server.moves.strike(strike_form(bea, versions(bea)[0]), "Never happened"))
    } else {
      save(hers, "2027-01-06")
    }

    wait(2s)
    save(tab, "2027-01-07")
    tab.set_network(:ok)
    wait(15s)
    expect tab.is_visible(move_has_changed) and is_open_with(tab, "2027-01-07", "2")
    if is_struck { expect counting(cal).is_empty() } else { expect counting(cal) == [january(6)] }
    expect tab.count(css("button[aria-label='Correct H1 to H2']")) == 0
  })
}

test "a correction whose reply is lost is saved once, and lasts through a restart" {
  play(() => {
    tab = open_form(early_move().1)
    tab.set_network(each(:lost_reply(1), :lost_request(1)))
    save(tab, "2027-01-06")
    wait(45s)
    saved: List<Text> = [
      "Jan 12 | H2 | H3 | 2 | cal | ",
      "Jan 6 | H1 | H2 | 2 | cal | Capped brood",
      "Jan 5 | H1 | H2 | 2 | cal | Capped brood Corrected by cal",
    ]
    expect tab.count(css("dialog")) == 0 and rows(tab) == saved

    kill()
    start([])
    tab.reload()
    expect rows(tab) == saved
  })
}

test "the crew are told to leave a correction that would release a hive to the beekeeper" {
  play(() => {
    cal = early_move().1
    _ = correct_move(cal, january(10))
    tab = open_form(cal)
    save(tab, "2027-01-08")
    expect tab.is_visible(beekeepers_alone) and is_open_with(tab, "2027-01-08", "2")
    expect held_tags(cal) == "H1 H2 H3"
  })
}

fn is_asking_about(tab: BrowserTab, tags: Str) -> Bool {
  tab.is_visible("That day would take {tags} off the hold list.")
}

test "the beekeeper's form names the hives that it would release, until it has named them all" {
  play(() => {
    (bea, cal) = early_move()
    _ = correct_move(cal, january(10))
    tab = open_form(bea)
    save(tab, "2027-01-13")
    expect tab.is_visible("Release 1 hive?") and is_asking_about(tab, "H3")
    tab.click("Go back")
    expect is_open_with(tab, "2027-01-13", "2") and counting(cal) == [january(10)]

    save(tab, "2027-01-08")
    expect is_asking_about(tab, "H2, H3")
    move_frames(cal, "H3", "H4", january(20))
    wait(2s)
    tab.click("Save and release")
    expect is_asking_about(tab, "H2, H3, H4") and held_tags(cal) == "H1 H2 H3 H4"

    tab.click("Save and release")
    expect tab.count(css("dialog")) == 0 and tab.is_visible("The move is corrected.")
    expect held_tags(cal) == "H1" and counting(cal) == [january(8)]
  })
}

test "a double press doesn't release hives before their names can be read" {
  play(() => {
    (bea, cal) = early_move()
    _ = correct_move(cal, january(10))
    tab = open_form(bea)
    tab.type("Moved on", "2027-01-08")
    if each(false, true) {
      tab.double_click("Save")
    } else {
      tab.press_in("Frames", "enter")
      tab.press("enter")
    }

    wait(2s)
    expect held_tags(cal) == "H1 H2 H3"
  })
}
