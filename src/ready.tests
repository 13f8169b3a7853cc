// Clearing together, as the server sees it. clearing_together.tests goes through the page.
import calls { ExportCall }
import server/scenarios { TestClient, kill, move_clock, start, wait }
import ./main { play }
import ./moves { NewMove }
import ./helpers/dates { february, january, march }
import ./helpers/hive_calls { hive_id, inspect }
import ./helpers/hold_calls { clear_hive, cleared_on, held_tags, mark_suspect, seen_grounds }
import ./helpers/move_calls { move_frames }
import ./helpers/races { send_together }
import ./helpers/setups { after_the_round }

with scenarios

// Confirms these hives, with the reasons that hold them now.
fn clearing(bea: TestClient, ticked: [Str], today: Date = march(1)) -> ExportCall<()> {
  grounds = ticked.map(tag => seen_grounds(bea, tag).value)
  Server.ready.clear(Seen.of(grounds), today, "Three weeks clean")
}

test "a yard's list has its ready hives, with the end of every chain that holds them" {
  play(() => {
    (bea, cal) = after_the_round()
    inspect(bea, "C1", february(5), :healthy)
    inspect(bea, "H4", february(11), :healthy)
    found = bea.send(Server.ready.list("Home yard")).hives
    expect found.map(it => (it.hive.tag, it.inspected_on))
      == [("H2", february(2)), ("H3", february(2)), ("H4", february(11))]
    expect found[2].last_moves.map(it => (it.from.tag, it.day))
      == [("H2", january(12)), ("H1", january(20))]
    expect found[2].grounds == seen_grounds(bea, "H4").value
    expect cal.send(Server.ready.list("Home yard")) fails e and e.kind is :forbidden
  })
}

test "the beekeeper clears just the ticked hives, even if one's frames went to the other" {
  play(() => {
    (bea, cal) = after_the_round()
    expect cal.send(clearing(bea, ["H2", "H3"])) fails e and e.kind is :forbidden
    expect bea.send(clearing(bea, [])) fails e and e.message == "Tick at least one hive."
    expect bea.send(clearing(bea, ["H2"], today: february(20))) fails e
      and e.message.starts_with("This device's date is wrong")
    bea.send(clearing(bea, ["H2", "H3", "H2"]))
    kill()
    start([])
    expect held_tags(cal) == "C1 H1 H4"
  })
}

test "no hive is cleared if one is a suspect, isn't due or isn't held" {
  play(() => {
    (bea, cal) = after_the_round()
    expect bea.send(clearing(bea, ["H2", each("H1", "H4", "C1", "H5"), "H3"])) fails e
      and e.code == "changed_elsewhere"
    expect held_tags(cal) == "C1 H1 H2 H3 H4"
  })
}

type News = doubtful | sick | marked | second_chain | cleared_alone

test "no hive is cleared from a screen that has missed news of one that's ticked" {
  play(() => {
    (bea, cal) = after_the_round()
    (both, h2_alone) = (clearing(bea, ["H2", "H3"]), clearing(bea, ["H2"]))
    match each(News.all) {
      :doubtful => inspect(bea, "H3", february(2), :doubtful)
      :sick => inspect(bea, "H3", february(20), :sick)
      :marked => _ = mark_suspect(bea, "H3", march(1))
      :second_chain => move_frames(cal, "H1", "H3", january(11))
      :cleared_alone => clear_hive(bea, "H3")
    }

    held = held_tags(cal)
    expect bea.send(both) fails e and e.code == "changed_elsewhere"
    expect held_tags(cal) == held

    // News of a hive that isn't ticked stops nothing, and nor does another healthy inspection.
    inspect(bea, "H2", february(25), :healthy)
    bea.send(h2_alone)
    expect held_tags(cal) == held.replace(" H2", "")
  })
}

test "each hive's clearing has the day that it would have had alone" {
  play(() => {
    (bea, cal) = after_the_round()
    wait(2h)  // It's now March 2 in the Pacific islands.
    move_frames(cal, "H3", "H6", march(2))
    bea.send(clearing(bea, ["H2", "H3"]))
    expect cleared_on(cal, "H2") == march(1) and cleared_on(cal, "H3") == march(2)
    expect held_tags(cal) == "C1 H1 H4 H6"
  })
}

test "no hive is cleared if the last one's clearing would be in the future" {
  play(() => {
    (bea, cal) = after_the_round()
    move_clock(72h)
    move_frames(cal, "H3", "H6", march(4))
    move_clock(-72h)
    expect bea.send(clearing(bea, ["H2", "H3"])) fails e
      and e.message.starts_with("A move out of H3 is dated 2027-03-04")
    expect held_tags(cal) == "C1 H1 H2 H3 H4 H6"
  })
}

test "frames that arrive as a yard is being cleared keep their hive held, whichever comes first" {
  play(() => {
    (bea, cal) = after_the_round()
    move = NewMove { from: hive_id(cal, "H1"), to: hive_id(cal, "H3"), frames: 1, day: january(11) }
    racing = [bea.new_call(clearing(bea, ["H2", "H3"])), cal.new_call(Server.moves.record(move))]
    replies = send_together(racing, first: each(0, 1))
    is_cleared = replies[0].status() == 200
    expect (is_cleared or replies[0].contains("changed_elsewhere")) and replies[1].status() == 200
    expect held_tags(cal) == if is_cleared { "C1 H1 H3 H4" } else { "C1 H1 H2 H3 H4" }
  })
}
