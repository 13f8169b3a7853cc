// The hold list, and the chains on a hive's own screen.
import test_tabs { css }
import server/scenarios { becomes_true }
import ./hives
import ./main { play }
import ./helpers/accounts { beekeeper, crew }
import ./helpers/dates { february }
import ./helpers/hold_calls { mark_suspect }
import ./helpers/move_calls { move_frames }
import ./helpers/setups { outbreak }

with scenarios, test_tabs

test "the crew sees each held hive with its chain, and new holds as they come" {
  play(() => {
    tab = crew("dev").open_tab("/")
    expect tab.is_visible("Go to the hives")
    (_, cal, _) = outbreak()
    cal.send(Server.hives.add("C1", 1, "Creek"))
    move_frames(cal, "H3", "C1", february(16))
    move_frames(cal, "H1", "C1", february(20))
    expect becomes_true(15s, () => tab.is_visible("Also held by 1 other chain"))

    expect tab.texts(css("section h2")) == ["Creek 1 held, 0 ready", "Home yard 3 held, 0 ready"]
    tab.resize(390, 800)
    expect tab.texts(css(".at-a-glance a")) == ["C1", "H1", "H2", "H3"]
    expect tab.texts(css("h3")) == ["C1", "H1", "H2", "H3"]
    expect tab.texts(css(".held-card .distance")) == ["1 move away", "1 move away", "2 moves away"]
    expect tab.texts(css(".held-card .badge"))
      == ["Inspect from Mar 13", "Suspect", "Inspect from Mar 5", "Inspect from Mar 8"]
    expect tab.texts(css(".held-card:nth-child(3) .chain li")) == [
      "H1 is suspect from Feb 10 Ropy brood",
      "H2 got 2 frames from H1 on Feb 12 Recorded by cal",
      "H3 got 2 frames from H2 on Feb 15 Recorded by cal",
    ]
  })
}

test "a long chain is shown to its end, and a hive with several reasons shows each" {
  play(() => {
    (bea, cal, _) = outbreak()
    move_frames(cal, "H3", "H4", february(16))
    move_frames(cal, "H4", "H5", february(17))
    for day in [18, 19, 20] { move_frames(cal, "H5", "H6", february(day)) }
    tab = cal.open_tab("/")
    expect tab.texts(css(".held-card:last-child .chain .tag")).join(" ") == "H1 H2 H3 H4 H5 H6"
    expect tab.texts(css(".held-card:last-child .distance")) == ["5 moves away"]

    _ = mark_suspect(bea, "H5", february(20))
    tab.reload()
    expect tab.texts(css(".held-card:last-child .chain .tag")) == ["H5", "H6"]
    tab.click("Also held by 3 other chains")
    expect tab.texts(css(".chain li:last-child"))
      == [20, 18, 19, 20].map(day => "H6 got 2 frames from H5 on Feb {day} Recorded by cal")
    expect tab.count(css(".chain li")) == 2 + 3 * 6
  })
}

test "a chain of over ten moves shows its ends, and links to the whole of it" {
  play(() => {
    (bea, cal) = (beekeeper(), crew("cal"))
    bea.send(Server.hives.add("L1", 12, "Home yard"))
    for n in 1..12 { move_frames(cal, "L{n}", "L{n + 1}", february(10)) }
    _ = mark_suspect(bea, "L1", february(10))
    tab = cal.open_tab("/")
    expect tab.texts(css(".held-card:nth-child(11) .chain .tag")).join(" ")
      == "L1 L2 L3 L4 L5 L6 L7 L8 L9 L10 L11"
    expect tab.texts(css(".held-card:last-child .chain li")) == [
      "L1 is suspect from Feb 10 Ropy brood",
      "L2 got 2 frames from L1 on Feb 10 Recorded by cal",
      "L3 got 2 frames from L2 on Feb 10 Recorded by cal",
      "7 moves lie between",
      "L11 got 2 frames from L10 on Feb 10 Recorded by cal",
      "L12 got 2 frames from L11 on Feb 10 Recorded by cal",
    ]
    expect tab.texts(css(".held-card:last-child .distance")) == ["11 moves away"]

    tab.click("7 moves lie between")
    expect tab.title() == "Hive L12" and tab.count(css(".chain .tag")) == 12
  })
}
