// A February in the almonds. To look at a screen with it, run `stet eval src/main.stet`, and enter
// `season().0.open_tab("/").screenshot("held")`.
import server/scenarios { TestClient }
import ../hives
import ../inspections { NewInspection }
import ../moves { NewMove }
import ../records { FrameCount, Note, Plan }
import ../suspicions
import ../trucks
import ./accounts { beekeeper, crew }
import ./dates { february, march }
import ./hive_calls { healthy, hive_id }
import ./hold_calls { clear_hive }
import ./move_calls { move_frames }
import ./truck_calls { load_hives }

const season_moves: List<(Text, Text, Int, FrameCount, Note)> = [
  ("A-07", "A-02", 3, 2, "Capped brood"),
  ("A-07", "A-12", 9, 3, "Capped brood"),
  ("A-12", "A-20", 6, 1, ""),
  ("A-15", "A-03", 10, 2, "Honey and pollen"),
  ("A-07", "A-18", 12, 2, ""),
  ("A-12", "C-04", 15, 2, "Eggs, for a queenless hive"),
  ("A-18", "A-23", 17, 1, ""),
  ("C-04", "C-09", 20, 3, "Drawn comb"),
  ("C-01", "C-06", 21, 2, ""),
  ("C-09", "A-23", 24, 1, ""),
  ("C-11", "C-02", 26, 2, "Open brood"),
]

// Returns the beekeeper, one of her crew, and the ids of the main suspicion and of a truck.
pub fn season() -> (TestClient, TestClient, Text, Text) {
  (bea, hands) = (beekeeper(), [crew("Mateo"), crew("June")])
  bea.send(Server.hives.add("A-01", 32, "Almond block 7"))
  bea.send(Server.hives.add("C-01", 12, "Creek yard"))
  for i, (from, to, day, frames, note) in season_moves {
    move = NewMove {
      from: hive_id(bea, from),
      to: hive_id(bea, to),
      frames,
      day: february(day),
      note,
    }

    _ = hands[i % 2].send(Server.moves.record(move))
  }

  for tag in ["A-01", "A-02", "A-04", "A-18"] {
    bea.send(Server.inspections.record(hive_id(bea, tag), healthy(february(27))))
  }

  sick = NewInspection {
    day: february(27),
    finding: :sick,
    strength: 5,
    note: "Sample sent to the lab",
  }

  bea.send(Server.inspections.record(hive_id(bea, "A-07"), sick))
  suspicion = bea.send(
    Server.suspicions.mark(hive_id(bea, "A-07"), february(8), "Ropy larvae, maybe foulbrood")
  )
  _ = bea.send(Server.suspicions.mark(hive_id(bea, "C-11"), february(22), "Spotty brood"))
  clear_hive(bea, "A-18")

  plan = Plan { name: "White flatbed", destination: "Hood River pears", day: march(3), room: 40 }
  truck = hands[0].send(Server.trucks.add(plan))
  load_hives(
    hands[0],
    truck,
    ["A-01", "A-02", "A-03", "A-04", "A-05", "A-08"],
    from: "Almond block 7",
  )
  move_frames(hands[1], "A-12", "A-05", february(19))
  (bea, copy hands[0], suspicion, truck)
}
