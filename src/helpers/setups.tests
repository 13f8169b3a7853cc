// The records that scenes begin with. Their hives are in Home yard, unless they say otherwise.
import server/scenarios { TestClient }
import ../hives
import ../moves { NewMove }
import ./accounts { beekeeper, crew }
import ./dates { february, january }
import ./hive_calls { add_hives, hive_id, record_round }
import ./hold_calls { mark_suspect }
import ./move_calls { move_frames }

// H1 to H6 have no moves, and H1 is suspect from February 9. Returns the beekeeper, Cal of the
// crew, and the suspicion's id.
pub fn lone_suspect() -> (TestClient, TestClient, Text) {
  (bea, cal) = (beekeeper(), crew("cal"))
  add_hives(bea, 6)
  id = mark_suspect(bea, "H1", february(9))
  (bea, cal, id)
}

// H1 is suspect from February 10, and its frames went to H2 and on to H3. H4 and H5 got frames too
// early to be held, and H6 got none. Returns the beekeeper, Cal of the crew, and the suspicion's
// id.
pub fn outbreak() -> (TestClient, TestClient, Text) {
  (bea, cal) = (beekeeper(), crew("cal"))
  add_hives(bea, 6)
  move_frames(cal, "H2", "H3", february(15))
  move_frames(cal, "H1", "H2", february(12))
  move_frames(cal, "H1", "H4", february(9))
  move_frames(cal, "H2", "H5", february(11))
  id = mark_suspect(bea, "H1", february(10))
  (bea, cal, id)
}

// H1 is suspect, and its frames reach H2, H3 and H4, the last by two routes. H5 and H6 are free.
// Returns the beekeeper, and Cal of the crew.
pub fn forked_outbreak() -> (TestClient, TestClient) {
  (bea, cal) = (beekeeper(), crew("cal"))
  add_hives(bea, 6)
  move_frames(cal, "H1", "H2", february(10))
  move_frames(cal, "H2", "H3", february(11))
  move_frames(cal, "H2", "H4", february(12))
  move_frames(cal, "H1", "H4", february(13))
  _ = mark_suspect(bea, "H1", february(9))
  (bea, cal)
}

// H1 is suspect from January 9, and its frames reach H2, H3, H4 and, in another yard, C1. H5 and H6
// are free. Returns the beekeeper, Cal of the crew, and the suspicion's id.
pub fn january_outbreak() -> (TestClient, TestClient, Text) {
  (bea, cal) = (beekeeper(), crew("cal"))
  add_hives(bea, 6)
  bea.send(Server.hives.add("C1", 1, "Creek"))
  move_frames(cal, "H1", "H2", january(10))
  move_frames(cal, "H2", "H3", january(12))
  move_frames(cal, "H2", "H4", january(12))
  move_frames(cal, "H3", "C1", january(15))
  move_frames(cal, "H1", "H4", january(20))
  id = mark_suspect(bea, "H1", january(9))
  (bea, cal, id)
}

// That outbreak, once H1 to H4 have been found healthy on February 2.
pub fn after_the_round() -> (TestClient, TestClient) {
  (bea, cal, _) = january_outbreak()
  record_round(bea, ["H1", "H2", "H3", "H4"], february(2))
  (bea, cal)
}

// H1 gave frames to H2 on January 5, and H2 to H3 on January 12. H1 is suspect from January 9, so
// only H1 is held. Returns the beekeeper, and Cal of the crew, who recorded both moves.
pub fn early_move() -> (TestClient, TestClient) {
  (bea, cal) = (beekeeper(), crew("cal"))
  add_hives(bea, 4)
  (from, to) = (hive_id(cal, "H1"), hive_id(cal, "H2"))
  _ = cal.send(Server.moves.record(NewMove {
    from,
    to,
    frames: 2,
    day: january(5),
    note: "Capped brood",
  }))

  move_frames(cal, "H2", "H3", january(12))
  _ = mark_suspect(bea, "H1", january(9))
  (bea, cal)
}
