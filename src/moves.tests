import server/scenarios { TestClient, kill, start }
import ./hives { add_hives, hive_id }
import ./main { play }
import ./people { beekeeper, crew }

with scenarios

// A scene starts on March 1, so these days have all passed.
pub fn february(day: Int) -> Date { Date.of(2027, 2, day) else panic("there's no such day") }

pub fn march(day: Int) -> Date { Date.of(2027, 3, day) else panic("there's no such day") }

// Records a move of two frames, between the hives that have these tags.
pub fn move_frames(member: TestClient, from: Str, to: Str, day: Date) {
  move = NewMove { from: hive_id(member, from), to: hive_id(member, to), frames: 2, day }
  member.send(Server.moves.record(move))
}

pub fn listed_moves(member: TestClient) -> List<ListedMove> {
  member.send(Server.moves.list(Query {})).rows
}

test "a move needs two hives, and a day that has come" {
  play(() => {
    cal = crew("cal")
    add_hives(cal, 2)
    expect move_frames(cal, "H1", "H1", march(1)) fails e
      and e.message == "Choose two different hives."
    expect move_frames(cal, "H1", "H2", march(2)) fails e
      and e.message == "That day hasn't come yet."
    expect move_frames(cal, "H1", "H2", Date { year: 27, month: 2, day: 1 }) fails e
      and e.message == "Check the year."
    to_nowhere = NewMove { from: hive_id(cal, "H1"), to: "nowhere", frames: 1, day: march(1) }
    expect cal.send(Server.moves.record(to_nowhere)) fails e and e.kind is :not_found
    expect listed_moves(cal).is_empty()
  })
}

test "a move is saved once, even if the server crashes and it's sent again" {
  play(() => {
    cal = crew("cal")
    add_hives(cal, 2)
    move = NewMove { from: hive_id(cal, "H1"), to: hive_id(cal, "H2"), frames: 1, day: march(1) }
    same_call = cal.with_header("idempotency-key", "first-move")
    _ = simulate(() => same_call.post_call(Server.moves.record(move)))
    same_call.send(Server.moves.record(move))
    kill()
    start([])
    expect listed_moves(cal).size == 1
  })
}

test "a move can be struck out once, by whoever recorded it or by the beekeeper" {
  play(() => {
    (cal, dev) = (crew("cal"), crew("dev"))
    add_hives(cal, 2)
    move_frames(cal, "H1", "H2", february(3))
    striking = Server.moves.strike(listed_moves(cal)[0].move.id, "Wrong hive")
    expect not listed_moves(dev)[0].may_strike
    expect dev.send(striking) fails e and e.kind is :forbidden

    striker = each(copy cal, beekeeper())
    expect listed_moves(striker)[0].may_strike
    striker.send(striking)
    expect listed_moves(dev)[0].move.strike?.reason == "Wrong hive"
    expect striker.send(striking) fails e and e.message == "That move has already been struck out."
  })
}
