// Calls to the server about moves.
import calls { Seen }
import time { Date }
import extra/data_table { Query }
import server/scenarios { TestClient }
import ../moves { ListedMove, NewMove, Striking }
import ./hive_calls { hive_id }

// Records a move of two frames, between the hives that have these tags.
pub fn move_frames(member: TestClient, from: Str, to: Str, day: Date) {
  move = NewMove { from: hive_id(member, from), to: hive_id(member, to), frames: 2, day }
  _ = member.send(Server.moves.record(move))
}

pub fn listed_moves(member: TestClient) -> List<ListedMove> {
  member.send(Server.moves.list(Query {})).rows
}

pub fn strike_form(member: TestClient, row: ListedMove) -> Seen<Striking> {
  Seen.of(member.send(Server.moves.forecast(row.move.id)))
}
