// Calls to the server about moves.
import calls { ExportCall, Seen }
import time { Date }
import extra/data_table { Query }
import server/scenarios { TestClient }
import ../moves { Correction, CorrectionReply, ListedMove, NewMove, Striking }
import ../records { FrameCount }
import ./hive_calls { hive_id }

// Records a move of two frames, between the hives that have these tags.
pub fn move_frames(member: TestClient, from: Str, to: Str, day: Date) {
  move = NewMove { from: hive_id(member, from), to: hive_id(member, to), frames: 2, day }
  _ = member.send(Server.moves.record(move))
}

pub fn listed_moves(member: TestClient) -> List<ListedMove> {
  member.send(Server.moves.list(Query {})).rows
}

pub fn strike_form(member: TestClient, row: ListedMove) -> Seen<Striking> {
  Seen.of(member.send(Server.moves.forecast(row.move.id)))
}

// ## Correcting the move into H2
// These are for the setups in which H2 gets frames just once.

// Each version of the move from H1 to H2, with the oldest first.
pub fn versions(member: TestClient) -> List<ListedMove> {
  listed_moves(member).filter(row => row.move.to.tag == "H2").sorted_by(row => row.move.id)
}

// The days of those versions that count.
pub fn counting(member: TestClient) -> List<Date> {
  versions(member).filter(row => row.move.strike is none).map(row => row.move.day)
}

// The call that corrects the latest version of that move.
pub fn correction(
  member: TestClient,
  day: Date,
  frames: FrameCount = 2,
  named: [Str] = [],
) -> ExportCall<CorrectionReply> {
  latest = versions(member).last() else panic("H2 has been given frames")
  Server.moves.correct(latest.move.id, named.map(tag => hive_id(member, tag)), Correction {
    frames,
    day,
  })
}

pub fn correct_move(member: TestClient, day: Date, frames: FrameCount = 2) -> CorrectionReply {
  member.send(correction(member, day, frames: frames))
}

// Two of the server's refusals, which the form shows too.
pub const move_has_changed =
  "Someone has changed this move, so your correction wasn't saved. Look at the list again."

pub const beekeepers_alone =
  "That day would take a hive off the hold list, so only the beekeeper can make this correction."
