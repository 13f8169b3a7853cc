// A picture of a trace. Each hive has a lane that begins when suspect frames first reach it, and
// each move is an arrow between two lanes, in a column of its own.
import ../../src/moves { ShownMove }
import ../../src/traces { ReachedHive, Trace }
import ./days
import ./parts { HiveLink }

// Any more would be a tangle, and the table below the picture has every hive.
const most_moves = 40

// Paper can't be scrolled. These fit across upright Letter or A4, beside the longest tag.
const most_moves_on_paper = 10

// The grid's first row has the days, and its first column the tags. The suspect day comes next.
const first_lane_row = 2
const origin_column = 2
const first_move_column = 3

fn is_off_paper(column: Int) -> Bool { column >= first_move_column + most_moves_on_paper }

data Lane { reached: ReachedHive, first_column: Int }

// Puts each new lane just under the one that its frames came from, so that the arrow which begins a
// lane crosses no other that has begun.
fn lanes_of(hives: [ReachedHive], moves: [ShownMove]) -> List<Lane> {
  origin = hives.first() else return []
  var lanes: List<Lane> = [Lane { reached: origin, first_column: origin_column }]
  for i, move in moves {
    if lanes.any(lane => lane.reached.hive.id == move.to.id) { continue }
    reached = hives.first_where(it => it.hive.id == move.to.id) else panic("a move reached it")
    below_giver = position_of(lanes, move.from.id) + 1
    lanes.insert(below_giver, Lane { reached, first_column: first_move_column + i })
  }

  lanes
}

fn position_of(lanes: [Lane], hive_id: Str) -> Int {
  lanes.find_where(lane => lane.reached.hive.id == hive_id)
    else panic("frames reach a hive before they leave it")
}

pub view TrailDiagram(found: Trace) {
  live moves: List<ShownMove> = found.moves[..min(found.moves.size, most_moves)]
  live lanes = lanes_of(found.hives, @moves)

  <figure class="card stack">
    <div
      class="trail"
      style.--moves="{@moves.size + 1}"
      style.--moves-on-paper="{min(@moves.size, most_moves_on_paper) + 1}"
    >
      <span class="day" style.grid-column="{origin_column}">
        {days.text(found.suspicion.since)}
      </span>
      for i, lane in @lanes key lane.reached.hive.id {
        <HiveLane lane={lane} row={first_lane_row + i}/>
      }
      for i, move in @moves {
        column = first_move_column + i
        <span class="day" class.not-on-paper={is_off_paper(column)} style.grid-column="{column}">
          {days.text(move.day)}
        </span>
        <Arrow move={move} column={column} lanes={@lanes}/>
      }
    </div>
    <figcaption class="muted">
      if found.moves.is_empty() {
        "No suspect frames have left this hive."
      } else {
        "Each arrow is a move, with its number of frames. A dashed green lane has been cleared."
        if @moves.size > 3 {
          <span class="narrow-only not-on-paper">" Swipe for later days."</span>
        }
      }
      <span class="not-on-paper">{note_of_missing(most_moves, found.moves.size)}</span>
      <span class="on-paper">{note_of_missing(most_moves_on_paper, found.moves.size)}</span>
    </figcaption>
  </figure>
}

fn note_of_missing(most: Int, total: Int) -> Text {
  if total > most { " These are the first {most} of {total} moves." } else { "" }
}

view HiveLane(lane: Lane, row: Int) {
  <span class="name" class.not-on-paper={is_off_paper(lane.first_column)} style.grid-row="{row}">
    <HiveLink hive={lane.reached.hive}/>
    if lane.reached.outcome is :destroyed { " " <small class="muted">"Destroyed"</small> }
  </span>
  <span
    class="lane"
    class.not-on-paper={is_off_paper(lane.first_column)}
    class.cleared={lane.reached.outcome is :cleared}
    class.destroyed={lane.reached.outcome is :destroyed}
    style.grid-area="{row} / {lane.first_column} / auto / -1"
  ></span>
}

view Arrow(move: ShownMove, column: Int, lanes: [Lane]) {
  live from = first_lane_row + position_of(lanes, move.from.id)
  live to = first_lane_row + position_of(lanes, move.to.id)

  <span
    class="arrow"
    class.not-on-paper={is_off_paper(column)}
    class.up={@to < @from}
    role="img"
    aria-label="{move.frames.with_noun("frame", "frames")} from {move.from.tag} to {move.to.tag}"
    style.grid-area="{min(@from, @to)} / {column} / {max(@from, @to) + 1}"
  >
    <b>"{move.frames}"</b>
  </span>
}
