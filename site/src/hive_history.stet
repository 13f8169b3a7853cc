// A hive's history, with the latest first.
import icons { Icon }
import time { Date }
import ../../src/destructions
import ../../src/history { Entry }
import ../../src/inspections
import ../../src/records { Reason }
import ../../src/strikes { ShownStrike }
import ./days
import ./forms { ReasonDialog }
import ./parts { HiveLink, StrikeNote }

fn day_of(entry: Entry) -> Date { entry.day else days.day_of(entry.at) }

pub view History(entries: [Entry], is_beekeeper: Bool) {
  live latest_first = entries.sorted_by(entry => (day_of(entry), entry.at)).reversed()

  if entries.is_empty() {
    <p class="empty">"Nothing has been recorded for this hive."</p>
  }
  <ol class="list history">
    // A new entry can go anywhere in the list, so a row isn't known by its place.
    for entry in @latest_first key entry {
      <li>
        <span class="muted day">{days.text(day_of(entry))}</span>
        <Happening what={entry.event}/>
        if is_beekeeper and entry.event is :inspected(inspection) and inspection.strike is none {
          <StrikeButton
            what="inspection"
            on.strike={await Server.inspections.strike(inspection.id, value)}
          >
            "It stays in the record, but no longer counts."
          </StrikeButton>
        }
        if is_beekeeper and entry.event is :destroyed(destruction) and destruction.strike is none {
          <StrikeButton
            what="destruction"
            aria-label="Strike out the destruction"
            on.strike={await Server.destructions.strike(destruction.id, value)}
          >
            "It stays in the record, but no longer counts. The hive is held if any chain holds it."
          </StrikeButton>
        }
      </li>
    }
  </ol>
}

// `children` says what striking the entry out will do.
view StrikeButton(what: Str, children: view(), on.strike: Reason, ...button) {
  var is_asking = false

  <button class="ghost small" on.click={@is_asking = true} ...>"Strike out"</button>
  if @is_asking {
    <ReasonDialog
      title="Strike out this {what}?"
      accept="Strike it out"
      on.accept={await on.strike(value)}
      on.close={@is_asking = false}
    >
      <p>children()</p>
    </ReasonDialog>
  }
}

view Happening(what: history.Event) {
  match what {
    :gave(move) => {
      <Icon name={icons.arrow_up_right}/>
      <Line by={move.by} note={move.note} strike={move.strike}>
        "Gave {move.frames.with_noun("frame", "frames")} to " <HiveLink hive={move.to}/>
      </Line>
    }
    :got(move) => {
      <Icon name={icons.arrow_down_left}/>
      <Line by={move.by} note={move.note} strike={move.strike}>
        "Got {move.frames.with_noun("frame", "frames")} from " <HiveLink hive={move.from}/>
      </Line>
    }
    :inspected(inspection) => {
      <Icon name={icons.search} class={inspection.finding.tone}/>
      <Line by={inspection.by} note={inspection.note} strike={inspection.strike}>
        "Inspected: {inspection.finding.label}"
        if inspection.strength is some(frames) { ", {frames.with_noun("frame", "frames")} of bees" }
      </Line>
    }
    :suspected(suspicion) => {
      <Icon name={icons.octagon_alert} class="danger"/>
      <Line by={suspicion.by} note={suspicion.reason} strike={suspicion.strike}>
        <a href="/traces/{suspicion.id}">"Suspect from this day"</a>
      </Line>
    }
    :cleared(clearing) => {
      <Icon name={icons.circle_check} class="success"/>
      <Line by={clearing.by} note={clearing.reason}>"Cleared"</Line>
    }
    :destroyed(destruction) => {
      <Icon name={icons.flame} class="danger"/>
      <Line by={destruction.by} note={destruction.reason} strike={destruction.strike}>
        "Destroyed with its combs"
      </Line>
    }
    :trucked(trip) => {
      <Icon name={icons.truck}/>
      <div>
        <p>
          "Went from {trip.from} to {trip.to} on "
          <a href="/trucks/{trip.truck.id}">{trip.truck.name}</a>
        </p>
      </div>
    }
  }
}

view Line(by: Str, note: Str, strike: ShownStrike? = none, children: view()) {
  <div>
    <p class.struck={strike is not none}>children()</p>
    <small>
      if note.is_blank() { {by} } else { "{by}: {note}" }
    </small>
    <StrikeNote strike={strike}/>
  </div>
}
