// Where each suspicion's frames went, including the hives that have since been cleared.
import fields
import json { Json }
import time { Date }
import server/backend { User }
import ./access
import ./destructions
import ./hives { HiveName }
import ./hold_rule { is_destroyed, is_held }
import ./moves { ShownMove }
import ./state { State }
import ./suspicions { Reach, ShownSuspicion }
import ./trace { Exposure, Tracer }

// A hive that's cleared of this suspicion may still be held by another.
pub type Outcome = held | held_by_another | cleared | destroyed

// `since` is the first day that it had suspect frames.
pub data ReachedHive { hive: HiveName, yard: Text, since: Date, outcome: Outcome }

pub Outcome is fields.Fields
pub ReachedHive is fields.Fields

// Both lists are in the order that things happened.
pub data Trace is Json {
  suspicion: ShownSuspicion,
  reach: Reach,
  hives: List<ReachedHive>,
  moves: List<ShownMove>,
}

pub data ListedTrace {
  suspicion: ShownSuspicion,
  reached_count: Int,
  held_count: Int,
  destroyed_count: Int,
}

// Gives the newest first.
export query list(_: User, db: State) -> List<ListedTrace> {
  var tracer = Tracer(db.ledger)
  db.ledger.suspicions.all().reversed().keys().map(id => {
    steps = tracer.trail(id)
    ListedTrace {
      suspicion: suspicions.shown(db, id),
      reached_count: Set.of(steps.map(step => step.exposure.hive)).size,
      held_count: trace.held_in(steps).size,
      destroyed_count: trace.destroyed_in(steps).size,
    }
  })
}

export query one(_: User, db: State, id: Text) -> Trace {
  // A trace never calls a hive cleared while anything holds it, or because it was destroyed.
  claim if succeeds {
    every row in result.hives {
      (row.outcome is :held | :held_by_another) == is_held(db.ledger, row.hive.id)
        and (row.outcome is :destroyed) == is_destroyed(db.ledger, row.hive.id)
    }
  }

  (suspicion, reach) = (suspicions.shown(db, id), suspicions.reach(db, id))

  // The sort is stable, so within a day each move still follows the one that led to it.
  exposures =
    trace.trail(db.ledger, id).map(step => step.exposure).sorted_by(exposure => exposure.day)
  move_ids = exposures.map(exposure => exposure.cause).filter(cause => cause != id)
  Trace {
    suspicion,
    hives: reached_hives(db, exposures, Set.of(reach.held_ids)),
    reach,
    moves: moves.shown_each(db, move_ids),
  }
}

fn reached_hives(db: State, exposures: [Exposure], held_by_this: Set<Text>) -> List<ReachedHive> {
  (held, destroyed) = (trace.held_hives(db.ledger), destructions.destroyed_hives(db.ledger))
  var reached = List<ReachedHive>(), listed = Set<Text>()
  for exposure in exposures {
    id = exposure.hive
    if not listed.add(id) { continue }
    reached.push(ReachedHive {
      hive: hives.name_of(db, id),
      yard: access.hive(db, id).yard,
      since: exposure.day,
      outcome: outcome_of(held_by_this.has(id), held.has(id), destroyed.has(id)),
    })
  }

  reached
}

table outcome_of(is_held_by_this: Bool, is_held: Bool, is_destroyed: Bool) -> Outcome {
  true  | _     | _     => :held
  false | true  | _     => :held_by_another
  false | false | true  => :destroyed
  false | false | false => :cleared
}
