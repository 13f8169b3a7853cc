// The brief's rule for when a hive is held, which trace.stet is proved to follow. None of this
// runs, and it shares no code with the search that it judges.
import ./state { Ledger }
import ./trace { Exposure }

// Whether this is the suspect hive on its suspect day, in a suspicion that still stands.
pub spec fn is_origin(ledger: Ledger, suspicion_id: Text, start: Exposure) -> Bool {
  ledger.suspicions.row(suspicion_id) is some(suspicion)
    and suspicion.strike is none
    and start.cause == suspicion_id
    and start.hive == suspicion.hive
    and start.day == suspicion.since
}

// Whether a recorded move took frames from one to the other, once they had arrived, and no later
// than the day that they were cleared.
pub spec fn leads_to(
  ledger: Ledger,
  suspicion_id: Text,
  earlier: Exposure,
  later: Exposure,
) -> Bool {
  ledger.moves.row(later.cause) is some(move)
    and move.strike is none
    and move.from == earlier.hive
    and move.to == later.hive
    and move.day == later.day
    and earlier.day <= later.day
    and (if ledger.clearances.row((suspicion_id, earlier.cause)) is some(cleared) {
      later.day <= cleared.day
    })
}

// A chain of moves in date order, beginning on or after the suspect day.
pub spec fn is_chain(ledger: Ledger, suspicion_id: Text, chain: [Exposure], end: Exposure) -> Bool {
  chain.size > 0
    and is_origin(ledger, suspicion_id, chain[0])
    and chain[chain.size - 1] == end
    and every i in 1..chain.size { leads_to(ledger, suspicion_id, chain[i - 1], chain[i]) }
}

pub spec fn is_cleared(ledger: Ledger, suspicion_id: Text, exposure: Exposure) -> Bool {
  ledger.clearances.row((suspicion_id, exposure.cause)) is not none
}

pub spec fn is_reached(ledger: Ledger, suspicion_id: Text, end: Exposure) -> Bool {
  any chain: List<Exposure> { is_chain(ledger, suspicion_id, chain, end) }
}

// Chains go on through a destroyed hive, so `leads_to` doesn't ask this.
pub spec fn is_destroyed(ledger: Ledger, hive: Str) -> Bool {
  any id: Text {
    ledger.destructions.row(id) is some(destruction)
      and destruction.hive == hive
      and destruction.strike is none
  }
}

// Whether the beekeeper has neither cleared this nor destroyed its hive.
pub spec fn is_unanswered(ledger: Ledger, id: Text, end: Exposure) -> Bool {
  not is_cleared(ledger, id, end) and not is_destroyed(ledger, end.hive)
}

pub spec fn is_reason_to_hold(ledger: Ledger, id: Text, end: Exposure, hive: Str) -> Bool {
  end.hive == hive and is_reached(ledger, id, end) and is_unanswered(ledger, id, end)
}

pub spec fn is_chain_holding(ledger: Ledger, id: Text, chain: [Exposure], hive: Str) -> Bool {
  chain.last() is some(end)
    and end.hive == hive
    and is_chain(ledger, id, chain, end)
    and is_unanswered(ledger, id, end)
}

pub spec fn is_held_by(ledger: Ledger, id: Text, hive: Text) -> Bool {
  any end: Exposure { is_reason_to_hold(ledger, id, end, hive) }
}

pub spec fn is_held(ledger: Ledger, hive: Text) -> Bool {
  any id: Text { is_held_by(ledger, id, hive) }
}

pub spec fn is_released(was: Ledger, now: Ledger, hive: Text) -> Bool {
  is_held(was, hive) and not is_held(now, hive)
}

// Whether every hive but this one is held by just the chains that held it before.
pub spec fn keeps_other_holds(was: Ledger, now: Ledger, hive: Text) -> Bool {
  every other: Text {
    every id: Text {
      every chain: List<Exposure> {
        other == hive
          or is_chain_holding(now, id, chain, other) == is_chain_holding(was, id, chain, other)
      }
    }
  }
}

// Whether a move has carried a suspect's frames, even to a hive that's now cleared.
pub spec fn is_in_trace(ledger: Ledger, id: Text, move_id: Text) -> Bool {
  any end: Exposure {
    end.cause == move_id and is_reached(ledger, id, end) and not is_origin(ledger, id, end)
  }
}

pub spec fn is_traced(ledger: Ledger, move_id: Text) -> Bool {
  any id: Text { is_in_trace(ledger, id, move_id) }
}

// ## Harm that the rule can't do

// A hive that isn't suspect, and has never been given a frame, is never left behind.
pub proof fn untouched_hive_is_free(ledger: Ledger, hive: Text) {
  require every id: Text {
    ledger.suspicions.row(id)?.hive != hive and ledger.moves.row(id)?.to != hive
  }

  claim not is_held(ledger, hive)
}

// The crew is never sent to look for a hive that has been burned.
pub proof fn destroyed_hive_is_not_held(ledger: Ledger, hive: Text) {
  claim if is_destroyed(ledger, hive) { not is_held(ledger, hive) }
}
