// The lemmas by which `State.rules` shows that a change lets no hive go that it shouldn't.
import ./hold_rule {
  is_chain, is_cleared, is_held, is_in_trace, is_origin, is_reached, is_released, is_traced,
  leads_to,
}
import ./records { ClearingKey }
import ./state { Ledger }
import ./trace { Chain, Exposure, HoldEnd }
import ./trace_proof { is_holding }

// ## Moves

// Whether a change leaves alone all that the chains are made of.
pub spec fn spares_the_chains(was: Ledger, now: Ledger) -> Bool {
  (every id: Text { now.suspicions.row(id) == was.suspicions.row(id) })
    and (every key: ClearingKey { now.clearances.row(key) == was.clearances.row(key) })
    and (every id: Text { now.destructions.row(id) == was.destructions.row(id) })
    and every id: Text {
      if is_traced(was, id) { now.moves.row(id) == was.moves.row(id) }
    }
}

// So recording another move never lets a held hive onto a truck, and nor does striking out one that
// no trace has.
pub proof fn spared_chains_release_nothing(was: Ledger, now: Ledger) {
  claim if spares_the_chains(was, now) {
    every hive: Text { not is_released(was, now, hive) }
  }

  if not spares_the_chains(was, now) { return }
  prove every id: Text {
    every end: Exposure {
      every chain: Chain {
        if is_chain(was, id, chain, end) { is_reached(now, id, end) }
      }
    }
  } by {
    is_still_reached(was, now, id, chain, end)
  }
}

proof fn is_still_reached(was: Ledger, now: Ledger, id: Text, chain: [Exposure], end: Exposure) {
  require spares_the_chains(was, now) and is_chain(was, id, chain, end)
  require chain.size <= Size.max_items()
  claim any kept: Chain { kept.size <= chain.size and is_chain(now, id, kept, end) }

  if is_origin(was, id, end) {
    prove is_chain(now, id, [end], end)
    return
  }

  earlier = chain[chain.size - 2]
  is_still_reached(was, now, id, chain[..chain.size - 1], earlier)
  prove is_in_trace(was, id, end.cause)
  prove leads_to(now, id, earlier, end)
  prove every kept: Chain {
    if is_chain(now, id, kept, earlier) { is_chain(now, id, kept + [end], end) }
  }
}

// Whether a change strikes out this move, and leaves the rest of the ledger alone.
pub spec fn strikes_out(was: Ledger, now: Ledger, id: Text) -> Bool {
  now.moves.row(id) is some(struck)
    and struck.strike is not none
    and now.moves.differs_only_at(was.moves, id)
    and identical(now, Ledger { ..was, moves: now.moves })
}

// Who strikes out a move, when and why, makes no difference to the holds.
pub proof fn strikes_are_alike(was: Ledger, one: Ledger, other: Ledger, move_id: Text) {
  claim if strikes_out(was, one, move_id) and strikes_out(was, other, move_id) {
    every hive: Text { is_held(one, hive) == is_held(other, hive) }
  }

  if not (strikes_out(was, one, move_id) and strikes_out(was, other, move_id)) { return }
  prove every id: Text {
    every end: Exposure {
      every chain: Chain {
        is_chain(one, id, chain, end) == is_chain(other, id, chain, end)
      }
    }
  }
}

// ## Clearings

pub spec fn only_adds_clearances(was: Ledger, now: Ledger) -> Bool {
  identical(now.moves, was.moves)
    and identical(now.suspicions, was.suspicions)
    and identical(now.destructions, was.destructions)
    and every key: ClearingKey {
      if was.clearances.row(key) is some(clearance) { now.clearances.row(key) == clearance }
    }
}

pub proof fn clearances_make_no_chain(was: Ledger, now: Ledger) {
  require only_adds_clearances(was, now)
  claim every id: Text {
    every end: Exposure {
      if is_reached(now, id, end) { is_reached(was, id, end) }
    }
  }
}

// An exposure's cause is a move's id or a suspicion's. If one id were both, a clearance under it
// could answer for two hives.
pub spec fn has_distinct_ids(ledger: Ledger) -> Bool {
  every id: Text {
    ledger.moves.row(id) is none or ledger.suspicions.row(id) is none
  }
}

pub proof fn cause_has_one_hive(ledger: Ledger) {
  claim if has_distinct_ids(ledger) {
    every id: Text {
      every one: Exposure {
        every other: Exposure {
          if is_reached(ledger, id, one)
              and is_reached(ledger, id, other)
              and one.cause == other.cause {
            one.hive == other.hive
          }
        }
      }
    }
  }
}

// Whether this was a hold, and now has a clearance that names its hive.
pub spec fn is_answer(was: Ledger, now: Ledger, end: HoldEnd) -> Bool {
  is_holding(was, end)
    and now.clearances.row((end.suspicion_id, end.exposure.cause))?.hive == end.exposure.hive
}

pub spec fn clears_only_holds(was: Ledger, now: Ledger) -> Bool {
  every key: ClearingKey {
    now.clearances.row(key) == was.clearances.row(key) or any end: HoldEnd {
      is_answer(was, now, end) and key == (end.suspicion_id, end.exposure.cause)
    }
  }
}

pub spec fn releases_only_answered(was: Ledger, now: Ledger) -> Bool {
  every hive: Text {
    if is_released(was, now, hive) {
      any end: HoldEnd { is_answer(was, now, end) and end.exposure.hive == hive }
    }
  }
}

// Whether a change only answers exposures of these hives, and no sooner than each one's last move
// out.
pub spec fn clears_only(was: Ledger, now: Ledger, hives: [Text]) -> Bool {
  only_adds_clearances(was, now) and every key: ClearingKey {
    if was.clearances.row(key) is none and now.clearances.row(key) is some(clearance) {
      (suspicion_id, cause) = key
      hives.has(clearance.hive)
        and (any end: Exposure {
          end.cause == cause and end.hive == clearance.hive and is_reached(was, suspicion_id, end)
        })
        and every id: Text {
          if was.moves.row(id) is some(move)
              and move.from == clearance.hive
              and move.strike is none {
            move.day <= clearance.day
          }
        }
    }
  }
}

pub proof fn clearing_releases_no_other(was: Ledger, now: Ledger, hives: [Text]) {
  require clears_only(was, now, hives)
  claim if has_distinct_ids(was) {
    every other: Text { hives.has(other) or not is_released(was, now, other) }
  }

  if not has_distinct_ids(was) { return }
  prove every id: Text {
    every end: Exposure {
      every chain: Chain {
        if is_chain(was, id, chain, end) {
          is_chain(now, id, chain, end)
            and (hives.has(end.hive) or is_cleared(now, id, end) == is_cleared(was, id, end))
        }
      }
    }
  } by {
    outlasts_clearing(was, now, hives, id, chain, end)
  }
}

proof fn outlasts_clearing(
  was: Ledger,
  now: Ledger,
  hives: [Text],
  id: Text,
  chain: [Exposure],
  end: Exposure,
) {
  require has_distinct_ids(was) and clears_only(was, now, hives) and is_chain(was, id, chain, end)
  claim is_chain(now, id, chain, end)
  claim hives.has(end.hive) or is_cleared(now, id, end) == is_cleared(was, id, end)

  if chain.size > 1 {
    outlasts_clearing(was, now, hives, id, chain[..chain.size - 1], chain[chain.size - 2])
  }
}
