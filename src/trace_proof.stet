// The terms and the lemma that tie the search in trace.stet to the rule in hold_rule.stet.
import ./hold_rule { is_chain, is_cleared, is_origin, is_reached, leads_to }
import ./state { Ledger }
import ./trace { Chain, Exposure, Hold }

// Whether the search has everything that one move leads to from `found`.
pub spec fn is_followed(
  ledger: Ledger,
  id: Text,
  chains: Map<Exposure, Chain>,
  found: Exposure,
) -> Bool {
  every next: Exposure {
    if leads_to(ledger, id, found, next) { chains.has(next) }
  }
}

// A search that has the origin, and has followed all that it found, has the end of every chain.
pub proof fn has_end(
  ledger: Ledger,
  id: Text,
  chains: Map<Exposure, Chain>,
  chain: [Exposure],
  end: Exposure,
) {
  require every start: Exposure {
    if is_origin(ledger, id, start) { chains.has(start) }
  }

  require every found, _ in chains { is_followed(ledger, id, chains, found) }
  claim if is_chain(ledger, id, chain, end) { chains.has(end) }

  if chain.size > 1 {
    has_end(ledger, id, chains, chain[..chain.size - 1], chain[chain.size - 2])
  }
}

// Whether a hold's chain is a real one, and still needs the beekeeper's answer.
pub spec fn is_sound(ledger: Ledger, hold: Hold) -> Bool {
  is_chain(ledger, hold.suspicion_id, hold.chain, hold.exposure)
    and not is_cleared(ledger, hold.suspicion_id, hold.exposure)
}

pub spec fn are_holds_on(ledger: Ledger, holds: [Hold], hive: Text) -> Bool {
  every hold in holds { is_sound(ledger, hold) and hold.exposure.hive == hive }
}

pub spec fn has_hold(found: [Hold], id: Text, end: Exposure) -> Bool {
  any hold in found { hold.suspicion_id == id and hold.exposure == end }
}

// Whether `found` has every hold that one suspicion calls for.
pub spec fn has_holds_of(ledger: Ledger, id: Text, found: [Hold]) -> Bool {
  every end: Exposure {
    if is_reached(ledger, id, end) and not is_cleared(ledger, id, end) { has_hold(found, id, end) }
  }
}
