// Every chain that holds one hive.
part of holds

pub data HiveHolds { grounds: Grounds, chains: List<ShownChain> }

export query of_hive(_: User, db: State, id: Text) -> HiveHolds {
  claim succeeds == (db.hives.row(id) is not none)
  claim if succeeds {
    every chain in result.chains { explains(db, chain, id) }
  }

  // No reason for holding the hive is left out.
  claim if succeeds {
    every suspicion_id: Text {
      every end: Exposure {
        if is_reason_to_hold(db.ledger, suspicion_id, end, id) {
          any chain in result.chains { chain.suspicion.id == suspicion_id and end_of(chain) == end }
        }
      }
    }
  }

  // The grounds that `clear` is sent have no reason whose chain wasn't shown.
  claim if succeeds {
    result.grounds.hive_id == id and every key in result.grounds.keys {
      any chain in result.chains { key == (chain.suspicion.id, end_of(chain).cause) }
    }
  }

  // Nor do they lack one, which `clear` would refuse.
  claim if succeeds { are_grounds(db.ledger, result.grounds) }

  _ = access.hive(db, id)
  holds = holds_on(db, id).sorted_by(hold => hold.chain.size)
  ends = holds.map(hold => HoldEnd { suspicion_id: hold.suspicion_id, exposure: hold.exposure })
  HiveHolds {
    grounds: grounds_among(ends, [id])[0],
    chains: holds.map(hold => shown_chain(db, hold)),
  }
}

fn holds_on(db: State, hive_id: Str) -> List<Hold> {
  claim every hold in result { is_hold_on(db.ledger, hold, hive_id) }
  claim every id: Text {
    every end: Exposure {
      if is_reason_to_hold(db.ledger, id, end, hive_id) { has_hold(result, id, end) }
    }
  }

  trace.holds_where(db.ledger, (_, exposure) => exposure.hive == hive_id)
}

fn shown_chain(db: State, hold: Hold) -> ShownChain {
  proved require is_sound(db.ledger, hold)
  claim succeeds and explains(db, result, hold.exposure.hive)
  claim succeeds and result.suspicion.id == hold.suspicion_id and end_of(result) == hold.exposure

  ShownChain {
    suspicion: suspicions.shown(db, hold.suspicion_id),
    moves: moves.shown_each(db, hold.chain[1..].map(step => step.cause)),
  }
}
