// Striking out a move that didn't happen as it's written.
part of moves

// What a decision to strike out a move rests on. `released` has the hives that would stop being
// held, in the order of their tags.
pub data Striking { row: ListedMove, released: List<HiveName> }

export query forecast(user: User, db: State, id: Text) -> Striking {
  claim if succeeds {
    every name in result.released { is_name_of(db, name, name.id) }
  }

  claim if succeeds {
    every after: Ledger {
      if strikes_out(db.ledger, after, id) {
        every hive: Text {
          is_named(result, hive) == is_released(db.ledger, after, hive)
        }
      }
    }
  }

  move = access.move(db, id)
  Striking {
    row: listed(db, user, id, move, trace.traced_moves(db.ledger)),
    released: hives.names_of(db, released_by(db.ledger, id, move)),
  }
}

// Tries the strike in a copy of the ledger.
fn released_by(ledger: Ledger, id: Text, move: Move) -> List<Text> {
  claim every after: Ledger {
    if strikes_out(ledger, after, id) {
      every hive: Text { result.has(hive) == is_released(ledger, after, hive) }
    }
  }

  var trial = copy ledger

  // allow(lost-edit): A forecast saves nothing.
  trial.moves.put(id, Move { ..move, strike: Strike { reason: "A trial", signed: move.signed } })
  prove every after: Ledger {
    if strikes_out(ledger, after, id) {
      every hive: Text { is_held(after, hive) == is_held(trial, hive) }
    }
  } by {
    release_proof.strikes_are_alike(ledger, trial, after, id)
  }

  trace.released(ledger, trial)
}

spec fn is_named(striking: Striking, hive: Text) -> Bool {
  any name in striking.released { name.id == hive }
}

export mutation strike(
  user: User,
  edit db: State,
  edit tx: Tx,
  seen: Seen<Striking>,
  reason: Reason,
) {
  claim if succeeds {
    strikes_out(old db.ledger, db.ledger, seen.value.row.move.id)
  }

  // The hives that it lets go are just those that the form named, however old that was.
  claim if succeeds {
    every hive: Text {
      is_released(old db.ledger, db.ledger, hive) == is_named(seen.value, hive)
    }
  }

  id = seen.value.row.move.id
  var move = access.move_to_strike(db, tx, id)
  seen.check_unchanged(
    forecast(user, db, id),
    message: "Nothing was struck out, since the record has changed. Read this again first.",
  )
  move.strike = Strike { reason, signed: entries.signature(tx) }
  db.ledger.moves.put(id, move)
}
