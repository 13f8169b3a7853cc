// Recording the frames that go from one hive to another.
part of moves

pub data NewMove { from: Text, to: Text, frames: FrameCount, day: Date, note: Note = "" }

// A move is a fact, so it's accepted even if one of its hives is held, loaded or retired, or its
// giver is destroyed. Returns whether the hive that got the frames is held.
export mutation record(_: User, edit db: State, edit tx: Tx, move: NewMove) -> Bool {
  claim succeeds
    == ((old db).hives.has(move.from)
      and (old db).hives.has(move.to)
      and move.from != move.to
      and entries.is_fair_day(move.day, old tx.now)
      and not was_destroyed_before(old db.ledger, move.to, move.day))

  // It's saved as it was typed.
  claim if succeeds {
    any id: Text {
      (old db).ledger.moves.row(id) is none
        and db.ledger.moves.differs_only_at(old db.ledger.moves, id)
        and db.ledger.moves.row(id) is some(saved)
        and saved.strike is none
        and move == NewMove {
          from: saved.from,
          to: saved.to,
          frames: saved.frames,
          day: saved.day,
          note: saved.note,
        }
    }
  }

  claim if succeeds { result == is_held(db.ledger, move.to) }

  // The store's rules say this of the crew, but would let the beekeeper's move release a hive.
  claim every hive: Text { not is_released(old db.ledger, db.ledger, hive) }

  NewMove { from, to, frames, day, note } = move
  _ = (access.hive(db, from), access.hive(db, to))
  if from == to {
    fail calls.invalid("Choose two different hives.", field: "to")
  }

  entries.check_day(day, tx.now)
  check_not_destroyed(db, to, day, field: "to", advice: "Check the tag.")

  signed = entries.signature(tx)
  db.ledger.moves.insert(tx.new_id(), Move { from, to, frames, day, note, signed })

  // A new move leaves every chain as it was.
  proof release_proof.spared_chains_release_nothing(old db.ledger, db.ledger)
  trace.held_hives(db.ledger).has(to)
}

fn check_not_destroyed(db: State, hive_id: Str, day: Date, field: Str, advice: Str) {
  if destructions.destroyed_on(db.ledger, hive_id) is some(destroyed) and destroyed < day {
    fail calls.invalid(
      "{access.hive(db, hive_id).tag} was destroyed on {destroyed}. {advice}",
      field: field,
    )
  }
}
