// Correcting a move's day or its number of frames.
part of moves

pub data Correction { frames: FrameCount, day: Date }

// `is_held` is about the hive that got the frames. With `would_release`, nothing has been saved.
pub type CorrectionReply = saved(is_held: Bool) | would_release(List<HiveName>)

// Replaces a move with a new version. That has an id of its own, so a form that was opened on the
// old one is refused, and no clearing of the old one covers it. `named` has the hives that the form
// has said would be released. If any other would be, the reply names them all, to be sent back.
export mutation correct(
  _: User,
  edit db: State,
  edit tx: Tx,
  id: Text,
  named: List<Text>,
  correction: Correction,
) -> CorrectionReply {
  spec is_fair = is_fair_correction(old db.ledger, old tx, id, correction)
  spec is_beekeeper = roles.is_beekeeper(old tx.role)

  // Whatever passes the checks is answered, unless it's the crew's and would release a hive.
  claim if succeeds { is_fair }
  claim if fails and is_fair {
    not is_beekeeper and any after: Ledger {
      corrects(old db.ledger, after, old tx, id, correction)
        and any hive: Text { is_released(old db.ledger, after, hive) }
    }
  }

  claim if succeeds and result is :saved(is_taker_held) {
    corrects(old db.ledger, db.ledger, old tx, id, correction)
      and db.ledger.moves.row(id) is some(move)
      and is_taker_held == is_held(db.ledger, move.to)
  } else {
    identical(db, old db)
  }

  // She's asked only if a hive that she hasn't been told of would be released, and then about
  // exactly those that would.
  claim if succeeds and result is :would_release(shown) {
    is_beekeeper
      and (any name in shown { not named.has(name.id) })
      and (every name in shown { is_name_of(db, name, name.id) })
      and any after: Ledger {
        corrects(db.ledger, after, old tx, id, correction) and every hive: Text {
          is_released(db.ledger, after, hive) == any name in shown { name.id == hive }
        }
      }
  }

  // No hive is let onto a truck by the crew, or without the beekeeper's knowing.
  claim every hive: Text {
    if is_released(old db.ledger, db.ledger, hive) { is_beekeeper and named.has(hive) }
  }

  Correction { frames, day } = correction
  was = access.move_to_correct(db, tx, id)
  if frames == was.frames and day == was.day {
    fail calls.invalid("Change the day or the number of frames.")
  }

  entries.check_day(day, tx.now)
  check_not_destroyed(db, was.to, day, field: "day", advice: "Check the day.")

  next_id = tx.new_id()
  next = Move {
    from: was.from,
    to: was.to,
    frames,
    day,
    note: was.note,
    signed: entries.signature(tx),
  }

  var trial = copy db.ledger

  // allow(lost-edit): It's tried in a copy first, to see which hives it would let go.
  put_version(edit trial, id, was, next_id, next)
  prove corrects(db.ledger, trial, old tx, id, correction)
  released = trace.released(db.ledger, trial)
  prove if released.first() is some(hive) { is_released(db.ledger, trial, hive) }
  access.check_may_release(tx, released)
  expected = Set.of(named)
  if not released.all(hive => expected.has(hive)) {
    return :would_release(hives.names_of(db, released))
  }

  put_version(edit db.ledger, id, was, next_id, next)
  :saved(trace.held_hives(db.ledger).has(was.to))
}

fn put_version(edit ledger: Ledger, id: Text, was: Move, next_id: Text, next: Move) {
  strike = Strike { reason: "Corrected", signed: next.signed }
  ledger.moves.insert(next_id, next)
  ledger.moves.put(id, Move { ..was, strike, replaced_by: next_id })
}

// Whether the move still counts and is the caller's to correct, and the correction changes it to
// what a new move could have.
spec fn is_fair_correction(ledger: Ledger, tx: Tx, id: Text, typed: Correction) -> Bool {
  ledger.moves.row(id) is some(move)
    and move.strike is none
    and (move.signed.by == tx.user_id or roles.is_beekeeper(tx.role))
    and (typed.day != move.day or typed.frames != move.frames)
    and entries.is_fair_day(typed.day, tx.now)
    and not was_destroyed_before(ledger, move.to, typed.day)
}

// Whether a change stops one move from counting, adds the version that was typed, has the caller's
// name on both, and leaves the rest of the ledger alone.
spec fn corrects(was: Ledger, now: Ledger, tx: Tx, id: Text, typed: Correction) -> Bool {
  signed = Signature { by: tx.user_id, at: tx.now }
  was.moves.row(id) is some(move)
    and now.moves.row(id) is some(ended)
    and ended.strike?.signed == signed
    and ended.replaced_by is some(next_id)
    and ended == Move { ..move, strike: ended.strike, replaced_by: next_id }
    and was.moves.row(next_id) is none
    and now.moves.row(next_id) == Move {
      ..move,
      frames: typed.frames,
      day: typed.day,
      signed,
      strike: none,
      replaced_by: none,
    }
    and (every other: Text {
      other == id or other == next_id or now.moves.row(other) == was.moves.row(other)
    })
    and identical(now, Ledger { ..was, moves: now.moves })
}
