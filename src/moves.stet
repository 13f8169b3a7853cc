// Recording the frames that go from one hive to another, and correcting or striking out mistakes.
import calls { Seen }
import fields
import text_search
import time { Date }
import extra/data_table { Query, ServerPage }
import server/backend { Tx, User }
import ./access
import ./account
import ./destructions { was_destroyed_before }
import ./entries
import ./hives { HiveName }
import ./hold_rule { is_held, is_released }
import ./records { FrameCount, Move, Note, Reason, Signature, Strike }
import ./release_proof { strikes_out }
import ./roles
import ./shown_rule { is_name_of, is_true_move }
import ./state { Ledger, State }
import ./strikes { ShownStrike }
import ./trace

pub data NewMove { from: Text, to: Text, frames: FrameCount, day: Date, note: Note = "" }

pub data ShownMove {
  key id: Text,
  from: HiveName,
  to: HiveName,
  frames: Int,
  day: Date,
  note: Text,
  by: Text,
  strike: ShownStrike?,
}

// A move is traced if it carried suspect frames.
pub data ListedMove { move: ShownMove, is_traced: Bool, may_strike: Bool, may_correct: Bool }

pub ShownMove is fields.Fields
pub ListedMove is fields.Fields

pub fn shown(db: State, id: Str, move: Move) -> ShownMove {
  var strike = strikes.shown(db, move.strike)
  if edit strike is some(struck) { struck.is_correction = move.replaced_by is not none }
  ShownMove {
    id,
    from: hives.name_of(db, move.from),
    to: hives.name_of(db, move.to),
    frames: move.frames,
    day: move.day,
    note: move.note,
    by: account.name_of(db, move.signed.by),
    strike,
  }
}

pub fn shown_each(db: State, ids: [Text]) -> List<ShownMove> {
  claim succeeds == every id in ids { db.ledger.moves.row(id) is not none }
  claim if succeeds {
    result.map(move => move.id) == ids and every move in result { is_true_move(db, move) }
  }

  ids.map(id => shown(db, id, access.move(db, id)))
}

fn listed(db: State, user: User, id: Str, move: Move, traced: Set<Text>) -> ListedMove {
  is_traced = traced.has(id)
  may_strike = access.strike_refusal(user.id, user.role, move, is_traced) is none
  may_correct = access.correction_refusal(user.id, user.role, move) is none
  ListedMove { move: shown(db, id, move), is_traced, may_strike, may_correct }
}

// Gives one page of the moves that match a search. The latest come first, unless asked otherwise.
export query list(user: User, db: State, query: Query) -> ServerPage<ListedMove> {
  words = query.search_words()
  var found = db.ledger.moves.all_by(it => it.day).to_list()
  found.retain(((_, move)) => words.all(word => mentions(db, move, word)))
  if query.order("-move.day").is_descending { found.reverse() }

  page = query.page_of(found)
  traced = trace.traced_moves(db.ledger)
  rows = page.rows.map(((id, move)) => listed(db, user, id, move, traced))
  ServerPage { rows, total: page.total, query: page.query }
}

fn mentions(db: State, move: Move, word: Str) -> Bool {
  (from, to) = (hives.name_of(db, move.from), hives.name_of(db, move.to))
  by = account.name_of(db, move.signed.by)
  text_search.contains("{from.tag} {to.tag} {by} {move.note}", word)
}

// A move is a fact, so it's accepted even if one of its hives is held, loaded or retired, or its
// giver is destroyed. Returns whether the hive that got the frames is held.
export mutation record(_: User, edit db: State, edit tx: Tx, move: NewMove) -> Bool {
  claim succeeds
    == ((old db).hives.has(move.from)
      and (old db).hives.has(move.to)
      and move.from != move.to
      and entries.is_fair_day(move.day, old tx.now)
      and not was_destroyed_before(old db.ledger, move.to, move.day))

  // It's saved as it was typed.
  claim if succeeds {
    any id: Text {
      (old db).ledger.moves.row(id) is none
        and db.ledger.moves.differs_only_at(old db.ledger.moves, id)
        and db.ledger.moves.row(id) is some(saved)
        and saved.strike is none
        and move == NewMove {
          from: saved.from,
          to: saved.to,
          frames: saved.frames,
          day: saved.day,
          note: saved.note,
        }
    }
  }

  claim if succeeds { result == is_held(db.ledger, move.to) }

  // The store's rules say this of the crew, but would let the beekeeper's move release a hive.
  claim every hive: Text { not is_released(old db.ledger, db.ledger, hive) }

  NewMove { from, to, frames, day, note } = move
  _ = (access.hive(db, from), access.hive(db, to))
  if from == to {
    fail calls.invalid("Choose two different hives.", field: "to")
  }

  entries.check_day(day, tx.now)
  check_not_destroyed(db, to, day, field: "to", advice: "Check the tag.")

  signed = entries.signature(tx)
  db.ledger.moves.insert(tx.new_id(), Move { from, to, frames, day, note, signed })

  // A new move leaves every chain as it was.
  proof release_proof.spared_chains_release_nothing(old db.ledger, db.ledger)
  trace.held_hives(db.ledger).has(to)
}

fn check_not_destroyed(db: State, hive_id: Str, day: Date, field: Str, advice: Str) {
  if destructions.destroyed_on(db.ledger, hive_id) is some(destroyed) and destroyed < day {
    fail calls.invalid(
      "{access.hive(db, hive_id).tag} was destroyed on {destroyed}. {advice}",
      field: field,
    )
  }
}

// What a decision to strike out a move rests on. `released` has the hives that would stop being
// held, in the order of their tags.
pub data Striking { row: ListedMove, released: List<HiveName> }

export query forecast(user: User, db: State, id: Text) -> Striking {
  claim if succeeds {
    every name in result.released { is_name_of(db, name, name.id) }
  }

  claim if succeeds {
    every after: Ledger {
      if strikes_out(db.ledger, after, id) {
        every hive: Text {
          is_named(result, hive) == is_released(db.ledger, after, hive)
        }
      }
    }
  }

  move = access.move(db, id)
  Striking {
    row: listed(db, user, id, move, trace.traced_moves(db.ledger)),
    released: hives.names_of(db, released_by(db.ledger, id, move)),
  }
}

// Tries the strike in a copy of the ledger.
fn released_by(ledger: Ledger, id: Text, move: Move) -> List<Text> {
  claim every after: Ledger {
    if strikes_out(ledger, after, id) {
      every hive: Text { result.has(hive) == is_released(ledger, after, hive) }
    }
  }

  var trial = copy ledger

  // allow(lost-edit): A forecast saves nothing.
  trial.moves.put(id, Move { ..move, strike: Strike { reason: "A trial", signed: move.signed } })
  prove every after: Ledger {
    if strikes_out(ledger, after, id) {
      every hive: Text { is_held(after, hive) == is_held(trial, hive) }
    }
  } by {
    release_proof.strikes_are_alike(ledger, trial, after, id)
  }

  trace.released(ledger, trial)
}

spec fn is_named(striking: Striking, hive: Text) -> Bool {
  any name in striking.released { name.id == hive }
}

export mutation strike(
  user: User,
  edit db: State,
  edit tx: Tx,
  seen: Seen<Striking>,
  reason: Reason,
) {
  claim if succeeds {
    strikes_out(old db.ledger, db.ledger, seen.value.row.move.id)
  }

  // The hives that it lets go are just those that the form named, however old that was.
  claim if succeeds {
    every hive: Text {
      is_released(old db.ledger, db.ledger, hive) == is_named(seen.value, hive)
    }
  }

  id = seen.value.row.move.id
  var move = access.move_to_strike(db, tx, id)
  seen.check_unchanged(
    forecast(user, db, id),
    message: "Nothing was struck out, since the record has changed. Read this again first.",
  )
  move.strike = Strike { reason, signed: entries.signature(tx) }
  db.ledger.moves.put(id, move)
}

pub data Correction { frames: FrameCount, day: Date }

// `is_held` is about the hive that got the frames. With `would_release`, nothing has been saved.
pub type CorrectionReply = saved(is_held: Bool) | would_release(List<HiveName>)

// Replaces a move with a new version. That has an id of its own, so a form that was opened on the
// old one is refused, and no clearing of the old one covers it. `named` has the hives that the form
// has said would be released. If any other would be, the reply names them all, to be sent back.
export mutation correct(
  _: User,
  edit db: State,
  edit tx: Tx,
  id: Text,
  named: List<Text>,
  correction: Correction,
) -> CorrectionReply {
  spec is_fair = is_fair_correction(old db.ledger, old tx, id, correction)
  spec is_beekeeper = roles.is_beekeeper(old tx.role)

  // Whatever passes the checks is answered, unless it's the crew's and would release a hive.
  claim if succeeds { is_fair }
  claim if fails and is_fair {
    not is_beekeeper and any after: Ledger {
      corrects(old db.ledger, after, old tx, id, correction)
        and any hive: Text { is_released(old db.ledger, after, hive) }
    }
  }

  claim if succeeds and result is :saved(is_taker_held) {
    corrects(old db.ledger, db.ledger, old tx, id, correction)
      and db.ledger.moves.row(id) is some(move)
      and is_taker_held == is_held(db.ledger, move.to)
  } else {
    identical(db, old db)
  }

  // She's asked only if a hive that she hasn't been told of would be released, and then about
  // exactly those that would.
  claim if succeeds and result is :would_release(shown) {
    is_beekeeper
      and (any name in shown { not named.has(name.id) })
      and (every name in shown { is_name_of(db, name, name.id) })
      and any after: Ledger {
        corrects(db.ledger, after, old tx, id, correction) and every hive: Text {
          is_released(db.ledger, after, hive) == any name in shown { name.id == hive }
        }
      }
  }

  // No hive is let onto a truck by the crew, or without the beekeeper's knowing.
  claim every hive: Text {
    if is_released(old db.ledger, db.ledger, hive) { is_beekeeper and named.has(hive) }
  }

  Correction { frames, day } = correction
  was = access.move_to_correct(db, tx, id)
  if frames == was.frames and day == was.day {
    fail calls.invalid("Change the day or the number of frames.")
  }

  entries.check_day(day, tx.now)
  check_not_destroyed(db, was.to, day, field: "day", advice: "Check the day.")

  next_id = tx.new_id()
  next = Move {
    from: was.from,
    to: was.to,
    frames,
    day,
    note: was.note,
    signed: entries.signature(tx),
  }

  var trial = copy db.ledger

  // allow(lost-edit): It's tried in a copy first, to see which hives it would let go.
  put_version(edit trial, id, was, next_id, next)
  prove corrects(db.ledger, trial, old tx, id, correction)
  released = trace.released(db.ledger, trial)
  prove if released.first() is some(hive) { is_released(db.ledger, trial, hive) }
  access.check_may_release(tx, released)
  expected = Set.of(named)
  if not released.all(hive => expected.has(hive)) {
    return :would_release(hives.names_of(db, released))
  }

  put_version(edit db.ledger, id, was, next_id, next)
  :saved(trace.held_hives(db.ledger).has(was.to))
}

fn put_version(edit ledger: Ledger, id: Text, was: Move, next_id: Text, next: Move) {
  strike = Strike { reason: "Corrected", signed: next.signed }
  ledger.moves.insert(next_id, next)
  ledger.moves.put(id, Move { ..was, strike, replaced_by: next_id })
}

// Whether the move still counts and is the caller's to correct, and the correction changes it to
// what a new move could have.
spec fn is_fair_correction(ledger: Ledger, tx: Tx, id: Text, typed: Correction) -> Bool {
  ledger.moves.row(id) is some(move)
    and move.strike is none
    and (move.signed.by == tx.user_id or roles.is_beekeeper(tx.role))
    and (typed.day != move.day or typed.frames != move.frames)
    and entries.is_fair_day(typed.day, tx.now)
    and not was_destroyed_before(ledger, move.to, typed.day)
}

// Whether a change stops one move from counting, adds the version that was typed, has the caller's
// name on both, and leaves the rest of the ledger alone.
spec fn corrects(was: Ledger, now: Ledger, tx: Tx, id: Text, typed: Correction) -> Bool {
  signed = Signature { by: tx.user_id, at: tx.now }
  was.moves.row(id) is some(move)
    and now.moves.row(id) is some(ended)
    and ended.strike?.signed == signed
    and ended.replaced_by is some(next_id)
    and ended == Move { ..move, strike: ended.strike, replaced_by: next_id }
    and was.moves.row(next_id) is none
    and now.moves.row(next_id) == Move {
      ..move,
      frames: typed.frames,
      day: typed.day,
      signed,
      strike: none,
      replaced_by: none,
    }
    and (every other: Text {
      other == id or other == next_id or now.moves.row(other) == was.moves.row(other)
    })
    and identical(now, Ledger { ..was, moves: now.moves })
}
