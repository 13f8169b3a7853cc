// Showing and listing moves. The calls that change them are parts of this module, and not modules
// of their own, so that each keeps its address under /_calls/moves.
import calls { Seen }
import fields
import text_search
import time { Date }
import extra/data_table { Query, ServerPage }
import server/backend { Tx, User }
import ./access
import ./account
import ./destructions { was_destroyed_before }
import ./entries
import ./hives { HiveName }
import ./hold_rule { is_held, is_released }
import ./records { FrameCount, Move, Note, Reason, Signature, Strike }
import ./release_proof { strikes_out }
import ./roles
import ./shown_rule { is_name_of, is_true_move }
import ./state { Ledger, State }
import ./strikes { ShownStrike }
import ./trace

part recording, striking, corrections

pub data ShownMove {
  key id: Text,
  from: HiveName,
  to: HiveName,
  frames: Int,
  day: Date,
  note: Text,
  by: Text,
  strike: ShownStrike?,
}

// A move is traced if it carried suspect frames.
pub data ListedMove { move: ShownMove, is_traced: Bool, may_strike: Bool, may_correct: Bool }

pub ShownMove is fields.Fields
pub ListedMove is fields.Fields

pub fn shown(db: State, id: Str, move: Move) -> ShownMove {
  var strike = strikes.shown(db, move.strike)
  if edit strike is some(struck) { struck.is_correction = move.replaced_by is not none }
  ShownMove {
    id,
    from: hives.name_of(db, move.from),
    to: hives.name_of(db, move.to),
    frames: move.frames,
    day: move.day,
    note: move.note,
    by: account.name_of(db, move.signed.by),
    strike,
  }
}

pub fn shown_each(db: State, ids: [Text]) -> List<ShownMove> {
  claim succeeds == every id in ids { db.ledger.moves.row(id) is not none }
  claim if succeeds {
    result.map(move => move.id) == ids and every move in result { is_true_move(db, move) }
  }

  ids.map(id => shown(db, id, access.move(db, id)))
}

fn listed(db: State, user: User, id: Str, move: Move, traced: Set<Text>) -> ListedMove {
  is_traced = traced.has(id)
  may_strike = access.strike_refusal(user.id, user.role, move, is_traced) is none
  may_correct = access.correction_refusal(user.id, user.role, move) is none
  ListedMove { move: shown(db, id, move), is_traced, may_strike, may_correct }
}

// Gives one page of the moves that match a search. The latest come first, unless asked otherwise.
export query list(user: User, db: State, query: Query) -> ServerPage<ListedMove> {
  words = query.search_words()
  var found = db.ledger.moves.all_by(it => it.day).to_list()
  found.retain(((_, move)) => words.all(word => mentions(db, move, word)))
  if query.order("-move.day").is_descending { found.reverse() }

  page = query.page_of(found)
  traced = trace.traced_moves(db.ledger)
  rows = page.rows.map(((id, move)) => listed(db, user, id, move, traced))
  ServerPage { rows, total: page.total, query: page.query }
}

fn mentions(db: State, move: Move, word: Str) -> Bool {
  (from, to) = (hives.name_of(db, move.from), hives.name_of(db, move.to))
  by = account.name_of(db, move.signed.by)
  text_search.contains("{from.tag} {to.tag} {by} {move.note}", word)
}
