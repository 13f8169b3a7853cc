// How the page is told that an entry has been struck out, whatever kind of entry it is.
import fields
import ./account
import ./records { Strike }
import ./state { State }

// Only `moves.shown` sets `is_correction`. It's sent for other entries too, since a screen that was
// opened on an earlier release is refused if a field has gone.
pub data ShownStrike { by: Text, reason: Text, is_correction: Bool = false }

pub ShownStrike is fields.Fields

pub fn shown(db: State, strike: Strike?) -> ShownStrike? {
  strike.map(it => ShownStrike { by: account.name_of(db, it.signed.by), reason: it.reason })
}
