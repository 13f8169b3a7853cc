// What all the entries in the record have in common: a day, and who made them.
import calls
import time { Date }
import server/backend { Tx }
import ./records { Signature }

pub fn signature(tx: Tx) -> Signature {
  claim result.by == tx.user_id and result.at == tx.now

  Signature { by: tx.user_id, at: tx.now }
}

// Migratory crews cross time zones, so the server has none of its own. A day has begun once it has
// anywhere, and the first place is 14 hours ahead of UTC.
pub fn has_begun(day: Date, now: Moment) -> Bool { day <= time.date(now + 14h) }

// A mistyped year would put a move out of every chain, and nobody would notice.
const first_year = 2000

pub fn check_day(day: Date, now: Moment) {
  if not has_begun(day, now) {
    fail calls.invalid("That day hasn't come yet.", field: "day")
  }

  if day.year < first_year { fail calls.invalid("Check the year.", field: "day") }
}

// The last place to finish a day is 12 hours behind UTC.
pub fn check_today(today: Date, now: Moment) {
  if today < time.date(now - 12h) or not has_begun(today, now) {
    fail calls.invalid("This device's date is wrong. Set it, and try again.")
  }
}

test "a day begins at ten in the morning of the day before, in UTC" {
  day = Date { year: 2027, month: 3, day: 2 }
  ten = time.parse("2027-03-01T10:00:00Z") else panic("that's a time")
  expect has_begun(day, ten) and not has_begun(day, ten - 1s)
}
