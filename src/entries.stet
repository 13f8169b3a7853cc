// What all the entries in the record have in common: a day, and who made them.
import calls
import time { Date }
import server/backend { Tx }
import ./records { Signature }

pub fn signature(tx: Tx) -> Signature {
  claim result.by == tx.user_id and result.at == tx.now

  Signature { by: tx.user_id, at: tx.now }
}

// Whether the server's clock is between 1970 and about 9900. A Date can't go past the year 9999.
pub spec fn is_on_calendar(now: Moment) -> Bool { 0 <= now.seconds() <= 250_000_000_000 }

// Migratory crews cross time zones, so the server has none of its own. A day has begun once it has
// anywhere, and the first place is 14 hours ahead of UTC.
pub fn has_begun(day: Date, now: Moment) -> Bool {
  // The mutations and the rules that judge them both call this, so it needs a claim of its own.
  claim if is_on_calendar(now) { result == (day.start_of_day() - 14h <= now) }

  day <= time.date(now + 14h)
}

// A mistyped year would put a move out of every chain, and nobody would notice.
const first_year = 2000

pub spec fn is_fair_day(day: Date, now: Moment) -> Bool { day.year >= 2000 and has_begun(day, now) }

pub fn check_day(day: Date, now: Moment) {
  claim succeeds == is_fair_day(day, now)

  if not has_begun(day, now) {
    fail calls.invalid("That day hasn't come yet.", field: "day")
  }

  if day.year < first_year { fail calls.invalid("Check the year.", field: "day") }
}

// Each date is today somewhere for 50 hours.
pub spec fn is_today_somewhere(day: Date, now: Moment) -> Bool {
  is_on_calendar(now) and day.start_of_day() - 14h <= now < day.start_of_day() + 36h
}

// The last place to finish a day is 12 hours behind UTC.
pub fn check_today(today: Date, now: Moment) {
  claim if is_on_calendar(now) { succeeds == is_today_somewhere(today, now) }

  if today < time.date(now - 12h) or not has_begun(today, now) {
    fail calls.invalid("This device's date is wrong. Set it, and try again.")
  }
}

test "a day begins at ten in the morning of the day before, in UTC" {
  day = Date { year: 2027, month: 3, day: 2 }
  ten = time.parse("2027-03-01T10:00:00Z") else panic("that's a time")
  expect has_begun(day, ten) and not has_begun(day, ten - 1s)
}
