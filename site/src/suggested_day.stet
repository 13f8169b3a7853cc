// The day that the form for a move suggests: today, or for a while the past day of the last move.
import form_state
import runs
import time { Date }
import ./days

// Someone who is copying from a notebook has many moves for one past day.
const keep_day_for = 10m

// Someone who has emptied the form may only be mending a slip.
const time_to_retype = 1m

data KeptDay { day: Date, until: Moment }

// A deadline that's too far off shows that the device's clock has been set back.
fn KeptDay.is_current(self, now: Moment) -> Bool { now <= @until <= now + keep_day_for }

pub helper suggested_day(form_id: Literal) {
  var kept: KeptDay? = none
  live has_begun = form_state.is_dirty(form_id)
  pub live day = @kept?.day else days.today

  pub fn follow_move(moved_on: Date, sent_at: Moment) {
    @kept = if moved_on < days.day_of(sent_at) {
      some(KeptDay { day: moved_on, until: sent_at + keep_day_for })
    } else {
      none
    }
  }

  // Timers stop while a phone sleeps, so this reads the clock, each second and at the first key.
  task forget_day_in_time {
    restart on @kept

    while @kept is some(kept) and kept.is_current(Clock.now()) {
      if @has_begun {
        await until not @has_begun
        @kept = KeptDay { ..kept, until: max(kept.until, Clock.now() + time_to_retype) }
      }

      await runs.race(() => await sleep(1s), () => { await until @has_begun })
    }

    @kept = none
  }
}
