// Days as the person at this device knows them.
import locale
import tab
import time { Date }

pub var today = current_day()

// A phone may be left open overnight, and mustn't date the morning's moves yesterday.
task follow_the_calendar {
  restart on tab.visible

  loop {
    @today = current_day()
    await sleep(10s)
  }
}

pub fn current_day() -> Date { day_of(Clock.now()) }

pub fn day_of(moment: Moment) -> Date { locale.local_date(moment) else time.date(moment) }

// Leaves out the year if it's this one.
pub fn text(day: Date) -> Text {
  locale.date(day, if day.year == @today.year { :month_and_day } else { :medium })
}
