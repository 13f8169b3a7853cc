// Whether a screen's results are up to date, which it finds out by asking the server.
import browser
import router
import tab
import ../../share/fingerprints { Fingerprint }
import ../../src/papers { Paper }
import ./age { Age }

const fresh_for = 2m
const check_every = 10s
const retry_after = 2s

// Each screen's age, by its path. This outlasts the screen, since Back brings that up again with
// its old results.
var ages = Map<Text, Age>()

var now = Clock.now()

// Timers stop while a device sleeps, so call this just before printing.
pub fn read_the_clock() { @now = Clock.now() }

// No result is older than this. One may be older than its screen, since a link keeps those that the
// last screen had too.
fn page_requested_at() -> Moment {
  ms = window.performance.time_origin.to_int() else panic("a time is a number")
  Moment.checked_from_ms(ms) else panic("the clock is in range")
}

// It's false if the device's clock has been set back, since the age is then unknown.
fn is_fresh(as_of: Moment, at: Moment) -> Bool { as_of <= at <= as_of + fresh_for }

pub helper freshness_of(paper: Paper, shown: Fingerprint) {
  var path = router.segments().join("/")
  pub live as_of = @ages.get(@path)?.as_of else @now
  pub live is_behind = not is_fresh(@as_of, @now)
  pub var has_answer = false

  task follow_results {
    restart on shown

    @ages.get_or_insert(@path, Age(shown, page_requested_at())).show(shown)
  }

  task follow_the_clock {
    run while tab.visible
    restart on @as_of

    loop {
      read_the_clock()
      await sleep(1s)
    }
  }

  task keep_checking {
    run while tab.visible and tab.online

    loop {
      asked_at = Clock.now()
      latest = await Server.papers.fingerprint(paper) catch _ {
        // Whatever went wrong, the screen keeps its old time.
        await sleep(retry_after)
        continue
      }

      @ages[@path].hear(latest, asked_at)
      read_the_clock()
      @has_answer = true
      await sleep(check_every)
    }
  }
}
