// Paper is the oldest screen of all, so a printout says when it was true.
import browser
import icons { Icon }
import locale
import router
import tab
import ../../share/fingerprints { Fingerprint }
import ../../src/papers { Paper }
import ./age { Age }
import ./days { is_within }

const fresh_for = 2m
const check_every = 10s
const retry_after = 2s
const time_to_open = 3s

// Each screen's age, by its path. This outlasts the screen, since Back brings that up again with
// its old results.
var ages = Map<Text, Age>()

// Timers stop while a device sleeps, so this is also set just before printing.
var now = Clock.now()

// No result is older than this. One may be older than its screen, since a link keeps those that the
// last screen had too.
fn page_requested_at() -> Moment {
  ms = window.performance.time_origin.to_int() else panic("a time is a number")
  Moment.checked_from_ms(ms) else panic("the clock is in range")
}

pub view PrintButton() {
  fn print() {
    @now = Clock.now()
    await next_draw()
    Window.print()
  }

  <button class="wide-only not-on-paper" on.click={await print()}>
    <Icon name={icons.printer}/>"Print"
  </button>
}

// The first line of a printout, and its screen's warning that it's behind. `shown` has to be the
// fingerprint of every result that goes on the paper.
pub view PaperDate(paper: Paper, shown: Fingerprint) {
  var path = router.segments().join("/")
  live as_of = @ages.get(@path)?.as_of else @now
  live is_behind = not is_within(fresh_for, @as_of, @now)

  // A screen has an old time until its first answer, and its warning shouldn't flash meanwhile.
  var is_opening = tab.online

  task finish_opening {
    await sleep(time_to_open)
    @is_opening = false
  }

  task watch_for_printing {
    loop {
      await Window.wait_for(["beforeprint"])
      @now = Clock.now()
    }
  }

  task follow_results {
    restart on shown

    @ages.get_or_insert(@path, Age(shown, page_requested_at())).show(shown)
  }

  task follow_the_clock {
    run while tab.visible
    restart on @as_of

    loop {
      @now = Clock.now()
      await sleep(1s)
    }
  }

  task keep_checking {
    run while tab.visible and tab.online

    loop {
      asked_at = Clock.now()
      latest = await Server.papers.fingerprint(paper) catch _ {
        // Whatever went wrong, the screen keeps its old time.
        await sleep(retry_after)
        continue
      }

      @ages[@path].hear(latest, asked_at)
      (@now, @is_opening) = (Clock.now(), false)
      await sleep(check_every)
    }
  }

  <p class="on-paper">
    if @is_behind { <strong class="out-of-date">"Out of date. "</strong> }
    "Last up to date on " <time>{locale.date_time(@as_of)}</time> ". Check the app before loading."
  </p>
  if @is_behind and not @is_opening {
    <p class="behind not-on-paper" role="alert">"This screen is behind, and may miss a hold."</p>
  }
}
