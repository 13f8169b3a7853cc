// Paper is the oldest screen of all, so a printout says when it was true.
import calls
import icons { Icon }
import locale
import notices
import router
import tab
import ../../src/account
import ./days { is_within }

const fresh_for = 2m
const check_every = 10s
const retry_after = 2s
const longest_break = 30s

// When each screen was last known to be up to date, by its path. This outlasts the screen, since
// Back brings that up again with its old results.
var current_at = Map<Text, Moment>()

// Timers stop while a device sleeps, so this is also set just before printing.
var now = Clock.now()

pub view PrintButton() {
  fn print() {
    @now = Clock.now()
    await next_draw()
    Window.print()
  }

  <button class="wide-only not-on-paper" on.click={await print()}>
    <Icon name={icons.printer}/>"Print"
  </button>
}

// The first line of a printout. `on.compare` has to ask again for each result that the screen
// shows, and give it to `check_same`.
pub view PaperDate(on.compare) {
  var path = router.segments().join("/")
  live as_of = @current_at.get(@path) else @now
  live is_behind = notices.all.any(notice => notice.kind is :out_of_date)

  // A screen that's following changes is current while the server answers. After a break, a small
  // answer may get through long before its own results do, so those have to be compared.
  fn check() {
    asked_at = Clock.now()
    if is_within(longest_break, @as_of, asked_at) {
      _ = await Server.account.me()
    } else {
      await on.compare()
    }

    @current_at[@path] = asked_at
    @now = Clock.now()
  }

  task watch_for_printing {
    // A first visit's results have only just come.
    @now = Clock.now()
    if not @current_at.has(@path) { @current_at[@path] = @now }
    loop {
      await Window.wait_for(["beforeprint"])
      @now = Clock.now()
    }
  }

  task keep_checking {
    run while tab.visible and tab.online and not @is_behind

    loop {
      await check() catch _ {
        // Whatever went wrong, the screen keeps its old time.
        await sleep(retry_after)
        continue
      }

      await sleep(check_every)
    }
  }

  <p class="on-paper">
    if not is_within(fresh_for, @as_of, @now) {
      <strong class="out-of-date">"Out of date. "</strong>
    }
    "Last up to date on " <time>{locale.date_time(@as_of)}</time> ". Check the app before loading."
  </p>
}

pub fn check_same<T: Equal>(latest: T, shown: T) {
  if latest != shown { fail calls.invalid("This screen hasn't caught up.") }
}
