// Paper is the oldest screen of all, so a printout says when it was true.
import icons { Icon }
import locale
import tab
import ../../share/fingerprints { Fingerprint }
import ../../src/papers { Paper }
import ./freshness { freshness_of, read_the_clock }

const time_to_open = 3s

pub view PrintButton() {
  fn print() {
    read_the_clock()
    await next_draw()
    Window.print()
  }

  <button class="wide-only not-on-paper" on.click={await print()}>
    <Icon name={icons.printer}/>"Print"
  </button>
}

// Says how old a screen's results are, both on its paper and on the screen itself. `shown` is the
// fingerprint of that paper's results, which src/papers.stet lists.
pub view AgeNotices(paper: Paper, shown: Fingerprint) {
  live results = freshness_of(paper, shown)

  <PaperDate as_of={@results.as_of} is_behind={@results.is_behind}/>
  <BehindWarning is_behind={@results.is_behind} has_answer={@results.has_answer}/>
}

// The first line of a printout.
view PaperDate(as_of: Moment, is_behind: Bool) {
  task watch_for_printing {
    loop {
      await Window.wait_for(["beforeprint"])
      read_the_clock()
    }
  }

  <p class="on-paper">
    if is_behind { <strong class="out-of-date">"Out of date. "</strong> }
    "Last up to date on " <time>{locale.date_time(as_of)}</time> ". Check the app before loading."
  </p>
}

view BehindWarning(is_behind: Bool, has_answer: Bool) {
  // A screen has an old time until its first answer, and its warning shouldn't flash meanwhile.
  var is_opening = tab.online

  task finish_opening {
    await sleep(time_to_open)
    @is_opening = false
  }

  if is_behind and (has_answer or not @is_opening) {
    <p class="behind not-on-paper" role="alert">"This screen is behind, and may miss a hold."</p>
  }
}
