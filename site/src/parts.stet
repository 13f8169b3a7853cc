// Small pieces that several screens show.
import icons { Icon }
import locale
import ../../src/hives { HiveName }
import ../../src/moves { ShownStrike }
import ./days

pub view HiveLink(hive: HiveName) {
  <span class="tag">{hive.tag}</span>
}

pub view StrikeNote(strike: ShownStrike?) {
  if strike is some(struck) {
    <small class="strike-note">"Struck out by {struck.by}: {struck.reason}"</small>
  }
}

// Paper is the oldest screen of all, so a printout says when it was true.
pub view PrintButton() {
  <button class="wide-only not-on-paper" on.click={Window.print()}>
    <Icon name={icons.printer}/>"Print"
  </button>
  <p class="on-paper">"Printed on {locale.date(days.today)}. Check the app before loading."</p>
}
