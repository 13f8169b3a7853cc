// Small pieces that several screens show.
import ../../src/hives { HiveName }
import ../../src/moves { ShownStrike }

pub view HiveLink(hive: HiveName) {
  <span class="tag">{hive.tag}</span>
}

pub view StrikeNote(strike: ShownStrike?) {
  if strike is some(struck) {
    <small class="strike-note">"Struck out by {struck.by}: {struck.reason}"</small>
  }
}
