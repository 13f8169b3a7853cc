// Small pieces that several screens show.
import ../../src/hives { HiveName, ListedHive }
import ../../src/moves { ShownStrike }

pub view HiveLink(hive: HiveName) {
  <a class="tag" href="/hives/{hive.id}">{hive.tag}</a>
}

// Ends a sentence with some hives' tags.
pub view Tags(tags: [Text]) {
  for i, tag in tags key i {
    <span class="tag">{tag}</span>
    if i + 1 < tags.size { ", " } else { "." }
  }
}

pub view StatusBadge(hive: ListedHive) {
  live truck = hive.truck?.name else ""

  match hive.status {
    :held => <span class="badge danger">
      if hive.truck is none { "Held" } else { "Held, and on {@truck}" }
    </span>
    :loaded => <span class="badge primary">"On {@truck}"</span>
    :free => <span class="badge success">"Free"</span>
    :retired => <span class="badge">"Retired"</span>
  }
}

pub view StrikeNote(strike: ShownStrike?) {
  if strike is some(struck) {
    <small class="strike-note">"Struck out by {struck.by}: {struck.reason}"</small>
  }
}
