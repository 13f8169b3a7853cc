// Small pieces that several screens show.
import ../../share/findings { Finding }
import ../../src/hives { HiveName, ListedHive }
import ../../src/standings { Standing }
import ../../src/strikes { ShownStrike }
import ./days

pub view HiveLink(hive: HiveName) {
  <a class="tag" href="/hives/{hive.id}">{hive.tag}</a>
}

// Ends a sentence with some hives' tags.
pub view Tags(tags: [Text]) {
  for i, tag in tags key i {
    <span class="tag">{tag}</span>
    if i + 1 < tags.size { ", " } else { "." }
  }
}

pub view StatusBadge(hive: ListedHive) {
  live truck = hive.truck?.name else ""

  match hive.status {
    :held => <span class="badge danger">
      if hive.truck is none { "Held" } else { "Held, and on {@truck}" }
    </span>
    :loaded => <span class="badge primary">"On {@truck}"</span>
    :free => <span class="badge success">"Free"</span>
    :retired => <span class="badge">"Retired"</span>
    :destroyed => <span class="badge">"Destroyed"</span>
  }
}

pub view StandingBadge(standing: Standing) {
  match standing {
    :suspect => <span class="badge danger">"Suspect"</span>
    :sick => <span class="badge danger">{Finding.sick.label}</span>
    :doubtful => <span class="badge warning">{Finding.doubtful.label}</span>
    :ready(_) => <span class="badge success">"Ready to clear"</span>
    :waiting(due) => <span class="badge">"Inspect from {days.text(due)}"</span>
  }
}

pub view StrikeNote(strike: ShownStrike?) {
  if strike is some(struck) {
    <small class="strike-note">
      if struck.is_correction {
        "Corrected by {struck.by}"
      } else {
        "Struck out by {struck.by}: {struck.reason}"
      }
    </small>
  }
}
