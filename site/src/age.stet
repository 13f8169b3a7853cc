// How old a screen's results are. An answer from the server shows only that it can be reached, so
// they're dated by when it last had the very same ones.
import ../../share/fingerprints { Fingerprint }

pub type Age {
  // The results have every change that was saved before this.
  pub readonly as_of: Moment,
  shown: Fingerprint,

  // Other results that the server has had, which may be on their way, and when it last had each.
  awaited: Map<Fingerprint, Moment>,
}

pub fn Age.new(shown: Fingerprint, as_of: Moment) -> Age { Age { as_of, shown, awaited: Map() } }

// The server has said which results it has.
pub fn Age.hear(edit self, latest: Fingerprint, asked_at: Moment) {
  if latest == @shown { @as_of = asked_at } else { @awaited[latest] = asked_at }
}

// Other results have reached the screen. They're newer than the last, but their time may be
// earlier, if the change that they bring has been undone since.
pub fn Age.show(edit self, results: Fingerprint) {
  @shown = results
  last_had_at = @awaited.get(results) else return
  @as_of = last_had_at
  @awaited.retain((_, at) => at > last_had_at)
}
