// A slow, plain model of the whole record, written from NOTES.md. It shares no code with the
// server, and drawn_season.tests compares the two. Everything is known by its place in a list.

pub type Person = bea | cal | dev  // Bea is the beekeeper.
pub type Yard = home | orchard

pub data Move { from: Int, to: Int, day: Int, by: Person, frames: Int = 1, is_struck: Bool = false }
pub data Suspicion { hive: Int, since: Int, is_withdrawn: Bool = false }
pub data Truck { destination: Yard = :orchard, cargo: List<Int> = [], has_left: Bool = false }
pub data Destruction { hive: Int, day: Int, is_struck: Bool = false }

pub type Finding = healthy | doubtful | sick
pub data Inspection { hive: Int, day: Int, finding: Finding }
pub type Standing = suspect | sick | doubtful | ready(inspected_on: Int) | waiting(due: Int)

// How a suspicion's frames came to a hive. There's no move for the suspect itself.
pub data Cause { suspicion: Int, move: Int? }

// `distance` is how many moves are in its shortest chain.
pub data Taint { cause: Cause, hive: Int, day: Int, distance: Int }

pub const truck_room = 2

pub data Notebook {
  yards: List<Yard>,  // by hive
  today: Int = 0,
  moves: List<Move> = [],
  suspicions: List<Suspicion> = [],
  cleared_on: Map<Cause, Int> = Map(),
  trucks: List<Truck> = [],
  inspections: List<Inspection> = [],
  destructions: List<Destruction> = [],
}

// Gives the nearest first, including those that are cleared.
pub fn Notebook.taints(self) -> List<Taint> {
  var taints = List<Taint>()
  for suspicion, it in @suspicions {
    if it.is_withdrawn { continue }
    cause = Cause { suspicion, move: none }
    taints.push(Taint { cause, hive: it.hive, day: it.since, distance: 0 })
  }

  for distance in 1..=@moves.size {
    for source in taints.filter(it => it.distance == distance - 1) {
      last_day = @cleared_on.get(source.cause) else @today
      for i, move in @moves {
        if move.is_struck or move.from != source.hive { continue }
        cause = Cause { ..source.cause, move: i }
        if source.day <= move.day <= last_day and taints.all(it => it.cause != cause) {
          taints.push(Taint { cause, hive: move.to, day: move.day, distance })
        }
      }
    }
  }

  taints
}

pub fn Notebook.is_destroyed(self, hive: Int) -> Bool {
  @destructions.any(it => it.hive == hive and not it.is_struck)
}

pub fn Notebook.holds(self, hive: Int) -> List<Taint> {
  if @is_destroyed(hive) { return [] }
  @taints().filter(it => it.hive == hive and not @cleared_on.has(it.cause))
}

pub fn Notebook.is_held(self, hive: Int) -> Bool { not @holds(hive).is_empty() }

pub fn Notebook.held_by(self, suspicion: Int) -> Set<Int> {
  holds = @taints().filter(it => it.cause.suspicion == suspicion and not @cleared_on.has(it.cause))
  Set.of(holds.map(it => it.hive).filter(hive => not @is_destroyed(hive)))
}

// It's none for a hive that isn't held.
pub fn Notebook.standing(self, hive: Int) -> Standing? {
  holds = @holds(hive)
  if holds.any(it => it.cause.move is none) { return some(:suspect) }
  due = try holds.map(it => it.day + 21).max()

  // The sort is stable, so the last of a day's inspections is the last that was recorded.
  latest = @inspections.filter(it => it.hive == hive).sorted_by(it => it.day).last()
  if latest?.finding == :sick { return some(:sick) }
  if latest?.finding == :doubtful { return some(:doubtful) }
  if latest is some(healthy) and healthy.day >= due { return some(:ready(healthy.day)) }
  some(:waiting(due))
}

pub fn Notebook.is_ready(self, hive: Int) -> Bool { @standing(hive) is some(:ready(_)) }

// The hives that would stop being held if a move were struck out.
pub fn Notebook.released_by(self, move: Int) -> List<Int> {
  var without = copy self
  without.moves[move].is_struck = true
  @released_in(without)
}

// The hives that would stop being held if a move were given another day.
pub fn Notebook.released_by_day(self, move: Int, day: Int) -> List<Int> {
  var corrected = copy self
  corrected.moves.push(Move { ..@moves[move], day })
  corrected.moves[move].is_struck = true
  @released_in(corrected)
}

fn Notebook.released_in(self, other: Notebook) -> List<Int> {
  hives = List.filled_by(@yards.size, hive => Int(hive))
  hives.filter(hive => @is_held(hive) and not other.is_held(hive))
}

// ## Changes
// Each returns whether it's allowed. `seen` is the record as the person's screen showed it.

pub fn Notebook.record(edit self, move: Move) -> Bool {
  if move.from == move.to or move.day > @today { return false }
  if @destructions.any(it => it.hive == move.to and not it.is_struck and it.day < move.day) {
    return false
  }

  @moves.push(move)
  true
}

pub fn Notebook.strike(edit self, who: Person, seen: Notebook, move: Int) -> Bool {
  is_traced = @taints().any(it => it.cause.move == move)
  if @moves[move].is_struck { return false }
  if who != :bea and (is_traced or @moves[move].by != who) { return false }
  if @released_by(move) != seen.released_by(move) { return false }
  @moves[move].is_struck = true
  true
}

pub type Corrected = refused | asked(released: List<Int>) | saved(is_held: Bool)

// `named` has the hives that the person has been told it would release.
pub fn Notebook.correct(
  edit self,
  who: Person,
  named: [Int],
  move: Int,
  day: Int,
  frames: Int,
) -> Corrected {
  was = copy @moves[move]
  if was.is_struck or (who != :bea and was.by != who) { return :refused }
  if was.day == day and was.frames == frames { return :refused }
  var after = copy self
  if not after.record(Move { ..was, day, frames, by: who }) { return :refused }
  after.moves[move].is_struck = true

  released = @released_in(after)
  if who != :bea and not released.is_empty() { return :refused }
  if released.any(hive => not named.has(hive)) { return :asked(released) }
  @moves = after.moves
  :saved(@is_held(was.to))
}

pub fn Notebook.mark(edit self, who: Person, suspicion: Suspicion) -> Bool {
  if who != :bea or suspicion.since > @today { return false }
  @suspicions.push(suspicion)
  true
}

pub fn Notebook.withdraw(edit self, who: Person, seen: Notebook, suspicion: Int) -> Bool {
  if who != :bea or @suspicions[suspicion].is_withdrawn { return false }
  if @held_by(suspicion) != seen.held_by(suspicion) { return false }
  @suspicions[suspicion].is_withdrawn = true
  true
}

pub fn Notebook.clear(edit self, who: Person, seen: Notebook, hive: Int) -> Bool {
  causes = Set.of(@holds(hive).map(it => it.cause))
  if who != :bea or causes.size == 0 { return false }
  if causes != Set.of(seen.holds(hive).map(it => it.cause)) { return false }
  for cause in causes { @cleared_on[cause] = @today }
  true
}

pub fn Notebook.inspect(edit self, who: Person, hives: [Int], day: Int, finding: Finding) -> Bool {
  if who != :bea or hives.is_empty() or day > @today { return false }
  for hive in hives { @inspections.push(Inspection { hive, day, finding }) }
  true
}

// Clears them one at a time, in a copy that's only kept if all of them could be.
pub fn Notebook.clear_together(edit self, who: Person, seen: Notebook, ticked: [Int]) -> Bool {
  if ticked.is_empty() or not ticked.all(hive => @is_ready(hive)) { return false }
  var after = copy self
  for hive in ticked {
    if not after.clear(who, seen, hive) { return false }
  }

  @cleared_on = after.cleared_on
  true
}

pub fn Notebook.destroy(edit self, who: Person, hive: Int, day: Int) -> Bool {
  if who != :bea or day > @today or @is_destroyed(hive) { return false }
  if @trucks.any(it => not it.has_left and it.cargo.has(hive)) { return false }
  if @moves.any(it => it.to == hive and not it.is_struck and it.day > day) { return false }
  @destructions.push(Destruction { hive, day })
  true
}

pub fn Notebook.strike_destruction(edit self, who: Person, destruction: Int) -> Bool {
  if who != :bea or @destructions[destruction].is_struck { return false }
  @destructions[destruction].is_struck = true
  true
}

pub fn Notebook.load(edit self, seen: Notebook, truck: Int, hive: Int) -> Bool {
  if @trucks[truck].has_left or @is_held(hive) or @is_destroyed(hive) { return false }
  if @trucks[truck].cargo.has(hive) { return true }
  if @trucks.any(it => not it.has_left and it.cargo.has(hive)) { return false }
  if @yards[hive] != seen.yards[hive] or @trucks[truck].cargo.size == truck_room { return false }
  @trucks[truck].cargo.push(hive)
  @trucks[truck].cargo.sort()
  true
}

pub fn Notebook.unload(edit self, truck: Int, hive: Int) -> Bool {
  if @trucks[truck].has_left { return false }
  @trucks[truck].cargo.retain(it => it != hive)
  true
}

pub fn Notebook.redirect(edit self, truck: Int, destination: Yard) -> Bool {
  if @trucks[truck].has_left { return false }
  @trucks[truck].destination = destination
  true
}

pub fn Notebook.depart(edit self, seen: Notebook, truck: Int) -> Bool {
  sent = copy @trucks[truck]
  if sent.has_left or sent != seen.trucks[truck] { return false }
  if sent.cargo.is_empty() or sent.cargo.any(hive => @is_held(hive)) { return false }
  @trucks[truck].has_left = true
  for hive in sent.cargo { @yards[hive] = sent.destination }
  true
}
