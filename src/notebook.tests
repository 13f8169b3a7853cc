// A slow, plain model of the whole record, written from NOTES.md. It shares no code with the
// server, and drawn_season.tests compares the two. Everything is known by its place in a list.

pub type Person = bea | cal | dev  // Bea is the beekeeper.
pub type Yard = home | orchard

pub data Move { from: Int, to: Int, day: Int, by: Person, is_struck: Bool = false }
pub data Suspicion { hive: Int, since: Int, is_withdrawn: Bool = false }
pub data Truck { destination: Yard = :orchard, cargo: List<Int> = [], has_left: Bool = false }

// How a suspicion's frames came to a hive. There's no move for the suspect itself.
pub data Cause { suspicion: Int, move: Int? }

// `distance` is how many moves are in its shortest chain.
pub data Taint { cause: Cause, hive: Int, day: Int, distance: Int }

pub const truck_room = 2

pub data Notebook {
  yards: List<Yard>,  // by hive
  today: Int = 0,
  moves: List<Move> = [],
  suspicions: List<Suspicion> = [],
  cleared_on: Map<Cause, Int> = Map(),
  trucks: List<Truck> = [],
}

// Gives the nearest first, including those that are cleared.
pub fn Notebook.taints(self) -> List<Taint> {
  var taints = List<Taint>()
  for suspicion, it in @suspicions {
    if it.is_withdrawn { continue }
    cause = Cause { suspicion, move: none }
    taints.push(Taint { cause, hive: it.hive, day: it.since, distance: 0 })
  }

  for distance in 1..=@moves.size {
    for source in taints.filter(it => it.distance == distance - 1) {
      last_day = @cleared_on.get(source.cause) else @today
      for i, move in @moves {
        if move.is_struck or move.from != source.hive { continue }
        cause = Cause { ..source.cause, move: i }
        if source.day <= move.day <= last_day and taints.all(it => it.cause != cause) {
          taints.push(Taint { cause, hive: move.to, day: move.day, distance })
        }
      }
    }
  }

  taints
}

pub fn Notebook.holds(self, hive: Int) -> List<Taint> {
  @taints().filter(it => it.hive == hive and not @cleared_on.has(it.cause))
}

pub fn Notebook.is_held(self, hive: Int) -> Bool { not @holds(hive).is_empty() }

pub fn Notebook.held_by(self, suspicion: Int) -> Set<Int> {
  holds = @taints().filter(it => it.cause.suspicion == suspicion and not @cleared_on.has(it.cause))
  Set.of(holds.map(it => it.hive))
}

// The hives that would stop being held if a move were struck out.
pub fn Notebook.released_by(self, move: Int) -> List<Int> {
  var without = copy self
  without.moves[move].is_struck = true
  hives = List.filled_by(@yards.size, hive => Int(hive))
  hives.filter(hive => @is_held(hive) and not without.is_held(hive))
}

// ## Changes
// Each returns whether it's allowed. `seen` is the record as the person's screen showed it.

pub fn Notebook.record(edit self, move: Move) -> Bool {
  if move.from == move.to or move.day > @today { return false }
  @moves.push(move)
  true
}

pub fn Notebook.strike(edit self, who: Person, seen: Notebook, move: Int) -> Bool {
  is_traced = @taints().any(it => it.cause.move == move)
  if @moves[move].is_struck { return false }
  if who != :bea and (is_traced or @moves[move].by != who) { return false }
  if @released_by(move) != seen.released_by(move) { return false }
  @moves[move].is_struck = true
  true
}

pub fn Notebook.mark(edit self, who: Person, suspicion: Suspicion) -> Bool {
  if who != :bea or suspicion.since > @today { return false }
  @suspicions.push(suspicion)
  true
}

pub fn Notebook.withdraw(edit self, who: Person, seen: Notebook, suspicion: Int) -> Bool {
  if who != :bea or @suspicions[suspicion].is_withdrawn { return false }
  if @held_by(suspicion) != seen.held_by(suspicion) { return false }
  @suspicions[suspicion].is_withdrawn = true
  true
}

pub fn Notebook.clear(edit self, who: Person, seen: Notebook, hive: Int) -> Bool {
  causes = Set.of(@holds(hive).map(it => it.cause))
  if who != :bea or causes.size == 0 { return false }
  if causes != Set.of(seen.holds(hive).map(it => it.cause)) { return false }
  for cause in causes { @cleared_on[cause] = @today }
  true
}

pub fn Notebook.load(edit self, seen: Notebook, truck: Int, hive: Int) -> Bool {
  if @trucks[truck].has_left or @is_held(hive) { return false }
  if @trucks[truck].cargo.has(hive) { return true }
  if @trucks.any(it => not it.has_left and it.cargo.has(hive)) { return false }
  if @yards[hive] != seen.yards[hive] or @trucks[truck].cargo.size == truck_room { return false }
  @trucks[truck].cargo.push(hive)
  @trucks[truck].cargo.sort()
  true
}

pub fn Notebook.unload(edit self, truck: Int, hive: Int) -> Bool {
  if @trucks[truck].has_left { return false }
  @trucks[truck].cargo.retain(it => it != hive)
  true
}

pub fn Notebook.redirect(edit self, truck: Int, destination: Yard) -> Bool {
  if @trucks[truck].has_left { return false }
  @trucks[truck].destination = destination
  true
}

pub fn Notebook.depart(edit self, seen: Notebook, truck: Int) -> Bool {
  sent = copy @trucks[truck]
  if sent.has_left or sent != seen.trucks[truck] { return false }
  if sent.cargo.is_empty() or sent.cargo.any(hive => @is_held(hive)) { return false }
  @trucks[truck].has_left = true
  for hive in sent.cargo { @yards[hive] = sent.destination }
  true
}
