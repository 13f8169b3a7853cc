// Three people make drawn calls, some from old screens. The server has to accept just those that
// the notebook does, and then tell the crew what the notebook says.
import calls { Edit, ExportCall, Seen }
import random { Rng }
import time { Date }
import extra/data_table { Query }
import server/scenarios { TestClient, kill, start, wait }
import ../share/findings
import ./clearings { Grounds }
import ./destructions
import ./hives { HiveName }
import ./holds { ShownChain }
import ./inspections { NewInspection, Round }
import ./loading { Manifest }
import ./main { play }
import ./moves { Correction, ListedMove, NewMove, Striking }
import ./notebook { Finding, Move, Notebook, Person, Standing, Suspicion, Truck, Yard, truck_room }
import ./ready
import ./records { FrameCount, Plan }
import ./standings
import ./suspicions { Reach }
import ./traces
import ./trucks
import ./helpers/accounts { beekeeper, crew }
import ./helpers/dates { march }
import ./helpers/hive_calls { last_destruction }

const hive_count = 6
const step_count = 140

table Step           | weight: Int {
  record             | 14
  correct            | 8
  strike             | 3
  mark               | 3
  withdraw           | 1
  clear              | 8
  inspect            | 2
  round              | 6
  clear_together     | 6
  destroy            | 2
  strike_destruction | 3
  load               | 7
  unload             | 2
  redirect           | 2
  depart             | 4
  next_day           | 3
  crash              | 1
}

// The ids are the server's, in the notebook's order. Moves, suspicions and destructions are
// recorded about `days_late` after they happen.
data Season {
  rng: Rng,
  people: List<TestClient>,
  book: Notebook,
  days_late: Int,
  hive_ids: List<Text>,
  move_ids: List<Text> = [],
  suspicion_ids: List<Text> = [],
  truck_ids: List<Text> = [],
  destruction_ids: List<Text> = [],
}

test "the server agrees with a notebook through a drawn season" (seed: u32, is_behind: Bool)
    with scenarios {
  set_time_limit(10m)
  play(() => {
    // If the record is three weeks behind, an inspection often falls on or beside its due day.
    var season = Season(seed, days_late: if is_behind { 22 } else { 0 })
    var screens: List<Notebook> = [season.book]
    steps = Step.all.flat_map(step => List.filled(step.weight, step))
    for _ in 0..step_count {
      step = steps[season.draw(steps.size)]
      age = [0, 0, 4, 12][season.draw(4)]
      season.take_step(step, seen: screens[max(0, screens.size - 1 - age)])
      season.check_replies()
      screens.push(season.book)
    }
  })
}

fn places(count: Size) -> List<Int> { List.filled_by(count, i => Int(i)) }

fn date_of(day: Int) -> Date { march(1).plus_days(day) else panic("a season is short") }

fn Season.new(seed: u32, days_late: Int) -> Season {
  people: List<TestClient> = [beekeeper(), crew("cal"), crew("dev")]
  people[0].send(Server.hives.add("H1", hive_count, "home"))
  hive_ids = people[0].send(Server.hives.list()).map(it => it.id)
  book = Notebook { yards: List.filled(hive_count, Yard.home) }
  var season = Season { rng: random.new(seed), people, book, days_late, hive_ids }
  for _ in 0..2 { season.add_truck() }
  season
}

fn Season.draw(edit self, count: Int) -> Int { @rng.below(count) }

fn Season.most_of(edit self, hives: [Int]) -> List<Int> {
  var ticked = List<Int>()
  for hive in hives {
    if @draw(4) > 0 { ticked.push(hive) }
  }

  ticked
}

fn Season.ask<T: Owned>(self, call: ExportCall<T>) -> T { @people[Int(Person.cal)].send(call) }

fn Season.listed_moves(self) -> List<ListedMove> {
  @ask(Server.moves.list(Query { page_size: step_count })).rows.sorted_by(row => row.move.id)
}

fn Season.add_truck(edit self) {
  plan = Plan { name: "Flatbed", destination: "orchard", day: march(20), room: truck_room }
  @truck_ids.push(@ask(Server.trucks.add(plan)))
  @book.trucks.push(Truck {})
}

// ## Changes

// A refusal has to give a reason, and so can't be a 500.
fn Season.is_accepted<T: Owned>(self, who: Person, call: ExportCall<T>) -> Bool {
  status = @people[Int(who)].post_call(call).status()
  expect status < 500
  status == 200
}

fn Season.take_step(edit self, step: Step, seen: Notebook) {
  who = [Person.bea, :bea, :bea, :cal, :dev][@draw(5)]
  hive = @draw(hive_count)
  recent_day = @book.today + [1, 0, 0, 0, -1, -1, -2, -3][@draw(8)]
  day = recent_day - @days_late
  waiting = places(seen.trucks.size).filter(i => not seen.trucks[i].has_left)
  truck = waiting[@draw(waiting.size)]
  (hive_id, truck_id) = (@hive_ids[hive], @truck_ids[truck])

  match step {
    :record => {
      to = @draw(hive_count)
      typed = NewMove { from: hive_id, to: @hive_ids[to], frames: 1, day: date_of(day) }
      is_allowed = @book.record(Move { from: hive, to, day, by: who })
      expect @is_accepted(who, Server.moves.record(typed)) == is_allowed
      @move_ids = @listed_moves().map(row => row.move.id)
    }
    :correct => if not seen.moves.is_empty() { @correct(who, seen, day) }
    :strike => if not seen.moves.is_empty() {
      move = @draw(seen.moves.size)
      row = ListedMove { ..@listed_moves()[move], may_strike: true, may_correct: true }
      striking = Seen.of(Striking { row, released: @names(seen.released_by(move)) })
      expect @ask(Server.moves.forecast(row.move.id)).released == @names(@book.released_by(move))
      is_allowed = @book.strike(who, seen, move)
      expect @is_accepted(who, Server.moves.strike(striking, "A slip")) == is_allowed
    }
    :mark => {
      is_allowed = @book.mark(who, Suspicion { hive, since: day })
      expect @is_accepted(who, Server.suspicions.mark(hive_id, date_of(day), "Ropy")) == is_allowed
      @suspicion_ids = @ask(Server.traces.list()).map(it => it.suspicion.id).sorted()
    }
    :withdraw => if not seen.suspicions.is_empty() {
      suspicion = @draw(seen.suspicions.size)
      held_ids = seen.held_by(suspicion).into_list().map(it => @hive_ids[it]).sorted()
      reach = Seen.of(Reach { suspicion_id: @suspicion_ids[suspicion], held_ids })
      is_allowed = @book.withdraw(who, seen, suspicion)
      expect @is_accepted(who, Server.suspicions.withdraw(reach, "Negative")) == is_allowed
    }
    :clear => {
      call = Server.holds.clear(Seen.of(@grounds(seen, hive)), date_of(@book.today), "Clean")
      is_allowed = @book.clear(who, seen, hive)
      expect @is_accepted(who, call) == is_allowed
    }
    :inspect => {
      finding = Finding.all[@draw(Finding.all.size)]
      found = findings.Finding.from_name(finding.name) else panic("they have the same names")
      inspection = NewInspection { day: date_of(recent_day), finding: found, strength: none }
      is_allowed = @book.inspect(who, [hive], recent_day, finding)
      expect @is_accepted(who, Server.inspections.record(hive_id, inspection)) == is_allowed
    }
    :round => {
      ticked = @most_of(places(hive_count).filter(it => seen.is_held(it)))
      round = Round { day: date_of(recent_day) }
      call = Server.inspections.record_round(ticked.map(it => @hive_ids[it]), round)
      is_allowed = @book.inspect(who, ticked, recent_day, :healthy)
      expect @is_accepted(who, call) == is_allowed
    }
    :clear_together => {
      // Now and then, one of them is held and isn't ready.
      offered =
        places(hive_count).filter(it => seen.is_ready(it) or (it == hive and seen.is_held(it)))
      ticked = @most_of(offered)
      grounds = Seen.of(ticked.map(it => @grounds(seen, it)))
      call = Server.ready.clear(grounds, date_of(@book.today), "Clean")
      is_allowed = @book.clear_together(who, seen, ticked)
      expect @is_accepted(who, call) == is_allowed
    }
    :destroy => {
      call = Server.destructions.record(hive_id, date_of(day), "Burned")
      is_allowed = @book.destroy(who, hive, day)
      expect @is_accepted(who, call) == is_allowed
      if is_allowed {
        @destruction_ids.push(last_destruction(@people[0], "H{hive + 1}"))
      }
    }
    :strike_destruction => if not seen.destructions.is_empty() {
      destruction = @draw(seen.destructions.size)
      call = Server.destructions.strike(@destruction_ids[destruction], "A slip")
      is_allowed = @book.strike_destruction(who, destruction)
      expect @is_accepted(who, call) == is_allowed
    }
    :load => {
      call = Server.loading.load(truck_id, seen.yards[hive].name, [hive_id])
      is_allowed = @book.load(seen, truck, hive)
      expect @is_accepted(who, call) == is_allowed
    }
    :unload => {
      aboard = seen.trucks[truck].cargo.first() else hive
      is_allowed = @book.unload(truck, aboard)
      expect @is_accepted(who, Server.loading.unload(truck_id, @hive_ids[aboard])) == is_allowed
    }
    :redirect => {
      plan = @ask(Server.trucks.one(truck_id)).plan
      yard = if plan.destination == "home" { Yard.orchard } else { Yard.home }
      call = Server.trucks.replan(truck_id, Edit.of(plan, Plan { ..plan, destination: yard.name }))
      is_allowed = @book.redirect(truck, yard)
      expect @is_accepted(who, call) == is_allowed
    }
    :depart => {
      Truck { destination, cargo, .. } = seen.trucks[truck]
      hive_ids = cargo.map(it => @hive_ids[it]).sorted()
      manifest = Seen.of(Manifest { truck_id, destination: destination.name, hive_ids })
      is_allowed = @book.depart(seen, truck)
      expect @is_accepted(who, Server.loading.depart(manifest)) == is_allowed
      if is_allowed { @add_truck() }
    }
    :next_day => {
      wait(24h)
      @book.today += 1
    }
    :crash => {
      kill()
      start([])
    }
  }
}

fn Season.correct(edit self, who: Person, seen: Notebook, day: Int) {
  // It's often a move of suspect frames, and often its recorder who corrects it.
  traced = seen.taints().filter_map(it => it.cause.move)
  choices = if traced.is_empty() or @draw(2) == 0 { places(seen.moves.size) } else { traced }
  move = choices[@draw(choices.size)]
  corrector = if @draw(2) == 0 { who } else { seen.moves[move].by }
  frames: FrameCount = if @draw(2) == 0 { 1 } else { 2 }
  named: List<Int> = if @draw(3) == 0 { [] } else { seen.released_by_day(move, day) }
  typed = Correction { frames, day: date_of(day) }
  call = Server.moves.correct(@move_ids[move], named.map(it => @hive_ids[it]), typed)

  outcome = @book.correct(corrector, named, move, day, frames)
  match outcome {
    :refused => expect not @is_accepted(corrector, call)
    :asked(released) =>
      expect @people[Int(corrector)].send(call) == :would_release(@names(released))
    :saved(is_held) => expect @people[Int(corrector)].send(call) == :saved(is_held)
  }

  listed = @listed_moves().map(row => row.move)
  @move_ids = listed.map(it => it.id)
  expect listed.map(it => (it.day, it.frames, it.strike is not none))
    == @book.moves.map(it => (date_of(it.day), it.frames, it.is_struck))
}

fn Season.names(self, hives: [Int]) -> List<HiveName> {
  hives.map(hive => HiveName { id: @hive_ids[hive], tag: "H{hive + 1}" })
}

fn Season.grounds(self, book: Notebook, hive: Int) -> Grounds {
  keys = book.holds(hive).map(hold => {
    id = @suspicion_ids[hold.cause.suspicion]
    (id, if hold.cause.move is some(move) { @move_ids[move] } else { id })
  })

  Grounds { hive_id: @hive_ids[hive], keys: keys.sorted() }
}

// ## What the crew is told

fn Season.check_replies(self) {
  (rows, tiles) = (@ask(Server.holds.list()), @ask(Server.hives.list()))
  held = places(hive_count).filter(hive => @book.is_held(hive))
  held_ids = held.map(hive => @hive_ids[hive])
  expect rows.map(row => row.hive.id) == held_ids
  expect tiles.filter(tile => tile.status is :held).map(tile => tile.id) == held_ids
  expect tiles.map(tile => tile.yard) == @book.yards.map(yard => Text(yard.name))
  expect tiles.map(tile => tile.status is :destroyed)
    == places(hive_count).map(hive => @book.is_destroyed(hive))
  expect rows.map(row => some(row.standing)) == held.map(hive => @book.standing(hive).map(as_sent))

  for yard in Yard.all {
    form = @people[Int(Person.bea)].send(Server.ready.list(yard.name))
    ready = held.filter(hive => @book.is_ready(hive) and @book.yards[hive] == yard)
    expect form.hives.map(it => it.grounds) == ready.map(hive => @grounds(@book, hive))
  }

  for i, hive in held {
    (holds, shown) = (@book.holds(hive), @ask(Server.holds.of_hive(@hive_ids[hive])))
    expect rows[i].chain.moves.size == holds[0].distance
    expect rows[i].other_chains == holds.size - 1
    expect shown.grounds == @grounds(@book, hive)
    expect shown.chains.map(chain => Int(chain.moves.size)) == holds.map(hold => hold.distance)
    for chain in shown.chains + [rows[i].chain] { check_chain(chain, @hive_ids[hive]) }
  }
}

fn as_sent(standing: Standing) -> standings.Standing {
  match standing {
    :suspect => :suspect
    :sick => :sick
    :doubtful => :doubtful
    :ready(day) => :ready(date_of(day))
    :waiting(day) => :waiting(date_of(day))
  }
}

// Reads a chain as the crew would.
fn check_chain(chain: ShownChain, held_id: Text) {
  var hive_id = copy chain.suspicion.hive.id, day = chain.suspicion.since
  for move in chain.moves {
    expect move.from.id == hive_id and move.day >= day and move.strike is none
    (hive_id, day) = (move.to.id, move.day)
  }

  expect hive_id == held_id
}
