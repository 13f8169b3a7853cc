// The first screen: the hives to keep off the truck, yard by yard, each with its chain.
import icons { Icon }
import locale
import ../../share/fingerprints
import ../../src/account
import ../../src/hives { HiveName, ListedHive }
import ../../src/holds { HeldHive }
import ../../src/papers { HoldListResults }
import ../../src/ready { ReadyYard }
import ../../src/trucks { ListedTruck }
import ./chain { Chain }
import ./layout { Shell }
import ./outbreak_forms { ClearReadyDialog, RoundDialog }
import ./parts { HiveLink, StandingBadge }
import ./printing { AgeNotices, PrintButton }

view HoldsScreen() at "/" in Shell {
  // If this were awaited, Back couldn't bring up the list where there's no signal.
  live me = Server.account.me()
  live held = await Server.holds.list()
  live all_hives = await Server.hives.list()
  live all_trucks = await Server.trucks.list()
  live sick = @all_hives.filter(hive => hive.has_warning)
  live yards = Set.of(@held.map(it => it.yard)).into_list().sorted()

  // A form isn't drawn in its yard, which goes when its last hive is released.
  var round_at: Text? = none
  var clearing: ReadyYard? = none

  <title>"Keep off the truck"</title>
  <AgeNotices
    paper={:hold_list}
    shown={fingerprints.of<HoldListResults>((@held, @all_hives, @all_trucks))}
  />
  <header>
    <hgroup>
      <h1>"Keep off the truck"</h1>
      <p>"These hives stay behind until the beekeeper clears them."</p>
    </hgroup>
    <PrintButton/>
  </header>
  for truck in @all_trucks if truck.left_at is none and not truck.held.is_empty() {
    <StoppedTruck truck={truck}/>
  }
  <Counts all_hives={@all_hives}/>
  if not @sick.is_empty() { <SickHives sick={@sick}/> }
  if @all_hives.is_empty() {
    <div class="empty">
      <Icon name={icons.archive}/>
      <p>"Begin by adding your hives. Then record each frame that moves between them."</p>
      <a class="button primary" href="/hives">"Go to the hives"</a>
    </div>
  } else if @held.is_empty() {
    <div class="empty"><Icon name={icons.circle_check}/><p>"No hive is held."</p></div>
  }
  for yard in @yards {
    in_yard = @held.filter(it => it.yard == yard)
    ready_count = in_yard.count(it => it.standing is :ready(_))
    <section>
      <header>
        <h2>"{yard} " <small class="muted">"{in_yard.size} held, {ready_count} ready"</small></h2>
        if @me?.is_beekeeper == true {
          <div class="row not-on-paper">
            <button aria-label="Record a round at {yard}" on.click={@round_at = yard}>
              <Icon name={icons.search}/>"Record a round"
            </button>
            if ready_count > 0 {
              <button
                aria-label="Clear ready hives at {yard}"
                on.click={@clearing = await Server.ready.list(yard)}
              >
                <Icon name={icons.circle_check}/>"Clear ready hives"
              </button>
            }
          </div>
        }
      </header>
      // On a phone the cards take several screens, so the tags come first.
      <p class="row narrow-only at-a-glance">
        for one in in_yard key one.hive.id { <a href="/hives/{one.hive.id}">{one.hive.tag}</a> }
      </p>
      <ul class="cards">
        for hive in in_yard key hive.hive.id { <HeldCard held={hive}/> }
      </ul>
    </section>
  }
  if @round_at is some(yard) {
    <RoundDialog
      key={yard}
      yard={yard}
      held={@held}
      all_hives={@all_hives}
      on.close={@round_at = none}
    />
  }
  if @clearing is some(clearing) {
    <ClearReadyDialog key={clearing.yard} at_first={clearing} on.close={@clearing = none}/>
  }
}

view StoppedTruck(truck: ListedTruck) {
  <div class="alert danger notice" role="alert">
    <Icon name={icons.truck}/>
    <p>
      "Take {locale.list(truck.held.map(hive => hive.tag))} off {truck.plan.name} before it leaves."
    </p>
    <a class="button" href="/trucks/{truck.id}">"Open {truck.plan.name}"</a>
  </div>
}

view Counts(all_hives: [ListedHive]) {
  <dl class="stats">
    <div><dt>"Hives held"</dt><dd>"{all_hives.count(hive => hive.status is :held)}"</dd></div>
    <div><dt>"Free to load"</dt><dd>"{all_hives.count(hive => hive.status is :free)}"</dd></div>
    <div><dt>"On a truck"</dt><dd>"{all_hives.count(hive => hive.truck is not none)}"</dd></div>
  </dl>
}

view SickHives(sick: [ListedHive]) {
  <section class="signs">
    <h2>"Signs of disease " <small class="muted">"not held, and can still be loaded"</small></h2>
    <ul class="row">
      for hive in sick {
        <li class="alert warning">
          <span><HiveLink hive={HiveName { id: hive.id, tag: hive.tag }}/>" at {hive.yard}"</span>
        </li>
      }
    </ul>
  </section>
}

view HeldCard(held: HeldHive) {
  live length = held.chain.moves.size + held.left_out

  <li class="card stack held-card">
    <div class="row">
      <div>
        <h3><HiveLink hive={held.hive}/></h3>
        if @length > 0 {
          <small class="muted distance">"{@length.with_noun("move", "moves")} away"</small>
        }
      </div>
      <span class="end"><StandingBadge standing={held.standing}/></span>
    </div>
    <Chain chain={held.chain} left_out={held.left_out}/>
    if held.other_chains > 0 {
      <p class="muted">
        <a href="/hives/{held.hive.id}">
          "Also held by {held.other_chains.with_noun("other chain", "other chains")}"
        </a>
      </p>
    }
  </li>
}
