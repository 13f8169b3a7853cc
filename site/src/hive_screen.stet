// One hive: whether it may travel, why not, and its history.
import icons { Icon }
import ../../src/account
import ../../src/history
import ../../src/hives { ShownHive }
import ../../src/holds { HiveHolds }
import ./chain { Chain }
import ./destruction_forms { DestructionDialog }
import ./hive_forms { EditHiveDialog }
import ./hive_history { History }
import ./hold_forms { ClearButton, SuspectDialog }
import ./inspection_forms { InspectionDialog }
import ./layout { Shell }
import ./parts { StatusBadge }

view HiveScreen(id: Text) at "/hives/{id}" in Shell {
  live me = await Server.account.me()
  live hive = await Server.hives.one(id)
  live reasons = await Server.holds.of_hive(id)
  live entries = await Server.history.of_hive(id)

  <title>"Hive {@hive.details.tag}"</title>
  <header>
    <hgroup>
      <h1>"Hive {@hive.details.tag}"</h1>
      <p class="row"><StatusBadge hive={@hive.listed}/> <span>{@hive.details.yard}</span></p>
    </hgroup>
    if @me.is_beekeeper { <BeekeeperButtons hive={@hive}/> }
  </header>
  if not @reasons.chains.is_empty() {
    <WhyHeldSection tag={@hive.details.tag} reasons={@reasons} may_clear={@me.is_beekeeper}/>
  }
  <section>
    <h2>"History"</h2>
    <History entries={@entries} is_beekeeper={@me.is_beekeeper}/>
  </section>
}

type Chore = editing | inspecting | marking | destroying

view BeekeeperButtons(hive: ShownHive) {
  var chore: Chore? = none

  <div class="row">
    <button on.click={@chore = :inspecting}><Icon name={icons.search}/>"Record inspection"</button>
    <button on.click={@chore = :marking}>
      <Icon name={icons.octagon_alert}/>"Mark as suspect"
    </button>
    if hive.listed.status is not :destroyed {
      <button class="ghost" on.click={@chore = :destroying}>
        <Icon name={icons.flame}/>"Record as destroyed"
      </button>
    }
    <button class="ghost" on.click={@chore = :editing}><Icon name={icons.pencil}/>"Edit"</button>
  </div>
  match @chore {
    some(:editing) => <EditHiveDialog hive={hive} on.close={@chore = none}/>
    some(:inspecting) => <InspectionDialog
      hive_id={hive.listed.id}
      tag={hive.listed.tag}
      on.save={@chore = if value is :sick { some(:marking) } else { none }}
      on.close={@chore = none}
    />
    some(:marking) => <SuspectDialog
      hive_id={hive.listed.id}
      tag={hive.listed.tag}
      on.close={@chore = none}
    />
    some(:destroying) => <DestructionDialog
      hive_id={hive.listed.id}
      tag={hive.listed.tag}
      on.close={@chore = none}
    />
    none => {}
  }
}

view WhyHeldSection(tag: Text, reasons: HiveHolds, may_clear: Bool) {
  <section>
    <header>
      <h2>"Why it's held"</h2>
      if may_clear { <ClearButton tag={tag} grounds={reasons.grounds}/> }
    </header>
    <ul class="cards">
      for i, chain in reasons.chains key i { <li class="card"><Chain chain={chain}/></li> }
    </ul>
  </section>
}
