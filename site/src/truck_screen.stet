// One truck: loading it, and then the record of what it took.
import calls
import icons { Icon }
import locale
import router
import widgets/dialog
import ../../share/fingerprints
import ../../src/hives { ListedHive }
import ../../src/loading { Manifest }
import ../../src/papers { TruckResults }
import ../../src/trucks { ShownTruck }
import ./days
import ./layout { Shell }
import ./parts { HiveLink }
import ./printing { AgeNotices, PrintButton }
import ./truck_forms { ReplanDialog }
import ./truck_tiles { TruckTiles }
import ./trucks_screen { Fullness }

view TruckScreen(id: Text) at "/trucks/{id}" in Shell {
  live truck = await Server.trucks.one(id)
  live all_hives = await Server.hives.list()
  live tiles: List<ListedHive> = if @truck.departure is none { @all_hives } else { [] }
  live plan = @truck.plan

  <title>{@plan.name}</title>
  <AgeNotices paper={:truck(id)} shown={fingerprints.of<TruckResults>((@truck, @tiles))}/>
  <header>
    <hgroup>
      <h1>{@plan.name}</h1>
      if @truck.departure is some(left) {
        <p>"Sent to {@plan.destination} by {left.by} on {locale.date_time(left.at)}"</p>
      } else {
        <p>"Leaves for {@plan.destination} on {days.text(@plan.day)}"</p>
      }
    </hgroup>
    if @truck.departure is none { <TruckButtons truck={@truck}/> } else { <PrintButton/> }
  </header>
  <HeldCargo truck={@truck}/>
  if @truck.departure is none {
    <Fullness count={@truck.cargo.size} room={@plan.room}/>
    <TruckTiles key={id} truck={@truck} all_hives={@tiles}/>
  }
  if not @truck.cargo.is_empty() { <CargoList truck={@truck}/> }
}

view TruckButtons(truck: ShownTruck) {
  live decision = calls.deciding_on(Manifest {
    truck_id: truck.id,
    destination: truck.plan.destination,
    hive_ids: truck.cargo.map(it => it.hive.id).sorted(),
  })

  var is_replanning = false

  fn send_off() {
    question = "Send {truck.cargo.size.with_noun("hive", "hives")} to {truck.plan.destination}?"
    detail = "Once a truck has left, its load can't be changed."
    if await dialog.confirm(question, detail: detail, accept: "Send it") {
      await Server.loading.depart(@decision.seen)
    }
  }

  fn cancel() {
    if await dialog.confirm(
      "Cancel {truck.plan.name}?",
      accept: "Cancel it",
      decline: "Keep it",
      is_destructive: true,
    ) {
      await Server.trucks.cancel(truck.id)
      router.push("/trucks")
    }
  }

  <div class="row">
    <button on.click={@is_replanning = true}>"Edit"</button>
    if truck.cargo.is_empty() { <button on.click={await cancel()}>"Cancel truck"</button> }
    <button
      class="primary"
      disabled={truck.cargo.is_empty() or truck.cargo.any(it => it.is_held)}
      on.click={await send_off()}
    >
      <Icon name={icons.truck}/>"Send off"
    </button>
  </div>
  if @is_replanning {
    <ReplanDialog truck={truck} on.close={@is_replanning = false}/>
  }
}

// The hives that were free when they were loaded, and have been held since.
view HeldCargo(truck: ShownTruck) {
  for cargo in truck.cargo.filter(it => it.is_held) key cargo.hive.id {
    <div class="alert danger notice" role="alert">
      <Icon name={icons.octagon_alert}/>
      if truck.departure is none {
        <p><HiveLink hive={cargo.hive}/>" is now held. The truck can't leave with it."</p>
        <button on.click={await Server.loading.unload(truck.id, cargo.hive.id)}>
          "Unload {cargo.hive.tag}"
        </button>
      } else {
        <p><HiveLink hive={cargo.hive}/>" has been held since this truck left."</p>
      }
    </div>
  }
}

view CargoList(truck: ShownTruck) {
  live yards = Set.of(truck.cargo.map(it => it.yard)).into_list().sorted()

  <section>
    <h2>"Manifest"</h2>
    for yard in @yards {
      from_yard = truck.cargo.filter(it => it.yard == yard)
      loaders = Set.of(from_yard.map(it => it.by)).into_list()
      <p class="muted">
        "{from_yard.size.with_noun("hive", "hives")} from {yard}, loaded by {locale.list(loaders)}"
      </p>
      <p class="row manifest">
        for cargo in from_yard key cargo.hive.id { <HiveLink hive={cargo.hive}/> }
      </p>
    }
  </section>
}
