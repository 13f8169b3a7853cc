// A yard's hives as tiles, to tap as each goes on a truck. A tile stays where it is when its hive
// is loaded, so that a second tap can't land on its neighbor.
import icons { Icon }
import locale
import widgets/dialog { Dialog }
import widgets/tabs
import ../../src/hives { ListedHive }
import ../../src/holds
import ../../src/loading
import ../../src/trucks { ShownTruck }
import ./chain { Chain }

pub view TruckTiles(truck: ShownTruck, all_hives: [ListedHive]) {
  live in_use = all_hives.filter(hive => hive.status is not :retired | :destroyed)

  if @in_use.map(hive => hive.yard).min() is some(first_yard) {
    <YardTabs truck={truck} in_use={@in_use} opens_at={truck.cargo.last()?.yard else first_yard}/>
  } else {
    <p class="empty">"There are no hives to load yet."</p>
  }
}

// A yard stays open until this person leaves it, even if it's emptied, so that a tap can't land on
// a hive in another.
view YardTabs(truck: ShownTruck, in_use: [ListedHive], opens_at: Text) {
  var yard = opens_at
  live yards = Set.of(in_use.map(hive => hive.yard) + [@yard]).into_list().sorted()

  <tabs.Tabs
    id="yard-tabs"
    aria-label="Yards"
    items={@yards}
    selected={@yard}
    on.select={@yard = value}
  >
    view label(name) { {name} }
  </tabs.Tabs>
  <tabs.Panel id="yard-tabs" class="stack">
    <YardTiles truck={truck} name={@yard} in_yard={in_use.filter(hive => hive.yard == @yard)}/>
  </tabs.Panel>
}

view YardTiles(truck: ShownTruck, name: Text, in_yard: [ListedHive]) {
  live free = in_yard.filter(hive => hive.status is :free)

  fn load_all() {
    (yard, ids) = (copy name, @free.map(hive => hive.id))
    if await dialog.confirm(
      "Are all {ids.size} free hives at {yard} on the truck?",
      detail: warning_about(@free),
      accept: "They're on",
    ) {
      await Server.loading.load(truck.id, yard, ids)
    }
  }

  <div class="row">
    <p class="muted">"Tap each hive as it goes on."</p>
    <button class="end" disabled={@free.size < 2} on.click={await load_all()}>
      "Load all free hives"
    </button>
  </div>
  <div class="tiles">
    for hive in in_yard { <Tile truck_id={truck.id} hive={hive}/> }
  </div>
}

// Names those of these hives that have signs of disease. It's empty if none has.
fn warning_about(loading: [ListedHive]) -> Text {
  tags = loading.filter(hive => hive.has_warning).map(hive => hive.tag)
  if tags.is_empty() { "" } else { "Signs of disease were found in {locale.list(tags)}." }
}

// Each name is also a class, in truck_tiles.css.
type Face = held | loaded | free

// It's one button whatever becomes of its hive, so that it keeps the keyboard.
view Tile(truck_id: Text, hive: ListedHive) {
  live face: Face = if hive.status is :held {
    :held
  } else if hive.truck?.id == truck_id {
    :loaded
  } else {
    :free
  }

  var is_explaining = false

  fn press() {
    match @face {
      :held => @is_explaining = true
      :loaded => if await dialog.confirm("Is {hive.tag} off the truck?", accept: "It's off") {
        await Server.loading.unload(truck_id, hive.id)
      }
      :free => if not hive.has_warning
          or await dialog.confirm(
            "Load {hive.tag} anyway?",
            detail: warning_about([hive]),
            accept: "Load it",
            decline: "Leave it off",
          ) {
        await Server.loading.load(truck_id, hive.yard, [hive.id])
      }
    }
  }

  <button
    class="plain tile {@face.name}"
    class.sick={hive.has_warning}
    aria-label={match @face {
      :held => "Why {hive.tag} is held"
      :loaded => "Unload {hive.tag}"
      :free => "Load {hive.tag}"
    }}
    aria-description={if hive.has_warning { "Signs of disease" }}
    disabled={@face is :free and hive.truck is not none}
    on.click={await press()}
  >
    <b>{hive.tag}</b> <small>
      match @face {
        :held => { <Icon name={icons.octagon_alert}/>"Held" }
        :loaded => { <Icon name={icons.check}/>"Loaded" }
        :free => if hive.truck is not none { "Other truck" } else if not hive.has_warning { "Free" }
      }
    </small>
    if hive.has_warning { " " <small>"Signs of disease"</small> }
  </button>
  if @is_explaining {
    <WhyHeldDialog hive={hive} on.close={@is_explaining = false}/>
  }
}

view WhyHeldDialog(hive: ListedHive, on.close) {
  live reasons = Server.holds.of_hive(hive.id)

  <Dialog aria-label="Why it's held" on.close={on.close()}>
    <div class="stack">
      <h2>
        if hive.status is :held {
          "Keep {hive.tag} off the truck"
        } else {
          "{hive.tag} isn't held any more"
        }
      </h2>
      for i, chain in @reasons?.chains else [] key i { <Chain chain={chain}/> }
      <button autofocus on.click={on.close()}>"Close"</button>
    </div>
  </Dialog>
}
