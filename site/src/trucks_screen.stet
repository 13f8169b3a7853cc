// The trucks that are being loaded, and those that have left.
import icons { Icon }
import ../../src/trucks { ListedTruck }
import ./days
import ./layout { Shell }
import ./truck_forms { NewTruckDialog }

view TrucksScreen() at "/trucks" in Shell {
  live all_trucks = await Server.trucks.list()
  live waiting = @all_trucks.filter(truck => truck.left_at is none)
  live gone = @all_trucks.filter(truck => truck.left_at is not none).reversed()
  var is_adding = false

  <title>"Trucks"</title>
  <header>
    <hgroup>
      <h1>"Trucks"</h1>
      <p>"Open a truck to mark hives as they go on."</p>
    </hgroup>
    <button class="primary" on.click={@is_adding = true}>
      <Icon name={icons.plus}/>"Plan a truck"
    </button>
  </header>
  if @waiting.is_empty() {
    <div class="empty"><Icon name={icons.truck}/><p>"No truck is being loaded."</p></div>
  } else {
    <ul class="cards">
      for truck in @waiting { <TruckCard truck={truck}/> }
    </ul>
  }
  if not @gone.is_empty() {
    <section>
      <h2>"Already left"</h2>
      <ul class="cards">
        for truck in @gone { <TruckCard truck={truck}/> }
      </ul>
    </section>
  }
  if @is_adding { <NewTruckDialog on.close={@is_adding = false}/> }
}

view TruckCard(truck: ListedTruck) {
  <li class="card stack link-card">
    <div class="row">
      <h3><a href="/trucks/{truck.id}">{truck.plan.name}</a></h3>
      if not truck.held.is_empty() {
        <span class="badge danger end">"{truck.held.size} held since loading"</span>
      }
    </div>
    if truck.left_at is some(moment) {
      <p>
        "Took {truck.hive_count.with_noun("hive", "hives")} to {truck.plan.destination} on {days.text(days.day_of(moment))}"
      </p>
    } else {
      <p>"Leaves for {truck.plan.destination} on {days.text(truck.plan.day)}"</p>
      <Fullness count={truck.hive_count} room={truck.plan.room}/>
    }
  </li>
}

pub view Fullness(count: Int, room: Int) {
  <label>"{count} of {room} loaded" <progress value="{count}" max="{room}"></progress></label>
}
