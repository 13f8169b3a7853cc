// Every suspicion, with those that still hold a hive first.
import icons { Icon }
import ../../src/traces { ListedTrace }
import ./days
import ./layout { Shell }

view TracesScreen() at "/traces" in Shell {
  live all_traces = await Server.traces.list()

  <title>"Traces"</title>
  <hgroup>
    <h1>"Traces"</h1>
    <p>"A trace begins when the beekeeper opens a hive's screen and marks it as suspect."</p>
  </hgroup>
  if @all_traces.is_empty() {
    <div class="empty"><Icon name={icons.route}/><p>"No hive has been marked as suspect."</p></div>
  }
  <ul class="cards">
    for listed in @all_traces.sorted_by(it => it.held_count == 0) key listed.suspicion.id {
      <TraceCard listed={listed}/>
    }
  </ul>
}

view TraceCard(listed: ListedTrace) {
  live suspicion = listed.suspicion

  <li class="card stack link-card">
    <div class="row">
      <h3>
        <a href="/traces/{@suspicion.id}">
          "{@suspicion.hive.tag} from {days.text(@suspicion.since)}"
        </a>
      </h3>
      if @suspicion.strike is not none {
        <span class="badge end">"Withdrawn"</span>
      } else if listed.held_count == 0 and listed.destroyed_count > 0 {
        <span class="badge success end">"None held"</span>
      } else if listed.held_count == 0 {
        <span class="badge success end">"All cleared"</span>
      } else {
        <span class="badge danger end">
          "{listed.held_count} of {listed.reached_count} still held"
        </span>
      }
    </div>
    <p class="muted">{@suspicion.reason}</p>
    if listed.destroyed_count > 0 {
      <p class="muted">"Destroyed: {listed.destroyed_count.with_noun("hive", "hives")}"</p>
    }
  </li>
}
