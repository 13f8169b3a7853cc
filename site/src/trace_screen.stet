// One suspicion, and every hive that its frames reached.
import calls
import extra/data_table { column }
import ../../share/fingerprints
import ../../src/account
import ../../src/papers { TraceResults }
import ../../src/suspicions { Reach }
import ../../src/traces { Outcome, ReachedHive }
import ./days
import ./forms { ReasonDialog }
import ./layout { Shell }
import ./parts { HiveLink }
import ./printing { AgeNotices, PrintButton }
import ./trail_diagram { TrailDiagram }

view TraceScreen(id: Text) at "/traces/{id}" in Shell {
  live me = await Server.account.me()
  live found = await Server.traces.one(id)
  live suspicion = @found.suspicion

  <title>"Where {@suspicion.hive.tag}'s frames went"</title>
  <AgeNotices paper={:trace(id)} shown={fingerprints.of<TraceResults>(@found)}/>
  <header>
    <hgroup>
      <h1>"Where {@suspicion.hive.tag}'s frames went"</h1>
      <p>
        "Marked as suspect from {days.text(@suspicion.since)} by {@suspicion.by}: {@suspicion.reason}"
      </p>
    </hgroup>
    <PrintButton/>
    if @me.is_beekeeper and @suspicion.strike is none { <WithdrawButton reach={@found.reach}/> }
  </header>
  if @suspicion.strike is some(strike) {
    <p class="alert">"Withdrawn by {strike.by}: {strike.reason}"</p>
  } else {
    <TrailDiagram found={@found}/>
    <section>
      <h2>"{@found.hives.size.with_noun("hive", "hives")} reached"</h2>
      <ReachedTable reached={@found.hives}/>
    </section>
  }
}

view ReachedTable(reached: List<ReachedHive>) {
  live columns = [
    column("hive.tag", "Hive"),
    column("outcome", "Status", cell_class: "card-top"),
    column("since", "Exposed from"),
    column("yard", "Now at"),
  ]
  live table = data_table.table(reached, row => row.hive.id, @columns)

  <div class="not-on-paper stack">
    <data_table.Table table={@table} label="Hives reached">
      view cell(row, field) {
        match field {
          "hive.tag" => <HiveLink hive={row.hive}/>
          "outcome" => <OutcomeBadge outcome={row.outcome}/>
          "since" => "{days.text(row.since)}"
          else => "{row.yard}"
        }
      }
    </data_table.Table>
    <data_table.Footer table={@table}/>
  </div>

  // Paper has the rows of every page. They're plain, since there may be thousands.
  <table class="on-paper" aria-label="Hives reached">
    <thead>
      <tr>
        for shown in @columns key shown.field { <th>{shown.label}</th> }
      </tr>
    </thead>
    <tbody>
      for row in @table.matching_rows() key row.hive.id {
        <tr>
          <td class="tag">{row.hive.tag}</td>
          <td><OutcomeBadge outcome={row.outcome}/></td>
          <td>{days.text(row.since)}</td>
          <td class="yard">{row.yard}</td>
        </tr>
      }
    </tbody>
  </table>
}

view OutcomeBadge(outcome: Outcome) {
  match outcome {
    :held => <span class="badge danger">"Held"</span>
    :held_by_another => <span class="badge danger">"Held by another trace"</span>
    :cleared => <span class="badge success">"Cleared"</span>
    :destroyed => <span class="badge">"Destroyed"</span>
  }
}

view WithdrawButton(reach: Reach) {
  live decision = calls.deciding_on(reach)
  var is_asking = false

  <button class="not-on-paper" on.click={@is_asking = true}>"Withdraw suspicion"</button>
  if @is_asking {
    <ReasonDialog
      title="Withdraw this suspicion?"
      accept="Withdraw it"
      on.accept={await Server.suspicions.withdraw(@decision.seen, value)}
      on.close={@is_asking = false}
    >
      <p>
        "Do this only if the hive was never sick. It lifts this hold from {reach.held_ids.size.with_noun("hive", "hives")} at once."
      </p>
    </ReasonDialog>
  }
}
