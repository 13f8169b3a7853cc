// Every hive, in a table to search and sort.
import icons { Icon }
import extra/data_table { DataTable, column }
import ../../src/hives
import ./days
import ./hive_forms { AddHivesDialog }
import ./layout { Shell }
import ./parts { StatusBadge }

view HivesScreen() at "/hives" in Shell {
  live all_hives = await Server.hives.list()
  live yard_count = Set.of(@all_hives.map(hive => hive.yard)).size
  live columns = [
    column("tag", "Hive"),
    column("status", "Status", filter: true, cell_class: "card-top"),
    column("yard", "Yard", filter: true),
    column("inspection.day", "Last inspected"),
    column("inspection.finding", "Finding"),
    column("inspection.strength", "Frames of bees"),
  ]
  live table = data_table.table(@all_hives, hive => hive.id, @columns)
  var is_adding = false

  <title>"Hives"</title>
  <header>
    <hgroup>
      <h1>"Hives"</h1>
      <p>
        "{@all_hives.size.with_noun("hive", "hives")} in {@yard_count.with_noun("yard", "yards")}"
      </p>
    </hgroup>
    <button class="primary" on.click={@is_adding = true}>
      <Icon name={icons.plus}/>"Add hives"
    </button>
  </header>
  <DataTable table={@table} label="Hives" empty="There are no hives yet.">
    view cell(hive, field) {
      match field {
        "tag" => <a class="tag row-link" href="/hives/{hive.id}">{hive.tag}</a>
        "status" => <StatusBadge hive={hive}/>
        "inspection.day" => if hive.inspection is some(last) { {days.text(last.day)} }
        "inspection.finding" => if hive.inspection is some(last) {
          <span class="status {last.finding.tone}">{last.finding.label}</span>
        }
        else => "{@table.cell_text(hive, field)}"
      }
    }
  </DataTable>
  if @is_adding { <AddHivesDialog on.close={@is_adding = false}/> }
}
