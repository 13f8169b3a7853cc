// Where the crew records moves, above the list of all of them.
import extra/data_table { Query, column }
import ../../src/hives
import ../../src/moves { ListedMove, ShownMove, Striking }
import ./days
import ./layout { Shell }
import ./move_forms { CorrectMoveDialog, MoveForm, StrikeMoveDialog }
import ./parts { HiveLink, StrikeNote }

view MovesScreen(
  edit search: Text = "",
  edit filter: Text = "",
  edit sort: Text = "",
  edit page: Int = 1,
  edit page_size: Int = 25,
) at "/moves" in Shell {
  live all_hives = await Server.hives.list()
  live found = await Server.moves.list(Query {
    search: @search,
    filter: @filter,
    sort: @sort,
    page: @page,
    page_size: @page_size,
  })

  live query = Query {
    search: @search,
    filter: @filter,
    sort: @sort,
    page: @page,
    page_size: @page_size,
  }

  live columns = [
    column("move.day", "Day"),
    column("move.from.tag", "From", sortable: false),
    column("move.to.tag", "To", sortable: false),
    column("move.frames", "Frames moved", sortable: false),
    column("move.by", "Recorded by", sortable: false),
    column("move.note", "Notes", sortable: false, cell_class: "wrap"),
    data_table.actions_column("Actions", width: 190),
  ]
  live table = data_table.table(
    @found.rows,
    row => row.move.id,
    @columns,
    @query,
    default_sort: "-move.day",
    server_total: @found.total,
    is_loading: @found.query != @query,
    on.query: (@search, @filter, @sort, @page, @page_size) = value.parts(),
  )

  // A form isn't drawn in its row, which newer moves may push onto the next page.
  var correcting: ShownMove? = none
  var striking: Striking? = none

  <title>"Moves"</title>
  <hgroup>
    <h1>"Moves"</h1>
    <p>"Record every frame that changes hives, under the day that it was moved."</p>
  </hgroup>
  <MoveForm all_hives={@all_hives}/>
  <data_table.Search table={@table} label="Search moves"/>
  <data_table.Table table={@table} label="Recorded moves" empty="No moves have been recorded yet.">
    view cell(row, field) {
      <MoveCell
        row={row}
        field={field}
        on.correct={@correcting = value}
        on.strike={@striking = value}
      />
    }
  </data_table.Table>
  <data_table.Footer table={@table}/>
  if @correcting is some(move) {
    <CorrectMoveDialog key={move.id} move={move} on.close={@correcting = none}/>
  }
  if @striking is some(striking) {
    <StrikeMoveDialog key={striking.row.move.id} at_first={striking} on.close={@striking = none}/>
  }
}

view MoveCell(row: ListedMove, field: Str, on.correct: ShownMove, on.strike: Striking) {
  live move = row.move
  live is_struck = @move.strike is not none

  match field {
    "move.day" => <span class.struck={@is_struck}>{days.text(@move.day)}</span>
    "move.from.tag" => <span class.struck={@is_struck}><HiveLink hive={@move.from}/></span>
    "move.to.tag" => <span class.struck={@is_struck}><HiveLink hive={@move.to}/></span>
    "move.frames" => <span class.struck={@is_struck}>"{@move.frames}"</span>
    "move.by" => "{@move.by}"
    "move.note" => {
      if row.is_traced { <span class="badge danger">"Suspect frames"</span> " " }
      {@move.note}
      <StrikeNote strike={@move.strike}/>
    }
    else => {
      if row.may_correct {
        <button
          class="ghost small"
          aria-label="Correct {@move.from.tag} to {@move.to.tag}"
          on.click={on.correct(@move)}
        >
          "Correct"
        </button>
        " "
      }
      if row.may_strike {
        <button
          class="ghost small"
          aria-label="Strike out {@move.from.tag} to {@move.to.tag}"
          on.click={await on.strike(await Server.moves.forecast(@move.id))}
        >
          "Strike out"
        </button>
      }
    }
  }
}
