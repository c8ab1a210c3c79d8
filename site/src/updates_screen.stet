// The list of updates.
import fields
import time { Date }
import extra/data_table { DataTable }
import ../../share/words
import ../../src/update_report { ListedUpdate }
import ./layout { Shell }
import ./update_forms { NewUpdateDialog }

data Row { id: Text, name: Text, scope: Text, minutes: Int, deadline: Date }

Row is fields.Fields

fn Row.new(update: ListedUpdate) -> Row {
  details = update.details
  Row {
    id: update.id,
    name: details.name,
    scope: details.scope(),
    minutes: details.minutes,
    deadline: details.deadline,
  }
}

view UpdatesScreen() at "/updates" in Shell {
  live list = await Server.update_report.list()
  live columns = [
    data_table.column("name", "Update", also_shows: ["scope"]),
    data_table.column("minutes", "Minutes"),
    data_table.column("deadline", "Deadline"),
  ]
  live rows = @list.updates.map(update => Row(update))
  live table = data_table.table(@rows, row => row.id, @columns, default_sort: "deadline")
  var is_adding = false

  <title>"Updates"</title>
  <header>
    <h1>"Updates"</h1>
    if @list.may_change {
      <button class="primary" on.click={@is_adding = true}>"List an update"</button>
    }
  </header>
  <DataTable table={@table} label="Updates" empty="No updates yet. The software team lists them.">
    view cell(row, field) {
      match field {
        "name" => <div class="two-lines">{row.name} <small>{row.scope}</small></div>
        "deadline" => "{words.day(row.deadline, @list.today)}"
        else => "{@table.cell_text(row, field)}"
      }
    }
  </DataTable>
  if @is_adding {
    <NewUpdateDialog
      models={@list.models}
      on.add={@is_adding = false}
      on.close={@is_adding = false}
    />
  }
}
