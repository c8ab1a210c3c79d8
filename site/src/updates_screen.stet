// The list of updates, with how far each has got.
import fields
import router
import time { Date }
import extra/data_table { DataTable }
import ../../share/words
import ../../src/update_report { ListedUpdate }
import ./layout { Shell }
import ./plan_parts { ProgressBar, finish_text }
import ./update_forms { NewUpdateDialog }

// The cases are in the order that the table starts with.
table Stage | title: Str  | tone: Literal {
  at_risk   | "At risk"   | "warning"
  on_track  | "On track"  | "primary"
  done      | "Done"      | "success"
  unneeded  | "No trucks" | "muted"
  withdrawn | "Withdrawn" | "muted"
}

fn stage_of(update: ListedUpdate) -> Stage {
  progress = update.progress
  if update.is_withdrawn { return :withdrawn }
  if progress.total() == 0 { return :unneeded }
  if progress.late + progress.no_room > 0 { return :at_risk }
  if progress.on_time > 0 { :on_track } else { :done }
}

data Row { id: Text, name: Text, scope: Text, minutes: Int, deadline: Date, stage: Stage }

Row is fields.Fields

fn Row.new(update: ListedUpdate) -> Row {
  details = update.details
  Row {
    id: update.id,
    name: details.name,
    scope: details.scope(),
    minutes: details.minutes,
    deadline: details.deadline,
    stage: stage_of(update),
  }
}

view UpdatesScreen() at "/updates" in Shell {
  live list = await Server.update_report.list()
  live stages = Stage.all.map(it => data_table.FilterOption { value: it.name, label: it.title })
  live columns = [
    data_table.column("name", "Update", cell_class: "wrap", also_shows: ["scope"]),
    data_table.column("minutes", "Minutes"),
    data_table.column("deadline", "Deadline"),
    data_table.column("stage", "Status", options: @stages),
    data_table.column("progress", "Trucks", has_data: false),
    data_table.column("finish", "Finish", has_data: false),
  ]
  live rows = @list.updates.map(update => Row(update))
  live table = data_table.table(@rows, row => row.id, @columns, default_sort: "stage,deadline")
  var is_adding = false

  <title>"Updates"</title>
  <header>
    <h1>"Updates"</h1>
    if @list.may_change {
      <button class="primary" on.click={@is_adding = true}>"List an update"</button>
    }
  </header>
  <DataTable table={@table} label="Updates" empty="No updates yet. The software team lists them.">
    view cell(row, field) {
      progress = @list.updates.first_where(it => it.id == row.id)?.progress else return
      is_planned = row.stage is not (:withdrawn | :unneeded)
      match field {
        "name" => <div class="two-lines">
          <a class="row-link" href="/updates/{row.id}">{row.name}</a> <small>{row.scope}</small>
        </div>
        "deadline" => "{words.day(row.deadline, @list.today)}"
        "stage" => <span class="row badges">
          <span class="badge {row.stage.tone}">{row.stage.title}</span>
          if @list.dropped_counts.get(row.id) is some(count) and count > 0 {
            <span class="status warning">"{count} dropped"</span>
          }
        </span>
        "progress" => <ProgressBar progress={progress}/>
        "finish" => if is_planned { "{finish_text(progress.finish, @list.today)}" }
        else => "{@table.cell_text(row, field)}"
      }
    }
  </DataTable>
  if @is_adding {
    <NewUpdateDialog
      models={@list.models}
      on.add={router.push("/updates/{value}")}
      on.close={@is_adding = false}
    />
  }
}
