// The list of trucks, with where each one stands.
import extra/data_table { DataTable }
import ../../share/words
import ../../src/truck_list { Stage }
import ./layout { Shell }
import ./plan_parts { finish_text }
import ./truck_forms { NewTruckDialog }

table stage_title(stage: Stage) -> Str {
  :needs_stop => "Needs a stop"
  :planned    => "Planned"
  :up_to_date => "Up to date"
  :retired    => "Retired"
}

table stage_tone(stage: Stage) -> Literal {
  :needs_stop => "warning"
  :planned    => "primary"
  :up_to_date => "success"
  :retired    => "muted"
}

view TrucksScreen() at "/trucks" in Shell {
  live fleet = await Server.truck_list.get()
  live stages =
    Stage.all.map(it => data_table.FilterOption { value: it.name, label: stage_title(it) })
  live columns = [
    data_table.column("number", "Truck"),
    data_table.column("model", "Model", filter: true),
    data_table.column("stage", "Status", options: @stages),
    data_table.column("to_install", "To install"),
    data_table.column("next_visit", "Next visit"),
    data_table.column("finish", "Finish", sortable: false, searchable: false),
  ]
  live table = data_table.table(@fleet.trucks, truck => truck.id, @columns, default_sort: "number")
  var is_adding = false

  <title>"Trucks"</title>
  <header>
    <h1>"Trucks"</h1>
    if @fleet.may_change {
      <button class="primary" on.click={@is_adding = true}>"Add truck"</button>
    }
  </header>
  <DataTable table={@table} label="Trucks" empty="No trucks yet. A workshop planner adds them.">
    view cell(truck, field) {
      match field {
        "number" => <a class="row-link" href="/trucks/{truck.id}">{truck.number}</a>
        "stage" => <span class="badge {stage_tone(truck.stage)}">{stage_title(truck.stage)}</span>
        "next_visit" => if truck.next_visit is some(day) { "{words.day(day, @fleet.today)}" }
        "finish" => if truck.stage != :retired { "{finish_text(truck.finish, @fleet.today)}" }
        else => "{@table.cell_text(truck, field)}"
      }
    }
  </DataTable>
  if @is_adding {
    <NewTruckDialog models={@fleet.models} on.close={@is_adding = false}/>
  }
}
