// The list of trucks.
import fields
import extra/data_table { DataTable }
import ../../src/trucks { ListedTruck }
import ./layout { Shell }
import ./truck_forms { NewTruckDialog }

data Row { id: Text, number: Text, model: Text }

Row is fields.Fields

fn Row.new(truck: ListedTruck) -> Row {
  Row { id: truck.id, number: truck.details.number, model: truck.details.model }
}

view TrucksScreen() at "/trucks" in Shell {
  live fleet = await Server.trucks.list()
  live columns = [
    data_table.column("number", "Truck"),
    data_table.column("model", "Model", filter: true),
  ]
  live rows = @fleet.trucks.map(truck => Row(truck))
  live table = data_table.table(@rows, row => row.id, @columns, default_sort: "number")
  var is_adding = false

  <title>"Trucks"</title>
  <header>
    <h1>"Trucks"</h1>
    if @fleet.may_change {
      <button class="primary" on.click={@is_adding = true}>"Add truck"</button>
    }
  </header>
  <DataTable table={@table} label="Trucks" empty="No trucks yet. A workshop planner adds them."/>
  if @is_adding {
    <NewTruckDialog models={@fleet.models} on.close={@is_adding = false}/>
  }
}
