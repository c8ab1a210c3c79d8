// One update, truck by truck.
import fields
import time { Date }
import extra/data_table { DataTable }
import widgets/dialog
import ../../share/words
import ../../src/update_report { DroppedBy, TruckStatus, UpdateReport }
import ../../src/updates
import ./layout { Shell }
import ./plan_parts { ProgressBar, StandingBadge, finish_text }
import ./tick_parts { CorrectButton, TickButton }
import ./update_forms { UpdateDialog }

view UpdateScreen(id: Text) at "/updates/{id}" in Shell {
  live report = await Server.update_report.get(id)
  live details = @report.update.details
  live progress = @report.update.progress

  <title>{@details.name}</title>
  <header>
    <hgroup>
      <h1>{@details.name}</h1>
      <p>"{@details.minutes} min to install · {@details.scope()}"</p>
    </hgroup>
    if @report.may_change { <UpdateButtons report={@report}/> }
  </header>
  if not @details.notes.is_empty() { <p class="notes">{@details.notes}</p> }
  if @report.update.is_withdrawn {
    <p class="alert">"This update is withdrawn, so it's left out of the plan."</p>
  } else {
    <dl class="stats">
      <div>
        <dt>"Deadline"</dt>
        <dd>{words.day(@details.deadline, @report.today)}</dd>
        <dd>{words.days_away(@details.deadline, @report.today)}</dd>
      </div>
      <div><dt>"Installed"</dt><dd>"{@progress.installed} of {@progress.total()}"</dd></div>
      <div>
        <dt>"Finish"</dt>
        <dd>
          if @progress.total() == 0 {
            "No trucks"
          } else {
            "{finish_text(@progress.finish, @report.today)}"
          }
        </dd>
      </div>
    </dl>
    <ProgressBar progress={@progress}/>
  }
  if not @report.dropped_by.is_empty() { <Dropped trucks={@report.dropped_by}/> }
  <TruckTable report={@report}/>
}

view Dropped(trucks: [DroppedBy]) {
  <div class="alert warning" id="dropped">
    <div>
      <strong>"Dropped by a change of model, and not installed"</strong>
      <ul>
        for it in trucks {
          <li><a href="/trucks/{it.truck_id}">{it.truck.number}</a> ", now {it.truck.model}"</li>
        }
      </ul>
    </div>
  </div>
}

view UpdateButtons(report: UpdateReport) {
  var is_editing = false
  id = report.update.id

  <div class="row">
    <button on.click={@is_editing = true}>"Edit"</button>
    if report.update.is_withdrawn {
      <button on.click={await Server.updates.set_withdrawn(id, false)}>"Reinstate"</button>
    } else {
      <button on.click={withdraw(id, report.update.details.name)}>"Withdraw"</button>
    }
  </div>
  if @is_editing {
    <UpdateDialog
      id={id}
      details={report.update.details}
      models={report.models}
      on.close={@is_editing = false}
    />
  }
}

action withdraw(id: Text, name: Text) {
  skip if running

  detail =
    "It leaves the plan, which frees its minutes. Its records stay, and you can reinstate it."
  if await dialog.confirm("Withdraw {name}?", detail: detail, accept: "Withdraw it") {
    await Server.updates.set_withdrawn(id, true)
  }
}

// `day` is when the update went in, or else when it's planned to.
data Row { truck_id: Text, number: Text, model: Text, standing: Text, day: Date? }

Row is fields.Fields

fn Row.new(entry: TruckStatus) -> Row {
  (standing, day) = match entry.status {
    :installed(record) => ("Installed", some(record.day))
    :outstanding(forecast) => (forecast.standing().title, forecast.day)
  }

  Row {
    truck_id: entry.truck_id,
    number: entry.truck.number,
    model: entry.truck.model,
    standing,
    day,
  }
}

view TruckTable(report: UpdateReport) {
  live columns = [
    data_table.column("number", "Truck"),
    data_table.column("model", "Model", filter: true, cell_class: "wide-only"),
    data_table.column("standing", "Status", filter: true),
    data_table.column("day", "Day"),
    data_table.actions_column("Record", width: 130),
  ]
  live rows = report.trucks.map(entry => Row(entry))
  live table = data_table.table(@rows, row => row.truck_id, @columns, default_sort: "number")

  <DataTable table={@table} label="Trucks" empty="No working truck has this update or needs it.">
    view cell(row, field) {
      entry = report.trucks.first_where(it => it.truck_id == row.truck_id) else return
      match field {
        "number" => <a href="/trucks/{row.truck_id}">{row.number}</a>
        "standing" => <StatusBadge entry={entry} deadline={report.update.details.deadline}/>
        "day" => if row.day is some(day) { "{words.day(day, report.today)}" }
        "actions" => if report.may_record {
          <RecordButton entry={entry} name={report.update.details.name}/>
        }
        else => "{@table.cell_text(row, field)}"
      }
    }
  </DataTable>
}

view StatusBadge(entry: TruckStatus, deadline: Date) {
  match entry.status {
    :installed(record) => <span class="badge success">
      if record.day > deadline { "Installed late" } else { "Installed" }
    </span>
    :outstanding(forecast) => <StandingBadge forecast={forecast}/>
  }
}

view RecordButton(entry: TruckStatus, name: Str) {
  what: Text = "{name} on {entry.truck.number}"

  match entry.status {
    :installed(record) => <CorrectButton record={record} what={what}/>
    :outstanding(forecast) => <TickButton
      truck_id={entry.truck_id}
      update_id={forecast.job.update_id}
      what={what}
    />
  }
}
