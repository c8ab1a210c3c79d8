// Trucks down the side and days along the top. A planner presses a day to book it, or a visit to
// change it.
import fields
import icons { Icon }
import time { Date }
import extra/data_table
import ../../share/words
import ../../src/calendar { Calendar }
import ./calendar_cells { DayCell, DayHeader, Errand }
import ./layout { Shell }
import ./stop_parts { StopDialog }
import ./visit_forms { NewVisitDialog, VisitDialog }

// The dialog that's open, as it was asked for.
data Opened { truck_id: Text, number: Text, errand: Errand }

data Row { id: Text, number: Text, model: Text }

Row is fields.Fields

view CalendarScreen(edit week: Int = 0) at "/calendar" in Shell {
  live calendar = await Server.calendar.get(@week)
  var opened: Opened? = none

  <title>"Calendar"</title>
  <header>
    <hgroup>
      <h1>"Calendar"</h1>
      <p>{span_of(@calendar)}</p>
    </hgroup>
    <div class="row">
      <button class="icon" aria-label="A week earlier" on.click={@week -= 1}>
        <Icon name={icons.chevron_left}/>
      </button>
      <button disabled={@week == 0} on.click={@week = 0}>"Today"</button>
      <button class="icon" aria-label="A week later" on.click={@week += 1}>
        <Icon name={icons.chevron_right}/>
      </button>
      if @calendar.may_change_visits {
        <a class="button primary" href="/calendar/import">"Import a schedule"</a>
      }
    </div>
  </header>
  <Grid calendar={@calendar} on.open={@opened = value}/>
  if @opened is some(opened) {
    <ErrandDialog opened={opened} on.close={@opened = none}/>
  }
}

fn span_of(calendar: Calendar) -> Text {
  [first, .., last] = calendar.days else return ""
  "{words.day(first.date, calendar.today)} to {words.day(last.date, calendar.today)}"
}

view Grid(calendar: Calendar, on.open: Opened) {
  live rows = calendar.trucks.map(it => Row { id: it.id, number: it.number, model: it.model })
  live days = calendar.days.map(day => {
    data_table.column("{day.date}", words.day(day.date, calendar.today), width: 60, has_data: false)
  })

  live columns = [data_table.column("number", "Truck", width: 124, also_shows: ["model"])] + @days
  var query = data_table.Query { page_size: 100 }
  live table = data_table.table(
    @rows,
    row => row.id,
    @columns,
    @query,
    default_sort: "number",
    on.query: @query = value,
  )

  <div class="row">
    <data_table.Search table={@table} label="Find a truck or a model"/>
    <small class="legend end">
      "Minutes taken / spare"
      <span class="installed">"installed"</span>
      <span class="on_time">"on time"</span>
      <span class="late">"late"</span>
    </small>
  </div>
  <data_table.Table
    table={@table}
    label="Visits"
    empty="No trucks yet."
    cards={false}
    class="calendar pin-first"
  >
    view header(index, column) {
      if calendar.days.first_where(it => "{it.date}" == column.field) is some(day) {
        <DayHeader day={day} today={calendar.today}/>
      } else {
        <data_table.Header table={@table} index={index} column={column}/>
      }
    }
    view cell(row, field) {
      truck = calendar.trucks.first_where(it => it.id == row.id) else return
      if Date.parse(field) is some(date) {
        <DayCell
          calendar={calendar}
          truck={truck}
          date={date}
          on.open={on.open(Opened { truck_id: truck.id, number: truck.number, errand: value })}
        />
      } else {
        <div class="two-lines">
          <a href="/trucks/{row.id}">{row.number}</a> <small>{row.model}</small>
        </div>
      }
    }
  </data_table.Table>
  if @table.page_count > 1 { <data_table.Footer table={@table}/> }
}

view ErrandDialog(opened: Opened, on.close) {
  Opened { truck_id, number, errand } = opened

  match errand {
    :book(day) => <NewVisitDialog
      truck_id={truck_id}
      number={number}
      day={day}
      on.close={on.close()}
    />
    :book_stop(stop) => <StopDialog
      truck_id={truck_id}
      number={number}
      stop={stop}
      on.close={on.close()}
    />
    :change(visit) => <VisitDialog
      truck_id={truck_id}
      number={number}
      visit={visit}
      on.close={on.close()}
    />
  }
}
