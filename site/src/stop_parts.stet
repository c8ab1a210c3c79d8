// How a suggested extra stop is booked.
import ../../share/extra_stop { ExtraStop }
import ./visit_forms { NewVisitDialog, VisitDialog }

pub view BookStop(truck_id: Text, number: Str, stop: ExtraStop) {
  // The dialog keeps the stop that was pressed, since anyone's change may bring another suggestion.
  var opened: ExtraStop? = none
  verb = if stop.booked is none { "Book stop" } else { "Extend visit" }

  <button class="small" aria-label="{verb} for {number}" on.click={@opened = stop}>{verb}</button>
  if @opened is some(opened) {
    <StopDialog truck_id={truck_id} number={number} stop={opened} on.close={@opened = none}/>
  }
}

pub view StopDialog(truck_id: Text, number: Str, stop: ExtraStop, on.close) {
  if stop.booked is some(visit) {
    <VisitDialog
      truck_id={truck_id}
      number={number}
      visit={visit}
      minutes={stop.spare_minutes}
      on.close={on.close()}
    />
  } else {
    <NewVisitDialog
      truck_id={truck_id}
      number={number}
      day={stop.day}
      minutes={stop.spare_minutes}
      work="Software stop"
      on.close={on.close()}
    />
  }
}
