// What's drawn in the calendar's squares.
import icons { Icon }
import time { Date }
import ../../share/extra_stop { ExtraStop }
import ../../share/fleet { BookedVisit }
import ../../share/planning { PlannedVisit }
import ../../share/words
import ../../src/calendar { Calendar, CalendarDay, CalendarTruck }
import ./plan_parts { MinutesBar }

// What a planner wants when they press a square.
pub type Errand = book(day: Date) | book_stop(ExtraStop) | change(BookedVisit)

pub view DayHeader(day: CalendarDay, today: Date) {
  <th
    scope="col"
    class="day"
    class.today={day.date == today}
    class.weekend={day.date.weekday() > 5}
  >
    <small>{words.weekday(day.date)}</small>
    <b>{day.date.day}</b>
    if not day.due.is_empty() {
      due: Text = "Due: {day.due.join(", ")}"
      <span class="due" tabindex="0" role="img" aria-label={due} data-tip={due}>
        <Icon name={icons.flag}/>
      </span>
    }
  </th>
}

pub view DayCell(calendar: Calendar, truck: CalendarTruck, date: Date, on.open: Errand) {
  place: Text = "{truck.number} on {words.day(date, calendar.today)}"
  may_change = calendar.may_change_visits
  stop = if truck.stop?.day == date { truck.stop } else { none }

  if truck.visits.first_where(it => it.day() == date) is some(visit) {
    <Tile
      truck_id={truck.id}
      label={place}
      tip={
        if stop is some(needed) {
          plan_parts.advice(needed, calendar.today)
        } else {
          describe(visit)
        }
      }
      kind={
        if stop is not none { "short" } else if date < calendar.today { "past" } else { "booked" }
      }
      may_change={may_change}
      on.open={on.open(
        if stop is some(needed) { :book_stop(needed) } else { :change(visit.booked) }
      )}
    >
      <span>
        <b>{visit.used + planning.total_minutes(visit.jobs)}</b>
        "/{visit.booked.details.spare_minutes}"
      </span>
      <MinutesBar visit={visit}/>
    </Tile>
  } else if stop is some(needed) {
    <Tile
      truck_id={truck.id}
      label="Stop for {place}"
      tip={plan_parts.advice(needed, calendar.today)}
      kind="needed"
      may_change={may_change}
      on.open={on.open(:book_stop(needed))}
    >
      "Stop"
    </Tile>
  } else if may_change and date >= calendar.today {
    // With hundreds of these, the Tab key would never get past them. A truck's screen can book too.
    <button
      class="plain tile vacant"
      tabindex="-1"
      aria-label="Book {place}"
      on.click={on.open(:book(date))}
    >
      "+"
    </button>
  }
}

fn describe(visit: PlannedVisit) -> Text {
  work = visit.booked.details.work
  updates = visit.jobs.map(job => copy job.name).join(", ")
  "{if work.is_empty() { "Visit" } else { work }}: {if updates.is_empty() { "nothing to install" } else { updates }}"
}

// For those who can't change it, a tile leads to its truck.
view Tile(
  truck_id: Text,
  label: Text,
  tip: Text,
  kind: Literal,
  may_change: Bool,
  on.open,
  children: view(),
) {
  if may_change {
    <button class="plain tile {kind}" aria-label={label} data-tip={tip} on.click={on.open()}>
      children()
    </button>
  } else {
    <a class="tile {kind}" href="/trucks/{truck_id}" aria-label={label} data-tip={tip}>
      children()
    </a>
  }
}
