// Matches a schedule's rows with the saved visits, to find what importing it would change.
import json { Json }
import time { Date }
import ../share/fleet { BookedVisit, Order, VisitDetails }
import ./schedule { Row }
import ./state { State, Visit }
import ./visits

// A visit as an import leaves it.
pub data Scheduled { order: Order, details: VisitDetails }

pub Scheduled is Json

// `was` is none for a visit that's booked, and `now` is none for one that's removed.
pub data Change { truck_id: Text, was: BookedVisit?, now: Scheduled? }

pub Change is Json

// The day that the visit ends up on, or is removed from.
pub fn Change.day(self) -> Date {
  @now?.details.day else @was?.details.day else panic("a change has a before or an after")
}

// `clashes` are the rows that would share their day. `unordered` are the visits that would stay
// with no order, from today to the schedule's last day.
pub data Outcome {
  changes: List<Change> = [],
  clashes: List<Row> = [],
  unordered: List<Visit> = [],
}

pub fn outcome(db: State, rows: [Row], is_whole_fleet: Bool, today: Date) -> Outcome {
  last_day = rows.map(row => row.day).max() else return Outcome {}

  var changes = List<Change>(), taken_ids = Set<Text>()
  for row in rows {
    was = visit_for(db, row)
    now = scheduled(row, was)
    if was is some(visit) {
      taken_ids.add(visit.id)
      if visit.order == now.order and visit.details == now.details { continue }
    }

    changes.push(Change { truck_id: row.truck_id, was, now })
  }

  var staying = List<Visit>()
  for saved in db.visits.all() {
    (id, visit) = (saved.key(), saved.value())
    if not (today <= visit.details.day <= last_day) or taken_ids.has(id) { continue }
    if db.trucks.get(visit.truck_id)?.is_retired != false { continue }

    if is_whole_fleet and visit.order is not none {
      changes.push(Change { truck_id: visit.truck_id, was: visits.booked(id, visit), now: none })
    } else {
      staying.push(visit)
    }
  }

  Outcome {
    changes,
    clashes: clashes(rows, staying),
    unordered: staying.filter(visit => visit.order is none),
  }
}

// The truck's visit with the row's order, or else the one on the row's day if that has no order.
fn visit_for(db: State, row: Row) -> BookedVisit? {
  order = (copy row.truck_id, fleet.as_read(row.order))
  if db.visits.find(it => it.truck_and_order, order) is some((id, visit)) {
    return visits.booked(id, visit)
  }

  (id, visit) = try db.visits.find(it => it.truck_and_day, (copy row.truck_id, row.day))
  if visit.order is none { visits.booked(id, visit) } else { none }
}

fn scheduled(row: Row, was: BookedVisit?) -> Scheduled {
  kept = was?.details else VisitDetails { day: row.day, spare_minutes: 0, work: "" }
  Scheduled {
    order: was?.order else row.order,  // Another spelling of it isn't a change.
    details: VisitDetails {
      day: row.day,
      spare_minutes: row.minutes else kept.spare_minutes,
      work: row.work else kept.work,
    },
  }
}

// Each row ends up as a visit on its day, beside the visits that stay where they are.
fn clashes(rows: [Row], staying: [Visit]) -> List<Row> {
  var counts = Map<(Text, Date), Int>()
  for row in rows { counts.get_or_insert((copy row.truck_id, row.day), 0) += 1 }
  for visit in staying {
    counts.get_or_insert((copy visit.truck_id, visit.details.day), 0) += 1
  }

  rows.filter(row => counts.get((copy row.truck_id, row.day)) != 1)
}
