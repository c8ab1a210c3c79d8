// Matches a schedule's rows with the saved visits, to find what importing it would change.
import json { Json }
import time { Date }
import ../share/fleet { BookedVisit, Order, VisitDetails }
import ../share/typed_text
import ./schedule { Row }
import ./state { State, Visit }
import ./visits

// A visit as an import leaves it.
pub data Scheduled { order: Order, details: VisitDetails }

pub Scheduled is Json

// `was` is none for a visit that's booked, and `now` is none for one that's removed.
pub data Change { truck_id: Text, was: BookedVisit?, now: Scheduled? }
  where was is not none or now is not none

pub Change is Json

// The day that the visit ends up on, or is removed from.
pub fn Change.day(self) -> Date {
  @now?.details.day else @was?.details.day else panic("a change has a before or an after")
}

// `clashes` are the rows that would share their day. `unordered` are the visits that would stay
// with no order, from today to the schedule's last day.
pub data Outcome {
  changes: List<Change> = [],
  clashes: List<Row> = [],
  unordered: List<Visit> = [],
}

pub fn outcome(db: State, rows: [Row], is_whole_fleet: Bool, today: Date) -> Outcome {
  proved require every row in rows { row.day >= today and is_working(db, row.truck_id) }
  proved require every row in rows { row.is_readable() }
  claim every change in result.changes { can_be_made(change, db, today) }
  claim every change in result.changes { spares_others(change, rows, is_whole_fleet, today) }

  last_day = rows.map(row => row.day).max() else return Outcome {}

  var changes = List<Change>(), taken_ids = Set<Text>()
  for row in rows {
    invariant every it in changes { can_be_made(it, db, today) and it.now is not none }

    was = visit_for(db, row)
    now = scheduled(row, was)
    if was is some(visit) {
      taken_ids.add(visit.id)
      if visit.order == now.order and visit.details == now.details { continue }
    }

    changes.push(Change { truck_id: row.truck_id, was, now })
  }

  var staying = List<Visit>()
  for saved in db.visits.all() {
    invariant every it in changes { can_be_made(it, db, today) }
    invariant every it in changes { spares_others(it, rows, is_whole_fleet, today) }

    (id, visit) = (saved.key(), saved.value())
    if not (today <= visit.details.day <= last_day) or taken_ids.has(id) { continue }
    if not db.has_working_truck(visit.truck_id) { continue }

    if is_whole_fleet and visit.order is not none {
      changes.push(Change { truck_id: visit.truck_id, was: visits.booked(id, visit), now: none })
    } else {
      staying.push(visit)
    }
  }

  Outcome {
    changes,
    clashes: clashes(rows, staying),
    unordered: staying.filter(visit => visit.order is none),
  }
}

// The truck's visit with the row's order, or else the one on the row's day if that has no order.
fn visit_for(db: State, row: Row) -> BookedVisit? {
  claim if result is some(visit) { is_saved(visit, db, row.truck_id) }

  order = (copy row.truck_id, typed_text.as_read(row.order))
  if db.visits.find(it => it.truck_and_order, order) is some((id, visit)) {
    return visits.booked(id, visit)
  }

  (id, visit) = try db.visits.find(it => it.truck_and_day, (copy row.truck_id, row.day))
  if visit.order is none { visits.booked(id, visit) } else { none }
}

fn scheduled(row: Row, was: BookedVisit?) -> Scheduled {
  kept = was?.details else VisitDetails { day: row.day, spare_minutes: 0, work: "" }
  Scheduled {
    order: was?.order else row.order,  // Another spelling of it isn't a change.
    details: VisitDetails {
      day: row.day,
      spare_minutes: row.minutes else kept.spare_minutes,
      work: row.work else kept.work,
    },
  }
}

// Each row ends up as a visit on its day, beside the visits that stay where they are.
fn clashes(rows: [Row], staying: [Visit]) -> List<Row> {
  var counts = Map<(Text, Date), Int>()
  for row in rows { counts.get_or_insert((copy row.truck_id, row.day), 0) += 1 }
  for visit in staying {
    counts.get_or_insert((copy visit.truck_id, visit.details.day), 0) += 1
  }

  rows.filter(row => counts.get((copy row.truck_id, row.day)) != 1)
}

// ## What the claims mean

// It's for a working truck, starts from the visit as it's saved, keeps any order that the visit
// has, and doesn't put it on a day that has passed. Any new order or work can be read.
pub spec fn can_be_made(change: Change, db: State, today: Date) -> Bool {
  is_working(db, change.truck_id)
    and (if change.was is some(was) { is_saved(was, db, change.truck_id) })
    and if change.now is some(now) {
      now.details.day >= today
        and (change.was?.order == now.order
          or (change.was?.order is none and typed_text.is_readable(now.order)))
        and (change.was?.details.work == now.details.work
          or not typed_text.has_control_character(now.details.work))
    }
}

// Only the whole fleet's schedule removes a visit, and only one with an order, in the days it
// covers.
pub spec fn spares_others(change: Change, rows: [Row], is_whole_fleet: Bool, today: Date) -> Bool {
  if change.now is not none { return true }
  was = change.was else return false
  is_whole_fleet
    and was.order is not none
    and any row in rows { today <= was.details.day <= row.day }
}

pub spec fn is_working(db: State, truck_id: Text) -> Bool {
  db.trucks.row(truck_id) is some(truck) and not truck.is_retired
}

spec fn is_saved(visit: BookedVisit, db: State, truck_id: Text) -> Bool {
  db.visits.row(visit.id) == Visit { truck_id, details: visit.details, order: visit.order }
}
