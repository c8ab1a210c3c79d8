// When one of a truck's services slips, the rest can slip with it. The server moves them, and the
// page uses the same functions to count them and to preview the move.
import time { Date }
import ./fleet { BookedVisit, VisitDetails }

// Of a truck's coming visits, those that can follow one that's leaving `old_day`. The maintenance
// system sets the days of those that have an order.
pub fn after(coming: [BookedVisit], old_day: Date) -> List<BookedVisit> {
  coming.filter(visit => visit.details.day > old_day and visit.order is none)
}

// `days` is negative for sooner. Returns none if any would run off the end of the calendar.
pub fn moved_by(visits: [BookedVisit], days: Int) -> List<BookedVisit>? {
  claim if result is some(all) { are_moved_by(all, visits, days) }

  var moved = List<BookedVisit>()
  for done, visit in visits {
    invariant are_moved_by(moved, visits[..done], days)

    day = try visit.details.day.plus_days(days)
    moved.push(BookedVisit { ..visit, details: VisitDetails { ..visit.details, day } })
  }

  moved
}

spec fn are_moved_by(moved: [BookedVisit], visits: [BookedVisit], days: Int) -> Bool {
  moved.size == visits.size and every i, was in visits {
    day = moved[i].details.day
    moved[i] == BookedVisit { ..was, details: VisitDetails { ..was.details, day } }
      and time.days_between(was.details.day, day) == days
  }
}
