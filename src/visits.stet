// Workshop visits, which only planners book, move and cancel.
import calls { Edit, Seen }
import time { Date }
import unicode
import server/backend { Tx, User }
import ../share/fleet { BookedVisit, Booking, VisitDetails }
import ../share/later_visits
import ../share/words
import ./access
import ./history
import ./state { Deed, State, Visit }

const too_far = "That's too far in the future."

// Books one visit, or a run of them. If any of the days is refused, none is booked.
export mutation book(user: User, edit db: State, edit tx: Tx, truck_id: Text, booking: Booking) {
  access.permit(user, :change_visits)
  _ = access.working_truck(db, user, truck_id)
  run = booking.visits() else fail calls.invalid(too_far)
  for details in run {
    invariant every id: Text {
      db.visits.row(id) == (old db).visits.row(id)
        or ((old db).visits.row(id) is none and db.visits.row(id)?.truck_id == truck_id)
    }

    if why_not(db, tx, Set(), truck_id, details.day) is some(reason) {
      fail calls.invalid(reason, field: "first.day")
    }

    db.visits.insert(tx.new_id(), Visit { truck_id, details: tidied(details) })
  }

  history.record(edit db, edit tx, truck_id, :booked(booking))
}

// Moves a visit, or changes its minutes. One that was missed can be moved to a day that's to come.
// With `moves_later`, the truck's later visits move by as many days, or else nothing is saved.
export mutation change(
  user: User,
  edit db: State,
  edit tx: Tx,
  id: Text,
  details: Edit<VisitDetails>,
  moves_later: Bool = false,
) -> VisitDetails {
  access.permit(user, :change_visits)
  visit = access.visit(db, user, id)
  changed = tidied(details.over(visit.details))
  (today, days) = (db.today(tx.now), time.days_between(visit.details.day, changed.day))
  later: List<BookedVisit> = if moves_later and days != 0 {
    later_visits.after(starting(db, visit.truck_id, today), visit.details.day)
  } else {
    []
  }

  var leaving_ids = Set.of(later.map(it => copy it.id))
  leaving_ids.add(id)
  if why_not(db, tx, leaving_ids, visit.truck_id, changed.day) is some(reason) {
    fail calls.invalid(reason, field: "day")
  }

  moved = later_visits.moved_by(later, days) else fail calls.invalid(too_far, field: "day")
  if moved.find_where(it => is_taken(db, leaving_ids, visit.truck_id, it.details.day)) is some(i) {
    (was, now) = (words.day(later[i].details.day, today), words.day(moved[i].details.day, today))
    reason: Text = "The visit on {was} would move to {now}, when this truck already has one."
    fail calls.invalid(reason, field: "day")
  }

  if changed != visit.details {
    put_all(edit db, visit.truck_id, moved)
    db.visits.put(id, Visit { ..visit, details: changed })
    deed: Deed = if moved.is_empty() {
      :changed(visit.details, changed)
    } else {
      :moved_with_later(visit.details, changed, moved.size)
    }

    history.record(edit db, edit tx, visit.truck_id, deed)
  }

  changed
}

fn put_all(edit db: State, truck_id: Text, visits: [BookedVisit]) {
  for visit in visits {
    db.visits.put(visit.id, Visit { truck_id, details: visit.details, order: visit.order })
  }
}

export mutation cancel(user: User, edit db: State, edit tx: Tx, seen: Seen<BookedVisit>) {
  access.permit(user, :change_visits)
  id = seen.value.id
  visit = access.visit(db, user, id)
  seen.check_unchanged(booked(id, visit))
  db.visits.remove(id)
  history.record(edit db, edit tx, visit.truck_id, :cancelled(visit.details.day))
}

// Says why the truck can't be given a visit on `day`, or returns none if it can.
fn why_not(db: State, tx: Tx, leaving_ids: Set<Text>, truck_id: Str, day: Date) -> Text? {
  today = db.today(tx.now)
  if day < today { return "That day has passed. Choose today or a later one." }

  if not is_taken(db, leaving_ids, truck_id, day) { return none }
  "This truck already has a visit on {words.day(day, today)}. Change that one instead."
}

// The visits in `leaving_ids` are being changed, so their days are free.
fn is_taken(db: State, leaving_ids: Set<Text>, truck_id: Str, day: Date) -> Bool {
  (id, _) = db.visits.find(it => it.truck_and_day, (Text(truck_id), day)) else return false
  not leaving_ids.has(id)
}

fn tidied(typed: VisitDetails) -> VisitDetails {
  VisitDetails { ..typed, work: unicode.trim(typed.work) }
}

pub fn booked(id: Str, visit: Visit) -> BookedVisit {
  BookedVisit { id, details: visit.details, order: visit.order }
}

// A truck's visits on `first_day` and after, in order.
pub fn starting(db: State, truck_id: Str, first_day: Date) -> List<BookedVisit> {
  claim are_saved_from(result, db, Text(truck_id), first_day)

  rows = db.visits.all_by(it => it.truck_and_day).under(Text(truck_id)).to_list()
  prove every (id, visit) in rows { db.visits.row(id) == visit and visit.truck_id == truck_id }
  prove every id: Text {
    if db.visits.row(id) is some(saved) and saved.truck_id == truck_id {
      any row in rows { row.0 == id }
    }
  }

  found =
    rows.map(((id, visit)) => booked(id, visit)).filter(visit => visit.details.day >= first_day)

  // The index sees to this, but a proof doesn't know that, and no day's minutes may count twice.
  for i in 1..found.size {
    if found[i - 1].details.day >= found[i].details.day { panic("a truck has one visit a day") }
  }

  found
}

// These are the truck's saved visits from `first_day` on, each of them once and in order.
pub spec fn are_saved_from(
  visits: [BookedVisit],
  db: State,
  truck_id: Text,
  first_day: Date,
) -> Bool {
  (every visit in visits {
    db.visits.row(visit.id) == Visit { truck_id, details: visit.details, order: visit.order }
      and visit.details.day >= first_day
  })
    and (every id: Text {
      if db.visits.row(id) is some(saved)
          and saved.truck_id == truck_id
          and saved.details.day >= first_day {
        any visit in visits { visit.id == id }
      }
    })
    and every i in 0..visits.size {
      every j in i + 1..visits.size { visits[i].details.day < visits[j].details.day }
    }
}
