// Workshop visits, which only planners book, move and cancel.
import calls { Edit, Seen }
import time { Date }
import server/backend { Tx, User }
import ../share/fleet { BookedVisit, Booking, VisitDetails }
import ../share/later_visits
import ../share/typed_text
import ../share/words
import ./access
import ./entered
import ./history
import ./state { Deed, State, Visit }

const too_far = "That's too far in the future."

// Books one visit, or a run of them. If any of the days is refused, none is booked.
export mutation book(user: User, edit db: State, edit tx: Tx, truck_id: Text, booking: Booking) {
  access.permit(user, :change_visits)
  _ = access.working_truck(db, user, truck_id)
  run = booking.visits() else fail calls.invalid(too_far)
  diary = Diary { truck_id, today: db.today(tx.now) }
  for details in run {
    invariant every id: Text {
      db.visits.row(id) == (old db).visits.row(id)
        or ((old db).visits.row(id) is none
          and db.visits.row(id) is some(new)
          and new.truck_id == truck_id
          and new.order is none
          and not typed_text.has_control_character(new.details.work))
    }

    diary.check_free(db, details.day, "first.day")
    visit = Visit { truck_id, details: entered.visit(details, none, "first.work") }
    db.visits.insert(tx.new_id(), visit)
  }

  history.record(edit db, edit tx, truck_id, :booked(booking))
}

// Moves a visit, or changes its minutes. One that was missed can be moved to a day that's to come.
// With `moves_later`, the truck's later visits move by as many days, or else nothing is saved.
export mutation change(
  user: User,
  edit db: State,
  edit tx: Tx,
  id: Text,
  details: Edit<VisitDetails>,
  moves_later: Bool = false,
) -> VisitDetails {
  // If asked, each later visit moves as far as this one, and only its day changes. The rest stay.
  claim if succeeds and (old db).visits.row(id) is some(leader) {
    db.visits.row(id) == Visit { ..leader, details: result } and every other_id: Text {
      (was, now) = ((old db).visits.row(other_id), db.visits.row(other_id))
      if moves_later and is_later(was, leader, (old db).today(old tx.now)) {
        is_moved_by(was, now, time.days_between(leader.details.day, result.day))
      } else {
        other_id == id or now == was
      }
    }
  }

  // No other truck's visit ever changes, nor another that has an order.
  claim every other_id: Text {
    if other_id != id
        and (old db).visits.row(other_id) is some(was)
        and (was.order is not none or was.truck_id != (old db).visits.row(id)?.truck_id) {
      db.visits.row(other_id) == was
    }
  }

  // The visits that move stay the same number of days apart.
  claim every a: Text {
    every b: Text {
      if day_of(db, a) != day_of(old db, a) and day_of(db, b) != day_of(old db, b) {
        days_apart(db, a, b) == days_apart(old db, a, b)
      }
    }
  }

  // However many move, the truck's history gets one entry.
  claim if succeeds and (old db).visits.row(id) is some(was) and result != was.details {
    db.history.count_in(:under(was.truck_id)) == (old db).history.count_in(:under(was.truck_id)) + 1
  }

  claim if fails { identical(db, old db) }

  access.permit(user, :change_visits)
  visit = access.visit(db, user, id)
  changed = entered.visit(details.over(visit.details), visit.details, "work")
  today = db.today(tx.now)
  has_followers = moves_later and changed.day != visit.details.day
  later: List<BookedVisit> = if has_followers { later_than(db, visit, today) } else { [] }
  moved = checked_move(db, id, visit, changed.day, later, today)
  if changed != visit.details { save_change(edit db, edit tx, id, visit, changed, moved) }
  changed
}

// The visits that can follow `leader` when it moves.
fn later_than(db: State, leader: Visit, today: Date) -> List<BookedVisit> {
  claim every it in result {
    db.visits.row(it.id) == Visit { truck_id: leader.truck_id, details: it.details }
      and it.order is none
  }

  claim every id: Text {
    is_later(db.visits.row(id), leader, today) == any it in result { it.id == id }
  }

  later_visits.after(starting(db, leader.truck_id, today), leader.details.day)
}

// Returns `later` on their new days. It refuses unless those days are free, and the leader's too.
fn checked_move(
  db: State,
  leader_id: Str,
  leader: Visit,
  day: Date,
  later: [BookedVisit],
  today: Date,
) -> List<BookedVisit> {
  var diary = Diary {
    truck_id: leader.truck_id,
    today,
    leaving_ids: Set.of(later.map(it => copy it.id)),
  }

  diary.leaving_ids.add(leader_id)
  diary.check_free(db, day, "day")

  moved = later_visits.moved_by(later, time.days_between(leader.details.day, day))
    else fail calls.invalid(too_far, field: "day")
  for i, visit in moved {
    diary.check_free(db, visit.details.day, "day", following_from: later[i].details.day)
  }

  moved
}

fn save_change(
  edit db: State,
  edit tx: Tx,
  id: Text,
  was: Visit,
  changed: VisitDetails,
  moved: [BookedVisit],
) {
  put_all(edit db, was.truck_id, moved)
  db.visits.put(id, Visit { ..was, details: changed })
  history.record(edit db, edit tx, was.truck_id, deed_of(was.details, changed, moved.size))
}

fn deed_of(was: VisitDetails, now: VisitDetails, later_count: Int) -> Deed {
  if later_count == 0 { :changed(was, now) } else { :moved_with_later(was, now, later_count) }
}

fn put_all(edit db: State, truck_id: Text, visits: [BookedVisit]) {
  claim identical(db, State { ..old db, visits: db.visits })
  claim are_put(visits, truck_id, old db, db)

  for done, visit in visits {
    invariant identical(db, State { ..old db, visits: db.visits })
    invariant are_put(visits[..done], truck_id, old db, db)

    db.visits.put(visit.id, Visit { truck_id, details: visit.details, order: visit.order })
  }
}

export mutation cancel(user: User, edit db: State, edit tx: Tx, seen: Seen<BookedVisit>) {
  access.permit(user, :change_visits)
  id = seen.value.id
  visit = access.visit(db, user, id)
  seen.check_unchanged(booked(id, visit))
  db.visits.remove(id)
  history.record(edit db, edit tx, visit.truck_id, :cancelled(visit.details.day))
}

// Judges which days a truck's visits can have. Those in `leaving_ids` are being changed, so their
// days are free.
type Diary { truck_id: Text, today: Date, leaving_ids: Set<Text> = Set() }

// Nobody typed the day of a visit that's following another, so its refusal says where it came from.
fn Diary.check_free(self, db: State, day: Date, field: Str, following_from: Date? = none) {
  if day < @today {
    fail calls.invalid("That day has passed. Choose today or a later one.", field: field)
  }

  (id, _) = db.visits.find(it => it.truck_and_day, (copy @truck_id, day)) else return
  if @leaving_ids.has(id) { return }

  taken = words.day(day, @today)
  reason: Text = match following_from {
    none => "This truck already has a visit on {taken}. Change that one instead."
    some(old_day) => {
      was = words.day(old_day, @today)
      "The visit on {was} would move to {taken}, when this truck already has one."
    }
  }

  fail calls.invalid(reason, field: field)
}

pub fn booked(id: Str, visit: Visit) -> BookedVisit {
  BookedVisit { id, details: visit.details, order: visit.order }
}

// A truck's visits on `first_day` and after, in order.
pub fn starting(db: State, truck_id: Str, first_day: Date) -> List<BookedVisit> {
  claim are_saved_from(result, db, Text(truck_id), first_day)

  rows = db.visits.all_by(it => it.truck_and_day).under(Text(truck_id)).to_list()
  prove every (id, visit) in rows { db.visits.row(id) == visit and visit.truck_id == truck_id }
  prove every id: Text {
    if db.visits.row(id) is some(saved) and saved.truck_id == truck_id {
      any row in rows { row.0 == id }
    }
  }

  found =
    rows.map(((id, visit)) => booked(id, visit)).filter(visit => visit.details.day >= first_day)

  // The index sees to this, but a proof doesn't know that, and no day's minutes may count twice.
  for i in 1..found.size {
    if found[i - 1].details.day >= found[i].details.day { panic("a truck has one visit a day") }
  }

  found
}

// ## What the claims mean

// These are the truck's saved visits from `first_day` on, each of them once and in order.
pub spec fn are_saved_from(
  visits: [BookedVisit],
  db: State,
  truck_id: Text,
  first_day: Date,
) -> Bool {
  (every visit in visits {
    db.visits.row(visit.id) == Visit { truck_id, details: visit.details, order: visit.order }
      and visit.details.day >= first_day
  })
    and (every id: Text {
      if db.visits.row(id) is some(saved)
          and saved.truck_id == truck_id
          and saved.details.day >= first_day {
        any visit in visits { visit.id == id }
      }
    })
    and every i in 0..visits.size {
      every j in i + 1..visits.size { visits[i].details.day < visits[j].details.day }
    }
}

spec fn is_later(saved: Visit?, leader: Visit, today: Date) -> Bool {
  saved is some(visit)
    and visit.truck_id == leader.truck_id
    and visit.details.day > leader.details.day
    and visit.details.day >= today
    and visit.order is none
}

spec fn is_moved_by(before: Visit?, after: Visit?, days: Int) -> Bool {
  before is some(was)
    and after is some(now)
    and now == Visit { ..was, details: VisitDetails { ..was.details, day: now.details.day } }
    and time.days_between(was.details.day, now.details.day) == days
}

spec fn day_of(db: State, id: Text) -> Date? { db.visits.row(id)?.details.day }

spec fn days_apart(db: State, a: Text, b: Text) -> Int? {
  time.days_between(try day_of(db, a), try day_of(db, b))
}

// Each id that's among the visits has the row of one of them, and the other rows are as they were.
spec fn are_put(visits: [BookedVisit], truck_id: Text, before: State, after: State) -> Bool {
  every id: Text {
    if any it in visits { it.id == id } {
      any it in visits {
        it.id == id
          and after.visits.row(id) == Visit { truck_id, details: it.details, order: it.order }
      }
    } else {
      after.visits.row(id) == before.visits.row(id)
    }
  }
}
