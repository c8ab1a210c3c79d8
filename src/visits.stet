// Workshop visits, which only planners book, move and cancel.
import calls { Edit, Seen }
import time { Date }
import unicode
import server/backend { Tx, User }
import ../share/fleet { BookedVisit, Repeat, VisitDetails }
import ../share/words
import ./access
import ./state { State, Visit }

// Books one visit, or a run of them. If any of the days is refused, none is booked.
export mutation book(
  user: User,
  edit db: State,
  edit tx: Tx,
  truck_id: Text,
  first: VisitDetails,
  repeat: Repeat? = none,
) {
  access.permit(user, :change_visits)
  _ = access.working_truck(db, user, truck_id)
  (times, days_apart) = (repeat?.times else 1, repeat?.days_apart else 0)
  for count in 0..times {
    day = first.day.plus_days(count * days_apart)
      else fail calls.invalid("That's too far in the future.", field: "day")
    id = tx.new_id()
    save(edit db, tx, id, truck_id, VisitDetails { ..first, day })
  }
}

// Moves a visit, or changes its minutes. One that was missed can be moved to a day that's to come.
export mutation change(
  user: User,
  edit db: State,
  edit tx: Tx,
  id: Text,
  details: Edit<VisitDetails>,
) -> VisitDetails {
  access.permit(user, :change_visits)
  visit = access.visit(db, user, id)
  save(edit db, tx, id, visit.truck_id, details.over(visit.details))
  access.visit(db, user, id).details
}

export mutation cancel(user: User, edit db: State, seen: Seen<BookedVisit>) {
  access.permit(user, :change_visits)
  id = seen.value.id
  seen.check_unchanged(BookedVisit { id, details: access.visit(db, user, id).details })
  db.visits.remove(id)
}

fn save(edit db: State, tx: Tx, id: Str, truck_id: Str, typed: VisitDetails) {
  today = db.today(tx.now)
  if typed.day < today {
    fail calls.invalid("That day has passed. Choose today or a later one.", field: "day")
  }

  same_day = db.visits.find(it => it.truck_and_day, (Text(truck_id), typed.day))
  if same_day is some((other_id, _)) and other_id != id {
    fail calls.invalid(
      "This truck already has a visit on {words.day(typed.day, today)}. Change that one instead.",
      field: "day",
    )
  }

  details = VisitDetails { ..typed, work: unicode.trim(typed.work) }
  db.visits.put(id, Visit { truck_id, details })
}

// A truck's visits on `first_day` and after, in order.
pub fn starting(db: State, truck_id: Str, first_day: Date) -> List<BookedVisit> {
  db.visits
    .all_by(it => it.truck_and_day)
    .under(Text(truck_id))
    .map(row => BookedVisit { id: row.key(), details: row.value().details })
    .filter(visit => visit.details.day >= first_day)
}
