// The box that has a truck's later visits follow the one that's being moved.
import time { Date }
import ../../share/fleet { BookedVisit, VisitDetails }
import ../../share/later_visits

// Later visits, as they're saved, and how many days they would move by.
pub data Followers { visits: List<BookedVisit> = [], days: Int = 0 }

// Those of `coming` that could follow a visit from `saved_day`. None can until its day differs.
pub fn Followers.new(coming: [BookedVisit], saved_day: Date, typed_day: Date?) -> Followers {
  days = time.days_between(saved_day, typed_day else saved_day)
  if days == 0 { return Followers {} }
  Followers { visits: later_visits.after(coming, saved_day), days }
}

// The `leader` as it's typed, and then these on their new days. Returns none until the form is
// filled, or if any would run off the end of the calendar.
pub fn Followers.behind(self, leader: VisitDetails?) -> List<VisitDetails>? {
  moved = try later_visits.moved_by(@visits, @days)
  [try leader] + moved.map(it => copy it.details)
}

pub view LaterVisitsBox(count: Int, edit is_ticked: Bool) {
  if count > 0 {
    <label>
      <input type="checkbox" checked={edit @is_ticked}/>
      "Move {count.with_noun("later visit", "later visits")} too"
    </label>
  }
}
