// What the screen for one truck shows.
import time { Date }
import server/backend { Now, User }
import ../share/fleet { BookedVisit, TruckDetails }
import ./access
import ./state { State }
import ./trucks
import ./visits

pub data TruckReport {
  details: TruckDetails,
  is_retired: Bool,
  today: Date,
  visits: List<BookedVisit>,
  models: List<Text>,
  may_change_truck: Bool,
  may_change_visits: Bool,
}

export query get(user: User, db: State, now: Now, id: Text) -> TruckReport {
  saved = access.truck(db, user, id)
  today = db.today(now)
  TruckReport {
    details: saved.details,
    is_retired: saved.is_retired,
    today,
    visits: visits.starting(db, id, today),
    models: trucks.models(db),
    may_change_truck: access.may(user, :change_trucks),
    may_change_visits: access.may(user, :change_visits),
  }
}
