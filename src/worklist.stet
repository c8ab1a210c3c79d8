// What the software team has to install in the coming week.
import time { Date }
import server/backend { Now, User }
import ../share/fleet { TruckDetails }
import ../share/planning { PlannedVisit }
import ./access
import ./rollout
import ./state { State }
import ./truck_report { InstalledUpdate }

// `done` is what has been ticked off for the visit's day.
pub data Appointment {
  truck_id: Text,
  truck: TruckDetails,
  visit: PlannedVisit,
  done: List<InstalledUpdate>,
}

// The appointments are in order of day, and then of truck. A visit with no software work isn't one.
pub data Worklist { today: Date, appointments: List<Appointment>, may_record: Bool }

export query get(user: User, db: State, now: Now) -> Worklist {
  today = db.today(now)
  var appointments = List<Appointment>()
  for truck in rollout.fleet_plans(db, today) {
    for visit in truck.plan.visits {
      if time.days_between(today, visit.day()) >= 7 { break }
      if visit.jobs.is_empty() and visit.used == 0 { continue }

      done = truck_report.installed_on(db, truck.id).filter(it => it.record.day == visit.day())
      appointments.push(Appointment { truck_id: truck.id, truck: truck.details, visit, done })
    }
  }

  Worklist {
    today,
    appointments: appointments.sorted_by(it => it.visit.day()),
    may_record: access.may(user, :record_installations),
  }
}
