// Gathers what the planner needs from the saved rows.
import time { Date }
import ../share/fleet { TruckDetails, UpdateDetails }
import ../share/planning { Job, Spent, Workload }
import ./state { State, Truck }
import ./visits

pub fn workload(db: State, truck_id: Str, truck: Truck, today: Date) -> Workload {
  spent = db.installations.all()
    .under(Text(truck_id))
    .values()
    .filter(it => it.day >= today)
    .map(it => Spent { day: it.day, minutes: it.minutes })

  Workload {
    today,
    visits: visits.starting(db, truck_id, today),
    jobs: if truck.is_retired { [] } else { outstanding(db, truck_id, truck.details) },
    spent,
  }
}

fn outstanding(db: State, truck_id: Str, truck: TruckDetails) -> List<Job> {
  // Nothing that's installed is suggested again.
  claim every job in result {
    db.installations.row((Text(truck_id), job.update_id)) is none
  }

  var jobs = List<Job>()
  for row in db.updates.all() {
    (update_id, update) = (row.key(), row.value())
    if update.is_withdrawn or not update.details.is_for(truck) { continue }
    if db.installations.has((Text(truck_id), update_id)) { continue }

    UpdateDetails { name, minutes, deadline, .. } = update.details
    jobs.push(Job { update_id, name, minutes, deadline })
  }

  jobs
}
