// Gathers what the planner needs from the saved rows.
import time { Date }
import extra/text_order
import ../share/fleet { TruckDetails, UpdateDetails }
import ../share/outlook { Forecast }
import ../share/planning { Job, Plan, Spent, Workload }
import ./state { State, Truck }
import ./visits

pub type TruckPlan {
  pub id: Text,
  pub details: TruckDetails,
  pub workload: Workload,
  pub plan: Plan,
  pub forecasts: List<Forecast>,
}

// The plan for each truck that isn't retired, in the order of their numbers.
pub fn fleet_plans(db: State, today: Date) -> List<TruckPlan> {
  var plans = List<TruckPlan>()
  for row in db.trucks.all() {
    (id, truck) = (row.key(), row.value())
    if truck.is_retired { continue }
    given = workload(db, id, truck, today)
    plan = given.plan()
    forecasts = outlook.forecasts(plan)
    plans.push(TruckPlan { id, details: truck.details, workload: given, plan, forecasts })
  }

  text_order.sort_by(edit plans, it => it.details.number)
  plans
}

pub fn workload(db: State, truck_id: Str, truck: Truck, today: Date) -> Workload {
  spent = db.installations.all()
    .under(Text(truck_id))
    .values()
    .filter(it => it.day >= today)
    .map(it => Spent { day: it.day, minutes: it.minutes })

  Workload {
    today,
    visits: visits.starting(db, truck_id, today),
    jobs: if truck.is_retired { [] } else { outstanding(db, truck_id, truck.details) },
    spent,
  }
}

fn outstanding(db: State, truck_id: Str, truck: TruckDetails) -> List<Job> {
  // Nothing that's installed is suggested again.
  claim every job in result {
    db.installations.row((Text(truck_id), job.update_id)) is none
  }

  // Every other update that's for this truck is planned, with its own minutes and deadline.
  claim every id: Text {
    if db.updates.row(id) is some(update)
        and not update.is_withdrawn
        and update.details.is_for(truck)
        and db.installations.row((Text(truck_id), id)) is none {
      any job in result {
        job.update_id == id
          and job.minutes == update.details.minutes
          and job.deadline == update.details.deadline
      }
    }
  }

  var jobs = List<Job>()
  for row in db.updates.all() {
    (update_id, update) = (row.key(), row.value())
    if update.is_withdrawn or not update.details.is_for(truck) { continue }
    if db.installations.has((Text(truck_id), update_id)) { continue }

    UpdateDetails { name, minutes, deadline, .. } = update.details
    jobs.push(Job { update_id, name, minutes, deadline })
  }

  jobs
}
