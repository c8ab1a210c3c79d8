// When the fleet will be finished, and which trucks need an extra stop.
import time { Date }
import server/backend { Now, User }
import ../share/extra_stop { ExtraStop }
import ../share/fleet { TruckDetails }
import ../share/outlook { Finish, Forecast, Progress }
import ./access
import ./rollout { TruckPlan }
import ./state { State }
import ./update_report { ListedUpdate }

pub data TruckAtRisk {
  key id: Text,
  details: TruckDetails,
  stop: ExtraStop,
  at_risk: List<Forecast>,
}

// `updates` has those that some truck still needs, and `progress` adds them up.
pub data Overview {
  today: Date,
  truck_count: Int,
  progress: Progress,
  finish_with_stops: Finish,
  at_risk: List<TruckAtRisk>,
  updates: List<ListedUpdate>,
  may_change_visits: Bool,
}

export query get(user: User, db: State, now: Now) -> Overview {
  today = db.today(now)
  plans = rollout.fleet_plans(db, today)
  updates = under_way(db, plans)
  installed = updates.sum(update => update.progress.installed)

  var at_risk = List<TruckAtRisk>(), with_stops = List<Forecast>()
  for truck in plans {
    suggested = extra_stop.suggest(truck.workload)
    with_stops.append(forecasts_with(truck, suggested))
    stop = suggested else continue
    at_risk.push(TruckAtRisk {
      id: truck.id,
      details: truck.details,
      stop,
      at_risk: outlook.at_risk(truck.plan),
    })
  }

  Overview {
    today,
    truck_count: plans.size,
    progress: Progress(installed, plans.flat_map(truck => copy truck.forecasts)),
    finish_with_stops: outlook.finish(with_stops),
    at_risk: at_risk.sorted_by(truck => truck.stop.day),
    updates,
    may_change_visits: access.may(user, :change_visits),
  }
}

// The nearest deadline comes first.
fn under_way(db: State, plans: [TruckPlan]) -> List<ListedUpdate> {
  needed = Set.of(plans.flat_map(truck => truck.workload.jobs.map(job => copy job.update_id)))
  db.updates.all()
    .to_list()
    .filter(((id, _)) => needed.has(id))
    .map(((id, update)) => update_report.listed(id, update, update_report.statuses(db, plans, id)))
    .sorted_by(update => update.details.deadline)
}

fn forecasts_with(truck: TruckPlan, suggested: ExtraStop?) -> List<Forecast> {
  if suggested is some(stop) and stop.spare_minutes is some(minutes) {
    return outlook.forecasts(extra_stop.with_stop(truck.workload, stop.day, minutes).plan())
  }

  truck.forecasts
}
