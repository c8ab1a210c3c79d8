// When the fleet will be finished, and which trucks need an extra stop.
import time { Date }
import server/backend { Now, User }
import ../share/extra_stop { ExtraStop }
import ../share/fleet { TruckDetails }
import ../share/outlook { Finish, Forecast, Progress }
import ../share/planning { Workload }
import ./access
import ./rollout { TruckPlan }
import ./state { State }
import ./update_report { ListedUpdate }

pub data TruckAtRisk {
  key id: Text,
  details: TruckDetails,
  stop: ExtraStop,
  at_risk: List<Forecast>,
}

// `updates` has those that some truck still needs, and `progress` adds them up.
pub data Overview {
  today: Date,
  truck_count: Int,
  progress: Progress,
  finish_with_stops: Finish,
  at_risk: List<TruckAtRisk>,
  updates: List<ListedUpdate>,
  may_change_visits: Bool,
}

export query get(user: User, db: State, now: Now) -> Overview {
  spec working = rollout.fleet_plans(db, db.today(now))
  claim succeeds and lists_those_at_risk(result.at_risk, working)
  claim succeeds and is_finish_of(result.progress.finish, working)

  // The stops are there to meet the deadlines, so the date that they give is never after them all.
  claim succeeds and if result.finish_with_stops is :on(last) { is_in_time(last, working) }

  today = db.today(now)
  plans = rollout.fleet_plans(db, today)
  updates = under_way(db, plans)
  installed = updates.sum(update => update.progress.installed)

  var at_risk = List<TruckAtRisk>(), with_stops = List<Forecast>()
  for done, truck in plans {
    invariant lists_those_at_risk(at_risk, plans[..done])
    invariant every it in with_stops {
      if it.day is some(day) { is_in_time(day, plans) }
    }

    suggested = extra_stop.suggest(truck.workload)
    with_stops.append(forecasts_with(truck, suggested))
    stop = suggested else continue
    at_risk.push(TruckAtRisk {
      id: truck.id,
      details: truck.details,
      stop,
      at_risk: outlook.at_risk(truck.plan),
    })
  }

  Overview {
    today,
    truck_count: plans.size,
    progress: fleet_progress(installed, plans),
    finish_with_stops: outlook.finish(with_stops),
    at_risk: at_risk.sorted_by(truck => truck.stop.day),
    updates,
    may_change_visits: access.may(user, :change_visits),
  }
}

fn fleet_progress(installed: Int, plans: [TruckPlan]) -> Progress {
  claim is_finish_of(result.finish, plans)

  outstanding = plans.flat_map(truck => copy truck.forecasts)
  prove every truck in plans { has_its_plans_days(truck) } by { forecasts_follow_plan(truck) }
  prove every truck in plans {
    every it in truck.forecasts { outstanding.has(it) }
  }

  prove every it in outstanding {
    any truck in plans { truck.forecasts.has(it) }
  }

  Progress(installed, outstanding)
}

// The nearest deadline comes first.
fn under_way(db: State, plans: [TruckPlan]) -> List<ListedUpdate> {
  needed = Set.of(plans.flat_map(truck => truck.workload.jobs.map(job => copy job.update_id)))
  db.updates.all()
    .to_list()
    .filter(((id, _)) => needed.has(id))
    .map(((id, update)) => update_report.listed(id, update, update_report.statuses(db, plans, id)))
    .sorted_by(update => update.details.deadline)
}

// The truck's forecasts once it has made its stop. They have no days if none would be long enough.
fn forecasts_with(truck: TruckPlan, suggested: ExtraStop?) -> List<Forecast> {
  proved require extra_stop.suggest(truck.workload) returns _
  proved require identical(suggested, extra_stop.suggest(truck.workload))
  claim every it in result {
    if it.day is some(day) { will_do(day, truck.workload) }
  }

  stop = suggested else return forecasts_in_time(truck.workload)
  minutes = stop.spare_minutes else return truck.forecasts.map(it => Forecast { ..it, day: none })
  forecasts_in_time(extra_stop.with_stop(truck.workload, stop.day, minutes))
}

fn forecasts_in_time(given: Workload) -> List<Forecast> {
  proved require outlook.needs_no_stop(given.plan())
  claim every it in result {
    if it.day is some(day) { will_do(day, given) }
  }

  outlook.forecasts(given.plan())
}

// ## What the claims mean

spec fn lists_those_at_risk(listed: [TruckAtRisk], plans: [TruckPlan]) -> Bool {
  listed.size == plans.count(truck => not outlook.needs_no_stop(truck.plan))
    and (every truck in plans {
      outlook.needs_no_stop(truck.plan) or any it in listed { it.id == truck.id }
    })
    and every it in listed {
      any truck in plans { is_advice_for(it, truck) }
    }
}

spec fn is_advice_for(listed: TruckAtRisk, truck: TruckPlan) -> Bool {
  listed.id == truck.id
    and listed.details == truck.details
    and not outlook.needs_no_stop(truck.plan)
    and listed.at_risk == outlook.at_risk(truck.plan)
    and extra_stop.suggest(truck.workload) == listed.stop
}

// There's no date while any update has no room. Otherwise it's the last day with work planned.
spec fn is_finish_of(finish: Finish, plans: [TruckPlan]) -> Bool {
  match finish {
    :done => every truck in plans { truck.workload.jobs.is_empty() }
    :unknown => any truck in plans { not truck.plan.unplaced.is_empty() }
    :on(last) => (every truck in plans {
      truck.plan.unplaced.is_empty()
        and every visit in truck.plan.visits { visit.jobs.is_empty() or visit.day() <= last }
    })
      and any truck in plans {
        any visit in truck.plan.visits { not visit.jobs.is_empty() and visit.day() == last }
      }
  }
}

// `day` is no later than the last day that will do for some update that a truck needs.
spec fn is_in_time(day: Date, plans: [TruckPlan]) -> Bool {
  any truck in plans { will_do(day, truck.workload) }
}

spec fn will_do(day: Date, given: Workload) -> Bool {
  any job in given.jobs { day <= job.deadline or day <= given.today }
}

// ## For the proof of the finish date

spec fn has_its_plans_days(truck: TruckPlan) -> Bool {
  (truck.workload.jobs.is_empty() or truck.forecasts.size > 0)
    and (truck.plan.unplaced.is_empty() or any it in truck.forecasts { it.day is none })
    and (every visit in truck.plan.visits {
      visit.jobs.is_empty() or any it in truck.forecasts { it.day == visit.day() }
    })
    and every it in truck.forecasts {
      match it.day {
        none => not truck.plan.unplaced.is_empty()
        some(day) => any visit in truck.plan.visits {
          not visit.jobs.is_empty() and visit.day() == day
        }
      }
    }
}

proof fn forecasts_follow_plan(truck: TruckPlan) {
  claim has_its_plans_days(truck)

  prove truck.plan.unplaced.is_empty()
    or truck.forecasts.has(Forecast { job: truck.plan.unplaced[0], day: none })
  prove every visit in truck.plan.visits {
    visit.jobs.is_empty() or truck.forecasts.has(Forecast { job: visit.jobs[0], day: visit.day() })
  }
}
