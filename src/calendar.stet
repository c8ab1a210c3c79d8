// The fleet's visits over a fortnight.
import calls
import time { Date }
import server/backend { Now, User }
import ../share/extra_stop { ExtraStop }
import ../share/planning { PlannedVisit }
import ./access
import ./rollout { TruckPlan }
import ./state { State }
import ./visits
import ../share/outlook

pub data CalendarTruck {
  key id: Text,
  number: Text,
  model: Text,
  visits: List<PlannedVisit>,
  stop: ExtraStop?,
}

// `due` names the updates that some truck still needs by then.
pub data CalendarDay { date: Date, due: List<Text> }

pub data Calendar {
  today: Date,
  days: List<CalendarDay>,
  trucks: List<CalendarTruck>,
  may_change_visits: Bool,
}

// `week` is how many weeks after today it starts, and may be negative.
export query get(user: User, db: State, now: Now, week: Int) -> Calendar {
  spec working = rollout.fleet_plans(db, db.today(now))

  // Every working truck has a row, with a stop just if it needs one.
  claim if succeeds {
    result.trucks.size == working.size and every i, row in result.trucks {
      row.id == working[i].id
        and row.stop == extra_stop.suggest(working[i].workload)
        and (row.stop is none) == outlook.needs_no_stop(working[i].plan)
    }
  }

  today = db.today(now)
  (first, last) = fortnight(today, week) else fail calls.not_found("That's off the calendar.")
  plans = rollout.fleet_plans(db, today)
  Calendar {
    today,
    days: first.through(last).map(date => CalendarDay { date, due: due_on(plans, date) }),
    trucks: plans.map(truck => CalendarTruck {
      id: truck.id,
      number: truck.details.number,
      model: truck.details.model,
      visits: visits_between(db, truck, first, last),
      stop: extra_stop.suggest(truck.workload),
    }),
    may_change_visits: access.may(user, :change_visits),
  }
}

fn fortnight(today: Date, week: Int) -> (Date, Date)? {
  first = try today.plus_days(try week.checked_mul(7))
  (first, try first.plus_days(13))
}

fn due_on(plans: [TruckPlan], date: Date) -> List<Text> {
  var names = List<Text>()
  for truck in plans {
    for job in truck.workload.jobs {
      if job.deadline == date and not names.has(job.name) { names.push(job.name) }
    }
  }

  names.sorted()
}

// A visit that has passed has nothing suggested, but still shows what was installed that day.
fn visits_between(db: State, truck: TruckPlan, first: Date, last: Date) -> List<PlannedVisit> {
  claim every visit in result {
    truck.plan.visits.has(visit)
      or (visit.jobs.is_empty()
        and visit.used == rollout.installed_minutes(db, truck.id, visit.day()))
  }

  booked = visits.starting(db, truck.id, first).filter(it => it.details.day <= last)
  booked.map(visit => {
    if truck.plan.visits.first_where(it => it.booked.id == visit.id) is some(planned) {
      return copy planned
    }

    used = rollout.used_on(db, truck.id, visit.details.day)
    PlannedVisit { booked: visit, used, jobs: [] }
  })
}
