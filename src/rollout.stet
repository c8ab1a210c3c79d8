// Gathers what the planner needs from the saved rows.
import time { Date }
import extra/text_order
import ../share/fleet { TruckDetails, UpdateDetails }
import ../share/outlook { Forecast }
import ../share/planning { Job, Plan, Spent, Workload }
import ./state { State, Truck, Visit }
import ./visits

pub type TruckPlan {
  pub readonly id: Text,
  pub readonly details: TruckDetails,
  pub readonly workload: Workload,
  pub readonly plan: Plan,
  pub readonly forecasts: List<Forecast>,
}
  claim @workload.plan() returns _ and identical(@plan, @workload.plan())
  claim outlook.forecasts(@plan) returns _ and identical(@forecasts, outlook.forecasts(@plan))

// The plan for each truck that isn't retired, in the order of their numbers.
pub fn fleet_plans(db: State, today: Date) -> List<TruckPlan> {
  claim are_whole_fleet(result, db, today)

  var plans = List<TruckPlan>()
  for row in db.trucks.all() {
    invariant every it in plans { is_working_truck(it, db, today) }
    invariant every it in plans { _rest.rows_left().get(it.id) is none }
    invariant plans.all_distinct(it => it.id)
    invariant every id: Text {
      if db.trucks.row(id) is some(it) and not it.is_retired and _rest.rows_left().get(id) is none {
        any done in plans { done.id == id }
      }
    }

    (id, truck) = (row.key(), row.value())
    if truck.is_retired { continue }
    given = workload(db, id, truck, today)
    plan = given.plan()
    forecasts = outlook.forecasts(plan)
    plans.push(TruckPlan { id, details: truck.details, workload: given, plan, forecasts })
  }

  prove are_whole_fleet(plans, db, today)
  spec unsorted = plans
  plans.sort_by(it => text_order.sort_key(it.details.number))
  prove is_permutation(plans, unsorted)
  plans
}

pub fn workload(db: State, truck_id: Str, truck: Truck, today: Date) -> Workload {
  claim is_as_saved(result, db, Text(truck_id), truck, today)

  Workload {
    today,
    visits: visits.starting(db, truck_id, today),
    jobs: if truck.is_retired { [] } else { outstanding(db, truck_id, truck.details) },
    spent: spent_from(db, truck_id, today),
  }
}

// The minutes that went on a truck's installations on `day`, which may have passed.
pub fn used_on(db: State, truck_id: Str, day: Date) -> Int {
  claim result == installed_minutes(db, Text(truck_id), day)

  spent_from(db, truck_id, day).sum(it => if it.day == day { it.minutes } else { 0 })
}

fn spent_from(db: State, truck_id: Str, first_day: Date) -> List<Spent> {
  claim are_recorded_from(result, db, Text(truck_id), first_day)

  records = db.installations.all().under(Text(truck_id)).to_list()

  // The walk and the truck's saved rows have the same members in the same order, so they're equal.
  spec saved = db.installations.entries().filter(it => it.0.0 == truck_id)
  prove every it in records { it.0.0 == truck_id }
  prove every it in saved { records.has(it) }
  prove records.strictly_sorted((a, b) => a.0 < b.0)
  prove saved.strictly_sorted((a, b) => a.0 < b.0)
  proof same_members_sorted(records, saved, (a, b) => a.0 < b.0)

  records
    .filter(it => it.1.day >= first_day)
    .map(it => Spent { day: it.1.day, minutes: it.1.minutes })
}

fn outstanding(db: State, truck_id: Str, truck: TruckDetails) -> List<Job> {
  claim are_outstanding(result, db, Text(truck_id), truck)

  var jobs = List<Job>()
  for row in db.updates.all() {
    (update_id, update) = (row.key(), row.value())
    if update.is_withdrawn or not update.details.is_for(truck) { continue }
    if db.installations.has((Text(truck_id), update_id)) { continue }

    UpdateDetails { name, minutes, deadline, .. } = update.details
    jobs.push(Job { update_id, name, minutes, deadline })
  }

  jobs
}

// The updates that a truck would drop by changing from `was` to `now`, even if it's retired.
pub fn dropped(db: State, truck_id: Str, was: TruckDetails, now: TruckDetails) -> List<Job> {
  claim are_dropped(result, db, Text(truck_id), was, now)

  kept_ids = outstanding(db, truck_id, now).map(job => copy job.update_id)
  planning.in_turn(outstanding(db, truck_id, was).filter(job => not kept_ids.has(job.update_id)))
}

// The planner's rules, said of the saved rows and not of what's gathered from them.
pub proof fn plan_keeps_to_what_is_saved(
  given: Workload,
  db: State,
  truck_id: Text,
  truck: Truck,
  today: Date,
) {
  require is_as_saved(given, db, truck_id, truck, today)

  // A visit's updates fit in its saved minutes, less those that are recorded for that day.
  claim if given.plan() returns plan {
    every visit in plan.visits {
      db.visits.row(visit.booked.id)
          == Visit { truck_id, details: visit.booked.details, order: visit.booked.order }
        and visit.day() >= today
        and visit.used == installed_minutes(db, truck_id, visit.day())
        and (visit.jobs.is_empty()
          or visit.used + visit.jobs.sum(job => job.minutes) <= visit.booked.details.spare_minutes)
    }
  }

  // Each of them is one that the truck needs, and is given all the minutes that it's listed with.
  claim if given.plan() returns plan {
    every visit in plan.visits {
      every job in visit.jobs {
        is_needed(db, truck_id, truck.details, job.update_id) and is_as_listed(job, db)
      }
    }
  }
}

// ## What the claims mean

// There's one plan for each truck that isn't retired, and it's made from that truck's own rows.
pub spec fn are_whole_fleet(plans: [TruckPlan], db: State, today: Date) -> Bool {
  (every it in plans { is_working_truck(it, db, today) })
    and (every id: Text {
      if db.trucks.row(id) is some(truck) and not truck.is_retired {
        any it in plans { it.id == id }
      }
    })
    and plans.all_distinct(it => it.id)
}

pub spec fn is_working_truck(plan: TruckPlan, db: State, today: Date) -> Bool {
  opaque

  db.trucks.row(plan.id) is some(truck)
    and not truck.is_retired
    and plan.details == truck.details
    and is_as_saved(plan.workload, db, plan.id, truck, today)
}

pub spec fn is_as_saved(
  given: Workload,
  db: State,
  truck_id: Text,
  truck: Truck,
  today: Date,
) -> Bool {
  given.today == today
    and visits.are_saved_from(given.visits, db, truck_id, today)
    and are_recorded_from(given.spent, db, truck_id, today)
    and if truck.is_retired {
      given.jobs.is_empty()
    } else {
      are_outstanding(given.jobs, db, truck_id, truck.details)
    }
}

spec fn are_recorded_from(spent: [Spent], db: State, truck_id: Text, first_day: Date) -> Bool {
  every day: Date {
    if day >= first_day {
      planning.minutes_on(spent, day) == installed_minutes(db, truck_id, day)
    }
  }
}

// The jobs are the updates that the truck needs, each of them once and as it's listed.
spec fn are_outstanding(jobs: [Job], db: State, truck_id: Text, truck: TruckDetails) -> Bool {
  (every job in jobs {
    is_needed(db, truck_id, truck, job.update_id) and is_as_listed(job, db)
  })
    and (every id: Text {
      if is_needed(db, truck_id, truck, id) {
        any job in jobs { job.update_id == id }
      }
    })
    and every i in 0..jobs.size {
      every j in i + 1..jobs.size { jobs[i].update_id != jobs[j].update_id }
    }
}

// The jobs are the updates that it needs before and not after, as listed and nearest deadline
// first.
pub spec fn are_dropped(
  jobs: [Job],
  db: State,
  truck_id: Text,
  was: TruckDetails,
  now: TruckDetails,
) -> Bool {
  (every id: Text {
    (any job in jobs { job.update_id == id })
      == (is_needed(db, truck_id, was, id) and not is_needed(db, truck_id, now, id))
  })
    and (every job in jobs { is_as_listed(job, db) })
    and every i in 1..jobs.size { jobs[i - 1].deadline <= jobs[i].deadline }
}

spec fn is_as_listed(job: Job, db: State) -> Bool {
  db.updates.row(job.update_id) is some(update)
    and job.name == update.details.name
    and job.minutes == update.details.minutes
    and job.deadline == update.details.deadline
}

pub spec fn is_needed(db: State, truck_id: Text, truck: TruckDetails, update_id: Text) -> Bool {
  db.updates.row(update_id) is some(update)
    and not update.is_withdrawn
    and update.details.is_for(truck)
    and db.installations.row((truck_id, update_id)) is none
}

// The minutes of the installations that are recorded for a truck on a day.
pub spec fn installed_minutes(db: State, truck_id: Text, day: Date) -> Int {
  db.installations.entries().sum(((key, record)) => {
    if key.0 == truck_id and record.day == day { record.minutes } else { 0 }
  })
}
