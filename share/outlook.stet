// What a truck's plan means for its deadlines.
import time { Date }
import ./planning { Job, Plan }

pub table Standing | title: Str {
  on_time          | "On time"
  late             | "Late"
  no_room          | "No room"
}

// `day` is that of the visit that the update is suggested for, if one has room.
pub data Forecast { job: Job, day: Date? }

pub fn Forecast.standing(self) -> Standing {
  claim (result == :no_room) == (@day is none)
  claim (result == :late) == (@day is some(planned) and planned > @job.deadline)

  day = @day else return :no_room
  if day <= @job.deadline { :on_time } else { :late }
}

// The last day that will do. Once a deadline has passed, nothing can be sooner than today.
pub fn last_day(job: Job, today: Date) -> Date {
  if job.deadline < today { today } else { job.deadline }
}

pub fn forecasts(plan: Plan) -> List<Forecast> {
  // Each of the plan's updates is here once, with the day of its own visit.
  claim result.map(it => it.job) == plan.visits.flat_map(visit => visit.jobs) + plan.unplaced
  claim every it in result { is_in_plan(plan, it) }
  claim every job in plan.unplaced { result.has(Forecast { job, day: none }) }
  claim every visit in plan.visits {
    every job in visit.jobs { result.has(Forecast { job, day: visit.booked.details.day }) }
  }

  placed = plan.visits.flat_map(visit => visit.jobs.map(job => Forecast { job, day: visit.day() }))
  prove placed.map(it => it.job) == plan.visits.flat_map(visit => visit.jobs)
  placed + plan.unplaced.map(job => Forecast { job, day: none })
}

// The updates that the truck needs an extra stop for.
pub fn at_risk(plan: Plan) -> List<Forecast> {
  // No truck is passed as fine while an update has no room, or is late and could go in sooner.
  claim result.is_empty() == needs_no_stop(plan)

  // It lists just those updates, each of them once.
  claim result == forecasts(plan).filter(it => would_miss(it, plan.today))

  forecasts(plan).filter(it => not (it.day is some(day) and day <= last_day(it.job, plan.today)))
}

// When some outstanding updates will all be in. It's unknown while any of them has no room.
pub type Finish = done | on(Date) | unknown

pub fn finish(outstanding: [Forecast]) -> Finish {
  claim match result {
    :done => outstanding.is_empty()
    :unknown => any it in outstanding { it.day is none }
    :on(last) => (every it in outstanding { it.day is some(day) and day <= last })
      and any it in outstanding { it.day == last }
  }

  if outstanding.any(it => it.day is none) { return :unknown }
  last = outstanding.filter_map(it => it.day).max() else return :done
  :on(last)
}

// How many installations are done, and where the rest stand.
pub data Progress { installed: Int, on_time: Int, late: Int, no_room: Int, finish: Finish }

pub fn Progress.new(installed: Int, outstanding: [Forecast]) -> Progress {
  // Each outstanding update is counted once.
  claim result.on_time + result.late + result.no_room == outstanding.size
  claim result.no_room == outstanding.count(it => it.day is none)
  claim result.late == outstanding.count(it => it.day is some(day) and day > it.job.deadline)
  claim result.installed == installed and result.finish == finish(outstanding)

  Progress {
    installed,
    on_time: outstanding.count(it => it.standing() == :on_time),
    late: outstanding.count(it => it.standing() == :late),
    no_room: outstanding.count(it => it.standing() == :no_room),
    finish: finish(outstanding),
  }
}

pub fn Progress.total(self) -> Int { @installed + @on_time + @late + @no_room }

// ## What the claims mean

pub spec fn is_in_plan(plan: Plan, forecast: Forecast) -> Bool {
  day = forecast.day else return plan.unplaced.has(forecast.job)
  any visit in plan.visits {
    visit.booked.details.day == day and visit.jobs.has(forecast.job)
  }
}

// The update has no room, or is late and not going in today.
pub spec fn would_miss(forecast: Forecast, today: Date) -> Bool {
  day = forecast.day else return true
  day > forecast.job.deadline and day > today
}

pub spec fn needs_no_stop(plan: Plan) -> Bool {
  plan.unplaced.is_empty() and every visit in plan.visits {
    day = visit.booked.details.day
    every job in visit.jobs { day <= job.deadline or day <= plan.today }
  }
}
