// The extra stop to suggest for a truck that would miss a deadline.
import time { Date }
import ./fleet { BookedVisit, SpareMinutes, VisitDetails }
import ./outlook
import ./planning { Job, Plan, PlannedVisit, Workload }

// The truck has to stop by `day`, and `booked` is the visit that it already has then, if any.
// `spare_minutes` is the least that the day needs in all, or none if a whole day isn't enough.
pub data ExtraStop { day: Date, booked: BookedVisit?, spare_minutes: SpareMinutes? }

pub fn suggest(workload: Workload) -> ExtraStop? {
  spec at_risk = outlook.at_risk(workload.plan())

  // A stop is suggested just when the truck needs one, even if no stop would be long enough.
  claim (result is none) == outlook.needs_no_stop(workload.plan())
  claim (result is none) == at_risk.is_empty()

  // It's on the first deadline that would be missed, or today if that has passed.
  claim if result is some(stop) {
    stop.day >= workload.today
      and (every it in at_risk { stop.day <= it.job.deadline or stop.day == workload.today })
      and any it in at_risk { stop.day >= it.job.deadline }
  }

  // If the truck is in that day anyway, the suggestion is to extend that visit.
  claim if result is some(stop) {
    match stop.booked {
      some(visit) => workload.visits.has(visit) and visit.details.day == stop.day
      none => every visit in workload.visits { visit.details.day != stop.day }
    }
  }

  // A planner who books it has no need of another, and never loses minutes that they had.
  claim if result is some(stop) and stop.spare_minutes is some(minutes) {
    outlook.needs_no_stop(with_stop(workload, stop.day, minutes).plan())
      and minutes >= (stop.booked?.details.spare_minutes else 0)
  }

  last_days = outlook.at_risk(workload.plan()).map(it => outlook.last_day(it.job, workload.today))
  day = try last_days.min()
  booked = workload.visits.first_where(visit => visit.details.day == day)
  spare_minutes = least_minutes(workload, day, booked?.details.spare_minutes else 0)
  ExtraStop { day, booked, spare_minutes }
}

// The workload as it would be with `spare_minutes` on `day`, in place of any that it has then.
pub fn with_stop(workload: Workload, day: Date, spare_minutes: SpareMinutes) -> Workload {
  claim identical(result, Workload { ..workload, visits: result.visits })
  claim result.visits.filter(it => it.details.day != day)
    == workload.visits.filter(it => it.details.day != day)
  claim result.visits.filter(it => it.details.day == day).map(it => it.details.spare_minutes)
    == [spare_minutes]

  var visits = workload.visits.filter(visit => visit.details.day != day)
  visits.push(BookedVisit { id: "", details: VisitDetails { day, spare_minutes, work: "" } })
  Workload { ..workload, visits }
}

// Adding up the late updates isn't enough, since others may move forward into a new stop and crowd
// them out again. So this plans the truck afresh for each length that could make a difference.
fn least_minutes(workload: Workload, day: Date, start: SpareMinutes) -> SpareMinutes? {
  claim if result is some(enough) {
    enough >= start and outlook.needs_no_stop(with_stop(workload, day, enough).plan())
  }

  claim terminates

  var minutes = start
  loop {
    invariant minutes >= start
    decreases fleet.minutes_in_a_day - minutes

    plan = with_stop(workload, day, minutes).plan()
    if outlook.at_risk(plan).is_empty() { return minutes }
    prove every visit in plan.visits {
      if visit.day() == day { visit.booked.details.spare_minutes == minutes }
    }

    minutes = try SpareMinutes.of(try next_length(plan, day))
  }
}

// The fewest spare minutes on `day` that would let in one of the updates that it passes over.
fn next_length(plan: Plan, day: Date) -> Int? {
  proved require planning.is_by_day(plan.visits)
  proved require planning.waits_only_if_crowded_out(plan.visits, plan.unplaced)
  claim if result is some(length) {
    any visit in plan.visits {
      visit.day() == day and length > visit.booked.details.spare_minutes
    }
  }

  stop = try plan.visits.first_where(visit => visit.day() == day)
  later = plan.visits.filter(visit => visit.day() > day).flat_map(visit => copy visit.jobs)
  prove every job in later { planning.is_crowded_out(job, stop) }
  prove every job in plan.unplaced { planning.is_crowded_out(job, stop) }
  (later + plan.unplaced).map(job => length_for(job, stop)).min()
}

// The spare minutes that `stop` would need for `job` to fit in, when its turn came.
fn length_for(job: Job, stop: PlannedVisit) -> Int {
  claim result == stop.used + planning.minutes_ahead_of(job, stop.jobs) + job.minutes

  ahead = stop.jobs.filter(other => other.turn() <= job.turn())
  stop.used + planning.total_minutes(ahead) + job.minutes
}
