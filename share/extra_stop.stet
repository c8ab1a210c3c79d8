// The extra stop to suggest for a truck that would miss a deadline.
import time { Date }
import ./fleet { BookedVisit, SpareMinutes, VisitDetails }
import ./outlook
import ./planning { Plan, Workload }

// The truck has to stop by `day`, and `booked` is the visit that it already has then, if any.
// `spare_minutes` is the least that the day needs in all, or none if a whole day isn't enough.
pub data ExtraStop { day: Date, booked: BookedVisit?, spare_minutes: SpareMinutes? }

pub fn suggest(workload: Workload) -> ExtraStop? {
  last_days = outlook.at_risk(workload.plan()).map(it => outlook.last_day(it.job, workload.today))
  day = try last_days.min()
  booked = workload.visits.first_where(visit => visit.details.day == day)
  spare_minutes = least_minutes(workload, day, booked?.details.spare_minutes else 0)
  ExtraStop { day, booked, spare_minutes }
}

// The workload as it would be with `spare_minutes` on `day`, in place of any that it has then.
pub fn with_stop(workload: Workload, day: Date, spare_minutes: SpareMinutes) -> Workload {
  var visits = workload.visits.filter(visit => visit.details.day != day)
  visits.push(BookedVisit { id: "", details: VisitDetails { day, spare_minutes, work: "" } })
  Workload { ..workload, visits }
}

// Adding up the late updates isn't enough, since others may move forward into a new stop and crowd
// them out again. So this plans the truck afresh for each length that could make a difference.
fn least_minutes(workload: Workload, day: Date, start: SpareMinutes) -> SpareMinutes? {
  var minutes = start
  loop {
    plan = with_stop(workload, day, minutes).plan()
    if outlook.at_risk(plan).is_empty() { return minutes }
    minutes = try SpareMinutes.of(try next_length(plan, day))
  }
}

// The fewest spare minutes on `day` that would let in one of the updates that it passes over.
fn next_length(plan: Plan, day: Date) -> Int? {
  stop = try plan.visits.first_where(visit => visit.day() == day)
  later = plan.visits.filter(visit => visit.day() > day).flat_map(visit => copy visit.jobs)
  lengths = (later + plan.unplaced).map(job => {
    ahead = stop.jobs.filter(other => other.turn() <= job.turn())
    stop.used + planning.total_minutes(ahead) + job.minutes
  })

  lengths.min()
}
