// The extra stop to suggest for a truck that would miss a deadline.
import time { Date }
import ./fleet { BookedVisit, Minutes, SpareMinutes, VisitDetails }
import ./outlook
import ./planning { Plan, Workload }

// The truck has to stop by `day`, and `booked` is the visit that it already has then, if any.
// `spare_minutes` is the least that the day needs in all, or none if a whole day isn't enough.
// They may be too few on an earlier day, where other updates can take them.
pub data ExtraStop { day: Date, booked: BookedVisit?, spare_minutes: SpareMinutes? }

pub fn suggest(workload: Workload) -> ExtraStop? {
  spec at_risk = outlook.at_risk(workload.plan())

  // A stop is suggested just when the truck needs one, even if no stop would be long enough.
  claim (result is none) == outlook.needs_no_stop(workload.plan())
  claim (result is none) == at_risk.is_empty()

  // It's on the first deadline that would be missed, or today if that has passed.
  claim if result is some(stop) {
    stop.day >= workload.today
      and (every it in at_risk { stop.day <= it.job.deadline or stop.day == workload.today })
      and any it in at_risk { stop.day >= it.job.deadline }
  }

  // If the truck is in that day anyway, the suggestion is to extend that visit.
  claim if result is some(stop) {
    match stop.booked {
      some(visit) => workload.visits.has(visit) and visit.details.day == stop.day
      none => every visit in workload.visits { visit.details.day != stop.day }
    }
  }

  // A planner who books it has no need of another, and never loses minutes that they had.
  claim if result is some(stop) and stop.spare_minutes is some(minutes) {
    outlook.needs_no_stop(with_stop(workload, stop.day, minutes).plan())
      and minutes >= (stop.booked?.details.spare_minutes else 0)
  }

  last_days = outlook.at_risk(workload.plan()).map(it => outlook.last_day(it.job, workload.today))
  day = try last_days.min()
  booked = workload.visits.first_where(visit => visit.details.day == day)
  spare_minutes = least_minutes(workload, day, booked?.details.spare_minutes else 0)
  ExtraStop { day, booked, spare_minutes }
}

// The workload as it would be with `spare_minutes` on `day`, in place of any that it has then.
pub fn with_stop(workload: Workload, day: Date, spare_minutes: SpareMinutes) -> Workload {
  claim identical(result, Workload { ..workload, visits: result.visits })
  claim result.visits.filter(it => it.details.day != day)
    == workload.visits.filter(it => it.details.day != day)
  claim result.visits.filter(it => it.details.day == day).map(it => it.details.spare_minutes)
    == [spare_minutes]

  stop = VisitDetails { day, spare_minutes, work: "" }
  workload.with_visits([stop], visit => visit.details.day == day)
}

// Adding up the late updates isn't enough, since others may move forward into a new stop and crowd
// them out again. So this tries each length that could make a difference. There may be a thousand,
// which is too many to plan the truck afresh for, so only the answer is planned in full.
fn least_minutes(workload: Workload, day: Date, start: SpareMinutes) -> SpareMinutes? {
  claim if result is some(enough) {
    enough >= start and outlook.needs_no_stop(with_stop(workload, day, enough).plan())
  }

  claim terminates

  trial = Trial(with_stop(workload, day, start).plan(), day)
  var minutes = start
  while trial.shortfall(minutes) is some(more) {
    invariant minutes >= start
    decreases fleet.minutes_in_a_day - minutes

    minutes = try SpareMinutes.of(minutes + more)
  }

  if not outlook.at_risk(with_stop(workload, day, minutes).plan()).is_empty() {
    panic("a trial places updates as the plan does")
  }

  minutes
}

// The part of a plan that a stop's length can change, in plain numbers. `used` is what has gone on
// the stop's day, `rooms` is what each later visit can take, and `waiting` is in turn.
type Trial { used: Int, rooms: List<Int>, waiting: List<Waiting> }

// An update that no visit before the stop takes. `chances` counts the later ones that are in time.
type Waiting { minutes: Minutes, chances: Int }

fn Trial.new(plan: Plan, day: Date) -> Trial {
  later = plan.visits.filter(visit => visit.day() > day)
  jobs = plan.visits.filter(visit => visit.day() >= day).flat_map(visit => copy visit.jobs)
  Trial {
    used: plan.visits.filter(visit => visit.day() == day).sum(visit => visit.used),
    rooms: later.map(visit => visit.booked.details.spare_minutes - visit.used),
    waiting: planning.in_turn(jobs + plan.unplaced).map(job => Waiting {
      minutes: job.minutes,
      chances: later.count(visit => visit.day() <= job.deadline),
    }),
  }
}

// Returns none if a stop of `length` is enough. Otherwise some update misses out, and will until
// the stop lets in that one or one ahead of it. This returns the fewest more minutes that would.
fn Trial.shortfall(self, length: SpareMinutes) -> Int? {
  claim if result is some(more) { more > 0 }

  var left = length - @used, rooms = copy @rooms, fewest = Int.max_value()
  for update in @waiting {
    invariant fewest > 0

    if update.minutes <= left {
      left -= update.minutes
      continue
    }

    fewest = min(fewest, update.minutes - left)
    visit = rooms[..update.chances].find_where(room => update.minutes <= room) else return fewest
    rooms[visit] -= update.minutes
  }

  none
}
