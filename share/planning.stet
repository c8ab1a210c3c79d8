// Fits one truck's outstanding updates into its visits. A plan is never saved. It's worked out
// afresh from what is, so it can't fall behind, and making one can't disturb a record.
import time { Date }
import ./fleet { BookedVisit, Minutes, VisitDetails }

// An update that the truck still needs.
pub data Job { key update_id: Text, name: Text, minutes: Minutes, deadline: Date }

// The time that a recorded installation took.
pub data Spent { day: Date, minutes: Minutes }

// All that one truck's plan depends on. The lists may be in any order.
pub data Workload { today: Date, visits: List<BookedVisit>, jobs: List<Job>, spent: List<Spent> }

// `used` is the minutes that have already gone on installations that day.
pub data PlannedVisit { booked: BookedVisit, used: Int, jobs: List<Job> }

pub data Plan { today: Date, visits: List<PlannedVisit>, unplaced: List<Job> }

pub fn total_minutes(jobs: [Job]) -> Int { jobs.sum(job => job.minutes) }

pub fn PlannedVisit.day(self) -> Date { @booked.details.day }

// The workload as it would be if the `proposed` visits took the place of those that are leaving.
pub fn Workload.with_visits(
  self,
  take proposed: List<VisitDetails>,
  is_leaving: fn(BookedVisit) -> Bool,
) -> Workload {
  var visits = @visits.filter(visit => not is_leaving(visit))
  for details in take proposed { visits.push(BookedVisit { id: not_saved, details }) }
  Workload { ..self, visits }
}

// A visit gets its id when it's saved, so all those that are only proposed share this one. A plan
// doesn't look at ids.
const not_saved = ""

pub fn Workload.plan(self) -> Plan {
  // Each update is whole in one visit or else has no room, and none is lost or made up.
  claim is_permutation(result.visits.flat_map(visit => visit.jobs) + result.unplaced, @jobs)

  // The plan has just the visits that are still to come, earliest first.
  claim is_permutation(
    result.visits.map(visit => visit.booked),
    @visits.filter(visit => visit.details.day >= @today),
  )
  claim is_by_day(result.visits)
  claim result.today == @today

  // What a visit has used is all that was installed on its day, and nothing from another.
  claim every visit in result.visits { visit.used == minutes_on(@spent, visit.booked.details.day) }

  // No visit is given more than its spare minutes, even counting what's been installed that day.
  claim every visit in result.visits { fits(visit) }

  // An update only waits for a later visit, or goes without, if it's crowded out.
  claim waits_only_if_crowded_out(result.visits, result.unplaced)

  coming = @visits.filter(visit => visit.details.day >= @today).sorted_by(it => it.details.day)
  var waiting = in_turn(@jobs)
  var visits = List<PlannedVisit>()
  for done, booked in coming {
    // The claims hold of the visits so far, with `waiting` in place of what has no room.
    invariant visits.map(visit => visit.booked) == coming[..done]
    invariant is_permutation(visits.flat_map(visit => visit.jobs) + waiting, @jobs)
    invariant is_in_turn(waiting)
    invariant every visit in visits { fits(visit) }
    invariant every visit in visits { visit.used == minutes_on(@spent, visit.booked.details.day) }
    invariant waits_only_if_crowded_out(visits, waiting)

    used = @spent_on(booked.details.day)
    (jobs, passed_over) = fill(booked.details.spare_minutes - used, waiting)
    visits.push(PlannedVisit { booked, used, jobs })
    waiting = passed_over
  }

  Plan { today: @today, visits, unplaced: waiting }
}

fn Workload.spent_on(self, day: Date) -> Int {
  claim result >= 0
  claim result == minutes_on(@spent, day)

  @spent.filter(spent => spent.day == day).sum(spent => spent.minutes)
}

// The nearest deadline chooses first. Of equals, the longer goes first since it's harder to fit in
// later, and then the one that was listed first.
pub fn Job.turn(self) -> (Date, Int, Str) { (@deadline, -@minutes, @update_id[..]) }

pub fn in_turn(jobs: [Job]) -> List<Job> {
  claim is_permutation(result, jobs) and is_in_turn(result)

  jobs.sorted_by(job => job.turn())
}

// Offers `room` to each waiting update in turn. Returns those that fit, and those that don't.
fn fill(room: Int, waiting: [Job]) -> (List<Job>, List<Job>) {
  proved require is_in_turn(waiting)
  claim is_permutation(result.0 + result.1, waiting) and is_in_turn(result.1)
  claim result.0.is_empty() or result.0.sum(job => job.minutes) <= room
  claim every job in result.1 { minutes_ahead_of(job, result.0) + job.minutes > room }

  var taken = List<Job>(), passed_over = List<Job>(), left = room
  for done, job in waiting {
    invariant is_permutation(taken + passed_over, waiting[..done]) and is_in_turn(passed_over)
    invariant left == room - taken.sum(it => it.minutes) and (taken.is_empty() or left >= 0)
    invariant every it in passed_over { minutes_ahead_of(it, taken) + it.minutes > room }

    if job.minutes <= left {
      left -= job.minutes
      taken.push(job)
    } else {
      passed_over.push(job)
    }
  }

  (taken, passed_over)
}

// ## What the claims mean

pub spec fn minutes_on(spent: [Spent], day: Date) -> Int {
  spent.sum(it => if it.day == day { it.minutes } else { 0 })
}

pub spec fn is_by_day(visits: [PlannedVisit]) -> Bool {
  every i in 0..visits.size {
    every j in i..visits.size { visits[i].booked.details.day <= visits[j].booked.details.day }
  }
}

spec fn room_in(visit: PlannedVisit) -> Int { visit.booked.details.spare_minutes - visit.used }

spec fn fits(visit: PlannedVisit) -> Bool {
  suggested = visit.jobs.sum(job => job.minutes)
  suggested <= visit.booked.details.spare_minutes
    and (visit.jobs.is_empty() or suggested <= room_in(visit))
}

pub spec fn waits_only_if_crowded_out(visits: [PlannedVisit], unplaced: [Job]) -> Bool {
  every i in 0..visits.size {
    (every job in unplaced { is_crowded_out(job, visits[i]) })
      and every later in i + 1..visits.size {
        every job in visits[later].jobs { is_crowded_out(job, visits[i]) }
      }
  }
}

// The update wouldn't fit even if every update that chooses after it gave way to it.
pub spec fn is_crowded_out(job: Job, visit: PlannedVisit) -> Bool {
  minutes_ahead_of(job, visit.jobs) + job.minutes > room_in(visit)
}

pub spec fn minutes_ahead_of(job: Job, others: [Job]) -> Int {
  others.sum(other => if chooses_first(other, job) { other.minutes } else { 0 })
}

spec fn chooses_first(a: Job, b: Job) -> Bool {
  if a.deadline != b.deadline { return a.deadline < b.deadline }
  if a.minutes != b.minutes { return a.minutes > b.minutes }
  a.update_id <= b.update_id
}

spec fn is_in_turn(jobs: [Job]) -> Bool {
  every i in 0..jobs.size {
    every j in i..jobs.size { chooses_first(jobs[i], jobs[j]) }
  }
}
