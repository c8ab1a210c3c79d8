import ./fleet { VisitDetails }

// Day 0 is today.
pub fn day(number: Int) -> Date {
  Date { year: 2027, month: 3, day: 1 }.plus_days(number) else panic("it's a small number")
}

pub fn job(name: Str, minutes: Int, deadline: Int) -> Job {
  Job { update_id: name, name, minutes, deadline: day(deadline) }
}

pub fn visit(number: Int, spare_minutes: Int) -> BookedVisit {
  BookedVisit {
    id: "v{number}",
    details: VisitDetails { day: day(number), spare_minutes, work: "" },
  }
}

pub fn workload(visits: [BookedVisit], jobs: [Job], spent: [Spent] = []) -> Workload {
  Workload { today: day(0), visits: copy visits, jobs: copy jobs, spent: copy spent }
}

// Each visit's updates, and then those with no room, as in "a b | c | ".
fn outline(plan: Plan) -> Text {
  groups = plan.visits.map(it => copy it.jobs) + [copy plan.unplaced]
  groups.map(jobs => jobs.map(it => copy it.name).join(" ")).join(" | ")
}

test "the nearest deadline gets the earliest visit, in whatever order they were entered" {
  plan = workload([visit(9, 60), visit(2, 60)], [job("far", 60, 30), job("near", 60, 20)]).plan()
  expect outline(plan) == "near | far | "
}

test "an update that doesn't fit waits whole, and a shorter one takes the gap" {
  jobs = [job("a", 40, 5), job("b", 30, 6), job("c", 20, 7)]
  expect outline(workload([visit(1, 60), visit(2, 30)], jobs).plan()) == "a c | b | "
}

test "two visits that add up to enough are no use to one long update" {
  expect outline(workload([visit(1, 59), visit(2, 59)], [job("a", 60, 5)]).plan()) == " |  | a"
}

test "of equal deadlines the longer goes first, and then the one that was listed first" {
  jobs = [job("c", 20, 5), job("b", 20, 5), job("z", 40, 5)]
  expect outline(workload([visit(1, 60)], jobs).plan()) == "z b | c"
}

test "yesterday's visit is ignored, and today's has only what today's installations have left" {
  (visits, jobs) = ([visit(-1, 600), visit(0, 60), visit(1, 60)], [job("a", 30, 5)])
  for (minutes, expected) in [(30, "a |  | "), (31, " | a | "), (90, " | a | ")] {
    spent = [Spent { day: day(0), minutes }, Spent { day: day(-1), minutes: 500 }]
    expect outline(workload(visits, jobs, spent).plan()) == expected
  }
}

test "there may be no visits, or no updates" {
  expect outline(workload([], [job("a", 1, 5)]).plan()) == "a"
  expect outline(workload([visit(1, 0)], []).plan()) == " | "
}

// ## Generated workloads, which are small so that days and deadlines often clash

pub type SmallDay = Int where -2 <= it <= 8
pub type SmallMinutes = Int where 1 <= it <= 12

pub data Sample {
  visits: List<(SmallDay, SmallMinutes)>,
  jobs: List<(SmallMinutes, SmallDay)>,
  spent: SmallMinutes?,
}

pub fn Sample.workload(self) -> Workload {
  var made = workload([], [])
  for (number, spare) in @visits {
    // The server refuses a second visit on one day.
    if not made.visits.any(it => it.details.day == day(number)) {
      made.visits.push(visit(number, spare - 1))
    }
  }

  for i, (minutes, deadline) in @jobs { made.jobs.push(job(i.zero_pad(4), minutes, deadline)) }
  if @spent is some(minutes) { made.spent.push(Spent { day: day(0), minutes }) }
  made
}

// The planner fills one visit at a time. This follows the brief's words, an update at a time.
fn days_by_the_brief(given: Workload) -> Map<Text, Date> {
  var left = Map.of(given.visits, it => (it.details.day, Int(it.details.spare_minutes)))
  for spent in given.spent { left.get_or_insert(spent.day, 0) -= spent.minutes }

  var chosen = Map<Text, Date>()
  for next in given.jobs.sorted_by(it => -it.minutes).sorted_by(it => it.deadline) {
    with_room =
      left.keys().filter(it => it >= given.today and (left.get(it) else 0) >= next.minutes)
    earliest = with_room.min() else continue
    left.get_or_insert(earliest, 0) -= next.minutes
    chosen[next.name] = earliest
  }

  chosen
}

test "the plan is the one that the brief describes" (sample: Sample) {
  plan = sample.workload().plan()
  var chosen = Map<Text, Date>()
  for planned in plan.visits {
    for placed in planned.jobs { chosen[placed.name] = planned.day() }
  }

  expect chosen == days_by_the_brief(sample.workload())
  expect chosen.size + plan.unplaced.size == sample.jobs.size
}
