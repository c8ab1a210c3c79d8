import ./planning { Sample, SmallDay, SmallMinutes, Spent, day, job, visit, workload }

fn new_stop(number: Int, spare_minutes: SpareMinutes?) -> ExtraStop {
  ExtraStop { day: day(number), booked: none, spare_minutes }
}

test "a truck that's on time needs no stop" {
  expect suggest(workload([visit(4, 30)], [job("a", 30, 4)])) is none
  expect suggest(workload([], [])) is none
}

test "the stop is on the first deadline that would be missed, or today if that has passed" {
  jobs = [job("a", 30, 3), job("b", 45, 6), job("c", 20, 9)]
  expect suggest(workload([visit(2, 30), visit(7, 45), visit(10, 20)], jobs)) == new_stop(6, 45)
  expect suggest(workload([], [job("a", 30, -5)])) == new_stop(0, 30)
}

test "the stop leaves room for an update that would move forward into it" {
  // Only a and c are at risk, which is 120 minutes, but b would take 20 of those before c chose.
  jobs = [job("a", 60, 12), job("b", 20, 20), job("c", 60, 25)]
  expect suggest(workload([visit(15, 20)], jobs)) == new_stop(12, 140)
}

test "a visit that's already on that day is made longer, allowing for the time that has gone" {
  spent = [Spent { day: day(0), minutes: 70 }]
  expect suggest(workload([visit(0, 50)], [job("a", 30, 0)], spent))
    == ExtraStop { day: day(0), booked: visit(0, 50), spare_minutes: 100 }
}

test "one stop can't be longer than a day" {
  expect suggest(workload([], [job("a", 1000, 5), job("b", 440, 5)])) == new_stop(5, 1440)
  expect suggest(workload([], [job("a", 1000, 5), job("b", 441, 5)])) == new_stop(5, none)
}

test "the stop puts the truck right, and no shorter one would" (sample: Sample) {
  set_time_limit(120s)
  given = sample.workload()
  stop = suggest(given) else {
    expect outlook.at_risk(given.plan()).is_empty()
    return
  }

  var enough = stop.booked?.details.spare_minutes else 0
  while enough <= 1440
      and not outlook.at_risk(with_stop(given, stop.day, enough).plan()).is_empty() {
    enough += 1
  }

  expect stop.day >= given.today and stop.spare_minutes == SpareMinutes.of(enough)
}

type Hours = List<(SmallDay, SmallMinutes)> where it.size <= 9

// These are in whole hours, so a day is often too short, and time may have gone on any day.
test "the stop has no length just when no length would do" (
  visits: Hours,
  jobs: Hours,
  spent: Hours,
) {
  var given = workload([], [])
  for (number, hours) in visits {
    if not given.visits.any(it => it.details.day == day(number)) {
      given.visits.push(visit(number, 60 * hours))
    }
  }

  for i, (deadline, hours) in jobs { given.jobs.push(job("{i}", 60 * hours, deadline)) }
  given.spent =
    spent.map(((number, hours)) => Spent { day: day(number), minutes: 60 * (1 + hours / 4) })
  stop = suggest(given) else return

  enough = List.filled_by(25, hours => 60 * hours).filter(minutes => {
    minutes >= (stop.booked?.details.spare_minutes else 0)
      and outlook.at_risk(with_stop(given, stop.day, minutes).plan()).is_empty()
  })

  expect stop.spare_minutes.map(it => Int(it)) == enough.min()
}
