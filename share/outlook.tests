import ./planning { day, job, visit, workload }

test "an update is on time on the day of its deadline, and late the day after" {
  jobs = [job("a", 30, 4), job("b", 30, 4), job("c", 30, 9)]
  plan = workload([visit(4, 30), visit(5, 30)], jobs).plan()
  expect forecasts(plan).map(it => it.standing()) == [:on_time, :late, :no_room]
  expect at_risk(plan).map(it => copy it.job.name) == ["b", "c"]
}

test "an overdue update needs an extra stop, unless it goes in today" {
  overdue = [job("a", 30, -3)]
  expect at_risk(workload([visit(1, 30)], overdue).plan()).size == 1

  today = workload([visit(0, 30)], overdue).plan()
  expect at_risk(today).is_empty() and forecasts(today)[0].standing() == :late
}

test "a truck is finished at the last visit that it uses" {
  visits = [visit(2, 30), visit(6, 30), visit(20, 10)]
  jobs = [job("a", 30, 4), job("b", 30, 4), job("c", 30, 9)]
  finishes = [0, 1, 2, 3].map(count => finish(forecasts(workload(visits, jobs[..count]).plan())))
  expect finishes == [:done, :on(day(2)), :on(day(6)), :unknown]
}
