// What the server does when it's asked to move a truck's later visits too.
import calls { Edit }
import tasks
import time { Date }
import server/scenarios { TestClient, anonymous, kill, start, wait }
import ../share/fleet { BookedVisit, VisitDetails }
import ./helpers { book_visit, coming_visits, import_schedule, march, rows, service, tick }
import ./main { play }
import ./people { invited }
import ./small_mine { Mine, small_mine }
import ./visits

with scenarios

fn first_visit(mine: Mine, truck: Int) -> BookedVisit {
  coming_visits(mine.pat, mine.trucks[truck])[0]
}

fn move_with_later(planner: TestClient, visit: BookedVisit, day: Date) {
  details = Edit.of(visit.details, VisitDetails { ..visit.details, day })
  _ = planner.send(Server.visits.change(visit.id, details, moves_later: true))
}

test "a later visit moves by as many days, with one entry in the history, and outlasts a crash" {
  play(() => {
    mine = small_mine()
    before = mine.reports()
    move_with_later(mine.pat, first_visit(mine, 0), march(3))
    kill()
    start([])
    after = mine.reports()
    expect mine.visits(0) == ["- 3 60 Service", "- 10 50 Service"]
    expect mine.history(0)[0]
      == "pat: Moved the visit on Mon 1 Mar to Wed 3 Mar (1 later visit moved too)"
    expect after[0].history[1..] == before[0].history
    expect after[1..] == before[1..]
  })
}

test "a visit may take the day that another is leaving, whichever way they go" {
  play(() => {
    mine = small_mine()
    _ = book_visit(mine.pat, mine.trucks[0], 15, 40)
    move_with_later(mine.pat, first_visit(mine, 0), march(8))
    expect mine.visits(0) == ["- 8 60 Service", "- 15 50 Service", "- 22 40 Service"]
    move_with_later(mine.pat, first_visit(mine, 0), march(1))
    expect mine.visits(0) == ["- 1 60 Service", "- 8 50 Service", "- 15 40 Service"]
  })
}

test "nothing moves if any visit would land on one that stays, or off the calendar" {
  play(() => {
    mine = small_mine()
    import_schedule(mine.pat, rows(["W1,HT-2,20/3/2027"]))
    for day in [9, 14, 18] { _ = book_visit(mine.pat, mine.trucks[1], day, 30) }
    before = mine.reports()
    on_the_12th = before[1].workload.visits[1]
    for (day, refusal) in [
      (
        march(14),
        "The visit on Thu 18 Mar would move to Sat 20 Mar, when this truck already has one.",
      ),
      (
        march(7),
        "The visit on Sun 14 Mar would move to Tue 9 Mar, when this truck already has one.",
      ),
      (march(9), "This truck already has a visit on Tue 9 Mar. Change that one instead."),
      (march(20), "This truck already has a visit on Sat 20 Mar. Change that one instead."),
      (Date { year: 2027, month: 2, day: 28 }, "That day has passed. Choose today or a later one."),
      (Date { year: 9999, month: 12, day: 26 }, "That's too far in the future."),
    ] {
      expect move_with_later(mine.pat, on_the_12th, day) fails e and e.message == refusal
      expect mine.reports() == before
    }

    move_with_later(mine.pat, on_the_12th, Date { year: 9999, month: 12, day: 25 })
    expect coming_visits(mine.pat, mine.trucks[1]).map(it => "{it.details.day}")
      == ["2027-03-09", "2027-03-20", "9999-12-25", "9999-12-27", "9999-12-31"]
  })
}

test "with the same day, or with nothing later, it's an ordinary change" {
  play(() => {
    mine = small_mine()
    visit = first_visit(mine, 0)
    longer = Edit.of(visit.details, service(1, 70))
    _ = mine.pat.send(Server.visits.change(visit.id, longer, moves_later: true))
    expect mine.visits(0) == ["- 1 70 Service", "- 8 50 Service"]
    expect mine.history(0)[0] == "pat: Changed the visit on Mon 1 Mar from 60 to 70 min"

    move_with_later(mine.pat, first_visit(mine, 1), march(9))
    expect mine.history(1)[0] == "pat: Moved the visit on Fri 12 Mar to Tue 9 Mar"
  })
}

test "today's visit follows a missed one, and what was installed in it stays behind" {
  play(() => {
    mine = small_mine()
    missed = first_visit(mine, 0)
    wait(24h * 7)
    _ = tick(mine.sam, mine.trucks[0], mine.brakes)
    installed = mine.report(0).installed
    move_with_later(mine.pat, missed, march(8))
    expect mine.visits(0) == ["- 8 60 Service", "- 15 50 Service"]
    expect mine.report(0).installed == installed
  })
}

test "nobody but a planner can move later visits" {
  play(() => {
    mine = small_mine()
    (before, visit) = (mine.reports(), first_visit(mine, 0))
    for other in [copy mine.sam, invited("ada", :admin).0, invited("viv", :viewer).0] {
      expect move_with_later(other, visit, march(3)) fails e
        and e.message == "Only workshop planners can change visits."
    }

    moving =
      Server.visits.change(visit.id, Edit.of(visit.details, service(3, 60)), moves_later: true)
    expect anonymous().post_call(moving).status() == 401
    expect mine.reports() == before
  })
}

test "planners who move one truck's visits at once never move them twice, or lose a change" {
  set_time_limit(5m)
  play(() => {
    simulate(only: [], () => {
      mine = small_mine()
      planners = [copy mine.pat, invited("pia", :planner).0, invited("pip", :planner).0]
      [first, second] = coming_visits(mine.pat, mine.trucks[0]) else panic("HT-1 has two")
      moves = [(copy first, service(3, 60)), (first, service(4, 60)), (second, service(9, 55))]
      saved = tasks.map_index(3, i => {
        (visit, details) = moves[i]
        moving = Server.visits.change(visit.id, Edit.of(visit.details, details), moves_later: true)
        planners[i].post_call(moving).status() == 200
      })

      // The change to the second visit is only saved if it came first, and then that moves on.
      expect saved[0] != saved[1]
      days = if saved[0] { 2 } else { 3 }
      (day, minutes) = if saved[2] { (9, 55) } else { (8, 50) }
      expect coming_visits(mine.pat, mine.trucks[0]).map(it => copy it.details)
        == [service(1 + days, 60), service(day + days, minutes)]
    })
  })
}
