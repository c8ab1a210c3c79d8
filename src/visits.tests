import tasks
import server/scenarios { TestClient, kill, start, wait }
import ../share/fleet { Repeat }
import ../share/roles { Role }
import ./helpers { add_truck, book_visit, change_visit, coming_visits, service }
import ./main { play }
import ./people { invited }
import ./trucks

with scenarios

fn coming_days(client: TestClient, truck: Str) -> List<Int> {
  coming_visits(client, truck).map(visit => visit.details.day.day)
}

fn planner_and_truck() -> (TestClient, Text) {
  (pat, _) = invited("pat", :planner)
  (copy pat, add_truck(pat, "HT-1"))
}

test "a planner books, moves and cancels visits, which are listed by day" {
  play(() => {
    (pat, truck) = planner_and_truck()
    (later, sooner) = (book_visit(pat, truck, 9, 60), book_visit(pat, truck, 4, 30))
    _ = book_visit(pat, add_truck(pat, "HT-2"), 4, 30)
    expect coming_days(pat, truck) == [4, 9]
    change_visit(pat, sooner, service(12, 45))
    pat.send(Server.visits.cancel(Seen.of(later)))
    expect coming_visits(pat, truck).map(visit => visit.details) == [service(12, 45)]
  })
}

test "nobody but a planner can book, move or cancel a visit, or change its minutes" {
  play(() => {
    (pat, truck) = planner_and_truck()
    visit = book_visit(pat, truck, 4, 30)
    (other, _) = invited("other", each(Role.viewer, Role.software, Role.admin))
    refusal = "Only workshop planners can change visits."
    expect book_visit(other, truck, 5, 30) fails e and e.message == refusal
    expect change_visit(other, visit, service(5, 30)) fails e and e.message == refusal
    expect change_visit(other, visit, service(4, 90)) fails e and e.message == refusal
    expect other.send(Server.visits.cancel(Seen.of(visit))) fails e and e.message == refusal
    expect coming_visits(pat, truck) == [visit]
  })
}

test "a day passes at the mine's midnight, and a missed visit can then only be moved on" {
  play(() => {
    (pat, truck) = planner_and_truck()
    wait(6h + 55m)
    missed = book_visit(pat, truck, 1, 30)
    wait(10m)
    expect coming_days(pat, truck).is_empty()
    expect change_visit(pat, missed, service(1, 90)) fails e and e.message.contains("has passed")
    expect book_visit(pat, add_truck(pat, "HT-2"), 1, 30) fails e
      and e.message.contains("has passed")
    change_visit(pat, missed, service(2, 30))
    expect coming_days(pat, truck) == [2]
  })
}

test "a run of visits is booked whole, or not at all" {
  play(() => {
    (pat, truck) = planner_and_truck()
    pat.send(Server.visits.book(truck, Booking {
      first: service(3, 60),
      repeat: Repeat { days_apart: 10, times: 3 },
    }))

    expect coming_days(pat, truck) == [3, 13, 23]

    clashing = Server.visits.book(truck, Booking {
      first: service(6, 60),
      repeat: Repeat { days_apart: 7, times: 3 },
    })

    expect pat.send(clashing) fails e and e.message.contains("already has a visit on Sat 13 Mar")
    last = VisitDetails { ..service(1, 60), day: Date { year: 9999, month: 12, day: 31 } }
    expect pat.send(Server.visits.book(truck, Booking {
      first: last,
      repeat: Repeat { days_apart: 1, times: 2 },
    })) fails e and e.message == "That's too far in the future."

    expect coming_days(pat, truck) == [3, 13, 23]
  })
}

test "a retired truck can't be booked in" {
  play(() => {
    (pat, truck) = planner_and_truck()
    pat.send(Server.trucks.set_retired(truck, true))
    expect book_visit(pat, truck, 4, 30) fails e and e.message == "HT-1 has been retired."
  })
}

test "a visit can't be changed or cancelled from a screen that's out of date" {
  play(() => {
    ((pat, truck), (pia, _)) = (planner_and_truck(), invited("pia", :planner))
    as_it_was = book_visit(pat, truck, 4, 30)
    change_visit(pia, as_it_was, service(4, 90))
    expect change_visit(pat, as_it_was, service(5, 30)) fails e and e.code == "changed_elsewhere"
    expect pat.send(Server.visits.cancel(Seen.of(as_it_was))) fails e
      and e.code == "changed_elsewhere"

    pia.send(Server.visits.cancel(Seen.of(coming_visits(pia, truck)[0])))
    expect change_visit(pat, as_it_was, service(5, 30)) fails e
      and e.message == "That visit has been cancelled."
  })
}

test "of three planners who book the same day at once, one succeeds" {
  play(() => {
    simulate(only: [], () => {
      (pat, truck) = planner_and_truck()
      planners = [copy pat, invited("pia", :planner).0, invited("pip", :planner).0]
      booking = Server.visits.book(truck, Booking { first: service(4, 30) })
      replies = tasks.map_index(planners.size, i => planners[i].post_call(booking))
      expect replies.count(reply => reply.status() == 200) == 1
      expect coming_days(pat, truck) == [4]
    })
  })
}

test "a booking outlasts a crash, and isn't refused if it's sent again" {
  play(() => {
    (pat, truck) = planner_and_truck()
    same_call = pat.with_header("idempotency-key", "k1")
    same_call.send(Server.visits.book(truck, Booking { first: service(4, 30) }))
    kill()
    start([])
    same_call.send(Server.visits.book(truck, Booking { first: service(4, 30) }))
    expect coming_days(pat, truck) == [4]
  })
}
