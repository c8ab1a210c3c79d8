// Importing by calls straight to the server.
import calls { Edit, Seen }
import tasks
import server/scenarios { TestClient, anonymous, wait }
import ../share/fleet { BookedVisit, TruckDetails }
import ./account { signed_in }
import ./helpers {
  book_visit, change_visit, coming_visits, import_schedule, march, preview_of, rows, service,
}
import ./main { play }
import ./people { invited }
import ./small_mine { Mine, mine_with_orders, sample_schedule, small_mine }
import ./trucks
import ./visits

with scenarios

test "an import saves each change with one entry in the history, and a second saves nothing" {
  play(() => {
    mine = small_mine()
    before = mine.reports()
    ready = preview_of(mine.pat, sample_schedule)
    expect mine.reports() == before

    mine.pat.send(Server.imports.save(sample_schedule, ready.fingerprint))
    expect mine.visits(0) == ["- 1 60 Service", "W1 8 50 Service"]
    expect mine.visits(1) == ["W2 9 30 Tyres, front", "- 12 90 Service"]
    expect mine.visits(2) == ["W3 3 135 Service", "W4 17 0 Oil"]
    expect mine.entries_since(before) == [
      "HT-1 pat: Gave an order to the visit on Mon 8 Mar (W1, by import)",
      "HT-2 pat: Booked 30 min on Tue 9 Mar (W2, by import)",
      "HT-3 pat: Changed the visit on Wed 3 Mar from 100 to 135 min, and gave it an order (W3, by import)",
      "HT-3 pat: Booked 0 min on Wed 17 Mar (W4, by import)",
    ]

    after = mine.reports()
    import_schedule(mine.pat, Schedule { ..sample_schedule, is_whole_fleet: each(false, true) })
    expect mine.reports() == after
  })
}

test "a preview says which trucks would start or cease to need a stop, and the finish" {
  play(() => {
    mine = small_mine()
    expect preview_of(mine.pat, sample_schedule).impact == Impact {
      starting: [],
      ceasing: ["HT-2", "HT-3"],
      finish_before: :unknown,
      finish_after: :on(march(12)),
    }

    import_schedule(mine.pat, sample_schedule)
    expect preview_of(mine.pat, rows(["W1,HT-1,9/3/2027"], is_whole_fleet: true)).impact == Impact {
      starting: ["HT-2", "HT-3"],
      ceasing: [],
      finish_before: :on(march(12)),
      finish_after: :unknown,
    }
  })
}

test "the history says that an import moved or removed a visit" {
  play(() => {
    mine = mine_with_orders()
    before = mine.reports()
    import_schedule(invited("pia", :planner).0, rows(["w1,HT-1,7/3/2027"], is_whole_fleet: true))
    expect mine.entries_since(before) == [
      "HT-1 pia: Moved the visit on Mon 8 Mar to Sun 7 Mar (W1, by import)",
      "HT-3 pia: Removed the visit on Wed 3 Mar (W3, by import)",
    ]
  })
}

test "moving a visit by import leaves that day's records as they were" {
  play(() => {
    mine = small_mine()
    before = mine.report(3).installed
    for day in [1, 5] { import_schedule(mine.pat, rows(["W7,HT-4,{day}/3/2027"])) }

    after = mine.report(3)
    expect mine.visits(3) == ["W7 5 150 Service"]
    expect after.workload.plan().visits.all(it => it.used == 0 and it.jobs.is_empty())
    expect after.installed == before and before.map(it => it.record.day) == [march(1); 3]
  })
}

test "only a workshop planner can preview or import, even with the right fingerprint" {
  play(() => {
    mine = small_mine()
    (before, given) = (mine.reports(), rows(["W7,HT-4,1/3/2027"]))
    fingerprint = preview_of(mine.pat, given).fingerprint
    for (caller, status) in [
      (copy mine.sam, 403),
      (signed_in("admin"), 403),
      (invited("viv").0, 403),
      (anonymous(), 401),
    ] {
      expect caller.post_call(Server.imports.preview(given)).status() == status
      expect caller.post_call(Server.imports.save(given, fingerprint)).status() == status
    }

    expect mine.reports() == before
  })
}

fn expect_refusal(mine: Mine, given: Schedule, fingerprint: Str) {
  before = mine.reports()
  expect mine.pat.send(Server.imports.save(given, fingerprint)) fails e
    and e.code == fleet.not_as_shown
  expect mine.reports() == before
}

test "a call saves nothing unless its own changes were shown, and it has no wrong line" {
  play(() => {
    mine = mine_with_orders()
    row = "W1,HT-1,9/3/2027"
    fingerprint = preview_of(mine.pat, rows([row])).fingerprint
    expect_refusal(mine, rows([row]), "")
    expect_refusal(mine, rows(["W1,HT-1,10/3/2027"]), fingerprint)
    expect_refusal(mine, rows([row], is_whole_fleet: true), fingerprint)
    expect_refusal(mine, rows([row, "W8,HT-77,9/3/2027"]), fingerprint)
  })
}

// After the sample schedule, this books W7, moves W1, leaves W2 as it is and removes W3.
fn next_week() -> Schedule {
  rows(["W7,HT-2,1/3/2027", "W1,HT-1,10/3/2027", "W2,HT-2,9/3/2027"], is_whole_fleet: true)
}

type Upset =
  | before_differs
  | removal_differs
  | another_moves
  | another_goes
  | day_taken
  | retired
  | midnight

test "nothing is saved if the changes are no longer those that were shown" {
  play(() => {
    (mine, (pia, _)) = (mine_with_orders(), invited("pia", :planner))
    fingerprint = preview_of(mine.pat, next_week()).fingerprint
    saved = mine.trucks.map(id => coming_visits(pia, id))
    match each(Upset.all) {
      :before_differs => change_visit(pia, saved[0][1], service(7, 50))
      :removal_differs => change_visit(pia, saved[2][0], service(3, 140))
      :another_moves => change_visit(pia, saved[1][0], service(8, 30))
      :another_goes => change_visit(pia, saved[2][1], service(10, 0))
      :day_taken => _ = book_visit(pia, mine.trucks[0], 10, 60)
      :retired => pia.send(Server.trucks.set_retired(mine.trucks[2], true))
      :midnight => wait(7h)
    }

    expect_refusal(mine, next_week(), fingerprint)
  })
}

test "a change that leaves those that were shown as they are doesn't stop the import" {
  play(() => {
    (mine, (pia, _)) = (mine_with_orders(), invited("pia", :planner))
    fingerprint = preview_of(mine.pat, next_week()).fingerprint
    change_visit(pia, coming_visits(pia, mine.trucks[1])[0], service(9, 45))
    _ = book_visit(pia, mine.trucks[2], 4, 60)
    ht_3 = TruckDetails { number: "HT-3", model: "Komatsu 930E" }
    _ = pia.send(Server.trucks.change(mine.trucks[2], Edit.of(ht_3, TruckDetails {
      ..ht_3,
      number: "AT-3",
    })))

    mine.pat.send(Server.imports.save(next_week(), fingerprint))
    expect mine.visits(1) == ["W7 1 0 ", "W2 9 45 Service", "- 12 90 Service"]
    expect mine.visits(2) == ["- 4 60 Service", "W4 17 0 Oil"]
  })
}

test "of two imports and an edit of the same visit at once, just one is saved, and whole" {
  set_time_limit(2m)
  play(() => {
    simulate(only: [], () => {
      (mine, (pia, _)) = (small_mine(), invited("pia", :planner))
      (before, visit) = (mine.reports(), coming_visits(pia, mine.trucks[2])[0])
      going_ahead =
        Server.imports.save(sample_schedule, preview_of(pia, sample_schedule).fingerprint)
      replies = tasks.map_index(3, i => match i {
        0 => mine.pat.post_call(going_ahead)
        1 => pia.post_call(going_ahead)
        else =>
          pia.post_call(Server.visits.change(visit.id, Edit.of(visit.details, service(3, 40))))
      })

      expect replies.count(it => it.status() == 200) == 1
      if replies[2].status() == 200 {
        expect mine.visits(2) == ["- 3 40 Service"] and mine.entries_since(before).size == 1
      } else {
        expect mine.visits(2) == ["W3 3 135 Service", "W4 17 0 Oil"]
        expect mine.entries_since(before).size == 4
      }
    })
  })
}
