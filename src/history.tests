import calls { Edit, Seen }
import test_tabs { css }
import server/scenarios { wait }
import ../share/fleet { Repeat }
import ./helpers {
  add_truck, add_update, book_visit, change_visit, march, open_truck, service, tick,
}
import ./installations
import ./main { play }
import ./people { invited }
import ./truck_report
import ./visits

with scenarios

test "a truck's screen says who did what, newest first" with test_tabs {
  play(() => {
    ((pat, _), (sam, _)) = (invited("pat", :planner), invited("sam", :software))
    (truck, brakes) = (add_truck(pat, "HT-1"), add_update(sam, "Brakes", 30, 12))
    _ = book_visit(pat, add_truck(pat, "HT-2"), 4, 60)
    var visit = book_visit(pat, truck, 4, 60)
    tyres = VisitDetails { ..service(6, 90), work: "Tyres" }
    for details in [service(5, 60), service(5, 45), service(6, 90), copy tyres, tyres] {
      change_visit(pat, visit, details)
      visit.details = details
    }

    pat.send(Server.visits.cancel(Seen.of(visit)))
    run = Booking { first: service(8, 30), repeat: Repeat { days_apart: 7, times: 3 } }
    pat.send(Server.visits.book(truck, run))
    wait(7h)
    _ = tick(sam, truck, brakes)
    _ = sam.send(Server.installations.correct_day(truck, brakes, Edit.of(march(2), march(1))))
    installed = sam.send(Server.truck_report.get(truck)).installed
    sam.send(Server.installations.take_back(Seen.of(installed[0].record)))

    tab = open_truck(pat, truck)
    expect tab.texts(css("#history span")) == [
      "Took back the tick for Brakes",
      "Corrected Brakes from Tue 2 Mar to Mon 1 Mar",
      "Ticked off Brakes",
      "Booked 3 visits of 30 min, starting on Mon 8 Mar",
      "Removed the visit on Sat 6 Mar",
      "Changed what the visit on Sat 6 Mar is for",
      "Moved the visit on Fri 5 Mar to Sat 6 Mar, and changed it from 45 to 90 min",
      "Changed the visit on Fri 5 Mar from 60 to 45 min",
      "Moved the visit on Thu 4 Mar to Fri 5 Mar",
      "Booked 60 min on Thu 4 Mar",
    ]
    expect tab.texts(css("#history small"))[2..4] == ["sam · today", "pat · yesterday"]
  })
}

test "only the latest twenty changes are sent" {
  play(() => {
    (pat, _) = invited("pat", :planner)
    truck = add_truck(pat, "HT-1")
    for day in 1..=21 { _ = book_visit(pat, truck, day, 60) }
    entries = pat.send(Server.truck_report.get(truck)).history
    expect entries.size == 20 and entries[19].text == "Booked 60 min on Tue 2 Mar"
  })
}
