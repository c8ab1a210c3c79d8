// What the tests of the fleet share, whichever mine they use. A day is one of March 2027.
// small_mine.tests has a mine to start from, and people come from account.tests and people.tests.
import calls { Edit }
import test_tabs { BrowserTab }
import time { Date }
import server/scenarios { TestClient }
import ../share/fleet {
  BookedVisit, Booking, Order, Schedule, TruckDetails, UpdateDetails, VisitDetails,
}
import ./imports { Preview }
import ./installations { Record }
import ./schedule { Remark }
import ./state { State, Truck, Visit }
import ./truck_report
import ./trucks
import ./updates
import ./visits

// ## Values

// A scene starts on Monday 1 March 2027, at 5 pm in Perth.
pub fn march(day: Int) -> Date { Date.of(2027, 3, day) else panic("March has 31 days") }

pub fn service(day: Int, spare_minutes: Int) -> VisitDetails {
  VisitDetails { day: march(day), spare_minutes, work: "Service" }
}

pub fn details_of(name: Str, minutes: Int, deadline: Int) -> UpdateDetails {
  UpdateDetails { name, minutes, deadline: march(deadline) }
}

pub fn rows(lines: [Str], is_whole_fleet: Bool = false) -> Schedule {
  Schedule { text: "Order,Truck,Day\n{lines.join("\n")}", is_whole_fleet }
}

pub fn spelled(remarks: [Remark]) -> List<Text> { remarks.map(it => "{it.line}: {it.reason}") }

// Rows to match a schedule with, for the tests that need no server. Today is the 3rd, and HT-9 is
// retired. Each visit has 60 minutes, and is for a service.
pub fn saved_visits() -> State {
  var db = State {}
  for number in ["HT-1", "HT-2", "HT-9"] {
    details = TruckDetails { number, model: "Cat 793F" }
    db.trucks.insert(number, Truck { details, is_retired: number == "HT-9" })
  }

  booked: List<(Text, Int, Order?)> = [
    ("HT-1", 2, "A"), ("HT-1", 3, "B"), ("HT-1", 5, none), ("HT-1", 8, "C"),
    ("HT-2", 2, none), ("HT-2", 3, none), ("HT-2", 7, "D"), ("HT-2", 9, none),
    ("HT-9", 4, "E"), ("HT-9", 5, none),
  ]

  for (truck_id, day, order) in booked {
    db.visits.insert("{truck_id} {day}", Visit { truck_id, details: service(day, 60), order })
  }

  db
}

// ## Calls to the server

pub fn add_truck(planner: TestClient, number: Str, model: Str = "Cat 793F") -> Text {
  planner.send(Server.trucks.add(TruckDetails { number, model }))
}

pub fn add_update(software: TestClient, name: Str, minutes: Int, deadline: Int) -> Text {
  software.send(Server.updates.add(details_of(name, minutes, deadline)))
}

pub fn book_visit(planner: TestClient, truck: Str, day: Int, spare_minutes: Int) -> BookedVisit {
  planner.send(Server.visits.book(truck, Booking { first: service(day, spare_minutes) }))
  coming_visits(planner, truck).first_where(visit => visit.details.day == march(day))
    else panic("it was just booked")
}

pub fn change_visit(planner: TestClient, visit: BookedVisit, details: VisitDetails) {
  _ = planner.send(Server.visits.change(visit.id, Edit.of(visit.details, details)))
}

pub fn coming_visits(client: TestClient, truck: Str) -> List<BookedVisit> {
  client.send(Server.truck_report.get(truck)).workload.visits
}

pub fn tick(software: TestClient, truck: Str, update: Str) -> Record {
  software.send(Server.installations.tick_off(truck, update))
}

pub fn preview_of(planner: TestClient, given: Schedule) -> Preview {
  :ready(ready) = planner.send(Server.imports.preview(given)) else panic("it has no errors")
  ready
}

pub fn import_schedule(planner: TestClient, given: Schedule) {
  planner.send(Server.imports.save(given, preview_of(planner, given).fingerprint))
}

// ## A truck's screen

pub fn truck_address(truck: Str) -> Text { "/trucks/{truck}" }

pub fn open_truck(client: TestClient, truck: Str) -> BrowserTab {
  client.open_tab(truck_address(truck))
}
