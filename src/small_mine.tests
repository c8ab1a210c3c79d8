// A mine that's small enough to plan by hand, for the tests of the screens. Today is Mon 1 March.
//
// Brakes takes 30 minutes and is due on the 10th. Radar takes 45, and is due on the 20th. Drive
// takes 60, is due on the 15th, and is only for the Komatsus, HT-3 and HT-4.
//
//   HT-1  has 60 minutes on the 1st for Brakes, and 50 on the 8th for Radar.
//   HT-2  has 90 on the 12th for both, so Brakes is two days late.
//   HT-3  has 100 on the 3rd for Brakes and Drive, and no room for Radar.
//   HT-4  has 150 on the 1st, and Sam has ticked off all three.
//
// HT-9 is retired and Maps is withdrawn, so neither should count anywhere.
import server/scenarios { TestClient }
import ../share/fleet { Schedule, UpdateDetails }
import ./helpers { add_truck, add_update, book_visit, details_of, import_schedule, tick }
import ./people { invited }
import ./truck_report { TruckReport }
import ./trucks
import ./updates

// Pat is a planner, and Sam is on the software team. `trucks[0]` is HT-1.
pub data Mine {
  pat: TestClient,
  sam: TestClient,
  trucks: List<Text>,
  brakes: Text,
  radar: Text,
  drive: Text,
}

pub fn small_mine() -> Mine {
  ((pat, _), (sam, _)) = (invited("pat", :planner), invited("sam", :software))
  trucks =
    [1, 2, 3, 4].map(n => add_truck(pat, "HT-{n}", if n < 3 { "Cat 793F" } else { "Komatsu 930E" }))
  for (truck, day, minutes) in [(0, 8, 50), (0, 1, 60), (1, 12, 90), (2, 3, 100), (3, 1, 150)] {
    _ = book_visit(pat, trucks[truck], day, minutes)
  }

  (radar, brakes) = (add_update(sam, "Radar", 45, 20), add_update(sam, "Brakes", 30, 10))
  for_komatsus = UpdateDetails { ..details_of("Drive", 60, 15), models: ["Komatsu 930E"] }
  drive = sam.send(Server.updates.add(for_komatsus))
  for update in [copy brakes, copy drive, copy radar] { _ = tick(sam, trucks[3], update) }

  (retired, withdrawn) = (add_truck(pat, "HT-9"), add_update(sam, "Maps", 10, 5))
  _ = book_visit(pat, retired, 2, 30)
  (_, _) = (tick(sam, retired, brakes), tick(sam, trucks[1], withdrawn))
  pat.send(Server.trucks.set_retired(retired, true))
  sam.send(Server.updates.set_withdrawn(withdrawn, true))
  Mine { pat, sam, trucks, brakes, radar, drive }
}

// ## A schedule for it

// W1 and W3 go to visits that are already booked, and W2 and W4 book new ones. The last two rows
// are skipped.
pub const sample_text = """
  Order,Truck,Day,Minutes,Work
  W1,HT-1,8/3/2027,,
  W2,ht-2,9/3/2027,30,"Tyres, front"
  W3,HT-3,2027-03-03,135,
  W4,HT-3,17/03/2027,,Oil
  W5,HT-9,4/3/2027,60,
  W6,HT-1,26/2/2027,60,
  """

pub const sample_schedule = Schedule { text: sample_text, is_whole_fleet: false }

// The small mine once Pat has imported the sample schedule.
pub fn mine_with_orders() -> Mine {
  mine = small_mine()
  import_schedule(mine.pat, sample_schedule)
  mine
}

// ## Reading it back, where `truck` is a place in `trucks`

// All that the truck's screen is sent, which includes its history.
pub fn Mine.report(self, truck: Int) -> TruckReport {
  @pat.send(Server.truck_report.get(@trucks[truck]))
}

pub fn Mine.reports(self) -> List<TruckReport> {
  List.filled_by(@trucks.size, truck => @report(truck))
}

// Each of the truck's coming visits, as its order, day of the month, minutes and work.
pub fn Mine.visits(self, truck: Int) -> List<Text> {
  @report(truck).workload.visits.map(it => {
    "{it.order else "-"} {it.details.day.day} {it.details.spare_minutes} {it.details.work}"
  })
}

// The newest comes first, and each is as in "sam: Ticked off Brakes".
pub fn Mine.history(self, truck: Int) -> List<Text> {
  @report(truck).history.map(it => "{it.by}: {it.text}")
}

// What the histories have gained since the reports in `before`, oldest first for each truck.
pub fn Mine.entries_since(self, before: [TruckReport]) -> List<Text> {
  var added = List<Text>()
  for truck, was in before {
    for entry in @history(truck).reversed()[was.history.size..] {
      added.push("{was.details.number} {entry}")
    }
  }

  added
}
