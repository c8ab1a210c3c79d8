// The plain model of an import, written from NOTES.md. It never calls the app's code.
import ../share/fleet { Schedule }
import ./impact { Impact }
import ./imports { Preview }
import ./matching { Change, Scheduled }
import ./plain_mine { PlainMine, PlainVisit, date, finish_of, working }
import ./state { Visit }

pub data PlainRow { line: Int, order: Int, truck: Int, day: Int, minutes: Int?, work: Text? }
pub data PlainSchedule { rows: List<PlainRow>, is_whole_fleet: Bool }

// Odd and even lines are spelled differently.
pub fn PlainSchedule.written(self, mine: PlainMine) -> Schedule {
  lines = @rows.map(row => {
    (day, number) = (date(row.day), mine.trucks[row.truck].number)
    cells: Text = if row.line % 2 == 0 {
      "HT-{number},{day}"
    } else {
      " ht-{number} ,{day.day}/{day.month}/{day.year}"
    }

    "W{row.order},{cells},{row.minutes.map(it => "{it}") else ""},{row.work else ""}"
  })

  Schedule {
    text: "Order,Truck,Day,Minutes,Work\n{lines.join("\n")}",
    is_whole_fleet: @is_whole_fleet,
  }
}

// A visit that's booked has no id in `after`.
pub data PlainImport {
  after: PlainMine,
  rows: List<PlainRow>,
  skipped: List<Int>,
  wrong: List<Int>,
  dated_in_past: List<PlainVisit>,
  last_day: Int,
}

pub fn PlainImport.new(mine: PlainMine, given: PlainSchedule) -> PlainImport {
  var rows = List<PlainRow>(), skipped = List<Int>(), wrong = List<Int>()
  for row in given.rows {
    if mine.trucks[row.truck].is_retired or row.day < mine.today() {
      skipped.push(row.line)
    } else if rows.any(it => it.truck == row.truck and it.order == row.order) {
      wrong.push(row.line)
    } else {
      rows.push(row)
    }
  }

  var after = copy mine
  for row in rows { follow(edit after.visits, row) }

  last_day = rows.map(it => it.day).max() else -1
  after.visits.retain(visit => {
    is_missing = visit.order is not none
      and not rows.any(it => it.truck == visit.truck and it.order == visit.order)
    is_covered = not mine.trucks[visit.truck].is_retired and mine.today() <= visit.day <= last_day
    not (given.is_whole_fleet and is_missing and is_covered)
  })

  for row in rows {
    if after.visits.count(it => it.truck == row.truck and it.day == row.day) > 1 {
      wrong.push(row.line)
    }
  }

  dated_in_past = after.visits.filter(visit => {
    working(mine).has(visit.truck)
      and visit.day >= mine.today()
      and is_dated_in_past(mine, visit, given.rows)
  })

  PlainImport { after, rows, skipped, wrong: wrong.sorted(), dated_in_past, last_day }
}

// A retired truck's row for a day that's to come is as if it weren't there.
fn is_dated_in_past(mine: PlainMine, visit: PlainVisit, rows: [PlainRow]) -> Bool {
  with_order = rows.filter(it => {
    it.order == visit.order and (it.day < mine.today() or working(mine).has(it.truck))
  })

  own = with_order.filter(it => it.truck == visit.truck)
  counted = if own.is_empty() { with_order } else { own }
  not counted.is_empty() and counted.all(it => it.day < mine.today())
}

fn follow(edit visits: List<PlainVisit>, row: PlainRow) {
  place = visits.find_where(it => it.truck == row.truck and it.order == row.order)
    else visits.find_where(it => it.truck == row.truck and it.day == row.day and it.order is none)
    else visits.size
  if place == visits.size {
    visits.push(PlainVisit { id: "", truck: row.truck, day: row.day, spare: 0 })
  }

  edit visit = visits[place]
  visit.order = row.order
  visit.day = row.day
  if row.minutes is some(minutes) { visit.spare = minutes }
  if row.work is some(work) { visit.work = work }
}

// Each visit that differs between the two, by truck and then day.
pub fn differences(before: PlainMine, after: PlainMine) -> List<Change> {
  altered = after.visits.filter(it => not before.visits.has(it))
  gone = before.visits.filter(was => not after.visits.any(it => it.id == was.id))
  (altered + gone).sorted_by(it => (before.trucks[it.truck].number, it.day)).map(visit => {
    booked = visit.booked()
    now = Scheduled { order: booked.order else panic("it has an order"), details: booked.details }
    Change {
      truck_id: before.trucks[visit.truck].id,
      was: before.visits.first_where(it => it.id == visit.id)?.booked(),
      now: if gone.has(visit) { none } else { some(now) },
    }
  })
}

pub fn compare_preview(shown: Preview, mine: PlainMine, expected: PlainImport) {
  after = expected.after
  expect shown.changes == differences(mine, after)
  expect shown.skipped.map(it => it.line) == expected.skipped
  expect shown.unchanged == expected.rows.count(row => {
    after.visits.any(it => it.truck == row.truck and it.order == row.order and mine.visits.has(it))
  })

  expect shown.dated_in_past == as_listed(mine, expected.dated_in_past)
  unordered = after.visits.filter(it => {
    it.order is none and working(mine).has(it.truck) and mine.today() <= it.day <= expected.last_day
  })

  expect shown.unordered == as_listed(mine, unordered)
  expect shown.impact == Impact {
    starting: needing_stops(after).filter(it => not needing_stops(mine).has(it)),
    ceasing: needing_stops(mine).filter(it => not needing_stops(after).has(it)),
    finish_before: finish_of(working(mine).flat_map(truck => mine.plan(truck))),
    finish_after: finish_of(working(mine).flat_map(truck => after.plan(truck))),
  }
}

fn as_listed(mine: PlainMine, visits: [PlainVisit]) -> List<Visit> {
  visits.sorted_by(it => (mine.trucks[it.truck].number, it.day)).map(visit => {
    booked = visit.booked()
    Visit { truck_id: mine.trucks[visit.truck].id, details: booked.details, order: booked.order }
  })
}

fn needing_stops(mine: PlainMine) -> List<Text> {
  at_risk = working(mine).filter(truck => not mine.missed(truck).is_empty())
  at_risk.map(truck => Text(mine.trucks[truck].details().number))
}
