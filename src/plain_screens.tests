// The figures that the page works out for itself, read back and compared with the plain model. Only
// the spelling of a day is left to the app's code.
import test_tabs { BrowserTab, css }
import ../share/outlook { Finish }
import ../share/words
import ./helpers { truck_address }
import ./plain_mine { PlainMine, date, finish_of, progress_of, under_way, working }

pub fn compare(tab: BrowserTab, mine: PlainMine) {
  compare_overview(tab, mine)
  compare_calendar(tab, mine)
  compare_worklist(tab, mine)
  compare_updates(tab, mine)
  for update in 0..mine.updates.size { compare_update(tab, mine, update) }
  for truck in working(mine) { compare_truck(tab, mine, truck) }
}

fn spelled(mine: PlainMine, finish: Finish) -> Text {
  match finish {
    :done => "Done"
    :unknown => "No date yet"
    :on(day) => words.day(day, date(mine.today()))
  }
}

fn compare_overview(tab: BrowserTab, mine: PlainMine) {
  tab.visit("/")
  if working(mine).is_empty() {
    expect tab.is_visible("Getting started")
    return
  }

  progress = progress_of(mine, under_way(mine))
  to_go = working(mine).sum(truck => mine.plan(truck).size)
  at_risk = working(mine).filter(truck => not mine.missed(truck).is_empty())
  expect tab.texts(css("#finish dd"))[0] == spelled(mine, progress.finish)
  expect tab.texts(css("#trucks-at-risk dd"))[0] == "{at_risk.size}"
  expect tab.texts(css("#missed dd"))[0] == "{to_go - progress.on_time}"
  expect tab.texts(css("#to-install dd"))
    == ["{to_go}", "{progress.installed} of {progress.installed + to_go} done"]
  expect tab.texts(css("#stops a")).sorted()
    == at_risk.map(truck => Text(mine.trucks[truck].details().number)).sorted()
  advice = tab.texts(css("#stops strong"))
  for row, number in tab.texts(css("#stops a")) {
    truck = mine.trucks.find_where(it => it.details().number == number) else panic("it's listed")
    follow_advice(mine, truck, advice[row])
  }
}

// Takes the advice for a new stop at its word. Whichever day those words allow, it has to be
// enough.
fn follow_advice(mine: PlainMine, truck: Int, advice: Str) {
  (length, when) = (advice.strip_prefix("Needs a stop of ") else return).cut_text(" min ")
  minutes = length.to_int() else panic("it gives a length")
  last = mine.stop(truck)?.0 else panic("it needs a stop")
  is_one_day = when == "on {spelled(mine, :on(date(last)))}"
  for day in (if is_one_day { last } else { mine.today() })..=last {
    spare = minutes + (mine.visit_on(truck, day)?.spare else 0)
    expect mine.with_visit(truck, day, spare).missed(truck).is_empty()
  }
}

fn compare_calendar(tab: BrowserTab, mine: PlainMine) {
  tab.visit("/calendar")
  for row, truck in working(mine) {
    squares = List.filled_by(14, i => square(mine, truck, mine.today() + i))
    expect tab.texts(css("tbody tr:nth-child({row + 1}) td:not(:first-child)")) == squares

    // A stop on a day that has a visit is shown by marking that visit.
    is_short = mine.stop(truck) is some((day, _))
      and day < mine.today() + 14
      and mine.visit_on(truck, day) is not none
    expect tab.count(css("tbody tr:nth-child({row + 1}) .short")) == if is_short { 1 } else { 0 }
    if squares.has("Stop") {
      tip = tab.attribute(css("tbody tr:nth-child({row + 1}) .needed"), "data-tip")
      follow_advice(mine, truck, tip else panic("a stop has a tip"))
    }
  }
}

fn square(mine: PlainMine, truck: Int, day: Int) -> Text {
  if mine.planned(truck, day, day).first() is some(visit) {
    return "{visit.used + visit.jobs.sum(job => job.minutes)}/{visit.booked.details.spare_minutes}"
  }

  if mine.stop(truck)?.0 == day { "Stop" } else { "" }
}

fn compare_worklist(tab: BrowserTab, mine: PlainMine) {
  var totals = List<Text>()
  for day in mine.today()..mine.today() + 7 {
    visits = working(mine).flat_map(truck => mine.planned(truck, day, day))
    trucks = visits.count(it => it.used > 0 or not it.jobs.is_empty())
    minutes = visits.sum(it => it.jobs.sum(job => job.minutes))
    if trucks > 0 {
      totals.push("{trucks.with_noun("truck", "trucks")} · {minutes} min to go")
    }
  }

  tab.visit("/worklist")
  expect tab.texts(css(".day-total")) == totals
}

fn compare_updates(tab: BrowserTab, mine: PlainMine) {
  tab.visit("/updates")
  (names, badges) = (tab.texts(css("tbody a")), tab.texts(css("tbody .badge")))
  expect names.size == mine.updates.size
  for update, saved in mine.updates {
    progress = progress_of(mine, [update])
    var badge = "No trucks"
    if progress.installed > 0 { badge = "Done" }
    if progress.on_time > 0 { badge = "On track" }
    if progress.late > 0 or progress.no_room > 0 { badge = "At risk" }
    if saved.is_withdrawn { badge = "Withdrawn" }
    row = names.find(saved.name) else panic("it's listed")
    expect badges[row] == badge

    dropped = working(mine).count(truck => mine.has_dropped(truck, update))
    beside: List<Text> = if dropped > 0 { ["{dropped} dropped"] } else { [] }
    expect tab.texts(css("tbody tr:nth-child({row + 1}) .status")) == beside
  }
}

fn compare_update(tab: BrowserTab, mine: PlainMine, update: Int) {
  tab.visit("/updates/{mine.updates[update].id}")
  dropped_by = working(mine).filter(truck => mine.has_dropped(truck, update))
  expect tab.texts(css("#dropped a"))
    == dropped_by.map(it => Text(mine.trucks[it].details().number))
  if mine.updates[update].is_withdrawn {
    expect tab.count(css(".stats")) == 0
    return
  }

  has = working(mine).count(truck => mine.record(truck, update) is not none)
  all = has + working(mine).count(truck => mine.needs(truck, update))
  finish: Text = if all == 0 {
    "No trucks"
  } else {
    spelled(mine, progress_of(mine, [update]).finish)
  }

  expect tab.texts(css(".stats dd"))[2..] == ["{has} of {all}", finish]
}

fn compare_truck(tab: BrowserTab, mine: PlainMine, truck: Int) {
  tab.visit(truck_address(mine.trucks[truck].id))
  slots = mine.plan(truck)
  minutes = slots.sum(it => mine.updates[it.update].minutes)
  expect tab.texts(css(".stats dd"))
    == ["{slots.size}", "{minutes}", spelled(mine, finish_of(slots))]

  var advice = List<Text>()
  if mine.stop(truck) is some((day, spare)) {
    on_day = spelled(mine, :on(date(day)))
    advice.push(match mine.visit_on(truck, day) {
      some(visit) => "Needs {spare - visit.spare} min more in its visit on {on_day}"
      none if day == mine.today() => "Needs a stop of {spare} min today"
      none => "Needs a stop of {spare} min on {on_day}"
    })
  }

  expect tab.texts(css(".advice strong")) == advice
  for shown in tab.texts(css(".advice strong")) { follow_advice(mine, truck, shown) }
}
