// A slow, plain model of the mine, written from SPEC.md and NOTES.md. It borrows the app's types to
// give its answers in, but must never call the app's code, or one slip would change both.
//
// Trucks and updates go by their place in their lists, and days are counted from 1 March.
import time { Date }
import ../share/extra_stop { ExtraStop }
import ../share/fleet { BookedVisit, Order, TruckDetails, UpdateDetails, VisitDetails }
import ../share/outlook { Finish, Forecast, Progress }
import ../share/planning { Job, PlannedVisit }
import ./installations { Record }

pub data PlainTruck { id: Text, number: Int, model: Text, is_retired: Bool = false }

pub data PlainVisit {
  id: Text,
  truck: Int,
  day: Int,
  spare: Int,
  work: Text = "",
  order: Int? = none,
}

// An update with no `model` is for the whole fleet.
pub data PlainUpdate {
  id: Text,
  name: Text,
  minutes: Int,
  deadline: Int,
  model: Text?,
  is_withdrawn: Bool = false,
}

pub data PlainRecord { truck: Int, update: Int, day: Int, minutes: Int, by: Text, at: Moment }
pub data PlainEvent { truck: Int, by: Text, hour: Int, dropped: List<Int> }

// `hour` is counted from midnight UTC, and the mine is `hours_ahead` of that.
pub data PlainMine {
  hour: Int = 9,
  hours_ahead: Int = 8,
  trucks: List<PlainTruck> = [],
  visits: List<PlainVisit> = [],
  updates: List<PlainUpdate> = [],
  records: List<PlainRecord> = [],
  events: List<PlainEvent> = [],
}

pub fn date(day: Int) -> Date {
  Date { year: 2027, month: 3, day: 1 }.plus_days(day) else panic("it's a small number")
}

pub fn PlainMine.day_of(self, hour: Int) -> Int { (hour + @hours_ahead) / 24 }
pub fn PlainMine.today(self) -> Int { @day_of(@hour) }

pub fn PlainMine.record(self, truck: Int, update: Int) -> PlainRecord? {
  @records.first_where(it => it.truck == truck and it.update == update)
}

pub fn PlainMine.visit_on(self, truck: Int, day: Int) -> PlainVisit? {
  @visits.first_where(it => it.truck == truck and it.day == day)
}

pub fn PlainMine.needs(self, truck: Int, update: Int) -> Bool {
  not @trucks[truck].is_retired
    and not @updates[update].is_withdrawn
    and (@updates[update].model is none or @updates[update].model == @trucks[truck].model)
    and @record(truck, update) is none
}

// The updates that the truck would drop by becoming a `model`, nearest deadline first.
pub fn PlainMine.drops(self, truck: Int, model: Str) -> List<Int> {
  var before = copy self
  before.trucks[truck].is_retired = false
  var after = copy before
  after.trucks[truck].model = model
  before.plan(truck)
    .map(slot => slot.update)
    .filter(update => not after.needs(truck, update))
    .sorted_by(it => (@updates[it].deadline, -@updates[it].minutes, it))
}

// The trucks that an update's screen names are the working ones of which this is true.
pub fn PlainMine.has_dropped(self, truck: Int, update: Int) -> Bool {
  @events.any(it => it.truck == truck and it.dropped.has(update))
    and @record(truck, update) is none
    and not @needs(truck, update)
}

fn PlainMine.used(self, truck: Int, day: Int) -> Int {
  @records.filter(it => it.truck == truck and it.day == day).sum(it => it.minutes)
}

// The mine once the visits that are later than `visit` have moved by `days`.
pub fn PlainMine.with_later_moved(self, visit: PlainVisit, days: Int) -> PlainMine {
  var after = copy self
  for edit other in after.visits {
    if other.truck != visit.truck or other.day <= visit.day { continue }
    if other.day < @today() or other.order is not none { continue }
    other.day += days
  }

  after
}

// ## The plan

// `day` is none if no visit has room.
pub data Slot { update: Int, day: Int? }

// An update at a time, each into the earliest visit that has room. They're returned by day.
pub fn PlainMine.plan(self, truck: Int) -> List<Slot> {
  waiting = List.filled_by(@updates.size, i => i).filter(update => @needs(truck, update))
  var slots = List<Slot>()
  for update in waiting.sorted_by(it => (@updates[it].deadline, -@updates[it].minutes, it)) {
    with_room = @visits.filter(visit => {
      taken = slots.filter(it => it.day == visit.day).sum(it => @updates[it.update].minutes)
      visit.truck == truck
        and visit.day >= @today()
        and @used(truck, visit.day) + taken + @updates[update].minutes <= visit.spare
    })

    slots.push(Slot { update, day: with_room.map(visit => visit.day).min() })
  }

  slots.sorted_by(slot => slot.day else Int.max_value())
}

pub fn PlainMine.missed(self, truck: Int) -> List<Slot> {
  @plan(truck).filter(slot => {
    day = slot.day else return true
    day > @updates[slot.update].deadline and day != @today()
  })
}

pub fn PlainMine.with_visit(self, truck: Int, day: Int, spare: Int) -> PlainMine {
  others = @visits.filter(it => it.truck != truck or it.day != day)
  PlainMine { ..self, visits: others + [PlainVisit { id: "", truck, day, spare }] }
}

// The day and the spare minutes of the stop that the truck needs, found by trying every length.
pub fn PlainMine.stop(self, truck: Int) -> (Int, Int)? {
  day = max(@today(), try @missed(truck).map(it => @updates[it.update].deadline).min())
  var spare = @visit_on(truck, day)?.spare else 0
  while not @with_visit(truck, day, spare).missed(truck).is_empty() { spare += 1 }
  (day, spare)
}

pub fn finish_of(slots: [Slot]) -> Finish {
  if slots.any(it => it.day is none) { return :unknown }
  :on(date(slots.filter_map(it => it.day).max() else return :done))
}

// ## The whole fleet

// The trucks that aren't retired, in the order of their numbers.
pub fn working(mine: PlainMine) -> List<Int> {
  List
    .filled_by(mine.trucks.size, i => i)
    .filter(truck => not mine.trucks[truck].is_retired)
    .sorted_by(truck => mine.trucks[truck].number)
}

// The updates that some truck still needs, nearest deadline first.
pub fn under_way(mine: PlainMine) -> List<Int> {
  List
    .filled_by(mine.updates.size, i => i)
    .filter(update => working(mine).any(truck => mine.needs(truck, update)))
    .sorted_by(update => mine.updates[update].deadline)
}

// Where some updates stand, over all of the working trucks.
pub fn progress_of(mine: PlainMine, updates: [Int]) -> Progress {
  slots = working(mine).flat_map(truck => mine.plan(truck)).filter(it => updates.has(it.update))
  Progress {
    installed: mine.records.count(it => updates.has(it.update) and working(mine).has(it.truck)),
    on_time: slots.count(it => it.day is some(day) and day <= mine.updates[it.update].deadline),
    late: slots.count(it => it.day is some(day) and day > mine.updates[it.update].deadline),
    no_room: slots.count(it => it.day is none),
    finish: finish_of(slots),
  }
}

// ## The same, in the app's types

pub fn PlainTruck.details(self) -> TruckDetails {
  TruckDetails { number: "HT-{@number}", model: @model }
}

pub fn PlainVisit.booked(self) -> BookedVisit {
  BookedVisit {
    id: @id,
    details: VisitDetails { day: date(@day), spare_minutes: @spare, work: @work },
    order: @order.map(number => Order("W{number}")),
  }
}

pub fn PlainUpdate.details(self) -> UpdateDetails {
  models: List<Text> = if @model is some(only) { [only] } else { [] }
  UpdateDetails { name: @name, minutes: @minutes, deadline: date(@deadline), models }
}

pub fn PlainUpdate.job(self) -> Job {
  Job { update_id: @id, name: @name, minutes: @minutes, deadline: date(@deadline) }
}

pub fn shown_record(mine: PlainMine, record: PlainRecord) -> Record {
  Record {
    truck_id: mine.trucks[record.truck].id,
    update_id: mine.updates[record.update].id,
    day: date(record.day),
    minutes: record.minutes,
    recorded_by: record.by,
    recorded_at: record.at,
  }
}

pub fn PlainMine.forecast(self, slot: Slot) -> Forecast {
  Forecast { job: @updates[slot.update].job(), day: slot.day.map(day => date(day)) }
}

// The truck's visits from `first` to `last`, with what's suggested for each.
pub fn PlainMine.planned(self, truck: Int, first: Int, last: Int) -> List<PlannedVisit> {
  slots = @plan(truck)
  between = @visits.filter(it => it.truck == truck and first <= it.day <= last)
  between.sorted_by(it => it.day).map(visit => PlannedVisit {
    booked: visit.booked(),
    used: @used(truck, visit.day),
    jobs: slots.filter(it => it.day == visit.day).map(it => @updates[it.update].job()),
  })
}

pub fn PlainMine.extra_stop(self, truck: Int) -> ExtraStop? {
  (day, spare) = try @stop(truck)
  ExtraStop { day: date(day), booked: @visit_on(truck, day)?.booked(), spare_minutes: spare }
}
