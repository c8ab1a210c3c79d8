// Makes a drawn run of changes on the real server and in the plain model. Each has to be accepted
// or refused just as the model says, and the screens have to agree with it after every one.
import calls { Edit, Seen }
import random
import test_tabs
import server/scenarios { Reply, TestClient, kill, start, wait }
import ../share/fleet { Booking, Repeat }
import ../share/regions { Region }
import ./account { signed_in }
import ./imports
import ./installations
import ./main { play }
import ./matching { Change }
import ./mine
import ./people { invited }
import ./plain_import { PlainImport, PlainRow, PlainSchedule, differences }
import ./plain_mine {
  PlainEvent, PlainMine, PlainRecord, PlainTruck, PlainUpdate, PlainVisit, date,
}
import ./plain_screens
import ./plain_queries
import ./truck_report
import ./trucks
import ./updates
import ./visits

with scenarios

// The numbers are small, so that days and deadlines often clash and visits often fill up.
type Pick = Int where 0 <= it <= 11
type DaysAway = Int where -2 <= it <= 15
type Length = Int where 1 <= it <= 6
type Spare = Int where 0 <= it <= 9
type Quarters = Int where 1 <= it <= 12
type Make = cat | komatsu
type Ticker = sam | sue

// What a planner agrees to drop.
type Consent = every_update | those_dropped | all_but_one(Pick) | nothing

type OrderNumber = Int where 1 <= it <= 4
type Task = oil | tyres
data DrawnRow { order: OrderNumber, truck: Pick, day: DaysAway, spare: Spare?, task: Task? }
type DrawnRows = List<DrawnRow> where it.size <= 5

// A Pick chooses among the trucks, visits, updates or records that there are by then.
type Step =
  | add_truck(number: Pick, make: Make)
  | change_model(truck: Pick, make: Make, consent: Consent)
  | retire_or_return(truck: Pick)
  | book(truck: Pick, day: DaysAway, spare: Spare, repeats: Bool)
  | change_visit(visit: Pick, day: DaysAway, spare: Spare)
  | move_with_later(visit: Pick, day: DaysAway, spare: Spare)
  | cancel(visit: Pick)
  | book_stop(truck: Pick)
  | import_now(rows: DrawnRows, is_whole_fleet: Bool)
  | preview(rows: DrawnRows, is_whole_fleet: Bool)
  | go_ahead
  | add_update(minutes: Length, deadline: DaysAway, make: Make?)
  | change_update(update: Pick, minutes: Length, deadline: DaysAway, make: Make?)
  | withdraw_or_reinstate(update: Pick)
  | tick(truck: Pick, update: Pick, by: Ticker)
  | correct(record: Pick, day: DaysAway, by: Ticker)
  | take_back(record: Pick, by: Ticker)
  | pass_time(quarter_days: Quarters)
  | change_time_zone
  | crash

type Steps = List<Step> where it.size <= 30

// Every run starts with these, so that even a short one has something to disturb.
const opening: List<Step> = [
  :add_truck(10, :cat),
  :add_truck(2, :komatsu),
  :add_update(4, 6, none),
  :add_update(3, 2, none),
  :add_update(3, 6, :komatsu),
  :book(0, 0, 7, true),
  :book(1, 0, 4, true),
  :tick(0, 0, :sam),
  :add_truck(7, :komatsu),
  :change_model(2, :cat, :those_dropped),
  :import_now([DrawnRow { order: 1, truck: 0, day: 7, spare: none, task: :oil }], false),
]

test "the server agrees with the plain model after each change" (steps: Steps) {
  set_time_limit(5m)
  play(() => {
    var run = Run()
    for step in opening { run.make(step) }
    plain_queries.compare(run.viewer, run.model)
    for step in steps {
      run.make(step)
      plain_queries.compare(run.viewer, run.model)
    }
  })
}

test "the page shows the plain model's figures at the end of a run" (steps: Steps) with test_tabs {
  set_time_limit(5m)
  play(() => {
    var run = Run()
    for step in opening + steps { run.make(step) }
    plain_screens.compare(run.viewer.open_tab("/"), run.model)
  })
}

test "they agree on days at the ends of the calendar, and when the mine's day goes back"
    with test_tabs {
  play(() => {
    var run = Run()
    for step in opening { run.make(step) }
    (first_day, last_day) = (-740_406, 2_912_018)
    expect "{date(first_day)} {date(last_day)}" == "0000-01-01 9999-12-31"
    expect "{date(start_of_2000)}" == "2000-01-01"
    for day in [first_day, start_of_2000 - 1, start_of_2000] {
      run.add_update(2, day, none)
      run.change_update(1, 3, day, none)
      run.correct(0, day, :sue)
    }

    run.add_update(40, last_day, none)
    run.book(0, last_day, 40, false)

    // It's 1 am in Brisbane, so this tick is for a day that Perth has yet to reach.
    for step in [
      Step.change_time_zone,
      :pass_time(1),
      :book(1, 0, 9, false),
      :tick(1, 0, :sam),
      :change_time_zone,
    ] {
      run.make(step)
      plain_queries.compare(run.viewer, run.model)
    }

    expect run.model.record(1, 0)?.day == run.model.today() + 1
    plain_screens.compare(run.viewer.open_tab("/"), run.model)
  })
}

// Steps of every kind are too sparse for orders to meet often, so this run is crowded with them.
test "they agree through a long run of imports, with other changes before going ahead" {
  set_time_limit(5m)
  play(() => {
    var run = Run(), rng = random.new(each(0..20))
    for step in opening { run.make(step) }
    for _ in 0..40 {
      var rows = List<DrawnRow>()
      for _ in 0..rng.below(6) {
        rows.push(DrawnRow {
          order: 1 + rng.below(4),
          truck: rng.below(3),
          day: rng.below(9) - 1,
          spare: Spare.of(rng.below(20)),
          task: Task.all.get(rng.below(4)),
        })
      }

      run.make(:preview(rows, rng.below(2) == 0))
      (pick, day, spare) = (rng.below(12), rng.below(8), rng.below(10))
      match rng.below(10) {
        0 => run.make(:book(pick, day, spare, false))
        1 | 2 => run.make(:change_visit(pick, day, spare))
        3 => run.make(:cancel(pick))
        4 => run.make(:pass_time(4))
        5 => run.make(:retire_or_return(2))
        else => {}
      }

      run.make(:go_ahead)
    }

    plain_queries.compare(run.viewer, run.model)
  })
}

// This run is crowded too, with visits that have passed or have orders among those that can move.
test "they agree through a long run of moves that take later visits along" {
  set_time_limit(5m)
  play(() => {
    var run = Run(), rng = random.new(each(0..10))
    for step in opening { run.make(step) }
    for _ in 0..40 {
      (truck, day, spare) = (rng.below(2), rng.below(17) - 1, rng.below(10))
      match rng.below(10) {
        0 => run.make(:book(truck, day, spare, false))
        1 => {
          row = DrawnRow { order: 1 + rng.below(4), truck, day, spare, task: :tyres }
          run.make(:import_now([row], false))
        }
        2 => run.make(:pass_time(12))
        else => run.make(:move_with_later(rng.below(12), day, spare))
      }

      plain_queries.compare(run.viewer, run.model)
    }
  })
}

// What Pat was last shown.
type Previewed { given: PlainSchedule, changes: List<Change>, fingerprint: Text }

type Run {
  model: PlainMine,
  shown: Previewed? = none,
  admin: TestClient,
  viewer: TestClient,
  pat: TestClient,
  tickers: List<TestClient>,
}

fn Run.new() -> Run {
  Run {
    model: PlainMine {},
    admin: signed_in("admin"),
    viewer: invited("viv").0,
    pat: invited("pat", :planner).0,
    tickers: Ticker.all.map(it => invited(it.name, :software).0),
  }
}

fn Run.make(edit self, step: Step) {
  wait(1s)  // so that no two records have the same time
  (today, trucks, updates) = (@model.today(), @model.trucks.size, @model.updates.size)
  (visits, records) = (@model.visits.size, @model.records.size)
  match step {
    :add_truck(number, make) => @add_truck(number, make)
    :change_model(truck, make, consent) => @change_model(truck % trucks, make, consent)
    :retire_or_return(truck) => @retire_or_return(truck % trucks)
    :book(truck, day, spare, repeats) => @book(truck % trucks, today + day, spare, repeats)
    :change_visit(visit, day, spare) => if visits > 0 {
      @change_visit(visit % visits, today + day, spare)
    }
    :move_with_later(visit, day, spare) => if visits > 0 {
      @move_with_later(visit % visits, today + day, spare)
    }
    :cancel(visit) => if visits > 0 { @cancel(visit % visits) }
    :book_stop(truck) => @book_stop(truck % trucks)
    :import_now(rows, is_whole_fleet) => {
      @preview(@schedule_of(rows, is_whole_fleet))
      @go_ahead()
    }
    :preview(rows, is_whole_fleet) => @preview(@schedule_of(rows, is_whole_fleet))
    :go_ahead => @go_ahead()
    :add_update(minutes, deadline, make) => @add_update(minutes, today + deadline, make)
    :change_update(update, minutes, deadline, make) =>
      @change_update(update % updates, minutes, today + deadline, make)
    :withdraw_or_reinstate(update) => @withdraw_or_reinstate(update % updates)
    :tick(truck, update, by) => @tick(truck % trucks, update % updates, by)
    :correct(record, day, by) => if records > 0 { @correct(record % records, today - day, by) }
    :take_back(record, by) => if records > 0 { @take_back(record % records, by) }
    :pass_time(quarter_days) => {
      wait(6h * quarter_days)
      @model.hour += 6 * quarter_days
    }
    :change_time_zone => @change_time_zone()
    :crash => {
      kill()
      start([])
    }
  }
}

// Returns whether the change was made.
fn is_accepted_if(is_valid: Bool, reply: Reply) -> Bool {
  expect reply.status() == if is_valid { 200 } else { 400 }
  is_valid
}

fn Run.note(edit self, truck: Int, by: Str, dropped: [Int] = []) {
  @model.events.push(PlainEvent { truck, by, hour: @model.hour, dropped })
}

// ## Trucks and visits

fn Run.add_truck(edit self, number: Int, make: Make) {
  truck = PlainTruck { id: "", number, model: make.name }
  reply = @pat.post_call(Server.trucks.add(truck.details()))
  if is_accepted_if(@model.trucks.all(it => it.number != number), reply) {
    @model.trucks.push(PlainTruck { ..truck, id: reply.text_at("") })
  }
}

fn Run.change_model(edit self, truck: Int, make: Make, consent: Consent) {
  was = copy @model.trucks[truck]
  now = PlainTruck { ..was, model: make.name }
  dropped = @model.drops(truck, now.model)
  shown = @pat.send(Server.truck_report.would_drop(was.id, now.model))
  expect shown == dropped.map(update => @model.updates[update].job())

  all = List.filled_by(@model.updates.size, i => i)
  agreed: List<Int> = match consent {
    :every_update => all
    :those_dropped => dropped
    :all_but_one(pick) => all.filter(update => update != pick % all.size)
    :nothing => []
  }

  agreed_ids = agreed.map(update => copy @model.updates[update].id)
  reply = @pat.post_call(
    Server.trucks.change(was.id, Edit.of(was.details(), now.details()), agreed_ids: agreed_ids)
  )
  if is_accepted_if(dropped.all(update => agreed.has(update)), reply) and now != was {
    @model.trucks[truck] = now
    @note(truck, "pat", dropped: dropped)
  }
}

fn Run.retire_or_return(edit self, truck: Int) {
  edit saved = @model.trucks[truck]
  saved.is_retired = not saved.is_retired
  @pat.send(Server.trucks.set_retired(saved.id, saved.is_retired))
}

fn Run.book(edit self, truck: Int, day: Int, spare: Int, repeats: Bool) {
  days: List<Int> = if repeats { [day, day + 7, day + 14] } else { [day] }
  first = PlainVisit { id: "", truck, day, spare }
  repeat = if repeats { some(Repeat { days_apart: 7, times: 3 }) } else { none }
  truck_id = copy @model.trucks[truck].id
  reply =
    @pat.post_call(Server.visits.book(truck_id, Booking { first: first.booked().details, repeat }))
  are_free = days.all(it => it >= @model.today() and @model.visit_on(truck, it) is none)
  if not is_accepted_if(are_free and not @model.trucks[truck].is_retired, reply) { return }

  // The server chooses the ids.
  coming = @pat.send(Server.truck_report.get(truck_id)).workload.visits
  for next in days {
    id = coming.first_where(it => it.details.day == date(next))?.id else panic("it wasn't booked")
    @model.visits.push(PlainVisit { ..first, id, day: next })
  }

  @note(truck, "pat")
}

fn Run.change_visit(edit self, visit: Int, day: Int, spare: Int) {
  was = copy @model.visits[visit]
  now = PlainVisit { ..was, day, spare }
  reply = @pat.post_call(
    Server.visits.change(was.id, Edit.of(was.booked().details, now.booked().details))
  )
  is_free = day == was.day or @model.visit_on(was.truck, day) is none
  if is_accepted_if(day >= @model.today() and is_free, reply) and now != was {
    @model.visits[visit] = now
    @note(was.truck, "pat")
  }
}

fn Run.move_with_later(edit self, visit: Int, day: Int, spare: Int) {
  was = copy @model.visits[visit]
  var after = @model.with_later_moved(was, day - was.day)
  after.visits[visit] = PlainVisit { ..was, day, spare }
  details = Edit.of(was.booked().details, after.visits[visit].booked().details)
  reply = @pat.post_call(Server.visits.change(was.id, details, moves_later: true))
  is_one_a_day = Set.of(after.visits.map(it => (it.truck, it.day))).size == after.visits.size
  if is_accepted_if(day >= @model.today() and is_one_a_day, reply) and after != @model {
    @model = after
    @note(was.truck, "pat")
  }
}

fn Run.cancel(edit self, visit: Int) {
  was = @model.visits.remove(visit)
  @pat.send(Server.visits.cancel(Seen.of(was.booked())))
  @note(was.truck, "pat")
}

fn Run.book_stop(edit self, truck: Int) {
  (day, spare) = @model.stop(truck) else return
  match @model.visits.find_where(it => it.truck == truck and it.day == day) {
    some(visit) => @change_visit(visit, day, spare)
    none => @book(truck, day, spare, false)
  }

  expect @model.missed(truck).is_empty()
}

fn Run.change_time_zone(edit self) {
  (perth, brisbane) = (Region.western_australia, Region.queensland)
  (was, now, hours_ahead) = if @model.hours_ahead == 8 {
    (perth, brisbane, 10)
  } else {
    (brisbane, perth, 8)
  }

  _ = @admin.send(Server.mine.set_region(Edit.of(was, now)))
  @model.hours_ahead = hours_ahead
}

// ## Imports

fn Run.schedule_of(self, drawn: [DrawnRow], is_whole_fleet: Bool) -> PlainSchedule {
  rows = List.filled_by(drawn.size, i => PlainRow {
    line: i + 2,
    order: drawn[i].order,
    truck: drawn[i].truck % @model.trucks.size,
    day: @model.today() + drawn[i].day,
    minutes: drawn[i].spare,
    work: drawn[i].task.map(it => Text(it.name)),
  })

  PlainSchedule { rows, is_whole_fleet }
}

fn Run.preview(edit self, given: PlainSchedule) {
  expected = PlainImport(@model, given)
  match @pat.send(Server.imports.preview(given.written(@model))) {
    :wrong(errors) => expect not errors.is_empty() and errors.map(it => it.line) == expected.wrong
    :ready(shown) => {
      expect expected.wrong.is_empty()
      plain_import.compare_preview(shown, @model, expected)
      @shown = Previewed { given, changes: shown.changes, fingerprint: shown.fingerprint }
    }
  }
}

fn Run.go_ahead(edit self) {
  shown = @shown.take() else return
  expected = PlainImport(@model, shown.given)
  is_as_shown = expected.wrong.is_empty() and differences(@model, expected.after) == shown.changes
  written = shown.given.written(@model)
  if not is_accepted_if(
    is_as_shown,
    @pat.post_call(Server.imports.save(written, shown.fingerprint)),
  ) {
    return
  }

  // The server chooses the ids.
  reports = @model.trucks.map(it => @pat.send(Server.truck_report.get(it.id)))
  @model = expected.after
  for edit visit in @model.visits {
    if not visit.id.is_empty() { continue }
    booked =
      reports[visit.truck].workload.visits.first_where(it => it.details.day == date(visit.day))
    visit.id = booked?.id else panic("it wasn't booked")
  }

  for change in shown.changes {
    @note(
      @model.trucks.find_where(it => it.id == change.truck_id) else panic("it's a truck"),
      "pat",
    )
  }

  // The same schedule again changes nothing, not even the history.
  :ready(again) = @pat.send(Server.imports.preview(written)) else panic("it was just accepted")
  @pat.send(Server.imports.save(written, again.fingerprint))
  expect again.changes.is_empty()
  expect @model.trucks.map(it => @pat.send(Server.truck_report.get(it.id))) == reports
}

// ## Updates and installations

const start_of_2000 = -9921

fn Run.fleet_has(self, make: Make?) -> Bool {
  only = make else return true
  @model.trucks.any(it => it.model == only.name)
}

fn Run.add_update(edit self, minutes: Int, deadline: Int, make: Make?) {
  // The names sort the other way from the order that they're listed in.
  name: Text = "Update {999 - @model.updates.size}"
  update = PlainUpdate { id: "", name, minutes, deadline, model: make.map(it => Text(it.name)) }
  reply = @tickers[0].post_call(Server.updates.add(update.details()))
  if is_accepted_if(@fleet_has(make) and deadline >= start_of_2000, reply) {
    @model.updates.push(PlainUpdate { ..update, id: reply.text_at("") })
  }
}

fn Run.change_update(edit self, update: Int, minutes: Int, deadline: Int, make: Make?) {
  was = copy @model.updates[update]
  now = PlainUpdate { ..was, minutes, deadline, model: make.map(it => Text(it.name)) }
  reply =
    @tickers[0].post_call(Server.updates.change(was.id, Edit.of(was.details(), now.details())))
  is_valid = (@fleet_has(make) or now.model == was.model) and deadline >= start_of_2000
  if is_accepted_if(is_valid, reply) { @model.updates[update] = now }
}

fn Run.withdraw_or_reinstate(edit self, update: Int) {
  edit saved = @model.updates[update]
  saved.is_withdrawn = not saved.is_withdrawn
  @tickers[0].send(Server.updates.set_withdrawn(saved.id, saved.is_withdrawn))
}

fn Run.tick(edit self, truck: Int, update: Int, by: Ticker) {
  ticking = Server.installations.tick_off(@model.trucks[truck].id, @model.updates[update].id)
  if is_accepted_if(@model.needs(truck, update), @tickers[Int(by)].post_call(ticking)) {
    (day, minutes) = (@model.today(), @model.updates[update].minutes)
    at = @time_of_new_record(truck, update)
    @model.records.push(PlainRecord { truck, update, day, minutes, by: by.name, at })
    @note(truck, by.name)
  }
}

fn Run.correct(edit self, record: Int, day: Int, by: Ticker) {
  was = copy @model.records[record]
  (truck_id, update_id) = (copy @model.trucks[was.truck].id, copy @model.updates[was.update].id)
  correcting =
    Server.installations.correct_day(truck_id, update_id, Edit.of(date(was.day), date(day)))
  is_valid = start_of_2000 <= day <= @model.today() or day == was.day
  if is_accepted_if(is_valid, @tickers[Int(by)].post_call(correcting)) and day != was.day {
    at = @time_of_new_record(was.truck, was.update)
    @model.records[record] = PlainRecord { ..was, day, by: by.name, at }
    @note(was.truck, by.name)
  }
}

fn Run.take_back(edit self, record: Int, by: Ticker) {
  was = @model.records.remove(record)
  seen = Seen.of(plain_mine.shown_record(@model, was))
  @tickers[Int(by)].send(Server.installations.take_back(seen))
  @note(was.truck, by.name)
}

// The model can't know this to the millisecond, so it only checks that it was during this step.
fn Run.time_of_new_record(self, truck: Int, update: Int) -> Moment {
  installed = @viewer.send(Server.truck_report.get(@model.trucks[truck].id)).installed
  found = installed.first_where(it => it.update_id == @model.updates[update].id)
  at = found?.record.recorded_at else panic("it wasn't recorded")
  expect Clock.now() - 1s < at <= Clock.now()
  at
}
