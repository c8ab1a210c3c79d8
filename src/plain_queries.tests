// What each screen's query should send, going by the plain model.
import server/scenarios { TestClient }
import ../share/extra_stop
import ../share/outlook
import ./calendar { CalendarDay, CalendarTruck }
import ./overview { TruckAtRisk }
import ./plain_mine { PlainMine, date, finish_of, progress_of, shown_record, under_way, working }
import ./truck_list { ListedTruck, Stage }
import ./truck_report { InstalledUpdate }
import ./update_report { DroppedBy, ListedUpdate, TruckStatus }
import ./worklist { Appointment }

pub fn compare(viewer: TestClient, mine: PlainMine) {
  for truck in 0..mine.trucks.size { compare_truck(viewer, mine, truck) }
  compare_truck_list(viewer, mine)
  compare_updates(viewer, mine)
  compare_overview(viewer, mine)
  for week in [-1, 0, 1] { compare_calendar(viewer, mine, week) }
  compare_worklist(viewer, mine)
}

// The newest comes first.
fn installed_on(mine: PlainMine, truck: Int) -> List<InstalledUpdate> {
  records = mine.records.filter(it => it.truck == truck).sorted_by(it => (it.day, it.at))
  records.reversed().map(record => {
    update = mine.updates[record.update]
    InstalledUpdate {
      update_id: update.id,
      name: update.name,
      deadline: date(update.deadline),
      record: shown_record(mine, record),
    }
  })
}

fn compare_truck(viewer: TestClient, mine: PlainMine, truck: Int) {
  shown = viewer.send(Server.truck_report.get(mine.trucks[truck].id))
  expect shown.details == mine.trucks[truck].details()
  expect shown.is_retired == mine.trucks[truck].is_retired
  expect shown.installed == installed_on(mine, truck)

  newest_first = mine.events.filter(it => it.truck == truck).reversed()
  expect shown.history.map(it => (copy it.by, it.day))
    == newest_first[..min(20, newest_first.size)].map(
      it => (copy it.by, date(mine.day_of(it.hour)))
    )

  // This screen does its own planning, from the workload that it's sent.
  plan = shown.workload.plan()
  expect plan.visits == mine.planned(truck, mine.today(), Int.max_value())
  expect outlook.forecasts(plan) == mine.plan(truck).map(slot => mine.forecast(slot))
  expect extra_stop.suggest(shown.workload) == mine.extra_stop(truck)
}

fn compare_truck_list(viewer: TestClient, mine: PlainMine) {
  shown = viewer.send(Server.truck_list.get())
  expect shown.today == date(mine.today()) and shown.trucks.size == mine.trucks.size
  for truck, saved in mine.trucks {
    slots = mine.plan(truck)
    var stage = Stage.planned
    if slots.is_empty() { stage = :up_to_date }
    if not mine.missed(truck).is_empty() { stage = :needs_stop }
    if saved.is_retired { stage = :retired }

    coming = mine.visits.filter(it => it.truck == truck and it.day >= mine.today())
    expect shown.trucks[truck] == ListedTruck {
      id: saved.id,
      number: saved.details().number,
      model: saved.model,
      stage,
      to_install: slots.size,
      next_visit: if saved.is_retired { none } else { coming.map(it => date(it.day)).min() },
      finish: finish_of(slots),
    }
  }
}

fn listed_update(mine: PlainMine, update: Int) -> ListedUpdate {
  saved = mine.updates[update]
  ListedUpdate {
    id: saved.id,
    details: saved.details(),
    is_withdrawn: saved.is_withdrawn,
    progress: progress_of(mine, [update]),
  }
}

fn compare_updates(viewer: TestClient, mine: PlainMine) {
  list = viewer.send(Server.update_report.list())
  expect list.today == date(mine.today())
  expect list.updates == List.filled_by(mine.updates.size, update => listed_update(mine, update))

  for update, saved in mine.updates {
    var statuses = List<TruckStatus>()
    for truck in working(mine) {
      (truck_id, details) = (copy mine.trucks[truck].id, mine.trucks[truck].details())
      if mine.record(truck, update) is some(record) {
        statuses.push(TruckStatus {
          truck_id,
          truck: details,
          status: :installed(shown_record(mine, record)),
        })
      } else if mine.plan(truck).first_where(it => it.update == update) is some(slot) {
        statuses.push(TruckStatus {
          truck_id,
          truck: details,
          status: :outstanding(mine.forecast(slot)),
        })
      }
    }

    shown = viewer.send(Server.update_report.get(saved.id))
    expect shown.update == listed_update(mine, update)
    expect shown.trucks == statuses
    expect shown.dropped_by == working(mine).filter(it => mine.has_dropped(it, update)).map(it => {
      DroppedBy { truck_id: mine.trucks[it].id, truck: mine.trucks[it].details() }
    })

    expect list.dropped_counts.get(saved.id) == shown.dropped_by.size
  }
}

fn compare_overview(viewer: TestClient, mine: PlainMine) {
  var at_risk = List<TruckAtRisk>(), with_stops = copy mine
  for truck in working(mine) {
    stop = mine.extra_stop(truck) else continue
    (day, spare) = mine.stop(truck) else continue
    with_stops = with_stops.with_visit(truck, day, spare)
    at_risk.push(TruckAtRisk {
      id: mine.trucks[truck].id,
      details: mine.trucks[truck].details(),
      stop,
      at_risk: mine.missed(truck).map(slot => mine.forecast(slot)),
    })
  }

  shown = viewer.send(Server.overview.get())
  expect shown.today == date(mine.today()) and shown.truck_count == working(mine).size
  expect shown.at_risk == at_risk.sorted_by(it => it.stop.day)
  expect shown.updates == under_way(mine).map(update => listed_update(mine, update))
  expect shown.progress == progress_of(mine, under_way(mine))
  expect shown.finish_with_stops == progress_of(with_stops, under_way(mine)).finish
}

fn compare_calendar(viewer: TestClient, mine: PlainMine, week: Int) {
  first = mine.today() + 7 * week
  shown = viewer.send(Server.calendar.get(week))
  expect shown.today == date(mine.today())
  expect shown.days == List.filled_by(14, i => {
    due = under_way(mine).filter(update => mine.updates[update].deadline == first + i)
    CalendarDay { date: date(first + i), due: due.map(it => copy mine.updates[it].name).sorted() }
  })

  expect shown.trucks == working(mine).map(truck => CalendarTruck {
    id: mine.trucks[truck].id,
    number: mine.trucks[truck].details().number,
    model: mine.trucks[truck].model,
    visits: mine.planned(truck, first, first + 13),
    stop: mine.extra_stop(truck),
  })
}

fn compare_worklist(viewer: TestClient, mine: PlainMine) {
  var appointments = List<Appointment>()
  for day in mine.today()..mine.today() + 7 {
    for truck in working(mine) {
      visit = mine.planned(truck, day, day).first() else continue
      done = installed_on(mine, truck).filter(it => it.record.day == date(day))
      if visit.jobs.is_empty() and done.is_empty() { continue }

      saved = mine.trucks[truck]
      appointments.push(Appointment { truck_id: saved.id, truck: saved.details(), visit, done })
    }
  }

  shown = viewer.send(Server.worklist.get())
  expect shown.today == date(mine.today()) and shown.appointments == appointments
}
