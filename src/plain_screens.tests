// What each screen's query should send, going by the plain model.
import server/scenarios { TestClient }
import ../share/extra_stop
import ./installations { Record }
import ./plain_mine { PlainMine, PlainRecord, date, finish_of }
import ./truck_report { InstalledUpdate }
import ../share/outlook

pub fn compare(viewer: TestClient, mine: PlainMine) {
  for truck in 0..mine.trucks.size { compare_truck(viewer, mine, truck) }
}

pub fn shown_record(mine: PlainMine, record: PlainRecord) -> Record {
  Record {
    truck_id: mine.trucks[record.truck].id,
    update_id: mine.updates[record.update].id,
    day: date(record.day),
    minutes: record.minutes,
    recorded_by: record.by,
    recorded_at: record.at,
  }
}

// The newest comes first.
fn installed_on(mine: PlainMine, truck: Int) -> List<InstalledUpdate> {
  records = mine.records.filter(it => it.truck == truck).sorted_by(it => (it.day, it.at))
  records.reversed().map(record => {
    update = mine.updates[record.update]
    InstalledUpdate {
      update_id: update.id,
      name: update.name,
      deadline: date(update.deadline),
      record: shown_record(mine, record),
    }
  })
}

fn compare_truck(viewer: TestClient, mine: PlainMine, truck: Int) {
  shown = viewer.send(Server.truck_report.get(mine.trucks[truck].id))
  expect shown.details == mine.trucks[truck].details()
  expect shown.is_retired == mine.trucks[truck].is_retired
  expect shown.installed == installed_on(mine, truck)

  newest_first = mine.events.filter(it => it.truck == truck).reversed()
  expect shown.history.map(it => (copy it.by, it.day))
    == newest_first[..min(20, newest_first.size)].map(
      it => (copy it.by, date(mine.day_of(it.hour)))
    )

  // This screen does its own planning, from the workload that it's sent.
  plan = shown.workload.plan()
  expect plan.visits == mine.planned(truck, mine.today(), Int.max_value())
  expect outlook.forecasts(plan) == mine.plan(truck).map(slot => mine.forecast(slot))
  expect extra_stop.suggest(shown.workload) == mine.extra_stop(truck)
}
