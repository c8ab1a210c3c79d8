// What the screen for one truck shows.
import time { Date }
import server/backend { Now, User }
import ../share/fleet { Model, TruckDetails }
import ../share/planning { Job, Workload }
import ./access
import ./history
import ./installations { Record }
import ./rollout
import ./state { State }
import ./trucks

pub data InstalledUpdate { key update_id: Text, name: Text, deadline: Date, record: Record }

// The page makes the plan from `workload`, so that it can also try out a change before it's saved.
pub data TruckReport {
  details: TruckDetails,
  is_retired: Bool,
  workload: Workload,
  installed: List<InstalledUpdate>,
  history: List<history.Entry>,
  models: List<Text>,
  may_change_truck: Bool,
  may_change_visits: Bool,
  may_record: Bool,
}

export query get(user: User, db: State, now: Now, id: Text) -> TruckReport {
  claim match db.trucks.row(id) {
    some(saved) => succeeds and rollout.is_as_saved(result.workload, db, id, saved, db.today(now))
    none => fails
  }

  truck = access.truck(db, user, id)
  today = db.today(now)
  TruckReport {
    details: truck.details,
    is_retired: truck.is_retired,
    workload: rollout.workload(db, id, truck, today),
    installed: installed_on(db, id),
    history: history.recent(db, id, today),
    models: trucks.models(db),
    may_change_truck: access.may(user, :change_trucks),
    may_change_visits: access.may(user, :change_visits),
    may_record: access.may(user, :record_installations),
  }
}

// The updates that the truck would drop with this model, nearest deadline first.
export query would_drop(user: User, db: State, id: Text, model: Model) -> List<Job> {
  claim match db.trucks.row(id) {
    some(saved) => succeeds and rollout.are_dropped(result, db, id, saved.details, TruckDetails {
      ..saved.details,
      model,
    })
    none => fails
  }

  was = access.truck(db, user, id).details
  rollout.dropped(db, id, was, TruckDetails { ..was, model })
}

// The newest comes first.
pub fn installed_on(db: State, truck_id: Str) -> List<InstalledUpdate> {
  installed = db.installations.all().under(Text(truck_id)).map(row => {
    update_id = row.key().1
    update = db.updates.get(update_id) else panic("an update is never deleted")
    InstalledUpdate {
      update_id,
      name: update.details.name,
      deadline: update.details.deadline,
      record: Record(db, truck_id, update_id, row.value()),
    }
  })

  installed.sorted_by(it => (it.record.day, it.record.recorded_at)).reversed()
}
