// What the screens about updates show.
import time { Date }
import server/backend { Now, User }
import ../share/fleet { TruckDetails, UpdateDetails }
import ../share/outlook { Forecast, Progress }
import ./access
import ./history
import ./installations { Record }
import ./rollout { TruckPlan }
import ./state { State, Update }
import ./trucks

pub data ListedUpdate {
  key id: Text,
  details: UpdateDetails,
  is_withdrawn: Bool,
  progress: Progress,
}

// `dropped_counts` has, by update id, how many trucks its screen names as having dropped it.
pub data UpdateList {
  today: Date,
  updates: List<ListedUpdate>,
  dropped_counts: Map<Text, Int>,
  models: List<Text>,
  may_change: Bool,
}

pub type Status = installed(Record) | outstanding(Forecast)

pub data TruckStatus { truck_id: Text, truck: TruckDetails, status: Status }

pub data DroppedBy { key truck_id: Text, truck: TruckDetails }

// `trucks` have the update or need it. `dropped_by` do neither, since a change of model dropped it.
pub data UpdateReport {
  today: Date,
  update: ListedUpdate,
  trucks: List<TruckStatus>,
  dropped_by: List<DroppedBy>,
  models: List<Text>,
  may_change: Bool,
  may_record: Bool,
}

export query list(user: User, db: State, now: Now) -> UpdateList {
  today = db.today(now)
  plans = rollout.fleet_plans(db, today)
  var updates = List<ListedUpdate>(), dropped_counts = Map<Text, Int>()
  for (id, update) in db.updates.all().to_list() {
    by_truck = statuses(db, plans, id)
    updates.push(listed(id, update, by_truck))
    dropped_counts[id] = dropped_by(db, plans, id, by_truck).size
  }

  UpdateList {
    today,
    updates,
    dropped_counts,
    models: trucks.models(db),
    may_change: access.may(user, :change_updates),
  }
}

export query get(user: User, db: State, now: Now, id: Text) -> UpdateReport {
  update = access.update(db, user, id)
  today = db.today(now)
  plans = rollout.fleet_plans(db, today)
  by_truck = statuses(db, plans, id)
  UpdateReport {
    today,
    update: listed(id, update, by_truck),
    trucks: by_truck,
    dropped_by: dropped_by(db, plans, id, by_truck),
    models: trucks.models(db),
    may_change: access.may(user, :change_updates),
    may_record: access.may(user, :record_installations),
  }
}

fn dropped_by(db: State, plans: [TruckPlan], id: Str, by_truck: [TruckStatus]) -> List<DroppedBy> {
  plans.filter_map(truck => {
    if not history.has_dropped(db, truck.id, id) { return none }
    if by_truck.any(it => it.truck_id == truck.id) { return none }
    DroppedBy { truck_id: truck.id, truck: truck.details }
  })
}

// Where the update stands on each truck that has it or needs it.
pub fn statuses(db: State, plans: [TruckPlan], update_id: Str) -> List<TruckStatus> {
  plans.filter_map(truck => {
    status: Status = match db.installations.get((truck.id, update_id)) {
      some(saved) => :installed(Record(db, truck.id, update_id, saved))
      none => :outstanding(try truck.forecasts.first_where(it => it.job.update_id == update_id))
    }

    TruckStatus { truck_id: truck.id, truck: truck.details, status }
  })
}

pub fn listed(id: Str, update: Update, by_truck: [TruckStatus]) -> ListedUpdate {
  outstanding = by_truck.filter_map(it => if it.status is :outstanding(forecast) {
    some(copy forecast)
  } else {
    none
  })

  progress = Progress(by_truck.size - outstanding.size, outstanding)
  ListedUpdate { id, details: update.details, is_withdrawn: update.is_withdrawn, progress }
}
