// What the screens about updates show.
import time { Date }
import server/backend { Now, User }
import ../share/fleet { TruckDetails, UpdateDetails }
import ../share/outlook { Forecast, Progress }
import ./access
import ./history
import ./installations { Record }
import ./rollout { TruckPlan }
import ./state { State, Update }
import ./trucks

pub data ListedUpdate {
  key id: Text,
  details: UpdateDetails,
  is_withdrawn: Bool,
  progress: Progress,
}

pub data UpdateList {
  today: Date,
  updates: List<ListedUpdate>,
  models: List<Text>,
  may_change: Bool,
}

pub type Status = installed(Record) | outstanding(Forecast)

pub data TruckStatus { truck_id: Text, truck: TruckDetails, status: Status }

pub data DroppedBy { key truck_id: Text, truck: TruckDetails }

// `trucks` have the update or need it. `dropped_by` do neither, since a change of model dropped it.
pub data UpdateReport {
  today: Date,
  update: ListedUpdate,
  trucks: List<TruckStatus>,
  dropped_by: List<DroppedBy>,
  models: List<Text>,
  may_change: Bool,
  may_record: Bool,
}

export query list(user: User, db: State, now: Now) -> UpdateList {
  today = db.today(now)
  plans = rollout.fleet_plans(db, today)
  UpdateList {
    today,
    updates: db.updates.all()
      .map(row => listed(row.key(), row.value(), statuses(db, plans, row.key()))),
    models: trucks.models(db),
    may_change: access.may(user, :change_updates),
  }
}

export query get(user: User, db: State, now: Now, id: Text) -> UpdateReport {
  update = access.update(db, user, id)
  today = db.today(now)
  plans = rollout.fleet_plans(db, today)
  by_truck = statuses(db, plans, id)
  dropped_by = plans
    .filter(truck => history.has_dropped(db, truck.id, id))
    .filter(truck => not by_truck.any(it => it.truck_id == truck.id))
    .map(truck => DroppedBy { truck_id: truck.id, truck: truck.details })

  UpdateReport {
    today,
    update: listed(id, update, by_truck),
    trucks: by_truck,
    dropped_by,
    models: trucks.models(db),
    may_change: access.may(user, :change_updates),
    may_record: access.may(user, :record_installations),
  }
}

// Where the update stands on each truck that has it or needs it.
pub fn statuses(db: State, plans: [TruckPlan], update_id: Str) -> List<TruckStatus> {
  plans.filter_map(truck => {
    status: Status = match db.installations.get((truck.id, update_id)) {
      some(saved) => :installed(Record(db, truck.id, update_id, saved))
      none => :outstanding(try truck.forecasts.first_where(it => it.job.update_id == update_id))
    }

    TruckStatus { truck_id: truck.id, truck: truck.details, status }
  })
}

pub fn listed(id: Str, update: Update, by_truck: [TruckStatus]) -> ListedUpdate {
  outstanding = by_truck.filter_map(it => if it.status is :outstanding(forecast) {
    some(copy forecast)
  } else {
    none
  })

  progress = Progress(by_truck.size - outstanding.size, outstanding)
  ListedUpdate { id, details: update.details, is_withdrawn: update.is_withdrawn, progress }
}
