// What the list of trucks shows.
import fields
import time { Date }
import server/backend { Now, User }
import ../share/outlook { Finish }
import ./access
import ./rollout
import ./state { State, Truck }
import ./trucks

pub type Stage = needs_stop | planned | up_to_date | retired

pub data ListedTruck {
  key id: Text,
  number: Text,
  model: Text,
  stage: Stage,
  to_install: Int,
  next_visit: Date?,
  finish: Finish,
}

pub ListedTruck is fields.Fields

pub data TruckList { today: Date, trucks: List<ListedTruck>, models: List<Text>, may_change: Bool }

export query get(user: User, db: State, now: Now) -> TruckList {
  claim succeeds and result.today == db.today(now)
  claim succeeds and result.trucks.size == db.trucks.entries().size
  claim succeeds and every i, (id, truck) in db.trucks.entries() {
    result.trucks[i] == listed(db, id, truck, result.today)
  }

  today = db.today(now)
  TruckList {
    today,
    trucks: db.trucks.all().to_list().map(((id, truck)) => listed(db, id, truck, today)),
    models: trucks.models(db),
    may_change: access.may(user, :change_trucks),
  }
}

fn listed(db: State, id: Str, truck: Truck, today: Date) -> ListedTruck {
  spec given = rollout.workload(db, id, truck, today)
  claim (result.stage == :needs_stop) == not outlook.needs_no_stop(given.plan())
  claim (result.stage == :up_to_date) == (given.jobs.is_empty() and not truck.is_retired)
  claim result.id == id and result.to_install == given.jobs.size

  plan = rollout.workload(db, id, truck, today).plan()
  outstanding = outlook.forecasts(plan)
  ListedTruck {
    id,
    number: truck.details.number,
    model: truck.details.model,
    stage: stage_of(truck.is_retired, outstanding.size, outlook.at_risk(plan).size),
    to_install: outstanding.size,
    next_visit: if truck.is_retired { none } else { plan.visits.first()?.day() },
    finish: outlook.finish(outstanding),
  }
}

table stage_of(is_retired: Bool, outstanding: Int, at_risk: Int) -> Stage {
  true | _ | _ => :retired
  _    | 0 | _ => :up_to_date
  _    | _ | 0 => :planned
  _    | _ | _ => :needs_stop
}
