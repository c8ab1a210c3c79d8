// The fleet's trucks, which workshop planners keep up to date.
import calls { Edit }
import server/backend { Tx, User }
import ../share/fleet { TruckDetails }
import ../share/typed_text
import ./access
import ./entered
import ./history
import ./rollout
import ./state { State, Truck }

// The models that are in the fleet, in order.
pub fn models(db: State) -> List<Text> {
  var found = List<Text>()
  for truck in db.trucks.all().values() {
    if not found.has(truck.details.model) { found.push(truck.details.model) }
  }

  found.sorted()
}

export mutation add(user: User, edit db: State, edit tx: Tx, details: TruckDetails) -> Text {
  access.permit(user, :change_trucks)
  id = tx.new_id()
  db.trucks.insert(id, Truck { details: checked(db, id, details) })
  id
}

// `agreed_ids` are the updates that the planner has been shown, and is willing to drop.
export mutation change(
  user: User,
  edit db: State,
  edit tx: Tx,
  id: Text,
  details: Edit<TruckDetails>,
  agreed_ids: List<Text> = [],
) -> TruckDetails {
  // The truck still needs each update that it needed, unless the planner agreed to drop that one.
  claim if succeeds and (old db).trucks.row(id) is some(was) {
    db.trucks.row(id) is some(now) and every update_id: Text {
      if rollout.is_needed(old db, id, was.details, update_id) and not agreed_ids.has(update_id) {
        rollout.is_needed(db, id, now.details, update_id)
      }
    }
  }

  // A change of model adds one entry to the truck's history. rules.stet says what's in it.
  claim if succeeds and (old db).trucks.row(id) is some(was) {
    typed_text.is_same_name(was.details.model, result.model)
      or db.history.count_in(:under(id)) == (old db).history.count_in(:under(id)) + 1
  }

  access.permit(user, :change_trucks)
  truck = access.truck(db, user, id)
  changed = checked(db, id, details.over(truck.details))
  if not typed_text.is_same_name(truck.details.model, changed.model) {
    dropped = rollout.dropped(db, id, truck.details, changed)
    if dropped.any(job => not agreed_ids.has(job.update_id)) {
      names = dropped.map(job => copy job.name).join(", ")
      fail calls.invalid("That change of model would drop {names}.").with_code(fleet.drops_updates)
    }

    dropped_ids = dropped.map(job => copy job.update_id)

    // For the rule that the history has just the updates that are dropped.
    prove every update_id: Text {
      dropped_ids.has(update_id)
        == (rollout.is_needed(db, id, truck.details, update_id)
          and not rollout.is_needed(db, id, changed, update_id))
    }

    history.record(
      edit db,
      edit tx,
      id,
      :changed_model(truck.details.model, changed.model, dropped_ids),
    )
  }

  db.trucks.put(id, Truck { ..truck, details: changed })
  changed
}

export mutation set_retired(user: User, edit db: State, id: Text, is_retired: Bool) {
  access.permit(user, :change_trucks)
  db.trucks.put(id, Truck { ..access.truck(db, user, id), is_retired })
}

// Returns the details as they should be saved, and refuses a number that another truck has. A model
// takes the spelling that the rest of the fleet has, so that it's only listed once.
fn checked(db: State, id: Str, typed: TruckDetails) -> TruckDetails {
  claim if succeeds {
    (result.number == db.trucks.row(Text(id))?.details.number
        or typed_text.is_readable(result.number))
      and (result.model == db.trucks.row(Text(id))?.details.model
        or typed_text.is_readable(result.model))
  }

  details = entered.truck(typed, db.trucks.get(id)?.details)
  var model = details.model
  for row in db.trucks.all() {
    invariant model == db.trucks.row(Text(id))?.details.model or typed_text.is_readable(model)

    if row.key() == id { continue }
    other = row.value().details
    if typed_text.is_same_name(other.number, details.number) {
      fail calls.invalid("{other.number} is already in the fleet.", field: "number")
    }

    if typed_text.is_same_name(other.model, model) and typed_text.is_readable(other.model) {
      model = other.model
    }
  }

  TruckDetails { ..details, model }
}
