// The fleet's trucks, which workshop planners keep up to date.
import calls { Edit }
import unicode
import server/backend { Tx, User }
import ../share/fleet { TruckDetails }
import ./access
import ./state { State, Truck }

// The models that are in the fleet, in order.
pub fn models(db: State) -> List<Text> {
  var found = List<Text>()
  for truck in db.trucks.all().values() {
    if not found.has(truck.details.model) { found.push(truck.details.model) }
  }

  found.sorted()
}

export mutation add(user: User, edit db: State, edit tx: Tx, details: TruckDetails) -> Text {
  access.permit(user, :change_trucks)
  id = tx.new_id()
  db.trucks.insert(id, Truck { details: tidied(db, id, details) })
  id
}

export mutation change(
  user: User,
  edit db: State,
  id: Text,
  details: Edit<TruckDetails>,
) -> TruckDetails {
  access.permit(user, :change_trucks)
  var truck = access.truck(db, user, id)
  truck.details = tidied(db, id, details.over(truck.details))
  db.trucks.put(id, truck)
  truck.details
}

export mutation set_retired(user: User, edit db: State, id: Text, is_retired: Bool) {
  access.permit(user, :change_trucks)
  db.trucks.put(id, Truck { ..access.truck(db, user, id), is_retired })
}

// Returns the details as they should be saved, and refuses a number that another truck has. A model
// takes the spelling that the rest of the fleet has, so that it's only listed once.
fn tidied(db: State, id: Str, typed: TruckDetails) -> TruckDetails {
  var model = Text(unicode.trim(typed.model))
  for row in db.trucks.all() {
    if row.key() == id { continue }
    other = row.value().details
    if fleet.is_same_name(other.number, typed.number) {
      fail calls.invalid("{other.number} is already in the fleet.", field: "number")
    }

    if fleet.is_same_name(other.model, model) { model = other.model }
  }

  TruckDetails { number: unicode.trim(typed.number), model }
}
