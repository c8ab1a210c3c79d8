// Who may do what. Everyone with an account may see the whole fleet, so this is about changes.
// Mutations ask here, and don't test the user themselves.
import calls
import server/backend { Tx, User }
import ../share/roles { Role }
import ./state { Installation, State, Truck, Update, Visit }

pub table Action       | role: Role | refusal: Str {
  change_trucks        | :planner   | "Only workshop planners can change trucks."
  change_visits        | :planner   | "Only workshop planners can change visits."
  change_updates       | :software  | "Only the software team can change updates."
  record_installations | :software  | "Only the software team can record installations."
}

// Queries send the page this answer, so that it offers only what the server would allow.
pub fn may(user: User, action: Action) -> Bool { user.role == action.role.rank() }

pub fn permit(user: User, action: Action) {
  if not may(user, action) { fail calls.forbidden(action.refusal) }
}

// `Staff` also lets in a higher rank that this release doesn't know, which the rules don't.
pub fn permit_admin(tx: Tx) {
  if tx.role != Role.admin.rank() { fail calls.forbidden("Only admins can do that.") }
}

pub fn truck(db: State, _user: User, id: Str) -> Truck {
  db.trucks.get(id) else fail calls.not_found("There's no such truck.")
}

pub fn working_truck(db: State, user: User, id: Str) -> Truck {
  saved = truck(db, user, id)
  if saved.is_retired {
    fail calls.invalid("{saved.details.number} has been retired.")
  }

  saved
}

pub fn visit(db: State, _user: User, id: Str) -> Visit {
  db.visits.get(id) else fail calls.not_found("That visit has been cancelled.")
}

pub fn update(db: State, _user: User, id: Str) -> Update {
  db.updates.get(id) else fail calls.not_found("There's no such update.")
}

pub fn current_update(db: State, user: User, id: Str) -> Update {
  saved = update(db, user, id)
  if saved.is_withdrawn {
    fail calls.invalid("“{saved.details.name}” has been withdrawn.")
  }

  saved
}

pub fn installation(db: State, _user: User, truck_id: Str, update_id: Str) -> Installation {
  db.installations.get((truck_id, update_id))
    else fail calls.not_found("That tick has been taken back.")
}
