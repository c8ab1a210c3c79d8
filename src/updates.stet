// Software updates, which only the software team lists, changes and withdraws.
import calls { Edit }
import server/backend { Tx, User }
import ../share/fleet { UpdateDetails }
import ../share/typed_text
import ./access
import ./entered
import ./state { State, Update }
import ./trucks

export mutation add(user: User, edit db: State, edit tx: Tx, details: UpdateDetails) -> Text {
  access.permit(user, :change_updates)
  id = tx.new_id()
  db.updates.insert(id, Update { details: checked(db, id, details) })
  id
}

export mutation change(
  user: User,
  edit db: State,
  id: Text,
  details: Edit<UpdateDetails>,
) -> UpdateDetails {
  access.permit(user, :change_updates)
  var update = access.update(db, user, id)
  update.details = checked(db, id, details.over(update.details))
  db.updates.put(id, update)
  update.details
}

export mutation set_withdrawn(user: User, edit db: State, id: Text, is_withdrawn: Bool) {
  access.permit(user, :change_updates)
  db.updates.put(id, Update { ..access.update(db, user, id), is_withdrawn })
}

// Returns the details as they should be saved. It refuses a name that another update has, and a
// model that's new to this update if no truck has it.
fn checked(db: State, id: Str, typed: UpdateDetails) -> UpdateDetails {
  saved = db.updates.get(id)?.details
  details = entered.update(typed, saved)
  for row in db.updates.all() {
    other = row.value().details
    if row.key() != id and typed_text.is_same_name(other.name, details.name) {
      fail calls.invalid("“{other.name}” is already listed.", field: "name")
    }
  }

  known = trucks.models(db) + (saved?.models else [])
  if details.models.first_where(model => not known.has(model)) is some(unknown) {
    fail calls.invalid("The fleet has no {unknown}.", field: "models")
  }

  details
}
