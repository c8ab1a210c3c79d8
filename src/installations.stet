// The record of what's been installed, which only the software team changes. A record has its own
// day and minutes, and doesn't refer to a visit, so nothing that a planner does can reach it.
import calls { Edit, Seen }
import time { Date }
import server/backend { Tx, User }
import ./access
import ./account
import ./entered
import ./history
import ./state { Installation, State }

// An installation as the page shows it. `recorded_at` tells a tick from a later one that replaced
// it.
pub data Record {
  truck_id: Text,
  update_id: Text,
  day: Date,
  minutes: Int,
  recorded_by: Text,
  recorded_at: Moment,
}

pub fn Record.new(db: State, truck_id: Str, update_id: Str, saved: Installation) -> Record {
  Record {
    truck_id,
    update_id,
    day: saved.day,
    minutes: saved.minutes,
    recorded_by: account.name_of(db, saved.recorded_by),
    recorded_at: saved.recorded_at,
  }
}

// Records that an update went in today, whether or not the plan had it there.
export mutation tick_off(
  user: User,
  edit db: State,
  edit tx: Tx,
  truck_id: Text,
  update_id: Text,
) -> Record {
  access.permit(user, :record_installations)
  truck = access.working_truck(db, user, truck_id).details
  update = access.current_update(db, user, update_id).details
  if not update.is_for(truck) {
    fail calls.invalid("“{update.name}” isn't for the {truck.model}.")
  }

  if db.installations.get((truck_id, update_id)) is some(earlier) {
    name = account.name_of(db, earlier.recorded_by)
    fail calls.invalid("{name} has already ticked off “{update.name}” on {truck.number}.")
  }

  saved = Installation {
    day: db.today(tx.now),
    minutes: update.minutes,
    recorded_by: user.id,
    recorded_at: tx.now,
  }

  db.installations.insert((truck_id, update_id), saved)
  history.record(edit db, edit tx, truck_id, :ticked_off(update_id))
  Record(db, truck_id, update_id, saved)
}

// For an update that was ticked off some days after it went in.
export mutation correct_day(
  user: User,
  edit db: State,
  edit tx: Tx,
  truck_id: Text,
  update_id: Text,
  change: Edit<Date>,
) -> Date {
  access.permit(user, :record_installations)
  saved = access.installation(db, user, truck_id, update_id)
  day = change.over(saved.day)
  if day == saved.day { return day }
  if day > db.today(tx.now) { fail calls.invalid("That day hasn't come yet.") }
  entered.check_day(day, saved.day)

  corrected = Installation { ..saved, day, recorded_by: user.id, recorded_at: tx.now }
  db.installations.put((truck_id, update_id), corrected)
  history.record(edit db, edit tx, truck_id, :corrected(update_id, saved.day, day))
  day
}

export mutation take_back(user: User, edit db: State, edit tx: Tx, seen: Seen<Record>) {
  access.permit(user, :record_installations)
  (truck_id, update_id) = (seen.value.truck_id, seen.value.update_id)
  saved = access.installation(db, user, truck_id, update_id)
  seen.check_unchanged(Record(db, truck_id, update_id, saved))
  db.installations.remove((truck_id, update_id))
  history.record(edit db, edit tx, truck_id, :taken_back(update_id))
}
