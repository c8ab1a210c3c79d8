// Who changed a truck's model, visits and installations, so that a plan that shifts can be
// explained.
import time { Date }
import server/backend { Tx }
import ../share/fleet { Booking, VisitDetails }
import ../share/words
import ./account
import ./state { Deed, Event, State, Visit }

pub fn record(edit db: State, edit tx: Tx, truck_id: Str, take deed: Deed) {
  id = tx.new_id()
  db.history.insert((truck_id, id), Event { by: tx.user_id, at: tx.now, deed })
}

// Whether any change of the truck's model has dropped the update, however long ago.
pub fn has_dropped(db: State, truck_id: Str, update_id: Str) -> Bool {
  db.history.count_by(it => it.truck_and_dropped, (Text(truck_id), Text(update_id))) > 0
}

pub data Entry { key id: Text, text: Text, by: Text, day: Date }

const entries_shown = 20

// The newest comes first.
pub fn recent(db: State, truck_id: Str, today: Date) -> List<Entry> {
  db.history.all().under(Text(truck_id)).reversed().limit(entries_shown).map(row => {
    event = row.value()
    Entry {
      id: row.key().1,
      text: describe(db, event.deed, today),
      by: account.name_of(db, event.by),
      day: db.today(event.at),
    }
  })
}

fn describe(db: State, deed: Deed, today: Date) -> Text {
  match deed {
    :booked(booking) => describe_booking(booking, today)
    :changed(was, now) => describe_change(was, now, today)
    :moved_with_later(was, now, later_count) => {
      later = later_count.with_noun("later visit", "later visits")
      "{describe_change(was, now, today)} ({later} moved too)"
    }
    :cancelled(day) => describe_removal(day, today)
    :ticked_off(update_id) => "Ticked off {name_of(db, update_id)}"
    :corrected(update_id, was, now) =>
      "Corrected {name_of(db, update_id)} from {words.day(was, today)} to {words.day(now, today)}"
    :taken_back(update_id) => "Took back the tick for {name_of(db, update_id)}"
    :changed_model(was, now, dropped_ids) => {
      change: Text = "Changed the model from {was} to {now}"
      if dropped_ids.is_empty() { return change }
      "{change}, which dropped {dropped_ids.map(id => name_of(db, id)).join(", ")}"
    }
    :imported(was, now) => {
      order = now?.order else was?.order else panic("an import only deals with orders")
      "{describe_import(was, now, today)} ({order}, by import)"
    }
  }
}

fn describe_booking(booking: Booking, today: Date) -> Text {
  (day, minutes) = (words.day(booking.first.day, today), booking.first.spare_minutes)
  repeat = booking.repeat else return "Booked {minutes} min on {day}"
  "Booked {repeat.times} visits of {minutes} min, starting on {day}"
}

fn describe_change(was: VisitDetails, now: VisitDetails, today: Date) -> Text {
  visit: Text = "the visit on {words.day(was.day, today)}"
  minutes: Text = "from {was.spare_minutes} to {now.spare_minutes} min"
  match (was.day != now.day, was.spare_minutes != now.spare_minutes) {
    (true, true) => "Moved {visit} to {words.day(now.day, today)}, and changed it {minutes}"
    (true, false) => "Moved {visit} to {words.day(now.day, today)}"
    (false, true) => "Changed {visit} {minutes}"
    (false, false) => "Changed what {visit} is for"
  }
}

fn describe_removal(day: Date, today: Date) -> Text {
  "Removed the visit on {words.day(day, today)}"
}

fn describe_import(before: Visit?, after: Visit?, today: Date) -> Text {
  match (before, after) {
    (none, some(now)) => describe_booking(Booking { first: now.details }, today)
    (some(was), none) => describe_removal(was.details.day, today)
    (some(was), some(now)) if was.details == now.details =>
      "Gave an order to the visit on {words.day(was.details.day, today)}"
    (some(was), some(now)) => {
      change = describe_change(was.details, now.details, today)
      if was.order is none { "{change}, and gave it an order" } else { change }
    }
    (none, none) => panic("a change has a before or an after")
  }
}

fn name_of(db: State, update_id: Str) -> Text {
  db.updates.get(update_id)?.details.name else panic("an update is never deleted")
}
