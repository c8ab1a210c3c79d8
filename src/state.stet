// What the server saves. Rows are held in memory, and each change is synced to a log on disk before
// the reply is sent. rules.stet says how they may change.
part rules

import json { Json }
import time { Date }
import tzdata
import unicode
import server/members
import server/saved_state { Checks, Tx }
import server/store
import ../share/fleet { Booking, Minutes, Model, Order, TruckDetails, UpdateDetails, VisitDetails }
import ../share/regions { Region }
import ../share/roles { Role }
import ../share/typed_text

// A form shows the message that follows each `where`.
pub type UserName = Text
  where not it.is_blank() and it.char_count() <= 100, "Enter a name of up to 100 characters."

pub data Truck { details: TruckDetails, is_retired: Bool = false }

pub data TruckIndexes { number: store.Index<Text> }

// Numbers and updates' names go by `name_key`, which tells more apart than `as_read`. An early
// release let two differ by just a dash or a space, and a stricter index wouldn't open its data.
// trucks.stet and updates.stet refuse such a pair now.
pub TruckIndexes is store.Indexes<Text, Truck> {
  fn add_keys(edit self, _id: Text, truck: Truck) {
    @number.add_unique(unicode.name_key(truck.details.number))
  }
}

pub data Visit { truck_id: Text, details: VisitDetails, order: Order? = none }

// An import's preview sends these whole, so a field that's added is sent too.
pub Visit is Json

pub data VisitIndexes {
  truck_and_day: store.Index<(Text, Date)>,
  truck_and_order: store.Index<(Text, Text)>,
}

// Orders have always been compared by `as_read`, and an import finds a row's visit by that.
pub VisitIndexes is store.Indexes<Text, Visit> {
  fn add_keys(edit self, _id: Text, visit: Visit) {
    @truck_and_day.add_unique((copy visit.truck_id, visit.details.day))
    order = visit.order else return
    @truck_and_order.add_unique((copy visit.truck_id, typed_text.as_read(order)))
  }
}

pub data Update { details: UpdateDetails, is_withdrawn: Bool = false }

pub data UpdateIndexes { name: store.Index<Text> }

// This goes by `name_key` for the reason that TruckIndexes gives.
pub UpdateIndexes is store.Indexes<Text, Update> {
  fn add_keys(edit self, _id: Text, update: Update) {
    @name.add_unique(unicode.name_key(update.details.name))
  }
}

// `minutes` is what the update was listed as taking when it was ticked off.
pub data Installation { day: Date, minutes: Minutes, recorded_by: Text, recorded_at: Moment }

pub type Deed =
  | booked(Booking)
  | changed(was: VisitDetails, now: VisitDetails)
  | cancelled(day: Date)
  | ticked_off(update_id: Text)
  | corrected(update_id: Text, was: Date, now: Date)
  | taken_back(update_id: Text)
  | changed_model(was: Model, now: Model, dropped_ids: List<Text>)
  | imported(was: Visit?, now: Visit?)  // One is none if the visit was booked or removed.
  | moved_with_later(was: VisitDetails, now: VisitDetails, later_count: Int)

pub data Event { by: Text, at: Moment, deed: Deed }

pub data EventIndexes { truck_and_dropped: store.Index<(Text, Text)> }

pub EventIndexes is store.Indexes<(Text, Text), Event> {
  fn add_keys(edit self, key: (Text, Text), event: Event) {
    :changed_model(_, _, dropped_ids) = event.deed else return
    for update_id in dropped_ids { @truck_and_dropped.add((copy key.0, copy update_id)) }
  }
}

// Everyone who has been invited may see all of these rows. Email addresses aren't among them.
pub type State {
  pub region: Region = :western_australia,
  pub names: store.Table<Text, UserName> = store.Table(),  // by user id
  pub trucks: store.Table<Text, Truck, store.InMemory, TruckIndexes> = store.Table(),
  pub visits: store.Table<Text, Visit, store.InMemory, VisitIndexes> = store.Table(),
  pub updates: store.Table<Text, Update, store.InMemory, UpdateIndexes> = store.Table(),

  // The key is the truck's id and the update's, so each pair has at most one.
  pub installations: store.Table<(Text, Text), Installation> = store.Table(),

  // The key is the truck's id and then the event's, which sorts by time.
  pub history: store.Table<(Text, Text), Event, store.InMemory, EventIndexes> = store.Table(),
}

pub State is store.Tables

pub fn State.has_working_truck(self, id: Str) -> Bool {
  @trucks.get(id) is some(truck) and not truck.is_retired
}

// The day that it is at the mine.
pub fn State.today(self, now: Moment) -> Date {
  zone = tzdata.load(@region.zone) else panic("every region's zone is built in")
  zone.to_local(now).date
}

pub const database = saved_state.Database<State>.new()

// Users sign in with an email address that they've shown is theirs. Their session is in a cookie.
pub const store_options: saved_state.Options = saved_state.Options {
  members: members.Options {
    token_transport: :cookie,
    names: :confirmed_emails,
    top_role: Role.admin.rank(),  // so that an admin who leaves can be removed by another
  },
}
