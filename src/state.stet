// What the server saves, and the rules that every change has to follow. Rows are held in memory,
// and each change is synced to a log on disk before the reply is sent.
import time { Date }
import tzdata
import unicode
import server/members
import server/saved_state
import server/store
import ../share/fleet { Booking, Minutes, TruckDetails, UpdateDetails, VisitDetails }
import ../share/regions { Region }
import ../share/roles { Role }

// A form shows the message that follows each `where`.
pub type UserName = Text
  where not it.is_blank() and it.char_count() <= 100, "Enter a name of up to 100 characters."

pub data Truck { details: TruckDetails, is_retired: Bool = false }

pub data TruckIndexes { number: store.Index<Text> }

pub TruckIndexes is store.Indexes<Text, Truck> {
  fn add_keys(edit self, _id: Text, truck: Truck) {
    @number.add_unique(unicode.name_key(truck.details.number))
  }
}

pub data Visit { truck_id: Text, details: VisitDetails }

pub data VisitIndexes { truck_and_day: store.Index<(Text, Date)> }

pub VisitIndexes is store.Indexes<Text, Visit> {
  fn add_keys(edit self, _id: Text, visit: Visit) {
    @truck_and_day.add_unique((copy visit.truck_id, visit.details.day))
  }
}

pub data Update { details: UpdateDetails, is_withdrawn: Bool = false }

pub data UpdateIndexes { name: store.Index<Text> }

pub UpdateIndexes is store.Indexes<Text, Update> {
  fn add_keys(edit self, _id: Text, update: Update) {
    @name.add_unique(unicode.name_key(update.details.name))
  }
}

// `minutes` is what the update was listed as taking when it was ticked off.
pub data Installation { day: Date, minutes: Minutes, recorded_by: Text, recorded_at: Moment }

pub type Deed =
  | booked(Booking)
  | changed(was: VisitDetails, now: VisitDetails)
  | cancelled(day: Date)
  | ticked_off(update_id: Text)
  | corrected(update_id: Text, was: Date, now: Date)
  | taken_back(update_id: Text)

pub data Event { by: Text, at: Moment, deed: Deed }

// Everyone who has been invited may see all of these rows. Email addresses aren't among them.
pub type State {
  pub region: Region = :western_australia,
  pub names: store.Table<Text, UserName> = store.Table(),  // by user id
  pub trucks: store.Table<Text, Truck, store.InMemory, TruckIndexes> = store.Table(),
  pub visits: store.Table<Text, Visit, store.InMemory, VisitIndexes> = store.Table(),
  pub updates: store.Table<Text, Update, store.InMemory, UpdateIndexes> = store.Table(),

  // The key is the truck's id and the update's, so each pair has at most one.
  pub installations: store.Table<(Text, Text), Installation> = store.Table(),

  // The key is the truck's id and then the event's, which sorts by time.
  pub history: store.Table<(Text, Text), Event> = store.Table(),
}

pub State is store.Tables

// The day that it is at the mine.
pub fn State.today(self, now: Moment) -> Date { day_in(@region, now) }

fn day_in(region: Region, now: Moment) -> Date {
  zone = tzdata.load(region.zone) else panic("every region's zone is built in")
  zone.to_local(now).date
}

pub const database = saved_state.Database<State>.new()

// Users sign in with an email address that they've shown is theirs. Their session is in a cookie.
pub const store_options: saved_state.Options = saved_state.Options {
  members: members.Options {
    token_transport: :cookie,
    names: :confirmed_emails,
    top_role: Role.admin.rank(),  // so that an admin who leaves can be removed by another
  },
}

pub State is saved_state.Stored {
  keeps_members = true
  keeps_jobs = true
  staff_role = Role.admin.rank()

  // This runs after every change, and nothing is saved if a rule is broken. Each `proved require`
  // has `stet prove` show that no mutation can break its rule. state.tests breaks each on purpose.
  fn rules(before: State, after: State, edit tx: saved_state.Tx) {
    State { region, names, trucks, visits, updates, installations, history } = after
    today = day_in(region, tx.now)
    is_planner = tx.role == Role.planner.rank()
    is_software = tx.role == Role.software.rank()

    only_own_name = names.all_changes(before.names, (member_id, _, _) => member_id == tx.user_id)
    tx.guard_rule(
      "only an admin can set someone else's name",
      only_own_name or tx.role == Role.admin.rank(),
    )

    may_move_mine = region == before.region or tx.role == Role.admin.rank()
    tx.guard_rule("only an admin sets the time zone", may_move_mine)

    same_trucks = trucks.all_changes(before.trucks, (_, _, _) => false)
    kept_trucks = tx.keeps_rule("only a planner changes a truck", is_planner or same_trucks)
    proved require kept_trucks

    trucks_stay = trucks.all_changes(before.trucks, (_, _, truck) => truck is not none)
    kept_trucks_stay = tx.keeps_rule("a truck is never deleted", trucks_stay)
    proved require kept_trucks_stay

    same_visits = visits.all_changes(before.visits, (_, _, _) => false)
    kept_visits = tx.keeps_rule("only a planner changes a visit", is_planner or same_visits)
    proved require kept_visits

    is_to_come = visits.all_new_values(before.visits, it => it.details.day, day => day >= today)
    kept_to_come = tx.keeps_rule("no visit is put on a day that has passed", is_to_come)
    proved require kept_to_come

    same_updates = updates.all_changes(before.updates, (_, _, _) => false)
    kept_updates =
      tx.keeps_rule("only the software team changes an update", is_software or same_updates)
    proved require kept_updates

    updates_stay = updates.all_changes(before.updates, (_, _, update) => update is not none)
    kept_updates_stay = tx.keeps_rule("an update is never deleted", updates_stay)
    proved require kept_updates_stay

    same_records = installations.all_changes(before.installations, (_, _, _) => false)
    kept_records =
      tx.keeps_rule("only the software team changes an installation", is_software or same_records)
    proved require kept_records

    // The roles above imply this today. It has to hold even if someone is ever given both.
    kept_undisturbed =
      tx.keeps_rule("changing a visit never disturbs an installation", same_visits or same_records)
    proved require kept_undisturbed

    is_honest = installations.all_changes(before.installations, (_, _, saved) => {
      record = saved else return true
      record.recorded_by == tx.user_id and record.day <= today
    })

    kept_honest =
      tx.keeps_rule("a tick is in its maker's name, and for a day that has come", is_honest)
    proved require kept_honest

    only_grows = history.all_changes(before.history, (_, earlier, event) => {
      earlier is none and event?.by == tx.user_id
    })

    tx.guard_rule(
      "the history is only added to, in the name of whoever made the change",
      only_grows,
    )
  }

  // A release also tests these on the rows that it starts with.
  fn invariants(before: State, after: State, edit checks: saved_state.Checks) {
    State { trucks, visits, updates, installations, .. } = after

    has_truck = visits.all_new_values(before.visits, it => it.truck_id, id => trucks.has(id))
    checks.guard_rule("a visit's truck exists", has_truck)

    has_both = installations.all_changes(before.installations, ((truck_id, update_id), _, _) => {
      trucks.has(truck_id) and updates.has(update_id)
    })

    checks.guard_rule("an installation's truck and update exist", has_both)
  }
}
