// Importing the workshop's schedule. A planner is shown what it would do, and then goes ahead.
import calls
import codec
import json
import sha256
import time { Date }
import server/backend { Now, Tx, User }
import ../share/fleet { Schedule }
import ../share/words
import ./access
import ./history
import ./impact { Impact }
import ./matching { Change, Outcome }
import ./past_orders
import ./rollout
import ./schedule { Reading, Remark }
import ./state { State, Visit }

// The lists of visits go by truck and then day, and `numbers` has each truck's, by its id.
// `fingerprint` stands for the changes, which may be too many to send back.
pub data Preview {
  today: Date,
  numbers: Map<Text, Text>,
  changes: List<Change>,
  fingerprint: Text,
  unchanged: Int,
  skipped: List<Remark>,
  ignored_columns: List<Text>,
  dated_in_past: List<Visit>,
  unordered: List<Visit>,
  impact: Impact,
}

pub type Verdict = wrong(List<Remark>) | ready(Preview)

// The screen asks this first, so that nobody pastes a schedule only to be refused.
export query check_access(user: User) { access.permit(user, :change_visits) }

export query preview(user: User, db: State, now: Now, given: Schedule) -> Verdict {
  // The planner is sent the very changes that the fingerprint stands for.
  claim if succeeds and result is :ready(shown) {
    changes = work_out(db, given, db.today(now)).1.changes
    is_permutation(shown.changes, changes) and shown.fingerprint == fingerprint_of(changes)
  }

  access.permit(user, :change_visits)
  today = db.today(now)
  (reading, outcome) = work_out(db, given, today)
  errors = errors_in(db, reading, outcome, today)
  if not errors.is_empty() { return :wrong(errors) }

  plans = rollout.fleet_plans(db, today)
  var places = Map<Text, Int>()
  for place, truck in plans { places[truck.id] = place }

  dated_in_past = past_orders.left_behind(db, reading, outcome.changes, today)
  :ready(Preview {
    today,
    numbers: Map.of(plans, truck => (copy truck.id, Text(truck.details.number))),
    changes: outcome.changes.sorted_by(it => (places[it.truck_id], it.day())),
    fingerprint: fingerprint_of(outcome.changes),
    unchanged: reading.rows.size - outcome.changes.count(it => it.now is not none),
    skipped: reading.skipped,
    ignored_columns: reading.ignored,
    dated_in_past: by_truck_and_day(dated_in_past, places),
    unordered: by_truck_and_day(outcome.unordered, places),
    impact: Impact(plans, outcome.changes),
  })
}

// `places` has each truck's place in the fleet, by its id.
fn by_truck_and_day(visits: [Visit], places: Map<Text, Int>) -> List<Visit> {
  visits.sorted_by(it => (places[it.truck_id], it.details.day))
}

// `fingerprint` is from the preview that the planner was shown.
export mutation save(user: User, edit db: State, edit tx: Tx, given: Schedule, fingerprint: Text) {
  // It makes just the changes that have that fingerprint, each with one entry in the history.
  claim if succeeds {
    changes = work_out(old db, given, (old db).today(old tx.now)).1.changes
    fingerprint_of(changes) == fingerprint
      and are_made(changes, old db, db)
      and are_all_that_differ(changes, old db, db)
      and have_an_entry_each(changes, old db, db)
  }

  claim identical(db, State { ..old db, visits: db.visits, history: db.history })
  claim if fails { identical(db, old db) }

  // No visit is lost unless the box was ticked, and never one that has no order or has passed.
  claim every id: Text {
    if (old db).visits.row(id) is some(was) and db.visits.row(id) is none {
      given.is_whole_fleet
        and was.order is not none
        and was.details.day >= (old db).today(old tx.now)
    }
  }

  access.permit(user, :change_visits)
  today = db.today(tx.now)
  (reading, outcome) = work_out(db, given, today)
  has_errors = not errors_in(db, reading, outcome, today).is_empty()
  if has_errors or fingerprint_of(outcome.changes) != fingerprint {
    fail calls.invalid("The schedule wouldn't do what you were shown.")
      .with_code(fleet.not_as_shown)
  }

  make_all(edit db, edit tx, outcome.changes)

  // For the rule that a change to a visit adds to its truck's history.
  prove every change in outcome.changes { has_new_entry(change.truck_id, old db, db) }
  prove every id: Text {
    (was, now) = ((old db).visits.row(id), db.visits.row(id))
    was == now
      or ((if was is some(it) { has_new_entry(it.truck_id, old db, db) })
        and if now is some(it) { has_new_entry(it.truck_id, old db, db) })
  }
}

fn make_all(edit db: State, edit tx: Tx, changes: [Change]) {
  claim identical(db, State { ..old db, visits: db.visits, history: db.history })
  claim are_made(changes, old db, db)
  claim are_all_that_differ(changes, old db, db)
  claim have_an_entry_each(changes, old db, db)
  claim tx.user_id == old tx.user_id and only_adds_entries_by(tx.user_id, old db, db)

  var done_ids = Set<Text>()
  for done, change in changes {
    invariant identical(db, State { ..old db, visits: db.visits, history: db.history })
    invariant every id: Text {
      done_ids.has(id) or db.visits.row(id) == (old db).visits.row(id)
    }

    invariant every it in changes[..done] {
      any id: Text { done_ids.has(id) and is_made_at(id, it, old db, db) }
    }

    invariant are_all_that_differ(changes, old db, db)
    invariant have_an_entry_each(changes[..done], old db, db)
    invariant tx.user_id == old tx.user_id and only_adds_entries_by(tx.user_id, old db, db)

    id = change.was?.id else tx.new_id()
    if done_ids.has(id) { panic("an import changes a visit only once") }
    done_ids.add(id)
    make(edit db, edit tx, id, change)
  }
}

fn make(edit db: State, edit tx: Tx, id: Text, change: Change) {
  was = db.visits.get(id)
  now = change.now.map(it => Visit {
    truck_id: change.truck_id,
    details: it.details,
    order: it.order,
  })

  match now {
    some(visit) if change.was is none => db.visits.insert(id, visit)
    some(visit) => db.visits.put(id, visit)
    none => db.visits.remove(id)
  }

  history.record(edit db, edit tx, change.truck_id, :imported(was, now))
}

fn work_out(db: State, given: Schedule, today: Date) -> (Reading, Outcome) {
  claim every it in result.1.changes {
    matching.can_be_made(it, db, today)
      and matching.spares_others(it, result.0.rows, given.is_whole_fleet, today)
  }

  reading = schedule.read(given.text, db.trucks.all().to_list(), today)
  outcome = matching.outcome(db, reading.rows, given.is_whole_fleet, today)
  (reading, outcome)
}

// Each wrong line comes once, in order.
fn errors_in(db: State, reading: Reading, outcome: Outcome, today: Date) -> List<Remark> {
  var by_line = Map.of(reading.errors, it => (it.line, List.filled(1, copy it.reason)))
  for row in outcome.clashes {
    reason: Text =
      "{number_of(db, row.truck_id)} would have another visit on {words.day(row.day, today)}."
    by_line.get_or_insert(row.line, []).push(reason)
  }

  by_line
    .map((line, reasons) => Remark { line, reason: reasons.join(" ") })
    .sorted_by(it => it.line)
}

fn number_of(db: State, truck_id: Str) -> Text {
  db.trucks.get(truck_id)?.details.number else panic("a truck is never deleted")
}

fn fingerprint_of(changes: [Change]) -> Text {
  var hash = sha256.Sha256.new()
  for change in changes { hash.add(json.encode(change)) }

  codec.hex(hash.digest())
}

// ## What the claims mean

spec fn are_made(changes: [Change], before: State, after: State) -> Bool {
  every change in changes {
    any id: Text { is_made_at(id, change, before, after) }
  }
}

spec fn are_all_that_differ(changes: [Change], before: State, after: State) -> Bool {
  every id: Text {
    after.visits.row(id) == before.visits.row(id)
      or any change in changes { is_made_at(id, change, before, after) }
  }
}

// The id is that of the change's visit, or is new, and what's saved there is the change's after.
spec fn is_made_at(id: Text, change: Change, before: State, after: State) -> Bool {
  is_its_visit = if change.was is some(was) { was.id == id } else { before.visits.row(id) is none }
  is_its_visit and match change.now {
    some(now) => after.visits.row(id)
      == Visit { truck_id: change.truck_id, details: now.details, order: now.order }
    none => after.visits.row(id) is none
  }
}

spec fn have_an_entry_each(changes: [Change], before: State, after: State) -> Bool {
  every truck_id: Text {
    after.history.count_in(:under(truck_id))
      == before.history.count_in(:under(truck_id)) + changes.count(it => it.truck_id == truck_id)
  }
}

spec fn only_adds_entries_by(user_id: Text, before: State, after: State) -> Bool {
  every key: (Text, Text) {
    (was, now) = (before.history.row(key), after.history.row(key))
    identical(now, was) or (was is none and now?.by == user_id)
  }
}

spec fn has_new_entry(truck_id: Text, before: State, after: State) -> Bool {
  after.history.count_in(:under(truck_id)) > before.history.count_in(:under(truck_id))
}
