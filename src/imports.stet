// Importing the workshop's schedule. A planner is shown what it would do, and then goes ahead.
import calls
import codec
import json
import sha256
import time { Date }
import server/backend { Now, Tx, User }
import ../share/fleet { Schedule, VisitDetails }
import ../share/words
import ./access
import ./history
import ./impact { Impact }
import ./matching { Change, Outcome }
import ./rollout
import ./schedule { Reading, Remark }
import ./state { State, Visit }

pub data Unordered { truck_id: Text, details: VisitDetails }

// `changes` and `unordered` go by truck and then day, and `numbers` has each truck's, by its id.
// `fingerprint` stands for the changes, which may be too many to send back.
pub data Preview {
  today: Date,
  numbers: Map<Text, Text>,
  changes: List<Change>,
  fingerprint: Text,
  unchanged: Int,
  skipped: List<Remark>,
  unordered: List<Unordered>,
  impact: Impact,
}

pub type Verdict = wrong(List<Remark>) | ready(Preview)

// The screen asks this first, so that nobody pastes a schedule only to be refused.
export query check_access(user: User) { access.permit(user, :change_visits) }

export query preview(user: User, db: State, now: Now, given: Schedule) -> Verdict {
  access.permit(user, :change_visits)
  today = db.today(now)
  (reading, outcome) = work_out(db, given, today)
  errors = errors_in(db, reading, outcome, today)
  if not errors.is_empty() { return :wrong(errors) }

  plans = rollout.fleet_plans(db, today)
  var places = Map<Text, Int>()
  for place, truck in plans { places[truck.id] = place }

  :ready(Preview {
    today,
    numbers: Map.of(plans, truck => (copy truck.id, Text(truck.details.number))),
    changes: outcome.changes.sorted_by(it => (places[it.truck_id], it.day())),
    fingerprint: fingerprint_of(outcome.changes),
    unchanged: reading.rows.size - outcome.changes.count(it => it.now is not none),
    skipped: reading.skipped,
    unordered: outcome.unordered
      .map(it => Unordered { truck_id: it.truck_id, details: it.details })
      .sorted_by(it => (places[it.truck_id], it.details.day)),
    impact: Impact(plans, outcome.changes),
  })
}

// `fingerprint` is from the preview that the planner was shown.
export mutation save(user: User, edit db: State, edit tx: Tx, given: Schedule, fingerprint: Text) {
  access.permit(user, :change_visits)
  today = db.today(tx.now)
  (reading, outcome) = work_out(db, given, today)
  has_errors = not errors_in(db, reading, outcome, today).is_empty()
  if has_errors or fingerprint_of(outcome.changes) != fingerprint {
    fail calls.invalid("The schedule wouldn't do what you were shown.")
      .with_code(fleet.not_as_shown)
  }

  for change in outcome.changes { make(edit db, edit tx, change) }
}

fn make(edit db: State, edit tx: Tx, change: Change) {
  truck_id = change.truck_id
  id = change.was?.id else tx.new_id()
  was = db.visits.get(id)
  now = change.now.map(it => Visit { truck_id, details: it.details, order: it.order })
  if now is some(visit) { db.visits.put(id, visit) } else { db.visits.remove(id) }
  history.record(edit db, edit tx, truck_id, :imported(was, now))
}

fn work_out(db: State, given: Schedule, today: Date) -> (Reading, Outcome) {
  reading = schedule.read(given.text, db.trucks.all().to_list(), today)
  outcome = matching.outcome(db, reading.rows, given.is_whole_fleet, today)
  (reading, outcome)
}

// Each wrong line comes once, in order.
fn errors_in(db: State, reading: Reading, outcome: Outcome, today: Date) -> List<Remark> {
  var by_line = Map.of(reading.errors, it => (it.line, List.filled(1, copy it.reason)))
  for row in outcome.clashes {
    reason: Text =
      "{number_of(db, row.truck_id)} would have another visit on {words.day(row.day, today)}."
    by_line.get_or_insert(row.line, []).push(reason)
  }

  by_line
    .map((line, reasons) => Remark { line, reason: reasons.join(" ") })
    .sorted_by(it => it.line)
}

fn number_of(db: State, truck_id: Str) -> Text {
  db.trucks.get(truck_id)?.details.number else panic("a truck is never deleted")
}

fn fingerprint_of(changes: [Change]) -> Text {
  var hash = sha256.Sha256.new()
  for change in changes { hash.add(json.encode(change)) }

  codec.hex(hash.digest())
}
