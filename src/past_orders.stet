// An import skips a row whose day has passed, so an order that was done early would keep its visit,
// and the plan would still count on it. This finds those visits, for a preview to warn of.
import time { Date }
import ../share/typed_text
import ./matching { Change }
import ./schedule { Reading }
import ./state { State, Visit }

// The working trucks' coming visits that would stay, though their orders only have past rows.
pub fn left_behind(db: State, reading: Reading, changes: [Change], today: Date) -> List<Visit> {
  claim every id: Text {
    if is_left_behind(id, db, reading, changes, today) { is_among(id, result, db) }
  }

  if reading.past_rows.is_empty() { return [] }

  passed = which_have_passed(reading)
  changed_ids = Set.of(changes.filter_map(change => change.was.map(it => copy it.id)))
  var found = List<Visit>()
  for saved in db.visits.all() {
    invariant every id: Text {
      if is_left_behind(id, db, reading, changes, today) and _rest.rows_left().get(id) is none {
        is_among(id, found, db)
      }
    }

    visit = saved.value()
    if visit.details.day < today or changed_ids.has(saved.key()) { continue }
    if not db.has_working_truck(visit.truck_id) { continue }

    order = visit.order else continue
    if passed.covers(visit.truck_id, order) { found.push(visit) }
  }

  found
}

// Whether all of an order's rows have passed, by the order as it's read. `by_truck` counts each
// truck's own rows. `overall` counts every row, even one whose truck is unknown.
type Passed { by_truck: Map<(Text, Text), Bool> = Map(), overall: Map<Text, Bool> = Map() }

// Other trucks' rows only count for an order that has none for this one.
fn Passed.covers(self, truck_id: Text, order: Str) -> Bool {
  key = typed_text.as_read(order)
  match @by_truck.get((truck_id, key)) {
    some(have_passed) => have_passed
    none => @overall.get(key) == true
  }
}

fn which_have_passed(reading: Reading) -> Passed {
  claim every truck_id: Text {
    every key: Text {
      if has_only_past_rows(reading, truck_id, key) { result.by_truck.get((truck_id, key)) == true }
    }
  }

  var passed = Passed {}
  for done, row in reading.past_rows {
    invariant every it in reading.past_rows[..done] {
      if it.truck_id is some(id) {
        passed.by_truck.get((id, typed_text.as_read(it.order))) == true
      }
    }

    key = typed_text.as_read(row.order)
    if row.truck_id is some(id) { passed.by_truck[(id, key)] = true }
    passed.overall[key] = true
  }

  for row in reading.rows {
    invariant every truck_id: Text {
      every key: Text {
        if has_only_past_rows(reading, truck_id, key) {
          passed.by_truck.get((truck_id, key)) == true
        }
      }
    }

    key = typed_text.as_read(row.order)
    passed.by_truck[(row.truck_id, key)] = false
    passed.overall[key] = false
  }

  passed
}

// ## What the claims mean

// The visit is to come and isn't changed, though its truck has only past rows for its order.
spec fn is_left_behind(
  id: Text,
  db: State,
  reading: Reading,
  changes: [Change],
  today: Date,
) -> Bool {
  db.visits.row(id) is some(visit)
    and visit.order is some(order)
    and matching.is_working(db, visit.truck_id)
    and visit.details.day >= today
    and has_only_past_rows(reading, visit.truck_id, typed_text.as_read(order))
    and every it in changes { it.was?.id != id }
}

spec fn has_only_past_rows(reading: Reading, truck_id: Text, key: Text) -> Bool {
  (any it in reading.past_rows {
    it.truck_id == truck_id and typed_text.as_read(it.order) == key
  })
    and every it in reading.rows {
      it.truck_id != truck_id or typed_text.as_read(it.order) != key
    }
}

spec fn is_among(id: Text, listed: [Visit], db: State) -> Bool {
  any it in listed { db.visits.row(id) == it }
}
