// These tests break each rule on purpose. The mutations never do, so nothing else would notice if
// one were weakened or removed.
import ./helpers { details_of, march, service }

fn truck(number: Str) -> Truck {
  Truck { details: TruckDetails { number, model: "Cat 793F" } }
}

// The rules are run at noon on 1 March, Perth time.
fn noon() -> Moment { march(1).start_of_day() + 4h }

fn visit(day: Int, spare_minutes: Int) -> Visit {
  Visit { truck_id: "t1", details: service(day, spare_minutes) }
}

fn installed(day: Int, by: Str = "ann", minutes: Int = 30) -> Installation {
  Installation { day: march(day), minutes, recorded_by: by, recorded_at: noon() }
}

fn event_by(by: Str) -> Event { Event { by, at: noon(), deed: :ticked_off("u1") } }

fn sample_state() -> State {
  var sample = State {}
  sample.trucks.insert("t1", truck("HT-1"))
  sample.trucks.insert("t3", truck("HT-3"))
  sample.visits.insert("v1", visit(4, 60))
  sample.updates.insert("u1", Update { details: details_of("Brakes", 30, 12) })
  sample.updates.insert("u2", Update { details: details_of("Drive", 30, 9) })
  sample.installations.insert(("t1", "u1"), installed(1, by: "sam"))
  sample.history.insert(("t1", "e1"), event_by("ann"))
  sample
}

// The roles in which Ann could make this edit to the sample, if she also added to the history of
// each truck in `noted`.
fn who_may(
  make_edit: fn(edit State),
  noted: [Str] = ["t1", "t9"],
  before: State = sample_state(),
) -> List<Role> {
  var after = copy before
  make_edit(edit after)
  for truck_id in noted { after.history.insert((truck_id, "e9"), event_by("ann")) }
  Role.all.filter(role => {
    var tx = saved_state.fake_tx("ann", noon(), role.rank())
    saved_state.run_rules(before, after, edit tx)
    tx.broken_rule is none
  })
}

test "only an admin can set someone else's name" {
  expect who_may(db => db.names.put("ann", "Ann")) == Role.all
  expect who_may(db => db.names.put("bo", "Bo")) == [:admin]
}

test "only a planner adds or changes a truck, and nobody deletes one" {
  expect who_may(db => db.trucks.put(each("t1", "t2"), truck("HT-2"))) == [:planner]
  expect who_may(db => db.trucks.remove("t1")).is_empty()
}

test "only a planner books, moves or cancels a visit, or changes its minutes" {
  expect who_may(db => db.visits.put(each("v1", "v2"), visit(1, 60))) == [:planner]
  expect who_may(db => db.visits.put("v1", visit(4, 90))) == [:planner]
  expect who_may(db => db.visits.remove("v1")) == [:planner]
}

test "no visit is put on a day that has passed, or booked for a truck that doesn't exist" {
  var missed = visit(1, 60)
  missed.details.day = Date { year: 2027, month: 2, day: 28 }
  expect who_may(db => db.visits.put(each("v1", "v2"), missed)).is_empty()
  expect who_may(db => db.visits.put("v2", Visit { ..visit(5, 60), truck_id: "t9" })).is_empty()
}

test "a visit may gain an order, and then keeps it" {
  expect who_may(db => db.visits.put("v1", Visit { ..visit(4, 60), order: "W1" })) == [:planner]

  var before = sample_state()
  before.visits.put("v1", Visit { ..visit(4, 60), order: "W1" })
  cases: List<(Order?, List<Role>)> = [("W1", [:planner]), ("W2", []), (none, [])]
  for (order, allowed) in cases {
    expect who_may(db => db.visits.put("v1", Visit { ..visit(5, 90), order }), before: before)
      == allowed
  }
}

test "only the software team lists or changes an update, and nobody deletes one" {
  radar = Update { details: details_of("Radar", 45, 20) }
  expect who_may(db => db.updates.put(each("u1", "u3"), radar)) == [:software]
  expect who_may(db => db.updates.remove("u1")).is_empty()
}

test "only the software team ticks off, corrects or takes back" {
  key = (Text("t1"), Text(each("u1", "u2")))
  expect who_may(db => db.installations.put(key, installed(1))) == [:software]
  expect who_may(db => db.installations.remove(("t1", "u1"))) == [:software]
}

test "nobody changes a visit and an installation together" {
  expect who_may(db => {
    db.visits.put("v1", visit(5, 60))
    db.installations.remove(("t1", "u1"))
  }).is_empty()
}

test "a tick can't be in another's name, for tomorrow, or for something that doesn't exist" {
  expect who_may(db => db.installations.put(("t1", "u2"), installed(1, by: "sam"))).is_empty()
  expect who_may(db => db.installations.put(("t1", "u2"), installed(2))).is_empty()
  expect who_may(db => db.installations.put(("t9", "u2"), installed(1))).is_empty()
  expect who_may(db => db.installations.put(("t1", "u9"), installed(1))).is_empty()
}

test "a tick takes its update's minutes, and its record keeps them when the update's change" {
  expect who_may(db => db.installations.put(("t1", "u2"), installed(1, minutes: each(29, 31))))
    .is_empty()
  for (minutes, allowed) in [(30, List.filled(1, Role.software)), (45, [])] {
    expect who_may(db => {
      db.updates.put("u1", Update { details: details_of("Brakes", 45, 12) })
      db.installations.put(("t1", "u1"), installed(1, minutes: minutes))
    }) == allowed
  }
}

fn change_a_visit_or_a_tick(edit db: State, change: Str) {
  match change {
    "book" => db.visits.put("v2", visit(5, 60))
    "shorten" => db.visits.put("v1", visit(4, 45))
    "cancel" => db.visits.remove("v1")
    "tick" => db.installations.put(("t1", "u2"), installed(1))
    "correct" => db.installations.put(("t1", "u1"), installed(1))
    else => db.installations.remove(("t1", "u1"))
  }
}

test "a change to a visit or a tick has to add to that truck's own history" {
  change = each("book", "shorten", "cancel", "tick", "correct", "take back")
  expect who_may(db => change_a_visit_or_a_tick(edit db, change), noted: ["t1"]).size == 1
  expect who_may(db => change_a_visit_or_a_tick(edit db, change), noted: ["t3"]).is_empty()
  expect who_may(db => change_a_visit_or_a_tick(edit db, change), noted: []).is_empty()
}

// Puts the text in the sample as a fleet number, a model, an update's name, an order or work.
fn put_text(edit db: State, place: Str, text: Str) {
  match place {
    "number" => db.trucks.put("t1", truck(text))
    "model" => db.trucks.put("t4", Truck { details: TruckDetails { number: "HT-4", model: text } })
    "name" => db.updates.put("u1", Update { details: details_of(text, 30, 12) })
    "order" => db.visits.put("v1", Visit { ..visit(4, 60), order: text })
    else => _ = db.visits.update("v1", saved => { saved.details.work = text })
  }
}

test "no name is newly invisible, and neither it nor work gains a control character but a tab" {
  place = each("number", "model", "name", "order", "work")
  for text in ["A\tB", "A\u{200b}", "A\u{a0}é", "A ~"] {
    expect who_may(db => put_text(edit db, place, text)).size == 1
  }

  for text in ["A\0", "A\nB", "A\rB", "A\u{1f}", "A\u{7f}", "A\u{85}B", "A\u{9f}"] {
    expect who_may(db => put_text(edit db, place, text)).is_empty()
  }

  for text in ["\u{200b}", "\u{ad} \u{2060}", "\u{3164}", "\u{fe0f}"] {
    expect who_may(db => put_text(edit db, place, text)).size == if place == "work" { 1 } else { 0 }
  }
}

test "no deadline is set, and no tick corrected, to a day before 2000" {
  for (year, allowed) in [(2000, List.filled(1, Role.software)), (1999, [])] {
    day = Date { year, month: 1, day: 1 }
    update = Update { details: UpdateDetails { ..details_of("Brakes", 30, 12), deadline: day } }
    expect who_may(db => db.updates.put(each("u1", "u3"), update)) == allowed
    expect who_may(db => db.installations.put(("t1", "u1"), Installation { ..installed(1), day }))
      == allowed
  }
}

test "only an admin sets the time zone" {
  expect who_may(db => db.region = :queensland) == [:admin]
}

test "the history is only added to, and never in another's name" {
  expect who_may(db => db.history.put(("t1", "e2"), event_by("ann"))) == Role.all
  expect who_may(db => db.history.put(("t1", "e2"), event_by("bo"))).is_empty()
  reworded = Event { ..event_by("ann"), deed: :taken_back("u1") }
  expect who_may(db => db.history.put(("t1", "e1"), reworded)).is_empty()
  expect who_may(db => db.history.remove(("t1", "e1"))).is_empty()
}

// All but u2 are just for HT-1's model. It has u1, and u5 is withdrawn.
fn with_updates_for_cats() -> State {
  var sample = sample_state()
  for id in ["u1", "u3", "u4", "u5"] {
    details = UpdateDetails { ..details_of(id, 30, 12), models: ["Cat 793F"] }
    sample.updates.put(id, Update { details, is_withdrawn: id == "u5" })
  }

  sample
}

test "a change of model has to be in that truck's history, with just the updates that it drops" {
  var before = with_updates_for_cats()
  before.trucks.put("t1", Truck { ..truck("HT-1"), is_retired: each(false, true) })
  (cat, komatsu) = ("Cat 793F", "Komatsu 930E")
  cases: List<(Str, Deed, List<Role>)> = [
    ("t1", :changed_model(cat, komatsu, ["u3", "u4"]), [:planner]),
    ("t3", :changed_model(cat, komatsu, ["u3", "u4"]), []),
    ("t1", :changed_model(komatsu, komatsu, ["u3", "u4"]), []),
    ("t1", :changed_model(cat, cat, ["u3", "u4"]), []),
    ("t1", :changed_model(cat, komatsu, ["u3"]), []),
    ("t1", :changed_model(cat, komatsu, ["u3", "u4", each("u1", "u2", "u5")]), []),
    ("t1", :ticked_off("u1"), []),
  ]

  for (truck_id, deed, allowed) in cases {
    expect who_may(db => {
      _ = db.trucks.update("t1", saved => { saved.details.model = komatsu })
      db.history.insert((truck_id, "e2"), Event { ..event_by("ann"), deed })
    }, noted: [], before: before) == allowed
  }
}

test "another spelling of a model needs no entry in the history" {
  respelled = Truck { details: TruckDetails { number: "HT-1", model: "cat  793f" } }
  expect who_may(db => db.trucks.put("t1", respelled), noted: []) == [:planner]
}

test "nobody changes a truck together with an update, a visit or an installation" {
  expect who_may(db => {
    db.trucks.put("t1", truck("HT-2"))
    match each("update", "visit", "installation") {
      "update" => db.updates.put("u1", Update { details: details_of("Radar", 45, 20) })
      "visit" => db.visits.remove("v1")
      else => db.installations.remove(("t1", "u1"))
    }
  }).is_empty()
}
