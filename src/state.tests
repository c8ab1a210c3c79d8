// These tests break each rule on purpose. The mutations never do, so nothing else would notice if
// one were weakened or removed.

fn truck(number: Str) -> Truck {
  Truck { details: TruckDetails { number, model: "Cat 793F" } }
}

fn sample_state() -> State {
  var sample = State {}
  sample.trucks.insert("t1", truck("HT-1"))
  sample
}

// The roles in which Ann could make this edit to the sample.
fn who_may(make_edit: fn(edit State)) -> List<Role> {
  before = sample_state()
  var after = copy before
  make_edit(edit after)
  Role.all.filter(role => {
    var tx = saved_state.fake_tx("ann", Moment.epoch(), role.rank())
    saved_state.run_rules(before, after, edit tx)
    tx.broken_rule is none
  })
}

test "only an admin can set someone else's name" {
  expect who_may(db => db.names.put("ann", "Ann")) == Role.all
  expect who_may(db => db.names.put("bo", "Bo")) == [:admin]
}

test "only a planner adds or changes a truck, and nobody deletes one" {
  expect who_may(db => db.trucks.put(each("t1", "t2"), truck("HT-2"))) == [:planner]
  expect who_may(db => db.trucks.remove("t1")).is_empty()
}
