import ./helpers { march, saved_visits }

fn outcome_of(lines: [Str], is_whole_fleet: Bool = false) -> Outcome {
  db = saved_visits()
  text: Text = "Order,Truck,Day,Minutes,Work\n{lines.join("\n")}"
  outcome(
    db,
    schedule.read(text, db.trucks.all().to_list(), march(3)).rows,
    is_whole_fleet,
    march(3),
  )
}

// Each change's visit, and what becomes of it.
fn Outcome.summary(self) -> List<Text> {
  @changes.map(change => {
    id = change.was?.id else "{change.truck_id} new"
    Scheduled { order, details } = change.now else return "{id}: removed"
    "{id}: {order} {details.day.day} {details.spare_minutes} {details.work}".trim()
  })
}

fn clashing(lines: [Str], is_whole_fleet: Bool = false) -> List<Int> {
  outcome_of(lines, is_whole_fleet: is_whole_fleet).clashes.map(row => row.line)
}

test "a row goes to its truck's visit with that order, even a past one or on another's day" {
  expect outcome_of(["a,HT-1,4/3/2027,0"]).summary() == ["HT-1 2: A 4 0 Service"]
  expect outcome_of(["C,HT-1,5/3/2027,,Oil"]).summary() == ["HT-1 8: C 5 60 Oil"]
  expect outcome_of(["c,HT-1,8/3/2027,60"]).changes.is_empty()
}

test "otherwise it takes over that day's visit, or else books one" {
  expect outcome_of(["D,HT-1,5/3/2027", "A,HT-2,5/3/2027"]).summary()
    == ["HT-1 5: D 5 60 Service", "HT-2 new: A 5 0"]
}

test "a whole fleet's schedule removes working trucks' orders, from today to its last day" {
  expect outcome_of(["F,HT-1,7/3/2027"], is_whole_fleet: true).summary()[1..]
    == ["HT-1 3: removed", "HT-2 7: removed"]
  expect outcome_of(["B,HT-1,3/3/2027", "F,HT-9,9/3/2027"], is_whole_fleet: true).changes.is_empty()
  expect outcome_of([], is_whole_fleet: true) == Outcome {}
}

test "the visits that stay with no order are those in the same days" {
  unordered =
    outcome_of(["F,HT-1,5/3/2027", "C,HT-1,8/3/2027"], is_whole_fleet: each(false, true)).unordered
  expect unordered.map(it => "{it.truck_id} {it.details.day.day}") == ["HT-2 3"]
}

test "a day is free once its visit has moved or been removed" {
  expect clashing(["B,HT-1,8/3/2027", "C,HT-1,3/3/2027"]).is_empty()
  expect clashing(["F,HT-1,8/3/2027", "C,HT-1,9/3/2027"]).is_empty()
  expect clashing(["F,HT-1,8/3/2027"], is_whole_fleet: true).is_empty()
  expect clashing(["F,HT-1,8/3/2027"]) == [2]
}

test "each row that would share its day clashes, even one that changes nothing" {
  expect clashing(["B,HT-1,8/3/2027", "D,HT-2,8/3/2027", "C,HT-1,8/3/2027"]) == [2, 4]
  expect clashing(["B,HT-1,5/3/2027"], is_whole_fleet: true) == [2]
  day = each(5, 6)
  expect clashing(["F,HT-1,{day}/3/2027", "G,HT-1,{day}/3/2027"]) == [2, 3]
}

test "a row with wrong minutes still leaves its old day, and takes its new one" {
  expect clashing(["B,HT-1,8/3/2027", "C,HT-1,3/3/2027,1441"]).is_empty()
  expect clashing(["B,HT-1,9/3/2027", "C,HT-1,9/3/2027,1441"]) == [2, 3]
}
