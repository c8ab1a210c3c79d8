import ./helpers { march, saved_visits }

fn warned(lines: [Str], is_whole_fleet: Bool = false) -> List<Text> {
  db = saved_visits()
  reading =
    schedule.read("Order,Truck,Day\n{lines.join("\n")}", db.trucks.all().to_list(), march(3))
  changes = matching.outcome(db, reading.rows, is_whole_fleet, march(3)).changes
  left_behind(db, reading, changes, march(3)).map(it => "{it.truck_id} {it.order else "-"}")
}

test "an order that's dated in the past is warned of for a working truck's visit, from today on" {
  lines = [
    "A,HT-1,1/3/2027", " b,ht-1,2/3/2027", "B,HT-1,1/3/2027", "D,HT-2,2/3/2027", "E,HT-9,2/3/2027",
  ]
  expect warned(lines, is_whole_fleet: each(false, true)) == ["HT-1 B", "HT-2 D"]
  expect warned(["C,HT-1,2/3/2027", "C,HT-1,8/3/2027"]).is_empty()
}

test "another truck's rows only count for an order that has none for its own" {
  expect warned(["C,HT-1,2/3/2027", "C,HT-2,8/3/2027"]) == ["HT-1 C"]
  expect warned(["C,HT-1,8/3/2027", "C,HT-2,2/3/2027"]).is_empty()
  expect warned(["C,{each("HT-2", "HT-9", "HT-77")},2/3/2027"]) == ["HT-1 C"]
  expect warned(["C,HT-2,2/3/2027", "C,HT-2,8/3/2027"]).is_empty()
}
