import ../share/fleet { TruckDetails }
import ./helpers { march, spelled }

// Each truck's id is its number, and HT-9 is retired. Today is 1 March.
fn reading_of(lines: [Str]) -> Reading {
  trucks = ["HT-1", "HT-2", "HT-9"].map(number => {
    details = TruckDetails { number, model: "Cat 793F" }
    (Text(number), Truck { details, is_retired: number == "HT-9" })
  })

  read(lines.join("\n"), trucks, march(1))
}

const all_columns = "Order,Truck,Day,Minutes,Work"

fn errors_in(row: Str) -> List<Text> { spelled(reading_of([all_columns, row]).errors) }

test "columns come in any order and capitals, between commas or tabs, and others are ignored" {
  (lines, ignored): ([Str; 2], List<Text>) = each(
    (
      ["WORK, day ,Bay,Bay,truck,minutes,Order", `"Tyres, front",8/3/2027,3,4,ht–1,0, W1`],
      ["Bay", "Bay"],
    ),
    (
      [
        "Work\tDay\tBay, a, b, c, d, e, f\tTruck\tMinutes\tOrder",
        "Tyres, front\t2027-03-08\t\tHT-1\t0\tW1\tx",
      ],
      ["Bay, a, b, c, d, e, f"],
    ),
  )

  row = Row {
    line: 2,
    truck_id: "HT-1",
    order: "W1",
    day: march(8),
    minutes: 0,
    work: "Tyres, front",
  }

  expect reading_of(lines) == Reading { rows: [row], ignored }
}

test "minutes and work may be blank, left off the row or have no column" {
  lines = each(
    [all_columns, "W1,HT-1,01/03/2027, ,,,"],
    [all_columns, "W1,HT-1,1/3/2027"],
    ["Order,Truck,Day", "W1,HT-1,1/3/2027"],
  )

  row = Row { line: 2, truck_id: "HT-1", order: "W1", day: march(1), minutes: none, work: none }
  expect reading_of(lines) == Reading { rows: [row] }
}

test "a column can't be missing or doubled" {
  expect spelled(reading_of(["", "Truck,Day,day", "HT-1,8/3/2027,"]).errors)
    == ["2: There's no Order column. There's more than one Day column."]
  expect spelled(reading_of([each("", "W1,HT-1,8/3/2027")]).errors)
    == ["1: There's no Order column. There's no Truck column. There's no Day column."]
  expect reading_of([all_columns]) == Reading {}
}

test "each value is taken up to its limit, and no further" {
  expect errors_in("{"é".repeat(30)},HT-1,31/12/9999,1440,{"é".repeat(80)}").is_empty()
  for order in ["", "\u{200b}", "é".repeat(31)] {
    expect errors_in("{order},HT-1,8/3/2027") == ["2: An order has 1 to 30 characters."]
  }

  for minutes in ["1441", "-1", "1.5", "an hour", "99999999999999999999"] {
    expect errors_in("W1,HT-1,8/3/2027,{minutes}")
      == ["2: Minutes must be a whole number from 0 to 1,440."]
  }

  expect errors_in("W1,HT-1,8/3/2027,,{"é".repeat(81)}")
    == ["2: Work can have up to 80 characters."]
}

test "an order or work may have a tab, or a line break in quotes, but no other control character" {
  rows = reading_of([all_columns, "\"W\t1\n2\",HT-1,8/3/2027,,\"a\tb\r\nc\""]).rows
  expect rows.map(it => "{it.order}|{it.work else ""}") == ["W\t1 2|a\tb c"]
  char = each('\0', '\u{b}', '\u{7f}', '\u{85}')
  expect errors_in("W{char}1,HT-1,8/3/2027,,a{char}b")
    == ["2: An order can't have control characters. Work can't have control characters."]
}

test "an order or work that's too long and has a control character is told both" {
  expect errors_in("{"\0".repeat(31)},HT-1,8/3/2027,,{"\0".repeat(81)}") == [
    "2: An order has 1 to 30 characters. An order can't have control characters. "
      + "Work can have up to 80 characters. Work can't have control characters.",
  ]
}

test "a day in any other form is an error, and isn't taken for one that has passed" {
  day = each(
    "",
    "8/3/27",
    "29/2/2027",
    "3/13/2027",
    "2027/3/8",
    "8-3-2027",
    "+8/3/2027",
    "8/3/2027 6:00",
  )
  expect errors_in("W1,HT-1,{day}") == ["2: There's no such day as “{day}”. {day_forms}"]
}

test "both forms of a day read back" (days: u16) {
  day = march(1).plus_days(days) else panic("it's a small number")
  expect parse_day("{day}") == day and parse_day("{day.day}/{day.month}/{day.year}") == day
}

test "a line is reported once, with all that's wrong with it" {
  expect errors_in(",HT-77,8/3/2027")
    == ["2: An order has 1 to 30 characters. There's no such truck as “HT-77”."]
}

test "a comma outside quotes, or a quote that's left open, is an error" {
  expect errors_in("W1,HT-1,8/3/2027,30,Tyres, front")
    == ["2: It has more cells than the first line. Put quotes around any that has a comma."]
  expect errors_in(`W1,HT-1,8/3/2027,30,"Tyres`) == ["2: {unreadable}"]
}

test "an order may come again only for another truck" {
  reading = reading_of([all_columns, "W-1,HT-1,8/3/2027", "W-1,HT-2,8/3/2027", "w–1,ht-1,9/3/2027"])
  expect spelled(reading.errors) == ["4: HT-1's w–1 is already on line 2."]
  expect reading.rows.map(row => row.line) == [2, 3]
}

test "a skipped row is never wrong, and isn't repeated by a later one" {
  reading = reading_of([
    all_columns,
    ",HT-9,someday,1441",
    "W1,HT-77,28/2/2027,x",
    "W1,HT-1,2026-12-31",
    "W1,HT-1,1/3/2027",
  ])

  expect spelled(reading.skipped)
    == ["2: HT-9 is retired.", "3: Sun 28 Feb has passed.", "4: Thu 31 Dec 2026 has passed."]
  expect reading.errors.is_empty() and reading.rows.map(row => row.line) == [5]
}

test "a retired truck's past row is skipped for its truck, and is still a past row" {
  reading = reading_of([all_columns, "W1,HT-9,28/2/2027", "W2,HT-9,1/3/2027"])
  expect spelled(reading.skipped) == ["2: HT-9 is retired.", "3: HT-9 is retired."]
  expect reading.past_rows == [PastRow { truck_id: "HT-9", order: "W1" }]
}

// ## Drawn schedules, with the quotes that people type and a spreadsheet doesn't escape

table Jotting | text: Str {
  blank       | ""
  plain       | "Bay 1"
  ditto       | `"`
  spaced      | ` " `
  opening     | `"A service`
  inches      | `Tyres 57"`
  doubled     | `""`
  quoted      | `"Oil"`
}

table Named | text: Str {
  plain     | "HT-1"
  respelled | " ht–2\u{200b}"
  retired   | "HT-9"
}

data JottedRow { truck: Named, work: Jotting, notes: Jotting }

// The columns that people write in are both after the truck's, or both before it.
fn in_order(cells: [Str; 5], is_reversed: Bool, separator: Str) -> Text {
  if is_reversed { cells.reversed().join(separator) } else { cells.join(separator) }
}

test "each line that names a truck is read, skipped or wrong" (drawn: List<JottedRow>) {
  (is_reversed, separator) = (each(false, true), each(",", "\t"))
  lines = List.filled_by(drawn.size, i => {
    JottedRow { truck, work, notes } = drawn[i]
    in_order([truck.text, "W{i}", "8/3/2027", work.text, notes.text], is_reversed, separator)
  })

  header = in_order(["Truck", "Order", "Day", "Work", "Notes"], is_reversed, separator)
  reading = reading_of([header, lines.join("\n")])
  seen = reading.rows.map(it => it.line) + (reading.skipped + reading.errors).map(it => it.line)
  for line in 2..drawn.size + 2 { expect seen.has(line) }
}
