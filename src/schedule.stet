// Reads the workshop's schedule into rows.
import csv
import time { Date }
import ../share/fleet { Order, SpareMinutes, Work }
import ../share/typed_text
import ../share/words
import ./sheet { Sheet }
import ./state { Truck }

// `minutes` and `work` are none if the row doesn't give them.
pub data Row {
  line: Int,
  truck_id: Text,
  order: Order,
  day: Date,
  minutes: SpareMinutes?,
  work: Work?,
}

pub spec fn Row.is_readable(self) -> Bool {
  typed_text.is_readable(@order)
    and if @work is some(work) { not typed_text.has_control_character(work) }
}

// A row whose day has passed. It's never checked, so it may have no known truck, and any order.
pub data PastRow { truck_id: Text?, order: Text }

// Why a line is wrong, or was skipped.
pub data Remark { key line: Int, reason: Text }

// A line with only its minutes or work wrong is in `rows` too, since it's clear what day it wants.
// Each of `past_rows` is in `skipped` too. `ignored` has the headings of the columns that aren't
// read.
pub data Reading {
  rows: List<Row> = [],
  skipped: List<Remark> = [],
  past_rows: List<PastRow> = [],
  errors: List<Remark> = [],
  ignored: List<Text> = [],
}

// `trucks` is the whole fleet, each with its id.
pub fn read(text: Str, trucks: [(Text, Truck)], today: Date) -> Reading {
  // No row is for a day that has passed, or for a truck that's unknown or retired.
  claim every row in result.rows {
    row.day >= today and any (id, truck) in trucks { id == row.truck_id and not truck.is_retired }
  }

  claim every row in result.rows { row.is_readable() }

  numbers = trucks.map(it => Text(it.1.details.number))
  separator = separator_of(text)
  var sheet = Sheet(text, separator, numbers)
  header = Header(edit sheet)
  if header.error() is some(error) { return Reading { errors: [error] } }

  by_number = Map.of(trucks, it => (typed_text.as_read(it.1.details.number), copy it))
  var reader = Reader { header, has_commas: separator == ',', by_number, today }
  while sheet.next() is some(line) {
    invariant reader.today == today and every _, it in reader.by_number { trucks.has(it) }

    match line.cells {
      some(cells) => reader.add(line.number, cells)
      none => reader.reading.errors.push(Remark { line: line.number, reason: unreadable })
    }
  }

  Reading { ..reader.reading, ignored: header.ignored() }
}

const unreadable = "This line can't be split into cells. Check its quotation marks."

// ## The first line

table Column | title: Str | is_required: Bool {
  order      | "Order"    | true
  truck      | "Truck"    | true
  day        | "Day"      | true
  minutes    | "Minutes"  | false
  work       | "Work"     | false
}

fn column_headed(heading: Str) -> Column? {
  name = typed_text.as_read(heading)
  if name == "spare minutes" { :minutes } else { Column.from_name(name) }
}

// Each heading has an entry in `columns`, which is none for a column that's ignored.
type Header { line: Int, headings: List<Text>, columns: List<Column?> }

fn Header.new(edit sheet: Sheet) -> Header {
  first = sheet.next() else return Header { line: 1, headings: [], columns: [] }
  headings = first.cells else []
  Header { line: first.number, headings, columns: headings.map(it => column_headed(it)) }
}

fn Header.ignored(self) -> List<Text> {
  @headings.filter(it => column_headed(it) is none and not typed_text.looks_blank(it))
}

fn Header.error(self) -> Remark? {
  reasons = Column.all.filter_map(column => match @columns.count(it => it == column) {
    0 if column.is_required => some(Text("There's no {column.title} column."))
    0 | 1 => none
    else => some(Text("There's more than one {column.title} column."))
  })

  if reasons.is_empty() { none } else { Remark { line: @line, reason: reasons.join(" ") } }
}

// A cell is blank if there's no such column, or the row stops short of it.
fn Header.cell(self, cells: [Text], column: Column) -> Str {
  from cells

  cells.get(@columns.find(column) else return "") else ""
}

// Either may be in the other's cells, so this goes by which of them finds the columns.
fn separator_of(text: Str) -> csv.Separator {
  if columns_found(text, '\t') > columns_found(text, ',') { '\t' } else { ',' }
}

fn columns_found(text: Str, separator: csv.Separator) -> Int {
  var sheet = Sheet(text, separator, [])
  Header(edit sheet).columns.count(it => it is not none)
}

// ## The rows

// `first_lines` says where each truck's order was first seen.
type Reader {
  header: Header,
  has_commas: Bool,
  by_number: Map<Text, (Text, Truck)>,
  today: Date,
  first_lines: Map<(Text, Text), Int> = Map(),
  reading: Reading = Reading {},
}
  claim every row in @reading.rows {
    row.day >= @today and any _, it in @by_number { it.0 == row.truck_id and not it.1.is_retired }
  }
  claim every row in @reading.rows { row.is_readable() }

fn Reader.add(edit self, line: Int, cells: [Text]) {
  claim identical(@by_number, old @by_number) and @today == old @today

  truck = @by_number.get(typed_text.as_read(@header.cell(cells, :truck)))
  day = parse_day(@header.cell(cells, :day))
  past_day = if day is some(given) and given < @today { day } else { none }
  if past_day is not none {
    @reading.past_rows.push(PastRow { truck_id: truck?.0, order: @header.cell(cells, :order) })
  }

  match why_skipped(truck?.1, past_day, @today) {
    some(reason) => @reading.skipped.push(Remark { line, reason })
    none => @add_checked(line, truck, day, @check(cells, truck is not none, day is not none))
  }
}

fn why_skipped(truck: Truck?, past_day: Date?, today: Date) -> Text? {
  if truck is some(saved) and saved.is_retired { return "{saved.details.number} is retired." }
  "{words.day(try past_day, today)} has passed."
}

// The line becomes a row if its truck, order and day are good, and it isn't a repeat.
fn Reader.add_checked(
  edit self,
  line: Int,
  truck: (Text, Truck)?,
  day: Date?,
  take checked: Checked,
) {
  proved require if day is some(given) { given >= @today }
  proved require if truck is some(found) {
    not found.1.is_retired and any _, it in @by_number { it == found }
  }

  claim identical(@by_number, old @by_number) and @today == old @today

  if truck is some((truck_id, saved)) and checked.order is some(order) {
    first = copy @first_lines.get_or_insert((copy truck_id, typed_text.as_read(order)), line)
    if first != line {
      checked.reasons.push("{saved.details.number}'s {order} is already on line {first}.")
    } else if day is some(given) {
      @reading.rows.push(Row {
        line,
        truck_id,
        order,
        day: given,
        minutes: checked.minutes,
        work: checked.work,
      })
    }
  }

  if not checked.reasons.is_empty() {
    @reading.errors.push(Remark { line, reason: checked.reasons.join(" ") })
  }
}

// ## The cells

// A value is none if its cell is blank or wrong. `reasons` says what's wrong, cell by cell.
type Checked { order: Order?, minutes: SpareMinutes?, work: Work?, reasons: List<Text> }
  claim if @order is some(order) { typed_text.is_readable(order) }
  claim if @work is some(work) { not typed_text.has_control_character(work) }

fn Reader.check(self, cells: [Text], has_truck: Bool, has_day: Bool) -> Checked {
  var reasons = List<Text>()
  order = order_in(@header.cell(cells, :order), edit reasons)
  if not has_truck {
    reasons.push("There's no such truck as “{@header.cell(cells, :truck)}”.")
  }

  if not has_day {
    reasons.push("There's no such day as “{@header.cell(cells, :day)}”. {day_forms}")
  }

  minutes = minutes_in(@header.cell(cells, :minutes), edit reasons)
  work = work_in(@header.cell(cells, :work), edit reasons)
  if @has_commas
      and cells.find_last_where(it => not it.is_empty()) is some(last)
      and last >= @header.columns.size {
    reasons.push("It has more cells than the first line. Put quotes around any that has a comma.")
  }

  Checked { order, minutes, work, reasons }
}

fn order_in(cell: Str, edit reasons: List<Text>) -> Order? {
  order = if typed_text.looks_blank(cell) { none } else { Order.of(cell) }
  if order is none { reasons.push("An order has 1 to 30 characters.") }
  if typed_text.has_control_character(cell) {
    reasons.push("An order can't have control characters.")
    return none
  }

  order
}

const day_forms = "Write one as 2027-03-08 or 8/3/2027."

// A year needs its four digits, or 8/3/27 would be skipped as long past.
fn parse_day(cell: Str) -> Date? {
  [day, month, year] = cell.split('/').list() else return Date.parse(cell)
  if day.size > 2 or month.size > 2 or year.size != 4 { return none }
  Date.of(try year.parse_digits(10), try month.parse_digits(10), try day.parse_digits(10))
}

fn minutes_in(cell: Str, edit reasons: List<Text>) -> SpareMinutes? {
  if cell.is_empty() { return none }
  if cell.parse_digits(10) is some(number) and SpareMinutes.of(number) is some(minutes) {
    return minutes
  }

  reasons.push("Minutes must be a whole number from 0 to 1,440.")
  none
}

fn work_in(cell: Str, edit reasons: List<Text>) -> Work? {
  if cell.is_empty() { return none }
  work = Work.of(cell)
  if work is none { reasons.push("Work can have up to 80 characters.") }
  if typed_text.has_control_character(cell) {
    reasons.push("Work can't have control characters.")
    return none
  }

  work
}
