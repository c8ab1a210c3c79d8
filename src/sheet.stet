// Splits CSV or tab-separated text into cells. It carries on past a line that can't be split, so
// that every wrong one can be reported.
import csv
import unicode
import ../share/typed_text

// A row goes by the line that it starts on. It has no `cells` if it can't be split.
pub data Line { number: Int, cells: List<Text>? }

// `done` counts the lines that it has read, and `furthest` is where it last went back from.
pub type Sheet {
  lines: List<Text>,
  separator: csv.Separator,
  fleet_numbers: Set<Text>,
  done: Int = 0,
  furthest: Int = 0,
  reader: csv.LineReader,
}

pub fn Sheet.new(text: Str, separator: csv.Separator, fleet_numbers: [Text]) -> Sheet {
  // A quote may stand for inches, and a spreadsheet doesn't escape those when it's copied from.
  leniency = csv.Leniency { quotes: :allow_stray, trim_around_quotes: true }
  Sheet {
    lines: text.replace("\r\n", "\n").replace("\r", "\n").lines().map(line => Text(line)),
    separator,
    // An earlier release may have saved a number that reads as blank.
    fleet_numbers: Set.of(
      fleet_numbers.map(it => typed_text.as_read(it)).filter(it => not it.is_empty())
    ),
    reader: csv.line_reader_with(csv.Options { separator, leniency }),
  }
}

// The next row that has anything in it.
pub fn Sheet.next(edit self) -> Line? {
  while @done < @lines.size {
    number = @done + 1
    match @read_row() {
      :need_input => {}
      :row => {
        cells = @reader.row.map(cell => unicode.trim(cell).replace("\n", " "))
        if cells.any(cell => not cell.is_empty()) { return Line { number, cells } }
      }
      :invalid(_) => {
        // An open quote may have swallowed other lines, so they're read again.
        (@furthest, @done) = (max(@furthest, @done), number)
        return Line { number, cells: none }
      }
    }
  }

  none
}

// A row goes on over the following lines while a quote is open. A line that was swallowed whole is
// read by itself, or each of them might swallow the rest again.
fn Sheet.read_row(edit self) -> csv.LineResult {
  last = if @done + 1 < @furthest { @done + 1 } else { @lines.size }
  while @done < last {
    outcome = @reader.add_line(@lines[@done])
    @done += 1
    if outcome is :invalid(_) { _ = @reader.end() }
    if outcome is :row and @reader.row.any(cell => @has_swallowed_row(cell)) {
      return :invalid(:unclosed_quote)
    }

    if not @reader.is_mid_row() { return outcome }
  }

  @reader.end()
}

// Two stray quotes, such as ditto marks, make one cell of all that's between them. A truck's number
// that stands by itself there is the sign of that.
fn Sheet.has_swallowed_row(self, cell: Str) -> Bool {
  if not cell.has('\n') { return false }
  for line in cell.split('\n') {
    for piece in line.split(@separator) {
      if @fleet_numbers.has(typed_text.as_read(piece)) { return true }
    }
  }

  false
}
