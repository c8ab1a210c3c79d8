// The second is blank, as an earlier release allowed.
const numbers: List<Text> = ["HT-1", "\u{200b}"]

fn lines_of(text: Str, separator: csv.Separator = ',') -> List<Text> {
  var sheet = Sheet(text, separator, numbers), lines = List<Text>()
  while sheet.next() is some(line) { lines.push("{line.number} {line.cells?.join("|") else "?"}") }

  lines
}

test "lines keep their numbers, whatever ends them, and blank ones are left out" {
  text = ["", "a,b", "  ", " , ,", "c,", "", "d"].join(each("\n", "\r\n", "\r"))
  expect lines_of("{each("", "\u{feff}")}{text}") == ["2 a|b", "5 c|", "7 d"]
  expect lines_of(each("", "\u{feff}", "\n\n")).is_empty()
}

test "spaces around a cell are dropped, even outside its quotes" {
  expect lines_of(" a ,\u{a0}b\t, \" c, d \" ,e") == ["1 a|b|c, d|e"]
  expect lines_of("\u{feff}\"a\"\t\t \"b\" \t\tc, d", '\t') == ["1 a||b||c, d"]
}

test "a quote may be doubled, or stand for inches" {
  expect lines_of(`"57"" tyres",57" tyres,"A" service`) == [`1 57" tyres|57" tyres|"A" service`]
}

test "a line break in quotes is a space, and counts as a line" {
  expect lines_of(["a,\"b", "c\"", "d"].join(each("\n", "\r\n"))) == ["1 a|b c", "3 d"]
}

test "a quote that's never closed spoils only its own line" {
  expect lines_of("a\nb,\"c\nd\n\ne") == ["1 a", "2 ?", "3 d", "5 e"]
  expect lines_of("a\nb,\"c\nd\ne,\"f, g\"\nh") == ["1 a", "2 ?", "3 d", "4 e|f, g", "5 h"]
}

test "nor does a second one hide the lines after it" {
  expect lines_of("a,\"b\nc\nd,\"e\nf") == ["1 ?", "2 c", "3 ?", "4 f"]
  expect lines_of("a\",\"\n".repeat(3) + "b") == ["1 ?", "2 ?", "3 ?", "4 b"]
  expect lines_of("a,\"b\nc,\"d\ne\"\nf") == ["1 ?", "2 c|d e", "4 f"]
}

test "a quote over a line break is never closed if a piece of its cell is a fleet number" {
  expect lines_of("a,\"b\n ht–1 ,c\"\nd") == ["1 ?", "2 ht–1|c\"", "3 d"]
  expect lines_of("a,\"HT-1\nb\"") == ["1 ?", "2 b\""]
  expect lines_of("a\t\"\nHT-1\t\"\nHT-1\t\"", '\t') == ["1 ?", "2 ?", "3 ?"]
}

test "but it's closed if the number is on one line, or is only part of a piece" {
  expect lines_of("HT-1,\"a,HT-1\",\"b,\nc\"") == ["1 HT-1|a,HT-1|b, c"]
  expect lines_of("\"a\nHT-1's spare,HT-10,b\tHT-1\"") == ["1 a HT-1's spare,HT-10,b\tHT-1"]
  expect lines_of("\"a\nb, HT-1\"", '\t') == ["1 a b, HT-1"]
}

table Piece       | text: Str {
  letter          | "é"
  truck           | "HT-1"
  comma           | ","
  tab             | "\t"
  quote           | "\""
  space           | " "
  line_feed       | "\n"
  carriage_return | "\r"
}

test "any text is read to its end, with its lines in order" (pieces: List<Piece>) {
  var sheet = Sheet(pieces.map(it => it.text).join(""), each(',', '\t'), numbers), last = 0
  while sheet.next() is some(line) {
    expect last < line.number <= pieces.size
    last = line.number
  }
}
