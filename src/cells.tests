import ./sheet_writer { Layout, Row, SomeRows, headings, problem }
import ./sheets { parse }

test "sizes and counts are exact" {
  expect parse_whole_number("9007199254740993") == 9_007_199_254_740_993
  expect parse_whole_number("4.0") == 4
  expect parse_whole_number(each("", "0", "-4", "2.5", "1e19", "1,000", "four")) is none
}

test "times are kept to the nanosecond" {
  expect parse_nanoseconds("123456789.000000001") == 123_456_789_000_000_001
  expect parse_nanoseconds("0.30000000000000004") == 300_000_000
  expect parse_nanoseconds("1.2345678916e-1") == 123_456_789
  expect parse_nanoseconds("0.0000000019") == 2
  expect parse_nanoseconds(each("", "0", "-1", "1e-10", "1e10", "nan", "inf", "1,5", "2s")) is none
}

test "ditto marks that a spreadsheet saved don't make one student of two" {
  ditto = `""""`
  rows = "Ada,8,1,100\n{ditto},8,2,50\nGrace,8,1,10\n{ditto},8,4,3\n"
  expect problem("student,size,processors,seconds\n{rows}")
    == `line 3: student must be filled in, but is """`
}

// The ways to write "as above", as a keyboard or a spreadsheet's autocorrect leaves them.
const as_above: List<Text> = [
  "",
  "\u{200b}",
  "\"",
  "''",
  "“",
  "”",
  "„",
  "’’",
  "»",
  "\u{2033}",
  "\u{3003}",
  "\u{ff02}",
  "-\"-",
  "— „ —",
]

test "a row is never filed under a mark that means the one above" (
  before: SomeRows,
  marked: Row,
  layout: Layout,
) {
  column = each(0, 1)
  var cells = marked.cells(), lines = layout.lines(before)
  cells[column] = as_above[each(0..as_above.size)]
  lines.push(layout.line(cells, marked.padding))
  expect problem(layout.file(lines), ["machine"])
    .starts_with("line {lines.size}: {headings[column]} must be filled in")
}

test "a name can have quotes in it, and a --by value can be a symbol" {
  label = each("O'Neil", "„Ada“", "13\"", "李", "-", "✓")
  cell = "\"{label.replace("\"", "\"\"")}\""
  sheet = parse("student,simd,size,processors,seconds\n{cell},{cell},8,1,10\n", ["simd"])
  expect sheet.runs[0].setup.series.labels() == [label, "simd {label}"]
}

// The columns whose numbers have to be exact.
type Whole = size | processors

fn file_with(column: Whole, number: Str) -> Text {
  cells: Text = if column is :size { "{number};2" } else { "8;{number}" }
  "size;processors;seconds\n8;1;10\n{cells};6\n"
}

fn expect_refused_as_doubtful(column: Whole, written: Str) {
  expect problem(file_with(column, written))
    == "line 3: {column.name} must be written in full, but is \"{written}\""
}

fn expect_read_as(column: Whole, written: Str, number: Int) {
  setup = parse(file_with(column, written), []).runs[1].setup
  expect number == if column is :size { setup.size } else { setup.processors }
}

type Places = Int where 0 <= it <= 20
type Notation = short | signed | spreadsheet

test "a size or count in scientific notation is read exactly, or refused if a digit may be lost" (
  number: Positive,
  places: Places,
  notation: Notation,
) {
  column = each(Whole.all)
  digits = "{number}"
  exponent = digits.size - 1
  kept = "{digits[..1]}.{digits[1..].pad_end(places, '0')[..places]}"
  written: Text = match notation {
    :short => "{kept}e{exponent}"
    :signed => "{kept}e+{exponent.zero_pad(2)}"
    :spreadsheet => "{kept}E+{exponent.zero_pad(3)}"
  }

  if 1 + places < digits.size {
    expect_refused_as_doubtful(column, written)
  } else {
    expect_read_as(column, written, number)
  }
}

type Thousands = Int where it >= 1000

test "a size or count with points between its thousands is never taken for a smaller one" (
  number: Thousands,
) {
  column = each(Whole.all)
  expect_refused_as_doubtful(column, number.with_commas().replace(",", "."))
  expect_refused_as_doubtful(column, (number - number % 1000).with_commas().replace(",", "."))
}

test "zeros after a size's or count's point are read, unless they could be its thousands" (
  number: Positive,
  places: Places,
) {
  column = each(Whole.all)
  written = "{number}.{"0".repeat(places)}"
  if places == 3 {
    expect_refused_as_doubtful(column, written)
  } else {
    expect_read_as(column, written, number)
  }
}

test "a doubtful size or count is refused as that even if it isn't whole, and no other bad one is" {
  column = each(Whole.all)
  expect_refused_as_doubtful(column, each("1.5e6", "1.024", "1.5e30"))
  expect problem(file_with(column, each("2.5", "1.2345e3", "1.5e-6", "1.5e", "in.txt")))
    .starts_with("line 3: {column.name} must be a whole number")
}

test "a size or count with no point is read, and a time can be in either doubtful form" {
  expect_read_as(each(Whole.all), each("1e6", "1E+06", "10000000.0e-1"), 1_000_000)
  run = parse("size,processors,seconds\n8,100,{each("150.000", "1.5e2")}\n", []).runs[0]
  expect run.nanoseconds == 150_000_000_000
}
