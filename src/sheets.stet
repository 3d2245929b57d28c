// Reads timing runs from CSV.
import csv
import decimal
import unicode
import ./rows { Rows, column_name }
import ./runs { Positive, Run, Series, Setup }

pub data Sheet { runs: List<Run>, has_student_column: Bool, ignored_columns: List<Text> }

pub data InvalidSheet { message: Text }

type Seconds = Decimal(9)

const required_columns: List<Text> = ["size", "processors", "seconds"]
const student_column = "student"
const line_breaks = ascii_set("\r\n")
const ditto_marks = "\"'“”„‘’«»\u{2033}\u{3003}\u{ff02}"

// Reads every row, or fails at the first bad one. `by` names more columns that keep runs apart.
pub fn parse(text: Str, by: [Text]) -> Sheet {
  read_rows(text, by.map(name => column_name(name))) catch csv.ParseError(e) {
    fail InvalidSheet { message: "line {e.line}: {e.kind.message()}" }
  }
}

fn read_rows(text: Str, by: [Text]) -> Sheet {
  var reader = Rows(text, required_columns)
  if reader.names.is_empty() { fail InvalidSheet { message: "there are no runs" } }
  refuse_swallowed_runs(reader)
  for column in required_columns + by {
    if not reader.names.has(column) {
      fail InvalidSheet { message: "the first row has no column named \"{column}\"" }
    }
  }

  has_student_column = reader.names.has(student_column)
  var by_columns = List<Text>()
  for column in by {
    if column != student_column { by_columns.push_unique(column) }
  }

  var runs = List<Run>(), is_filled = List.filled(reader.names.size, false)
  var likely_columns = unused_student_columns(reader.names, by_columns)
  while reader.next() {
    refuse_swallowed_runs(reader)
    for edit column in likely_columns { column.refuse_second_value(reader) }
    series = Series {
      student: if has_student_column { filled_cell(reader, student_column) } else { "" },
      by: by_columns.map(column => "{column} {filled_cell(reader, column)}"),
    }

    setup = Setup {
      series,
      size: whole_number(reader, "size"),
      processors: whole_number(reader, "processors"),
    }

    runs.push(Run { setup, nanoseconds: time_taken(reader) })
    for at, text_in_cell in reader.cells() {
      if not is_filled[at] { is_filled[at] = not text_in_cell.is_blank() }
    }
  }

  if runs.is_empty() { fail InvalidSheet { message: "there are no runs" } }
  used = required_columns + [student_column] + by_columns
  Sheet { runs, has_student_column, ignored_columns: unused_columns(reader.names, used, is_filled) }
}

// A spreadsheet may add empty columns with no heading, which aren't worth a mention.
fn unused_columns(names: [Text], used: [Text], is_filled: [Bool]) -> List<Text> {
  used_at = used.filter_map(name => names.find(name))
  var unused = List<Text>()
  for at, name in names {
    if used_at.has(at) { continue }
    if not name.is_empty() {
      unused.push(name)
    } else if is_filled[at] {
      unused.push("column {at + 1} (no heading)")
    }
  }

  unused
}

// A column that's likely to say whose the runs are, and the first value in it.
type LikelyColumn { at: Int, first_value: Text? = none }

// There are none if some column already keeps the students apart.
fn unused_student_columns(names: [Text], by: [Text]) -> List<LikelyColumn> {
  var likely = List<LikelyColumn>()
  if names.has(student_column) or by.any(name => is_likely_student_column(name)) { return likely }
  for at, name in names {
    if is_likely_student_column(name) { likely.push(LikelyColumn { at }) }
  }

  likely
}

fn is_likely_student_column(name: Str) -> Bool { name == "name" or name.contains(student_column) }

// A file with no student column is one person's, so a second name would be pooled with the first.
fn LikelyColumn.refuse_second_value(edit self, reader: Rows) {
  value = unicode.trim(reader.cells()[@at])
  if value.is_blank() { return }
  if @first_value is none { @first_value = value }
  if @first_value == value { return }
  fail InvalidSheet {
    message: "line {reader.line()}: the column \"{reader.names[@at]}\" has a second value, \"{value}\". If it says whose runs these are, rename the column \"{student_column}\"",
  }
}

// Two stray quotes, such as ditto marks, are valid CSV for one cell that holds every line between
// them. Those lines may be mistyped in any other way too, so one figure is enough to refuse it.
fn refuse_swallowed_runs(reader: Rows) {
  if reader.cells().any(text => may_hide_run(text, reader.separator)) {
    fail InvalidSheet {
      message: "line {reader.line()}: a quote takes in the runs on later lines, or a note of several lines has a number on its own",
    }
  }
}

fn may_hide_run(text: Str, separator: csv.Separator) -> Bool {
  if text.find_in(line_breaks) is none { return false }
  between = "{Char(separator)}"
  text.split_in(line_breaks).any(line => {
    line.split_text(between).any(piece => is_figure(unicode.trim(piece)))
  })
}

fn is_figure(text: Str) -> Bool {
  parse_whole_number(text) is not none or parse_nanoseconds(text) is not none
}

fn cell(reader: Rows, column: Str) -> Text {
  unicode.trim(reader.get(column) else panic("the header was checked for this column"))
}

fn invalid_cell(reader: Rows, column: Str, expected: Str) -> InvalidSheet {
  found = cell(reader, column)
  InvalidSheet { message: "line {reader.line()}: {column} must be {expected}, but is \"{found}\"" }
}

fn filled_cell(reader: Rows, column: Str) -> Text {
  value = cell(reader, column)
  if means_as_above(value) { fail invalid_cell(reader, column, "filled in") }
  value
}

// Taking a blank or a ditto mark for a name would pool different people's runs.
fn means_as_above(label: Str) -> Bool {
  if label.chars.any(c => unicode.is_letter(c) or unicode.is_digit(c)) { return false }
  label.is_blank() or label.chars.any(c => ditto_marks.chars.has(c))
}

// A spreadsheet may have rounded 1.5e6 from any number near it, and 1.000 may mean a thousand.
fn may_be_reformatted(number: Str) -> Bool {
  after_point = (number.cut_last('.').1 else return false).lower_ascii()
  (places, exponent) = after_point.cut('e')
  if not places.bytes.all(byte => byte.is_digit()) { return false }
  match exponent {
    some(written) => written.to_int() is some(power) and places.size < power
    none => places.size == 3
  }
}

fn whole_number(reader: Rows, column: Str) -> Positive {
  written = cell(reader, column)
  if may_be_reformatted(written) { fail invalid_cell(reader, column, "written in full") }
  parse_whole_number(written)
    else fail invalid_cell(reader, column, "a whole number from 1 to 9.2e18")
}

fn time_taken(reader: Rows) -> Positive {
  parse_nanoseconds(cell(reader, "seconds"))
    else fail invalid_cell(reader, "seconds", "a number from 1e-9 to 9.2e9")
}

fn parse_whole_number(text: Str) -> Positive? { Positive.of(try decimal.read(text, 0)) }

// A time is exact to nine places. One with more, as a printed float often has, is rounded.
fn parse_nanoseconds(text: Str) -> Positive? {
  if Seconds.read(text) is some(exact) { return Positive.of(exact.units) }
  rounded = try Seconds.from_float(try text.to_float(), :half_even)
  Positive.of(rounded.units)
}
