// Reads timing runs from CSV.
import csv
import unicode
import ./cells
import ./rows { InvalidSheet, Rows, column_name }
import ./runs { Run, Series, Setup }
import ./stray_quotes

pub data Sheet { runs: List<Run>, has_student_column: Bool, ignored_columns: List<Text> }

const required_columns: List<Text> = ["size", "processors", "seconds"]
const student_column = "student"

// Reads every row, or fails at the first bad one. `by` names more columns that keep runs apart.
pub fn parse(text: Str, by: [Text]) -> Sheet {
  read_rows(text, by.map(name => column_name(name))) catch csv.ParseError(e) {
    fail InvalidSheet { message: "line {e.line}: {e.kind.message()}" }
  }
}

fn read_rows(text: Str, by: [Text]) -> Sheet {
  var reader = Rows(text, required_columns)
  if reader.names.is_empty() { fail InvalidSheet { message: "there are no runs" } }
  stray_quotes.refuse_hidden_runs(reader)
  for column in required_columns + by {
    if not reader.names.has(column) {
      fail InvalidSheet { message: "the first row has no column named \"{column}\"" }
    }
  }

  has_student_column = reader.names.has(student_column)
  var by_columns = List<Text>()
  for column in by {
    if column != student_column { by_columns.push_unique(column) }
  }

  var runs = List<Run>(), is_filled = List.filled(reader.names.size, false)
  var likely_columns = unused_student_columns(reader.names, by_columns)
  while reader.next() {
    stray_quotes.refuse_hidden_runs(reader)
    for edit column in likely_columns { column.refuse_second_value(reader) }
    series = Series {
      student: if has_student_column { cells.label(reader, student_column) } else { "" },
      by: by_columns.map(column => "{column} {cells.label(reader, column)}"),
    }

    setup = Setup {
      series,
      size: cells.whole_number(reader, "size"),
      processors: cells.whole_number(reader, "processors"),
    }

    runs.push(Run { setup, nanoseconds: cells.time_taken(reader) })
    for at, text_in_cell in reader.cells() {
      if not is_filled[at] { is_filled[at] = not text_in_cell.is_blank() }
    }
  }

  if runs.is_empty() { fail InvalidSheet { message: "there are no runs" } }
  used = required_columns + [student_column] + by_columns
  Sheet { runs, has_student_column, ignored_columns: unused_columns(reader.names, used, is_filled) }
}

// A spreadsheet may add empty columns with no heading, which aren't worth a mention.
fn unused_columns(names: [Text], used: [Text], is_filled: [Bool]) -> List<Text> {
  used_at = used.filter_map(name => names.find(name))
  var unused = List<Text>()
  for at, name in names {
    if used_at.has(at) { continue }
    if not name.is_empty() {
      unused.push(name)
    } else if is_filled[at] {
      unused.push("column {at + 1} (no heading)")
    }
  }

  unused
}

// A column that's likely to say whose the runs are, and the first value in it.
type LikelyColumn { at: Int, first_value: Text? = none }

// There are none if some column already keeps the students apart.
fn unused_student_columns(names: [Text], by: [Text]) -> List<LikelyColumn> {
  var likely = List<LikelyColumn>()
  if names.has(student_column) or by.any(name => is_likely_student_column(name)) { return likely }
  for at, name in names {
    if is_likely_student_column(name) { likely.push(LikelyColumn { at }) }
  }

  likely
}

fn is_likely_student_column(name: Str) -> Bool { name == "name" or name.contains(student_column) }

// A file with no student column is one person's, so a second name would be pooled with the first.
fn LikelyColumn.refuse_second_value(edit self, reader: Rows) {
  value = unicode.trim(reader.cells()[@at])
  if value.is_blank() { return }
  if @first_value is none { @first_value = value }
  if @first_value == value { return }
  fail reader.refusal(
    "the column \"{reader.names[@at]}\" has a second value, \"{value}\". If it says whose runs these are, rename the column \"{student_column}\""
  )
}
