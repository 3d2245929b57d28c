// Reads timing runs from CSV.
import csv
import unicode
import ./cells
import ./columns { Columns }
import ./rows { InvalidSheet, Rows, column_name }
import ./runs { Run, Series, Setup }
import ./stray_quotes

pub data Sheet { runs: List<Run>, has_student_column: Bool, ignored_columns: List<Text> }

// Reads every row, or fails at the first bad one. `by` names more columns that keep runs apart.
pub fn parse(text: Str, by: [Text]) -> Sheet {
  read_rows(text, by.map(name => column_name(name))) catch csv.ParseError(e) {
    fail InvalidSheet { message: "line {e.line}: {e.kind.message()}" }
  }
}

fn read_rows(text: Str, by: [Text]) -> Sheet {
  var reader = Rows(text, columns.required)
  if reader.names.is_empty() { fail no_runs() }
  stray_quotes.refuse_hidden_runs(reader)

  var header = Columns(reader.names, by), runs = List<Run>()
  var likely_columns = unused_student_columns(header.names, header.by)
  while reader.next() {
    stray_quotes.refuse_hidden_runs(reader)
    for edit column in likely_columns { column.refuse_second_value(reader) }
    runs.push(read_run(reader, header))
    header.mark_filled(reader.cells())
  }

  if runs.is_empty() { fail no_runs() }
  Sheet { runs, has_student_column: header.has_student, ignored_columns: header.ignored() }
}

fn no_runs() -> InvalidSheet { InvalidSheet { message: "there are no runs" } }

fn read_run(reader: Rows, header: Columns) -> Run {
  series = Series {
    student: if header.has_student { cells.label(reader, columns.student) } else { "" },
    by: header.by.map(column => "{column} {cells.label(reader, column)}"),
  }

  setup = Setup {
    series,
    size: cells.whole_number(reader, "size"),
    processors: cells.whole_number(reader, "processors"),
  }

  Run { setup, nanoseconds: cells.time_taken(reader) }
}

// A column that's likely to say whose the runs are, and the first value in it.
type LikelyColumn { at: Int, first_value: Text? = none }

// There are none if some column already keeps the students apart.
fn unused_student_columns(names: [Text], by: [Text]) -> List<LikelyColumn> {
  var likely = List<LikelyColumn>()
  if names.has(columns.student) or by.any(name => is_likely_student_column(name)) { return likely }
  for at, name in names {
    if is_likely_student_column(name) { likely.push(LikelyColumn { at }) }
  }

  likely
}

fn is_likely_student_column(name: Str) -> Bool { name == "name" or name.contains(columns.student) }

// A file with no student column is one person's, so a second name would be pooled with the first.
fn LikelyColumn.refuse_second_value(edit self, reader: Rows) {
  value = unicode.trim(reader.cells()[@at])
  if value.is_blank() { return }
  if @first_value is none { @first_value = value }
  if @first_value == value { return }
  fail reader.refusal(
    "the column \"{reader.names[@at]}\" has a second value, \"{value}\". If it says whose runs these are, rename the column \"{columns.student}\""
  )
}
