// Reads timing runs from CSV.
import csv
import ./cells
import ./columns { Columns }
import ./likely_students
import ./rows { InvalidSheet, Rows, column_name }
import ./runs { Run, Series, Setup }
import ./stray_quotes

pub data Sheet { runs: List<Run>, has_student_column: Bool, ignored_columns: List<Text> }

// Reads every row, or fails at the first bad one. `by` names more columns that keep runs apart.
pub fn parse(text: Str, by: [Text]) -> Sheet {
  read_rows(text, by.map(name => column_name(name))) catch csv.ParseError(e) {
    fail InvalidSheet { message: "line {e.line}: {e.kind.message()}" }
  }
}

fn read_rows(text: Str, by: [Text]) -> Sheet {
  var reader = Rows(text, columns.required)
  if reader.names.is_empty() { fail no_runs() }
  stray_quotes.refuse_hidden_runs(reader)

  var header = Columns(reader.names, by), runs = List<Run>()
  var likely_columns = likely_students.likely_columns(header)
  while reader.next() {
    stray_quotes.refuse_hidden_runs(reader)
    for edit column in likely_columns { column.refuse_second_value(reader) }
    runs.push(read_run(reader, header))
    header.mark_filled(reader.cells())
  }

  if runs.is_empty() { fail no_runs() }
  Sheet { runs, has_student_column: header.student is not none, ignored_columns: header.ignored() }
}

fn no_runs() -> InvalidSheet { InvalidSheet { message: "there are no runs" } }

fn read_run(reader: Rows, header: Columns) -> Run {
  series = Series {
    student: if header.student is some(named) { cells.label(reader, named) } else { "" },
    by: header.by.map(column => "{column.name} {cells.label(reader, column)}"),
  }

  setup = Setup {
    series,
    size: cells.whole_number(reader, header.size),
    processors: cells.whole_number(reader, header.processors),
  }

  Run { setup, nanoseconds: cells.time_taken(reader, header.seconds) }
}
