import ./sheet_writer { Layout, Padding, headings, problem }

table Heading | written: Str   | is_likely: Bool {
  name        | "name"         | true
  full_name   | "Student Name" | true
  id          | "studentID"    | true
  plural      | "our students" | true
  file_name   | "file name"    | false
  names       | "names"        | false
  student     | "Student"      | false
}

table Entry  | written: Str | value: Str {
  ada        | "Ada"        | "Ada"
  spaced     | "\u{a0}Ada " | "Ada"
  lower_case | "ada"        | "ada"
  dash       | "-"          | "-"
  empty      | ""           | ""
  spaces     | " \u{200b}"  | ""
}

data Labels { heading: Heading, entries: [Entry; 4], is_in_by: Bool }
type SomeLabels = List<Labels> where 1 <= it.size <= 3

// A column that keeps runs apart has to be filled in.
fn Labels.entry(self, row: Int) -> Entry {
  is_used = @is_in_by or @heading is :student
  if is_used and @entries[row].value.is_empty() { :dash } else { @entries[row] }
}

fn Labels.differs_by(self, row: Int) -> Bool {
  values = List.filled_by(row + 1, at => @entry(at).value).filter(value => not value.is_empty())
  values.any(value => value != values[0])
}

test "a file is refused just when it may be several students' and nothing keeps them apart" (
  drawn: SomeLabels,
  padding: Padding,
  layout: Layout,
) {
  columns = drawn.group_by(column => column.heading).values().map(alike => alike[0])
  header = columns.map(column => Text(column.heading.written)) + headings[1..]
  var lines = layout.empty_lines(layout.above_header) + [layout.line(header, padding)]
  by = columns.filter(column => column.is_in_by).map(column => Text(column.heading.written))
  is_kept_apart = columns.any(column => {
    column.heading is :student or (column.heading.is_likely and column.is_in_by)
  })

  for row in 0..4 {
    labels = columns.map(column => Text(column.entry(row).written))
    lines.push(layout.line(labels + ["x", "8", "{row + 1}", "10", "run {row}"], padding))
    said = problem(layout.file(lines), by)
    mixed = columns.filter(column => column.heading.is_likely and column.differs_by(row))
    if is_kept_apart or mixed.is_empty() {
      expect said == "accepted"
    } else {
      expect mixed.any(column => {
        said.starts_with("line {lines.size}: the column \"{column.heading.written.lower_ascii()}\"")
      })

      return
    }
  }
}
