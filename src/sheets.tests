import ./sheet_writer { Layout, Padding, Row, SomeRows, headings, problem, spelling }

test "columns are found by name, however they're ordered, spaced or capitalized" {
  sheet = parse("\u{feff}Seconds, Notes ,SIZE,processors,Student\r\n1.5,warm, 1e6 ,4, Ada \r\n", [])
  setup = Setup { series: Series { student: "Ada" }, size: 1_000_000, processors: 4 }
  expect sheet.runs == [Run { setup, nanoseconds: 1_500_000_000 }]
  expect sheet.ignored_columns == ["notes"]
}

test "a column with no heading is named by its position, unless it's empty" {
  sheet = parse(",size,processors,seconds,notes,,\nAda,8,1,10,,,\nGrace,8,2,6,, ,\n", [])
  expect sheet.ignored_columns == ["column 1 (no heading)", "notes"]
}

test "a column with no heading isn't called ignored when --by uses it" {
  sheet = parse(",size,processors,seconds,\nAda,8,1,10,cold\n", [""])
  expect sheet.ignored_columns == ["column 5 (no heading)"]
}

test "tabs and semicolons separate cells too, and empty rows are skipped" {
  text = "size,processors,seconds\n8,2,3\n\n,,\n8,2,4\n".replace(",", each(",", "\t", ";"))
  expect parse(text, []).runs.map(run => run.nanoseconds) == [3_000_000_000, 4_000_000_000]
}

test "a line of spaces is an empty row, and so is one above the header" {
  file = "size,processors,seconds\n8,2,3\n"
  text: Text = each("{file} \n", ",,\n{file}")
  expect problem(text) == "accepted"
}

test "tabs that line up the cells, or commas in a heading, aren't taken for the separator" {
  text: Str = each(
    "size,\tprocessors,\tseconds\n8,\t1,\t10\n",
    "size\tprocessors\tseconds\tflags, such as -O2, -g, -Wall, -flto\n8\t1\t10\t-O2,-g\n",
  )

  expect problem(text) == "accepted"
}

test "the student and the --by columns make the series" {
  text = "machine,student,size,processors,seconds\nlaptop,Ada,8,2,3\n"
  expect parse(text, []).runs[0].setup.series.labels() == ["Ada"]
  expect parse(text, ["Machine", "student"]).runs[0].setup.series.labels()
    == ["Ada", "machine laptop"]
  expect parse(text, ["Machine"]).ignored_columns.is_empty()
  expect problem(text, ["program"]) == `the first row has no column named "program"`
}

test "a bad file is refused, with the line that's wrong" {
  header = "student,size,processors,seconds\nAda,8,1,2\n"
  expect problem("{header}Ada,8,0,1\n")
    == `line 3: processors must be a whole number from 1 to 9.2e18, but is "0"`
  expect problem("{header}\nAda,8,2,fast\n")
    == `line 4: seconds must be a number from 1e-9 to 9.2e9, but is "fast"`
  expect problem("{header},8,2,1\n") == `line 3: student must be filled in, but is ""`
  expect problem("{header}Ada,8,2\n").starts_with("line 3: ")
  expect problem("{header}Ada,8,2,1,5\n").starts_with("line 3: ")
  expect problem("size,Size,processors,seconds\n1,2,3,4\n").starts_with("line 1: ")
  expect problem("size,seconds\n8,1\n") == `the first row has no column named "processors"`
  expect problem(each("", " \n,,\n", "size,processors,seconds\n")) == "there are no runs"
}

test "every row is read back exactly, however the file is laid out" (
  rows: SomeRows,
  layout: Layout,
) {
  sheet = parse(layout.file(layout.lines(rows)), ["machine"])
  expect sheet.ignored_columns == [layout.notes_heading()]
  expect sheet.runs == rows.map(row => {
    series = Series { student: spelling(row.student), by: ["machine {spelling(row.machine)}"] }
    Run {
      setup: Setup { series, size: row.size, processors: row.processors },
      nanoseconds: row.nanoseconds,
    }
  })
}

test "a bad cell in any row refuses the file, with that row's line" (
  before: List<Row>,
  spoiled: Row,
  after: List<Row>,
  layout: Layout,
) {
  (column, bad) =
    each((0, ""), (1, " "), (2, ""), (2, "2.5"), (3, "0"), (3, ""), (4, ""), (4, "-1"))
  var cells = spoiled.cells(), lines = layout.lines(before)
  cells[column] = bad
  lines.push(layout.line(cells, spoiled.padding))
  expect problem(layout.file(lines + layout.row_lines(after)), ["machine"])
    .starts_with("line {lines.size}: {headings[column]} must be ")
}

test "a missing column is the one that's named, however the file is laid out" (
  rows: SomeRows,
  layout: Layout,
) {
  missing = each("size", "processors", "seconds")
  expect problem(layout.file(layout.lines(rows)).replace(missing, "other"))
    == "the first row has no column named \"{missing}\""
}

type Extra = unheaded | machine | program
data Column { heading: Extra, is_in_by: Bool }
type Columns = List<Column> where it.size <= 5

test "each filled column either keeps runs apart or is named as ignored" (columns: Columns) {
  names =
    columns.map(column => Text(if column.heading is :unheaded { "" } else { column.heading.name }))
  if names.count(name => name == "machine") > 1 or names.count(name => name == "program") > 1 {
    return
  }

  cells = List.filled_by(columns.size, at => "cell{at}")
  by = List
    .filled_by(columns.size, at => at)
    .filter(at => columns[at].is_in_by)
    .map(at => names[at])
  sheet = parse("{(names + required_columns).join(",")}\n{(cells + ["8,1,10"]).join(",")}\n", by)
  for at, name in names {
    is_used = sheet.runs[0].setup.series.labels().any(label => label.ends_with(cells[at]))
    listed_as: Text = if name.is_empty() { "column {at + 1} (no heading)" } else { name }
    expect is_used != sheet.ignored_columns.has(listed_as)
  }
}

table Heading | written: Str   | is_likely: Bool {
  name        | "name"         | true
  full_name   | "Student Name" | true
  id          | "studentID"    | true
  plural      | "our students" | true
  file_name   | "file name"    | false
  names       | "names"        | false
  student     | "Student"      | false
}

table Entry  | written: Str | value: Str {
  ada        | "Ada"        | "Ada"
  spaced     | "\u{a0}Ada " | "Ada"
  lower_case | "ada"        | "ada"
  dash       | "-"          | "-"
  empty      | ""           | ""
  spaces     | " \u{200b}"  | ""
}

data Labels { heading: Heading, entries: [Entry; 4], is_in_by: Bool }
type SomeLabels = List<Labels> where 1 <= it.size <= 3

// A column that keeps runs apart has to be filled in.
fn Labels.entry(self, row: Int) -> Entry {
  is_used = @is_in_by or @heading is :student
  if is_used and @entries[row].value.is_empty() { :dash } else { @entries[row] }
}

fn Labels.differs_by(self, row: Int) -> Bool {
  values = List.filled_by(row + 1, at => @entry(at).value).filter(value => not value.is_empty())
  values.any(value => value != values[0])
}

test "a file is refused just when it may be several students' and nothing keeps them apart" (
  drawn: SomeLabels,
  padding: Padding,
  layout: Layout,
) {
  columns = drawn.group_by(column => column.heading).values().map(alike => alike[0])
  header = columns.map(column => Text(column.heading.written)) + headings[1..]
  var lines = layout.empty_lines(layout.above_header) + [layout.line(header, padding)]
  by = columns.filter(column => column.is_in_by).map(column => Text(column.heading.written))
  is_kept_apart = columns.any(column => {
    column.heading is :student or (column.heading.is_likely and column.is_in_by)
  })

  for row in 0..4 {
    labels = columns.map(column => Text(column.entry(row).written))
    lines.push(layout.line(labels + ["x", "8", "{row + 1}", "10", "run {row}"], padding))
    said = problem(layout.file(lines), by)
    mixed = columns.filter(column => column.heading.is_likely and column.differs_by(row))
    if is_kept_apart or mixed.is_empty() {
      expect said == "accepted"
    } else {
      expect mixed.any(column => {
        said.starts_with("line {lines.size}: the column \"{column.heading.written.lower_ascii()}\"")
      })

      return
    }
  }
}
