import ./sheet_writer {
  Layout, Padding, Row, Separator, SomeRows, character, headings, problem, spelling,
}

test "columns are found by name, however they're ordered, spaced or capitalized" {
  sheet = parse("\u{feff}Seconds, Notes ,SIZE,processors,Student\r\n1.5,warm, 1e6 ,4, Ada \r\n", [])
  setup = Setup { series: Series { student: "Ada" }, size: 1_000_000, processors: 4 }
  expect sheet.runs == [Run { setup, nanoseconds: 1_500_000_000 }]
  expect sheet.ignored_columns == ["notes"]
}

test "a column with no heading is named by its position, unless it's empty" {
  sheet = parse(",size,processors,seconds,notes,,\nAda,8,1,10,,,\nGrace,8,2,6,, ,\n", [])
  expect sheet.ignored_columns == ["column 1 (no heading)", "notes"]
}

test "a column with no heading isn't called ignored when --by uses it" {
  sheet = parse(",size,processors,seconds,\nAda,8,1,10,cold\n", [""])
  expect sheet.ignored_columns == ["column 5 (no heading)"]
}

test "tabs and semicolons separate cells too, and empty rows are skipped" {
  text = "size,processors,seconds\n8,2,3\n\n,,\n8,2,4\n".replace(",", each(",", "\t", ";"))
  expect parse(text, []).runs.map(run => run.nanoseconds) == [3_000_000_000, 4_000_000_000]
}

test "a line of spaces is an empty row, and so is one above the header" {
  file = "size,processors,seconds\n8,2,3\n"
  text: Text = each("{file} \n", ",,\n{file}")
  expect problem(text) == "accepted"
}

test "tabs that line up the cells, or commas in a heading, aren't taken for the separator" {
  text: Str = each(
    "size,\tprocessors,\tseconds\n8,\t1,\t10\n",
    "size\tprocessors\tseconds\tflags, such as -O2, -g, -Wall, -flto\n8\t1\t10\t-O2,-g\n",
  )

  expect problem(text) == "accepted"
}

test "the student and the --by columns make the series" {
  text = "machine,student,size,processors,seconds\nlaptop,Ada,8,2,3\n"
  expect parse(text, []).runs[0].setup.series.labels() == ["Ada"]
  expect parse(text, ["Machine", "student"]).runs[0].setup.series.labels()
    == ["Ada", "machine laptop"]
  expect parse(text, ["Machine"]).ignored_columns.is_empty()
  expect problem(text, ["program"]) == `the first row has no column named "program"`
}

test "a bad file is refused, with the line that's wrong" {
  header = "student,size,processors,seconds\nAda,8,1,2\n"
  expect problem("{header}Ada,8,0,1\n")
    == `line 3: processors must be a whole number from 1 to 9.2e18, but is "0"`
  expect problem("{header}\nAda,8,2,fast\n")
    == `line 4: seconds must be a number from 1e-9 to 9.2e9, but is "fast"`
  expect problem("{header},8,2,1\n") == `line 3: student must be filled in, but is ""`
  expect problem("{header}Ada,8,2\n").starts_with("line 3: ")
  expect problem("{header}Ada,8,2,1,5\n").starts_with("line 3: ")
  expect problem("size,Size,processors,seconds\n1,2,3,4\n").starts_with("line 1: ")
  expect problem("size,seconds\n8,1\n") == `the first row has no column named "processors"`
  expect problem(each("", " \n,,\n", "size,processors,seconds\n")) == "there are no runs"
}

const swallowed =
  "a quote takes in the runs on later lines, or a note of several lines has a number on its own"

test "ditto marks can't hide the runs between them in one cell" {
  header = "student,size,processors,seconds,notes\nAda,8,1,10,cold\n"
  rows: Str = each(
    "Ada,8,2,6,\"\nAda,8,4,3,\"\n",
    "Ada,8,2,6,\"\r\nAda,8,4,3,warm\r\nAda,8,8,2,\"\r\n",
    "\"Lovelace, Ada\",8,2,6,\"\nAda,8,4,3,\"\n",
    "\",8,2,6,warm\n\",8,4,3,warm\n",
  )

  expect problem("{header}{rows}".replace(",", each(",", "\t", ";", "|"))) == "line 3: {swallowed}"
}

test "a stray quote can't hide a run that has a bad time, or follows a note with a comma" {
  expect problem(
    each(
      "size,processors,notes,seconds\n8,1,cold,10\n8,2,\",crashed\n8,4,\",3\n",
      "size,processors,seconds,notes\n8,1,10,cold\n8,2,6,\"\n8,4,3s,\"\n",
      "size,processors,seconds,notes\n8,1,10,cold\n8,2,6,\"\n8,4,3\u{a0},\"\n",
      "size,processors,seconds,notes\n8,1,10,cold\n8,2,6,\"cold, slow\n8,4,3,warm\"\n",
    )
  ) == "line 3: {swallowed}"
}

test "a stray quote in the header can't hide the first run" {
  expect problem("size,processors,seconds,\"notes\n8,1,10,laptop 13\"\n8,2,6,\n8,4,3,\n")
    == "line 1: {swallowed}"
}

test "a heading can have several lines" {
  expect parse("size,processors,seconds,\"notes\n(if any)\"\n8,1,10,\n", []).runs.size == 1
}

test "a note can have several lines, and commas" {
  note = each("cold\nfirst run", "flags:\n-O2,-g,-Wall,-pipe,-flto", "sizes\n1 2 3\n")
  sheet = parse("size,processors,seconds,notes\n8,1,10,\"{note}\"\n8,2,6,\n", [])
  expect sheet.runs.map(run => run.setup.processors) == [1, 2]
}

test "a number on its own is refused in a note of several lines, and read in a note of one" {
  header = "size,processors,seconds,notes\n"
  expect problem("{header}8,1,10,\"sizes\n1,2,3\n\"\n") == "line 2: {swallowed}"
  expect problem("{header}8,1,10,\"sizes,1,2,3\"\n") == "accepted"
}

test "only the file's own separator cuts a note into pieces" {
  expect problem("size;processors;seconds;notes\n8;1;10;\"sizes\n1,2,3\"\n") == "accepted"
}

test "every row is read back exactly, however the file is laid out" (
  rows: SomeRows,
  layout: Layout,
) {
  sheet = parse(layout.file(layout.lines(rows)), ["machine"])
  expect sheet.ignored_columns == [layout.notes_heading()]
  expect sheet.runs == rows.map(row => {
    series = Series { student: spelling(row.student), by: ["machine {spelling(row.machine)}"] }
    Run {
      setup: Setup { series, size: row.size, processors: row.processors },
      nanoseconds: row.nanoseconds,
    }
  })
}

test "a bad cell in any row refuses the file, with that row's line" (
  before: List<Row>,
  spoiled: Row,
  after: List<Row>,
  layout: Layout,
) {
  (column, bad) =
    each((0, ""), (1, " "), (2, ""), (2, "2.5"), (3, "0"), (3, ""), (4, ""), (4, "-1"))
  var cells = spoiled.cells(), lines = layout.lines(before)
  cells[column] = bad
  lines.push(layout.line(cells, spoiled.padding))
  expect problem(layout.file(lines + layout.row_lines(after)), ["machine"])
    .starts_with("line {lines.size}: {headings[column]} must be ")
}

// What a person may have typed in a row, besides its quotes.
type Slip = nothing | separator_in_note | bad_size | bad_count | bad_time | odd_spaces

fn Row.typed(self, slip: Slip, separator: Separator) -> List<Text> {
  var cells = Row { ..self, student: :plain, machine: :accented }.cells()
  match slip {
    :nothing => {}
    :separator_in_note => cells[5] = "cold{character(separator)} slow"
    :bad_size => cells[2] = ""
    :bad_count => cells[3] = "all"
    :bad_time => cells[4] = "crashed"
    :odd_spaces => cells = cells.map(text => "{text}\u{a0}")
  }

  cells
}

// A ditto mark is the whole cell, and any other stray quote is at one end of it.
data StrayQuote { line: u8, is_ditto: Bool }
type TypedRows = List<(Row, Slip)> where 1 <= it.size <= 5

test "a file is never accepted with a run inside another row's quotes" (
  rows: TypedRows,
  opening: StrayQuote,
  closing: StrayQuote,
  layout: Layout,
) {
  var sheet = [headings] + rows.map(((row, slip)) => row.typed(slip, layout.separator))
  first = Int(opening.line) % rows.size
  last = first + 1 + Int(closing.line) % (rows.size - first)
  column = each(0..headings.size)
  sheet[first][column] = if opening.is_ditto { "\"" } else { "\"{sheet[first][column]}" }
  sheet[last][column] = if closing.is_ditto { "\"" } else { "{sheet[last][column]}\"" }
  lines = sheet.map(cells => layout.joined(cells)) + [layout.line(rows[0].0.cells(), :bare)]
  expect problem(layout.file(lines)) != "accepted"
}

type Shortfall = last_cell_left_out | separator_left_out

fn Shortfall.apply(self, cells: [Text], at: Int) -> List<Text> {
  if self is :last_cell_left_out { return cells[..cells.size - 1] }
  cells[..at] + ["{cells[at]} {cells[at + 1]}"] + cells[at + 2..]
}

// The quotes open in one row and close in the next. One of the two is short of a cell.
test "stray quotes are refused even if a row between them is short of a cell" (
  rows: [Row; 2],
  is_ditto: Bool,
  shortfall: Shortfall,
  layout: Layout,
) {
  set_time_limit(120s)
  var typed = rows.map(row => layout.rotated(row.typed(:nothing, layout.separator)))
  short = each(0, 1)
  typed[short] = shortfall.apply(typed[short], each(0..headings.size - 1))

  // The cells on either side of the quotes still add up to a whole row.
  opening = each(0..typed[0].size)
  closing = opening + typed[1].size - headings.size
  if closing < 0 { return }
  typed[0][opening] = if is_ditto { "\"" } else { "\"{typed[0][opening]}" }
  typed[1][closing] = if is_ditto { "\"" } else { "{typed[1][closing]}\"" }
  lines = layout.lines([])
  file = layout.file(lines + typed.map(cells => cells.join(character(layout.separator))))
  expect problem(file).starts_with("line {lines.size + 1}: ")
}

table Piece | written: Str    | is_figure: Bool {
  word      | "slow"          | false
  empty     | ""              | false
  sentence  | "reran at 5 pm" | false
  with_unit | "70s"           | false
  flag      | "-2"            | false
  zero      | "0"             | false
  count     | "4"             | true
  time      | " 0.25\u{a0}"   | true
  huge_size | "20000000000"   | true
  rounded   | "1.02E+03"      | true
}

type Gap = separator | lf | crlf | cr
data Note { first: Piece, rest: List<(Gap, Piece)> } where rest.size <= 4

fn Note.text(self, separator: Separator) -> Text {
  var text: Text = @first.written
  for (gap, piece) in @rest {
    text.add(match gap {
      :separator => character(separator)
      :lf => "\n"
      :crlf => "\r\n"
      :cr => "\r"
    })

    text.add(piece.written)
  }

  text
}

fn Note.may_hide_run(self) -> Bool {
  @rest.any(((gap, _)) => gap is not :separator)
    and (@first.is_figure or @rest.any(((_, piece)) => piece.is_figure))
}

test "a note or heading of several lines is refused just when a figure may be inside it" (
  before: SomeRows,
  noted: Row,
  note: Note,
  layout: Layout,
) {
  is_heading = each(false, true)
  above = if is_heading { layout.empty_lines(layout.above_header) } else { layout.lines(before) }
  cells = (if is_heading { headings } else { noted.cells() })[..5] + [note.text(layout.separator)]
  file = layout.file(above + [layout.line(cells, :quoted)] + layout.row_lines([noted]))
  if note.may_hide_run() {
    expect problem(file) == "line {above.size + 1}: {swallowed}"
  } else {
    expect parse(file, []).runs.size == if is_heading { 1 } else { before.size + 2 }
  }
}

test "a missing column is the one that's named, however the file is laid out" (
  rows: SomeRows,
  layout: Layout,
) {
  missing = each("size", "processors", "seconds")
  expect problem(layout.file(layout.lines(rows)).replace(missing, "other"))
    == "the first row has no column named \"{missing}\""
}

type Extra = unheaded | machine | program
data Column { heading: Extra, is_in_by: Bool }
type Columns = List<Column> where it.size <= 5

test "each filled column either keeps runs apart or is named as ignored" (columns: Columns) {
  names =
    columns.map(column => Text(if column.heading is :unheaded { "" } else { column.heading.name }))
  if names.count(name => name == "machine") > 1 or names.count(name => name == "program") > 1 {
    return
  }

  cells = List.filled_by(columns.size, at => "cell{at}")
  by = List
    .filled_by(columns.size, at => at)
    .filter(at => columns[at].is_in_by)
    .map(at => names[at])
  sheet = parse("{(names + required_columns).join(",")}\n{(cells + ["8,1,10"]).join(",")}\n", by)
  for at, name in names {
    is_used = sheet.runs[0].setup.series.labels().any(label => label.ends_with(cells[at]))
    listed_as: Text = if name.is_empty() { "column {at + 1} (no heading)" } else { name }
    expect is_used != sheet.ignored_columns.has(listed_as)
  }
}

table Heading | written: Str   | is_likely: Bool {
  name        | "name"         | true
  full_name   | "Student Name" | true
  id          | "studentID"    | true
  plural      | "our students" | true
  file_name   | "file name"    | false
  names       | "names"        | false
  student     | "Student"      | false
}

table Entry  | written: Str | value: Str {
  ada        | "Ada"        | "Ada"
  spaced     | "\u{a0}Ada " | "Ada"
  lower_case | "ada"        | "ada"
  dash       | "-"          | "-"
  empty      | ""           | ""
  spaces     | " \u{200b}"  | ""
}

data Labels { heading: Heading, entries: [Entry; 4], is_in_by: Bool }
type SomeLabels = List<Labels> where 1 <= it.size <= 3

// A column that keeps runs apart has to be filled in.
fn Labels.entry(self, row: Int) -> Entry {
  is_used = @is_in_by or @heading is :student
  if is_used and @entries[row].value.is_empty() { :dash } else { @entries[row] }
}

fn Labels.differs_by(self, row: Int) -> Bool {
  values = List.filled_by(row + 1, at => @entry(at).value).filter(value => not value.is_empty())
  values.any(value => value != values[0])
}

test "a file is refused just when it may be several students' and nothing keeps them apart" (
  drawn: SomeLabels,
  padding: Padding,
  layout: Layout,
) {
  columns = drawn.group_by(column => column.heading).values().map(alike => alike[0])
  header = columns.map(column => Text(column.heading.written)) + headings[1..]
  var lines = layout.empty_lines(layout.above_header) + [layout.line(header, padding)]
  by = columns.filter(column => column.is_in_by).map(column => Text(column.heading.written))
  is_kept_apart = columns.any(column => {
    column.heading is :student or (column.heading.is_likely and column.is_in_by)
  })

  for row in 0..4 {
    labels = columns.map(column => Text(column.entry(row).written))
    lines.push(layout.line(labels + ["x", "8", "{row + 1}", "10", "run {row}"], padding))
    said = problem(layout.file(lines), by)
    mixed = columns.filter(column => column.heading.is_likely and column.differs_by(row))
    if is_kept_apart or mixed.is_empty() {
      expect said == "accepted"
    } else {
      expect mixed.any(column => {
        said.starts_with("line {lines.size}: the column \"{column.heading.written.lower_ascii()}\"")
      })

      return
    }
  }
}
