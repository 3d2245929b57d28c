import ./sheet_writer { Layout, Row, SomeRows, headings, problem, spelling }

test "columns are found by name, however they're ordered, spaced or capitalized" {
  sheet = parse("\u{feff}Seconds, Notes ,SIZE,processors,Student\r\n1.5,warm, 1e6 ,4, Ada \r\n", [])
  setup = Setup { series: Series { student: "Ada" }, size: 1_000_000, processors: 4 }
  expect sheet.runs == [Run { setup, nanoseconds: 1_500_000_000 }]
  expect sheet.ignored_columns == ["notes"]
}

test "the student and the --by columns make the series" {
  text = "machine,student,size,processors,seconds\nlaptop,Ada,8,2,3\n"
  expect parse(text, []).runs[0].setup.series.labels() == ["Ada"]
  expect parse(text, ["Machine", "student"]).runs[0].setup.series.labels()
    == ["Ada", "machine laptop"]
  expect parse(text, ["Machine"]).ignored_columns.is_empty()
  expect problem(text, ["program"]) == `the first row has no column named "program"`
}

test "a bad file is refused, with the line that's wrong" {
  header = "student,size,processors,seconds\nAda,8,1,2\n"
  expect problem("{header}Ada,8,0,1\n")
    == `line 3: processors must be a whole number from 1 to 9.2e18, but is "0"`
  expect problem("{header}\nAda,8,2,fast\n")
    == `line 4: seconds must be a number from 1e-9 to 9.2e9, but is "fast"`
  expect problem("{header},8,2,1\n") == `line 3: student must be filled in, but is ""`
  expect problem("{header}Ada,8,2\n").starts_with("line 3: ")
  expect problem("{header}Ada,8,2,1,5\n").starts_with("line 3: ")
  expect problem("size,Size,processors,seconds\n1,2,3,4\n").starts_with("line 1: ")
  expect problem("size,seconds\n8,1\n") == `the first row has no column named "processors"`
  expect problem(each("", " \n,,\n", "size,processors,seconds\n")) == "there are no runs"
}

test "every row is read back exactly, however the file is laid out" (
  rows: SomeRows,
  layout: Layout,
) {
  sheet = parse(layout.file(layout.lines(rows)), ["machine"])
  expect sheet.ignored_columns == [layout.notes_heading()]
  expect sheet.runs == rows.map(row => {
    series = Series { student: spelling(row.student), by: ["machine {spelling(row.machine)}"] }
    Run {
      setup: Setup { series, size: row.size, processors: row.processors },
      nanoseconds: row.nanoseconds,
    }
  })
}

test "a bad cell in any row refuses the file, with that row's line" (
  before: List<Row>,
  spoiled: Row,
  after: List<Row>,
  layout: Layout,
) {
  (column, bad) =
    each((0, ""), (1, " "), (2, ""), (2, "2.5"), (3, "0"), (3, ""), (4, ""), (4, "-1"))
  var cells = spoiled.cells(), lines = layout.lines(before)
  cells[column] = bad
  lines.push(layout.line(cells, spoiled.padding))
  expect problem(layout.file(lines + layout.row_lines(after)), ["machine"])
    .starts_with("line {lines.size}: {headings[column]} must be ")
}
