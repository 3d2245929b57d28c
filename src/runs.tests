fn problem(text: Str, by: [Text] = []) -> Text {
  _ = parse(text, by) catch e { return e.message }
  "accepted"
}

test "columns are found by name, however they're ordered, spaced or capitalized" {
  sheet = parse("\u{feff}Seconds, Notes ,SIZE,processors,Student\r\n1.5,warm, 1e6 ,4, Ada \r\n", [])
  setup = Setup { series: ["Ada"], size: 1_000_000, processors: 4 }
  expect sheet.runs == [Run { setup, nanoseconds: 1_500_000_000 }]
  expect sheet.ignored_columns == ["notes"]
}

test "a column with no heading is named by its position, unless it's empty" {
  sheet = parse(",size,processors,seconds,notes,,\nAda,8,1,10,,,\nGrace,8,2,6,, ,\n", [])
  expect sheet.ignored_columns == ["column 1 (no heading)", "notes"]
}

test "tabs and semicolons separate cells too, and empty rows are skipped" {
  text = "size,processors,seconds\n8,2,3\n\n,,\n8,2,4\n".replace(",", each(",", "\t", ";"))
  expect parse(text, []).runs.map(run => run.nanoseconds) == [3_000_000_000, 4_000_000_000]
}

test "the student and the --by columns make the series" {
  text = "machine,student,size,processors,seconds\nlaptop,Ada,8,2,3\n"
  expect parse(text, []).runs[0].setup.series == ["Ada"]
  expect parse(text, ["Machine", "student"]).runs[0].setup.series == ["Ada", "machine laptop"]
  expect parse(text, ["Machine"]).ignored_columns.is_empty()
  expect problem(text, ["program"]) == `the first row has no column named "program"`
}

test "sizes and counts are exact" {
  expect parse_whole_number("9007199254740993") == 9_007_199_254_740_993
  expect parse_whole_number("4.0") == 4
  expect parse_whole_number(each("", "0", "-4", "2.5", "1e19", "1,000", "four")) is none
}

test "times are kept to the nanosecond" {
  expect parse_nanoseconds("123456789.000000001") == 123_456_789_000_000_001
  expect parse_nanoseconds("0.30000000000000004") == 300_000_000
  expect parse_nanoseconds("1.2345678916e-1") == 123_456_789
  expect parse_nanoseconds("0.0000000019") == 2
  expect parse_nanoseconds(each("", "0", "-1", "1e-10", "1e10", "nan", "inf", "1,5", "2s")) is none
}

test "a bad file is refused, with the line that's wrong" {
  header = "student,size,processors,seconds\nAda,8,1,2\n"
  expect problem("{header}Ada,8,0,1\n")
    == `line 3: processors must be a whole number from 1 to 9.2e18, but is "0"`
  expect problem("{header}\nAda,8,2,fast\n")
    == `line 4: seconds must be a number from 1e-9 to 9.2e9, but is "fast"`
  expect problem("{header},8,2,1\n") == `line 3: student must be filled in, but is ""`
  expect problem("{header}Ada,8,2\n").starts_with("line 3: ")
  expect problem("size,Size,processors,seconds\n1,2,3,4\n").starts_with("line 1: ")
  expect problem("size,seconds\n8,1\n") == `the first row has no column named "processors"`
  expect problem(each("", "size,processors,seconds\n")) == "there are no runs"
}

test "ditto marks can't hide the runs between them in one cell" {
  header = "student,size,processors,seconds,notes\nAda,8,1,10,cold\n"
  rows: Str = each(
    "Ada,8,2,6,\"\nAda,8,4,3,\"\n",
    "Ada,8,2,6,\"\r\nAda,8,4,3,warm\r\nAda,8,8,2,\"\r\n",
    "\"Lovelace, Ada\",8,2,6,\"\nAda,8,4,3,\"\n",
    "\",8,2,6,warm\n\",8,4,3,warm\n",
  )

  expect problem("{header}{rows}".replace(",", each(",", "\t", ";", "|")))
    == "line 3: a quote takes in the runs on later lines"
}

test "a note can have several lines, and commas" {
  note = each("cold\nfirst run", "flags:\n-O2,-g,-Wall,-pipe,-flto", "sizes\n1,2,3\n")
  sheet = parse("size,processors,seconds,notes\n8,1,10,\"{note}\"\n8,2,6,\n", [])
  expect sheet.runs.map(run => run.setup.processors) == [1, 2]
}
