import ./sheet_writer { Layout, SomeRows, problem }
import ./sheets { parse }

test "a column with no heading is named by its position, unless it's empty" {
  sheet = parse(",size,processors,seconds,notes,,\nAda,8,1,10,,,\nGrace,8,2,6,, ,\n", [])
  expect sheet.ignored_columns == ["column 1 (no heading)", "notes"]
}

test "a column with no heading isn't called ignored when --by uses it" {
  sheet = parse(",size,processors,seconds,\nAda,8,1,10,cold\n", [""])
  expect sheet.ignored_columns == ["column 5 (no heading)"]
}

test "a missing column is the one that's named, however the file is laid out" (
  rows: SomeRows,
  layout: Layout,
) {
  missing = each("size", "processors", "seconds")
  expect problem(layout.file(layout.lines(rows)).replace(missing, "other"))
    == "the first row has no column named \"{missing}\""
}

type Extra = unheaded | machine | program
data ExtraColumn { heading: Extra, is_in_by: Bool }
type ExtraColumns = List<ExtraColumn> where it.size <= 5

test "each filled column either keeps runs apart or is named as ignored" (columns: ExtraColumns) {
  names =
    columns.map(column => Text(if column.heading is :unheaded { "" } else { column.heading.name }))
  if names.count(name => name == "machine") > 1 or names.count(name => name == "program") > 1 {
    return
  }

  cells = List.filled_by(columns.size, at => "cell{at}")
  by = List
    .filled_by(columns.size, at => at)
    .filter(at => columns[at].is_in_by)
    .map(at => names[at])
  sheet = parse("{(names + required).join(",")}\n{(cells + ["8,1,10"]).join(",")}\n", by)
  for at, name in names {
    is_used = sheet.runs[0].setup.series.labels().any(label => label.ends_with(cells[at]))
    listed_as: Text = if name.is_empty() { "column {at + 1} (no heading)" } else { name }
    expect is_used != sheet.ignored_columns.has(listed_as)
  }
}
