import ./sheet_writer { Layout, Row, Separator, SomeRows, character, headings, problem }
import ./sheets { parse }

const hidden_runs =
  "a quote takes in the runs on later lines, or a note of several lines has a number on its own"

test "ditto marks can't hide the runs between them in one cell" {
  header = "student,size,processors,seconds,notes\nAda,8,1,10,cold\n"
  rows: Str = each(
    "Ada,8,2,6,\"\nAda,8,4,3,\"\n",
    "Ada,8,2,6,\"\r\nAda,8,4,3,warm\r\nAda,8,8,2,\"\r\n",
    "\"Lovelace, Ada\",8,2,6,\"\nAda,8,4,3,\"\n",
    "\",8,2,6,warm\n\",8,4,3,warm\n",
  )

  expect problem("{header}{rows}".replace(",", each(",", "\t", ";", "|")))
    == "line 3: {hidden_runs}"
}

test "a stray quote can't hide a run that has a bad time, or follows a note with a comma" {
  expect problem(
    each(
      "size,processors,notes,seconds\n8,1,cold,10\n8,2,\",crashed\n8,4,\",3\n",
      "size,processors,seconds,notes\n8,1,10,cold\n8,2,6,\"\n8,4,3s,\"\n",
      "size,processors,seconds,notes\n8,1,10,cold\n8,2,6,\"\n8,4,3\u{a0},\"\n",
      "size,processors,seconds,notes\n8,1,10,cold\n8,2,6,\"cold, slow\n8,4,3,warm\"\n",
    )
  ) == "line 3: {hidden_runs}"
}

test "a stray quote in the header can't hide the first run" {
  expect problem("size,processors,seconds,\"notes\n8,1,10,laptop 13\"\n8,2,6,\n8,4,3,\n")
    == "line 1: {hidden_runs}"
}

test "a heading can have several lines" {
  expect parse("size,processors,seconds,\"notes\n(if any)\"\n8,1,10,\n", []).runs.size == 1
}

test "a note can have several lines, and commas" {
  note = each("cold\nfirst run", "flags:\n-O2,-g,-Wall,-pipe,-flto", "sizes\n1 2 3\n")
  sheet = parse("size,processors,seconds,notes\n8,1,10,\"{note}\"\n8,2,6,\n", [])
  expect sheet.runs.map(run => run.setup.processors) == [1, 2]
}

test "a number on its own is refused in a note of several lines, and read in a note of one" {
  header = "size,processors,seconds,notes\n"
  expect problem("{header}8,1,10,\"sizes\n1,2,3\n\"\n") == "line 2: {hidden_runs}"
  expect problem("{header}8,1,10,\"sizes,1,2,3\"\n") == "accepted"
}

test "only the file's own separator cuts a note into pieces" {
  expect problem("size;processors;seconds;notes\n8;1;10;\"sizes\n1,2,3\"\n") == "accepted"
}

// What a person may have typed in a row, besides its quotes.
type Slip = nothing | separator_in_note | bad_size | bad_count | bad_time | odd_spaces

fn as_typed(row: Row, slip: Slip, separator: Separator) -> List<Text> {
  var cells = Row { ..row, student: :plain, machine: :accented }.cells()
  match slip {
    :nothing => {}
    :separator_in_note => cells[5] = "cold{character(separator)} slow"
    :bad_size => cells[2] = ""
    :bad_count => cells[3] = "all"
    :bad_time => cells[4] = "crashed"
    :odd_spaces => cells = cells.map(text => "{text}\u{a0}")
  }

  cells
}

// A ditto mark is the whole cell, and any other stray quote is at one end of it.
data StrayQuote { line: u8, is_ditto: Bool }
type TypedRows = List<(Row, Slip)> where 1 <= it.size <= 5

test "a file is never accepted with a run inside another row's quotes" (
  rows: TypedRows,
  opening: StrayQuote,
  closing: StrayQuote,
  layout: Layout,
) {
  var sheet = [headings] + rows.map(((row, slip)) => as_typed(row, slip, layout.separator))
  first = Int(opening.line) % rows.size
  last = first + 1 + Int(closing.line) % (rows.size - first)
  column = each(0..headings.size)
  sheet[first][column] = if opening.is_ditto { "\"" } else { "\"{sheet[first][column]}" }
  sheet[last][column] = if closing.is_ditto { "\"" } else { "{sheet[last][column]}\"" }
  lines = sheet.map(cells => layout.joined(cells)) + [layout.line(rows[0].0.cells(), :bare)]
  expect problem(layout.file(lines)) != "accepted"
}

type Shortfall = last_cell_left_out | separator_left_out

fn Shortfall.apply(self, cells: [Text], at: Int) -> List<Text> {
  if self is :last_cell_left_out { return cells[..cells.size - 1] }
  cells[..at] + ["{cells[at]} {cells[at + 1]}"] + cells[at + 2..]
}

// The quotes open in one row and close in the next. One of the two is short of a cell.
test "stray quotes are refused even if a row between them is short of a cell" (
  rows: [Row; 2],
  is_ditto: Bool,
  shortfall: Shortfall,
  layout: Layout,
) {
  set_time_limit(120s)
  var typed = rows.map(row => layout.rotated(as_typed(row, :nothing, layout.separator)))
  short = each(0, 1)
  typed[short] = shortfall.apply(typed[short], each(0..headings.size - 1))

  // The cells on either side of the quotes still add up to a whole row.
  opening = each(0..typed[0].size)
  closing = opening + typed[1].size - headings.size
  if closing < 0 { return }
  typed[0][opening] = if is_ditto { "\"" } else { "\"{typed[0][opening]}" }
  typed[1][closing] = if is_ditto { "\"" } else { "{typed[1][closing]}\"" }
  lines = layout.lines([])
  file = layout.file(lines + typed.map(cells => cells.join(character(layout.separator))))
  expect problem(file).starts_with("line {lines.size + 1}: ")
}

table Piece | written: Str    | is_figure: Bool {
  word      | "slow"          | false
  empty     | ""              | false
  sentence  | "reran at 5 pm" | false
  with_unit | "70s"           | false
  flag      | "-2"            | false
  zero      | "0"             | false
  count     | "4"             | true
  time      | " 0.25\u{a0}"   | true
  huge_size | "20000000000"   | true
  rounded   | "1.02E+03"      | true
}

type Gap = separator | lf | crlf | cr
data Note { first: Piece, rest: List<(Gap, Piece)> } where rest.size <= 4

fn Note.text(self, separator: Separator) -> Text {
  var text: Text = @first.written
  for (gap, piece) in @rest {
    text.add(match gap {
      :separator => character(separator)
      :lf => "\n"
      :crlf => "\r\n"
      :cr => "\r"
    })

    text.add(piece.written)
  }

  text
}

fn Note.may_hide_run(self) -> Bool {
  @rest.any(((gap, _)) => gap is not :separator)
    and (@first.is_figure or @rest.any(((_, piece)) => piece.is_figure))
}

test "a note or heading of several lines is refused just when a figure may be inside it" (
  before: SomeRows,
  noted: Row,
  note: Note,
  layout: Layout,
) {
  is_heading = each(false, true)
  above = if is_heading { layout.empty_lines(layout.above_header) } else { layout.lines(before) }
  cells = (if is_heading { headings } else { noted.cells() })[..5] + [note.text(layout.separator)]
  file = layout.file(above + [layout.line(cells, :quoted)] + layout.row_lines([noted]))
  if note.may_hide_run() {
    expect problem(file) == "line {above.size + 1}: {hidden_runs}"
  } else {
    expect parse(file, []).runs.size == if is_heading { 1 } else { before.size + 2 }
  }
}
