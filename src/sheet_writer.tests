// Writes files of runs in each way that a person or a spreadsheet might, for the tests of reading.
import ./runs { Positive }
import ./sheets

// The message that the file is refused with, or else "accepted".
pub fn problem(text: Str, by: [Text] = []) -> Text {
  _ = sheets.parse(text, by) catch e { return e.message }
  "accepted"
}

pub type Name = plain | lower_case | with_separators | with_quotes | accented
pub type Padding = bare | spaced | tabbed | quoted
pub type Separator = comma | tab | semicolon | bar
pub type EmptyRow = nothing | spaces | separators | one_separator
pub type Rotation = Int where 0 <= it <= 5

pub data Row {
  student: Name,
  machine: Name,
  size: Positive,
  processors: Positive,
  nanoseconds: Positive,
  padding: Padding,
  follows: EmptyRow?,
}

pub type SomeRows = List<Row> where 1 <= it.size <= 30

// The ways in which one table can be written.
pub data Layout {
  separator: Separator,
  rotation: Rotation,
  above_header: EmptyRow?,
  header_padding: Padding,
  has_separators_in_heading: Bool,
  has_crlf: Bool,
  ends_last_line: Bool,
}

pub table spelling(name: Name) -> Str {
  :plain           => "Ada"
  :lower_case      => "ada"
  :with_separators => "Hopper, Grace; a|b"
  :with_quotes     => `Ada "A" King`
  :accented        => "Zoë"
}

pub table character(separator: Separator) -> Str {
  :comma     => ","
  :tab       => "\t"
  :semicolon => ";"
  :bar       => "|"
}

pub const headings: List<Text> = ["student", "machine", "size", "processors", "seconds", "notes"]

pub fn Row.cells(self) -> List<Text> {
  seconds = "{@nanoseconds / 1_000_000_000}.{(@nanoseconds % 1_000_000_000).zero_pad(9)}"
  [spelling(@student), spelling(@machine), "{@size}", "{@processors}", seconds, "warm"]
}

pub fn Layout.line(self, cells: [Text], padding: Padding) -> Text {
  written = cells.map(text => {
    if padding is :quoted or text.has(',') or text.has('"') {
      return "\"{text.replace("\"", "\"\"")}\""
    }

    if padding is :tabbed and @separator is not :tab { return "\t{text}\t" }
    if padding is :spaced { " {text} " } else { text }
  })

  @joined(written)
}

pub fn Layout.rotated(self, cells: [Text]) -> List<Text> { cells[@rotation..] + cells[..@rotation] }

pub fn Layout.joined(self, cells: [Text]) -> Text { @rotated(cells).join(character(@separator)) }

// It can have more of each other separator than the header has of its own.
pub fn Layout.notes_heading(self) -> Text {
  if not @has_separators_in_heading { return "notes" }
  others = Separator.all.filter(other => other != @separator)
  "notes{others.map(other => "{character(other)}x".repeat(6)).join("")}"
}

pub fn Layout.empty_lines(self, row: EmptyRow?) -> List<Text> {
  kind = row else return []
  line: Text = match kind {
    :nothing => ""
    :spaces => " \t\u{a0}"
    :separators => @joined(headings.map(_ => ""))
    :one_separator => " {character(@separator)}"
  }

  [line]
}

pub fn Layout.row_lines(self, rows: [Row]) -> List<Text> {
  rows.flat_map(row => @empty_lines(row.follows) + [@line(row.cells(), row.padding)])
}

pub fn Layout.lines(self, rows: [Row]) -> List<Text> {
  @empty_lines(@above_header)
    + [@line(headings[..5] + [@notes_heading()], @header_padding)]
    + @row_lines(rows)
}

pub fn Layout.file(self, lines: [Text]) -> Text {
  ending = if @has_crlf { "\r\n" } else { "\n" }
  lines.join(ending) + if @ends_last_line { ending } else { "" }
}
