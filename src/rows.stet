// Reads the rows of a CSV file that a person wrote. csv's named reader would take an empty row for
// the header, and refuse a line of spaces for having too few cells.
import csv
import unicode

// The tab comes last, since it can also pad cells that something else separates.
const separators: List<csv.Separator> = [',', ';', '|', '\t']

// The current row is the header until `next` is called. With no header, there are no names.
pub type Rows {
  reader: csv.Reader,
  pub readonly separator: csv.Separator,
  pub readonly names: List<Text>,
}

pub data InvalidSheet { message: Text }

pub fn column_name(heading: Str) -> Text { unicode.lower(unicode.trim(heading)) }

// The separator is the one that gives the header the most of the `wanted` columns.
pub fn Rows.new(text: Str, wanted: [Text]) -> Rows {
  separator = separators.max_by(each => columns_found(text, each, wanted)) else never
  var reader = csv.reader(text, separator)
  names = read_header(edit reader)
  filled = names.filter(name => not name.is_empty())
  if Set.of(filled).size < filled.size {
    fail csv.ParseError { line: reader.line, kind: :duplicate_column }
  }

  Rows { reader, separator, names }
}

// A header that can't be read with this separator ranks below any that can.
fn columns_found(text: Str, separator: csv.Separator, wanted: [Text]) -> Int {
  var reader = csv.reader(text, separator)
  names = read_header(edit reader) catch _ { return -1 }
  wanted.count(name => names.has(name))
}

fn read_header(edit reader: csv.Reader) -> List<Text> {
  if not next_filled_row(edit reader) { return [] }
  reader.row.map(heading => column_name(heading))
}

// Moves to the next row that isn't empty, and returns false if there's none.
pub fn Rows.next(edit self) -> Bool {
  if not next_filled_row(edit @reader) { return false }
  if @reader.row.size != @names.size {
    fail csv.ParseError { line: @reader.line, kind: :wrong_cell_count }
  }

  true
}

// A spreadsheet writes an empty row as bare separators.
fn next_filled_row(edit reader: csv.Reader) -> Bool {
  while reader.next() {
    if not reader.row.all(text => text.is_blank()) { return true }
  }

  false
}

// Refuses the file at the line on which the current row starts.
pub fn Rows.refusal(self, reason: Str) -> InvalidSheet {
  InvalidSheet { message: "line {@reader.line}: {reason}" }
}

pub fn Rows.cells(self) -> [Text] { @reader.row }
