// Reads a name or a number from the current row, and refuses one that can't be trusted.
import decimal
import unicode
import ./columns { Column }
import ./rows { InvalidSheet, Rows }
import ./runs { Positive }

type Seconds = Decimal(9)

const ditto_marks = "\"'“”„‘’«»\u{2033}\u{3003}\u{ff02}"

// A student's name, or a `--by` value.
pub fn label(reader: Rows, column: Column) -> Text {
  value = cell(reader, column)
  if means_as_above(value) { fail invalid_cell(reader, column, "filled in") }
  value
}

// Taking a blank or a ditto mark for a name would pool different people's runs.
fn means_as_above(value: Str) -> Bool {
  if value.chars.any(c => unicode.is_letter(c) or unicode.is_digit(c)) { return false }
  value.is_blank() or value.chars.any(c => ditto_marks.chars.has(c))
}

// A size or a count.
pub fn whole_number(reader: Rows, column: Column) -> Positive {
  written = cell(reader, column)
  if is_doubtful(written) { fail invalid_cell(reader, column, "written in full") }
  parse_whole_number(written)
    else fail invalid_cell(reader, column, "a whole number from 1 to 9.2e18")
}

// A spreadsheet may have rounded 1.5e6 from any number near it, and 1.000 may mean a thousand.
fn is_doubtful(number: Str) -> Bool {
  after_point = (number.cut_last('.').1 else return false).lower_ascii()
  (places, exponent) = after_point.cut('e')
  if not places.bytes.all(byte => byte.is_digit()) { return false }
  match exponent {
    some(written) => written.to_int() is some(power) and places.size < power
    none => places.size == 3
  }
}

pub fn time_taken(reader: Rows, column: Column) -> Positive {
  parse_nanoseconds(cell(reader, column))
    else fail invalid_cell(reader, column, "a number from 1e-9 to 9.2e9")
}

// Whether it could be a size, count or time, even in a doubtful form.
pub fn is_figure(text: Str) -> Bool {
  parse_whole_number(text) is not none or parse_nanoseconds(text) is not none
}

fn parse_whole_number(text: Str) -> Positive? { Positive.of(try decimal.read(text, 0)) }

// A time is exact to nine places. One with more, as a printed float often has, is rounded.
fn parse_nanoseconds(text: Str) -> Positive? {
  if Seconds.read(text) is some(exact) { return Positive.of(exact.units) }
  rounded = try Seconds.from_float(try text.to_float(), :half_even)
  Positive.of(rounded.units)
}

fn cell(reader: Rows, column: Column) -> Text { unicode.trim(reader.cells()[column.at]) }

fn invalid_cell(reader: Rows, column: Column, expected: Str) -> InvalidSheet {
  found = cell(reader, column)
  reader.refusal("{column.name} must be {expected}, but is \"{found}\"")
}
