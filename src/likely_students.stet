// Refuses a file whose students are named under another heading. A file with no student column is
// one person's, so a second name would be pooled with the first.
import unicode
import ./columns { Columns }
import ./rows { Rows }

// A column that's likely to say whose the runs are, and the first value in it.
pub type LikelyColumn { at: Int, first_value: Text? = none }

// There are none if some column already keeps the students apart.
pub fn likely_columns(header: Columns) -> List<LikelyColumn> {
  var likely = List<LikelyColumn>()
  if header.student is not none or header.by.any(column => is_likely(column.name)) { return likely }
  for at, name in header.names {
    if is_likely(name) { likely.push(LikelyColumn { at }) }
  }

  likely
}

fn is_likely(name: Str) -> Bool { name == "name" or name.contains(columns.student_heading) }

pub fn LikelyColumn.refuse_second_value(edit self, reader: Rows) {
  value = unicode.trim(reader.cells()[@at])
  if value.is_blank() { return }
  if @first_value is none { @first_value = value }
  if @first_value == value { return }
  fail reader.refusal(
    "the column \"{reader.names[@at]}\" has a second value, \"{value}\". If it says whose runs these are, rename the column \"{columns.student_heading}\""
  )
}
