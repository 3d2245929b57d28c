// Says what each of a file's columns is used for, and which are ignored.
import ./rows { InvalidSheet }

pub const required: List<Text> = ["size", "processors", "seconds"]
pub const student_heading = "student"

// One that's used, with its position in each row.
pub data Column { name: Text, at: Int }

pub type Columns {
  pub readonly names: List<Text>,
  pub readonly size: Column,
  pub readonly processors: Column,
  pub readonly seconds: Column,
  pub readonly student: Column?,
  pub readonly by: List<Column>,  // Each once, and without the student's.
  is_filled: List<Bool>,          // Whether any row so far has had something in the column.
}

// Fails if `names` lacks a required column, or one of those in `by`.
pub fn Columns.new(names: [Text], by: [Text]) -> Columns {
  [size, processors, seconds] = required.map(name => find(names, name)) else never
  var distinct_by = List<Column>()
  for name in by {
    column = find(names, name)
    if name != student_heading { distinct_by.push_unique(column) }
  }

  student = names.find(student_heading).map(at => Column { name: student_heading, at })
  is_filled = List.filled(names.size, false)
  Columns { names, size, processors, seconds, student, by: distinct_by, is_filled }
}

fn find(names: [Text], name: Str) -> Column {
  at = names.find(name)
    else fail InvalidSheet { message: "the first row has no column named \"{name}\"" }
  Column { name, at }
}

pub fn Columns.mark_filled(edit self, row: [Text]) {
  for at, cell in row {
    if not @is_filled[at] { @is_filled[at] = not cell.is_blank() }
  }
}

// A spreadsheet may add empty columns with no heading, which aren't worth a mention.
pub fn Columns.ignored(self) -> List<Text> {
  used_at = ([@size, @processors, @seconds] + @by).map(column => column.at)
  var ignored = List<Text>()
  for at, name in @names {
    if used_at.has(at) or @student?.at == at { continue }
    if not name.is_empty() {
      ignored.push(name)
    } else if @is_filled[at] {
      ignored.push("column {at + 1} (no heading)")
    }
  }

  ignored
}
