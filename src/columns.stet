// Says what each of a file's columns is used for, and which are ignored.
import ./rows { InvalidSheet }

pub const required: List<Text> = ["size", "processors", "seconds"]
pub const student = "student"

pub type Columns {
  pub readonly names: List<Text>,
  pub readonly has_student: Bool,
  pub readonly by: List<Text>,  // Each once, and without the student's.
  is_filled: List<Bool>,        // Whether any row so far has had something in the column.
}

// Fails if `names` lacks a required column, or one of those in `by`.
pub fn Columns.new(names: [Text], by: [Text]) -> Columns {
  for column in required + by {
    if not names.has(column) {
      fail InvalidSheet { message: "the first row has no column named \"{column}\"" }
    }
  }

  var distinct_by = List<Text>()
  for column in by {
    if column != student { distinct_by.push_unique(column) }
  }

  is_filled = List.filled(names.size, false)
  Columns { names, has_student: names.has(student), by: distinct_by, is_filled }
}

pub fn Columns.mark_filled(edit self, row: [Text]) {
  for at, cell in row {
    if not @is_filled[at] { @is_filled[at] = not cell.is_blank() }
  }
}

// A spreadsheet may add empty columns with no heading, which aren't worth a mention.
pub fn Columns.ignored(self) -> List<Text> {
  used_at = (required + [student] + @by).filter_map(name => @names.find(name))
  var ignored = List<Text>()
  for at, name in @names {
    if used_at.has(at) { continue }
    if not name.is_empty() {
      ignored.push(name)
    } else if @is_filled[at] {
      ignored.push("column {at + 1} (no heading)")
    }
  }

  ignored
}
