// Joins several files into one set of runs, and names the students whose files don't.
import ./file_names { without_extension }
import ./runs { Run, Series, Setup, any_file }
import ./sheets { Sheet }

pub data HandIn {
  path: Text,        // As it was given, which is - for standard input.
  file_name: Text?,  // Without its folder. Standard input has none.
  sheet: Sheet,
}

// Returns each file's runs in turn.
pub fn join(hand_ins: [HandIn]) -> List<Run> {
  // No run is lost, added or changed, apart from saying whose it is.
  claim result.map(run => figures(run))
    == hand_ins.flat_map(each => each.sheet.runs.map(run => figures(run)))

  // A run from a file with no student column has that file's number, and no other run does.
  claim result.map(run => run.setup.series.file_number)
    == range_list(0, hand_ins.size).flat_map(at => {
      sheet = hand_ins[at].sheet
      sheet.runs.map(_ => if sheet.has_student_column { any_file } else { at + 1 })
    })

  // A run whose student is named in a column stays that student's.
  claim result.map(run => named_student(run)) == hand_ins.flat_map(each => each.student_cells())

  names = student_names(hand_ins)
  var joined = List<Run>()
  for at, hand_in in hand_ins {
    invariant joined.map(run => named_student(run))
      == hand_ins[..at].flat_map(each => each.student_cells())

    added = hand_in.sheet.runs.map(run => {
      (student, file_number) = if hand_in.sheet.has_student_column {
        (run.setup.series.student, any_file)
      } else {
        (names[at], at + 1)
      }

      series = Series { student, file_number, by: run.setup.series.by }
      Run { ..run, setup: Setup { ..run.setup, series } }
    })

    joined += added
  }

  joined
}

spec fn figures(run: Run) -> ([Text], Int, Int, Int) {
  (run.setup.series.by, run.setup.size, run.setup.processors, run.nanoseconds)
}

spec fn named_student(run: Run) -> Text? {
  if run.setup.series.file_number == any_file { run.setup.series.student } else { none }
}

spec fn HandIn.student_cells(self) -> [Text?] {
  @sheet.runs.map(run => if @sheet.has_student_column {
    some(run.setup.series.student)
  } else {
    none
  })
}

// What each file's student is called, if it has no student column.
fn student_names(hand_ins: [HandIn]) -> List<Text> {
  var in_columns = Set<Text>(), unnamed = List<Int>()
  for at, hand_in in hand_ins {
    if not hand_in.sheet.has_student_column {
      unnamed.push(at)
      continue
    }

    for run in hand_in.sheet.runs { in_columns.add(run.setup.series.student) }
  }

  // One file's path can be another's short name, as a.csv is for a.csv.txt, so this takes rounds.
  var names = hand_ins.map(each => Text(without_extension(each.file_name else each.path)))
  loop {
    var bearers = Map<Text, Int>()
    for at in unnamed { bearers.increment(names[at]) }
    clashing = unnamed.filter(at => {
      names[at] != hand_ins[at].path and (in_columns.has(names[at]) or bearers.get(names[at]) != 1)
    })

    if clashing.is_empty() { return names }
    for at in clashing { names[at] = hand_ins[at].path }
  }
}
