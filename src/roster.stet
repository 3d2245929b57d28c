// Joins several files into one set of runs, and names the students whose files don't.
import ./file_names { without_extension }
import ./runs { Run, Series, Setup, Sheet }

pub data HandIn {
  path: Text,       // As it was given, which is - for standard input.
  file_name: Text,  // Without its folder.
  sheet: Sheet,
}

pub fn join(hand_ins: [HandIn]) -> List<Run> {
  names = student_names(hand_ins)
  var joined = List<Run>()
  for at, hand_in in hand_ins {
    for run in hand_in.sheet.runs {
      series = if hand_in.sheet.has_student_column {
        run.setup.series
      } else {
        Series { student: names[at], file_number: at + 1, by: run.setup.series.by }
      }

      joined.push(Run { ..run, setup: Setup { ..run.setup, series } })
    }
  }

  joined
}

// What each file's student is called, if it has no student column.
fn student_names(hand_ins: [HandIn]) -> List<Text> {
  var in_columns = Set<Text>(), unnamed = List<Int>()
  for at, hand_in in hand_ins {
    if not hand_in.sheet.has_student_column {
      unnamed.push(at)
      continue
    }

    for run in hand_in.sheet.runs { in_columns.add(run.setup.series.student) }
  }

  // One file's path can be another's short name, as a.csv is for a.csv.txt, so this takes rounds.
  var names = hand_ins.map(each => Text(without_extension(each.file_name)))
  loop {
    var bearers = Map<Text, Int>()
    for at in unnamed { bearers.increment(names[at]) }
    clashing = unnamed.filter(at => {
      names[at] != hand_ins[at].path and (in_columns.has(names[at]) or bearers.get(names[at]) != 1)
    })

    if clashing.is_empty() { return names }
    for at in clashing { names[at] = hand_ins[at].path }
  }
}
