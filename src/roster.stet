// Joins several files into one set of runs, names the students whose files don't, and finds the
// runs that are in more than one file.
part proofs/overlap_lemmas

import ./file_names { without_extension }
import ./runs { Run, Series, Setup }
import ./sheets { Sheet }

pub data HandIn {
  path: Text,        // As it was given, which is - for standard input.
  file_name: Text?,  // Without its folder. Standard input has none.
  sheet: Sheet,
}

// Returns each file's runs in turn.
pub fn join(hand_ins: [HandIn]) -> List<Run> {
  // No run is lost, added or changed, apart from saying whose it is.
  claim result.map(run => figures(run))
    == hand_ins.flat_map(each => each.sheet.runs.map(run => figures(run)))

  // A run from a file with no student column has that file's number, and no other run does.
  claim result.map(run => run.setup.series.file_number)
    == range_list(0, hand_ins.size).flat_map(at => {
      sheet = hand_ins[at].sheet
      sheet.runs.map(_ => if sheet.has_student_column { 0 } else { at + 1 })
    })

  // A run whose student is named in a column stays that student's.
  claim result.map(run => named_student(run)) == hand_ins.flat_map(each => each.student_cells())

  names = student_names(hand_ins)
  var joined = List<Run>()
  for at, hand_in in hand_ins {
    invariant joined.map(run => named_student(run))
      == hand_ins[..at].flat_map(each => each.student_cells())

    added = hand_in.sheet.runs.map(run => {
      (student, file_number) = if hand_in.sheet.has_student_column {
        (run.setup.series.student, 0)
      } else {
        (names[at], at + 1)
      }

      series = Series { student, file_number, by: run.setup.series.by }
      Run { ..run, setup: Setup { ..run.setup, series } }
    })

    joined += added
  }

  joined
}

spec fn figures(run: Run) -> ([Text], Int, Int, Int) {
  (run.setup.series.by, run.setup.size, run.setup.processors, run.nanoseconds)
}

spec fn named_student(run: Run) -> Text? {
  if run.setup.series.file_number == 0 { run.setup.series.student } else { none }
}

spec fn HandIn.student_cells(self) -> [Text?] {
  @sheet.runs.map(run => if @sheet.has_student_column {
    some(run.setup.series.student)
  } else {
    none
  })
}

// What each file's student is called, if it has no student column.
fn student_names(hand_ins: [HandIn]) -> List<Text> {
  var in_columns = Set<Text>(), unnamed = List<Int>()
  for at, hand_in in hand_ins {
    if not hand_in.sheet.has_student_column {
      unnamed.push(at)
      continue
    }

    for run in hand_in.sheet.runs { in_columns.add(run.setup.series.student) }
  }

  // One file's path can be another's short name, as a.csv is for a.csv.txt, so this takes rounds.
  var names = hand_ins.map(each => Text(without_extension(each.file_name else each.path)))
  loop {
    var bearers = Map<Text, Int>()
    for at in unnamed { bearers.increment(names[at]) }
    clashing = unnamed.filter(at => {
      names[at] != hand_ins[at].path and (in_columns.has(names[at]) or bearers.get(names[at]) != 1)
    })

    if clashing.is_empty() { return names }
    for at in clashing { names[at] = hand_ins[at].path }
  }
}

// How many of a later file's rows are put down to an earlier one. Files go by their positions.
pub data Overlap { later: Int, earlier: Int, rows: Int }

// Finds the named students' runs that an earlier file has too, in order of later and earlier file.
pub fn overlaps(hand_ins: [HandIn]) -> List<Overlap> {
  // Whenever a named student's run is in an earlier file too, the first such file is pointed out.
  claim every later in 0..hand_ins.size { is_owned_up_to(hand_ins, later, result) }

  // Nothing else is, and the rows are counted exactly.
  claim every overlap in result { is_real(hand_ins, overlap) }

  var first_files = Map<Run, Int>(), found = List<Overlap>()
  if hand_ins.count(each => each.sheet.has_student_column) < 2 { return found }
  for later, hand_in in hand_ins {
    invariant every run: Run {
      first_files.get(run) == first_file_with(hand_ins[..later], run)
    }

    invariant every done in 0..later { is_owned_up_to(hand_ins, done, found) }

    if not hand_in.sheet.has_student_column { continue }
    spec before = first_files
    rows_from = add_runs(edit first_files, hand_in.sheet.runs, later)
    added =
      rows_from.keys().sorted().map(earlier => Overlap { later, earlier, rows: rows_from[earlier] })
    proof tally_gives_overlaps(hand_ins, later, before, rows_from, added)
    found += added
  }

  found
}

// Puts each new run down to `file`. Returns how many of the others go to each earlier file.
fn add_runs(edit first_files: Map<Run, Int>, runs: [Run], file: Int) -> Map<Int, Int> {
  proved require every _, first in first_files { first < file }
  claim is_extended(old first_files, first_files, runs, file)
  claim is_tally(result, old first_files, runs)

  var rows_from = Map<Int, Int>()
  for at, run in runs {
    invariant is_extended(old first_files, first_files, runs[..at], file)

    first = first_files.get_or_insert(run, file)
    if first != file { rows_from.increment(first) }
  }

  rows_from
}

spec fn is_extended(before: Map<Run, Int>, after: Map<Run, Int>, runs: [Run], file: Int) -> Bool {
  every run: Run {
    after.get(run)
      == if before.has(run) or not runs.has(run) { before.get(run) } else { some(file) }
  }
}

spec fn is_tally(rows_from: Map<Int, Int>, first_files: Map<Run, Int>, runs: [Run]) -> Bool {
  every file: Int {
    rows = runs.count(run => first_files.get(run) == file)
    rows_from.get(file) == if rows == 0 { none } else { some(rows) }
  }
}

spec fn first_file_with(hand_ins: [HandIn], run: Run) -> Int? {
  hand_ins.find_where(each => each.sheet.has_student_column and each.sheet.runs.has(run))
}

spec fn is_owned_up_to(hand_ins: [HandIn], later: Int, found: [Overlap]) -> Bool {
  every run in hand_ins[later].sheet.runs {
    if hand_ins[later].sheet.has_student_column
        and first_file_with(hand_ins[..later], run) is some(earlier) {
      any overlap in found { overlap.later == later and overlap.earlier == earlier }
    }
  }
}

spec fn is_real(hand_ins: [HandIn], overlap: Overlap) -> Bool {
  0 <= overlap.earlier < overlap.later < hand_ins.size
    and hand_ins[overlap.later].sheet.has_student_column
    and overlap.rows >= 1
    and overlap.rows == hand_ins[overlap.later].sheet.runs.count(
      run => first_file_with(hand_ins[..overlap.later], run) == overlap.earlier
    )
}
