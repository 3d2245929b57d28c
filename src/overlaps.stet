// Finds the runs that are counted again, because more than one file has them.
part proofs/overlap_lemmas

import ./roster { HandIn }
import ./runs { Run }

// How many of a later file's rows are put down to an earlier one.
pub data Overlap { later: Source, earlier: Source, rows: Int }

// One of the files, with its position among them.
pub data Source { position: Int, path: Text, total_rows: Int }

fn source_at(hand_ins: [HandIn], position: Int) -> Source {
  hand_in = hand_ins[position]
  Source { position, path: hand_in.path, total_rows: hand_in.sheet.runs.size }
}

// Finds the named students' runs that an earlier file has too, in order of later and earlier file.
pub fn find(hand_ins: [HandIn]) -> List<Overlap> {
  // Whenever a named student's run is in an earlier file too, the first such file is pointed out.
  claim every later in 0..hand_ins.size { is_owned_up_to(hand_ins, later, result) }

  // Nothing else is, and the rows are counted exactly.
  claim every overlap in result { is_real(hand_ins, overlap) }

  var first_files = Map<Run, Int>(), found = List<Overlap>()

  // It takes two such files to share a run, and filling the map for one would only waste time.
  if hand_ins.count(each => each.sheet.has_student_column) < 2 { return found }

  for later, hand_in in hand_ins {
    invariant every run: Run {
      first_files.get(run) == first_file_with(hand_ins[..later], run)
    }

    invariant every done in 0..later { is_owned_up_to(hand_ins, done, found) }

    if not hand_in.sheet.has_student_column { continue }
    spec before = first_files
    rows_from = add_runs(edit first_files, hand_in.sheet.runs, later)
    added = overlaps_of(hand_ins, later, rows_from)
    proof tally_gives_overlaps(hand_ins, later, before, rows_from, added)
    found += added
  }

  found
}

// Puts each new run down to `file`. Returns how many of the others go to each earlier file.
fn add_runs(edit first_files: Map<Run, Int>, runs: [Run], file: Int) -> Map<Int, Int> {
  proved require every _, first in first_files { first < file }
  claim is_extended(old first_files, first_files, runs, file)
  claim is_tally(result, old first_files, runs)

  var rows_from = Map<Int, Int>()
  for at, run in runs {
    invariant is_extended(old first_files, first_files, runs[..at], file)

    first = first_files.get_or_insert(run, file)
    if first != file { rows_from.increment(first) }
  }

  rows_from
}

fn overlaps_of(hand_ins: [HandIn], later: Int, rows_from: Map<Int, Int>) -> List<Overlap> {
  rows_from.keys().sorted().map(earlier => Overlap {
    later: source_at(hand_ins, later),
    earlier: source_at(hand_ins, earlier),
    rows: rows_from[earlier],
  })
}

spec fn is_extended(before: Map<Run, Int>, after: Map<Run, Int>, runs: [Run], file: Int) -> Bool {
  every run: Run {
    after.get(run)
      == if before.has(run) or not runs.has(run) { before.get(run) } else { some(file) }
  }
}

spec fn is_tally(rows_from: Map<Int, Int>, first_files: Map<Run, Int>, runs: [Run]) -> Bool {
  every file: Int {
    rows = runs.count(run => first_files.get(run) == file)
    rows_from.get(file) == if rows == 0 { none } else { some(rows) }
  }
}

spec fn first_file_with(hand_ins: [HandIn], run: Run) -> Int? {
  hand_ins.find_where(each => each.sheet.has_student_column and each.sheet.runs.has(run))
}

spec fn is_owned_up_to(hand_ins: [HandIn], later: Int, found: [Overlap]) -> Bool {
  every run in hand_ins[later].sheet.runs {
    if hand_ins[later].sheet.has_student_column
        and first_file_with(hand_ins[..later], run) is some(earlier) {
      any overlap in found {
        overlap.later.position == later and overlap.earlier.position == earlier
      }
    }
  }
}

spec fn is_real(hand_ins: [HandIn], overlap: Overlap) -> Bool {
  (later, earlier) = (overlap.later.position, overlap.earlier.position)
  0 <= earlier < later < hand_ins.size
    and describes(overlap.later, hand_ins[later])
    and describes(overlap.earlier, hand_ins[earlier])
    and hand_ins[later].sheet.has_student_column
    and overlap.rows >= 1
    and overlap.rows
      == hand_ins[later].sheet.runs.count(run => first_file_with(hand_ins[..later], run) == earlier)
}

spec fn describes(source: Source, hand_in: HandIn) -> Bool {
  source.path == hand_in.path and source.total_rows == hand_in.sheet.runs.size
}
