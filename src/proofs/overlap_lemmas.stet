part of overlaps

// An overlap for each entry in one file's tally is all that there is to say of that file.
proof fn tally_gives_overlaps(
  hand_ins: [HandIn],
  later: Int,
  first_files: Map<Run, Int>,
  rows_from: Map<Int, Int>,
  added: [Overlap],
) {
  require 0 <= later < hand_ins.size, hand_ins[later].sheet.has_student_column
  require every run: Run {
    first_files.get(run) == first_file_with(hand_ins[..later], run)
  }

  require is_tally(rows_from, first_files, hand_ins[later].sheet.runs)
  require added == overlaps_of(hand_ins, later, rows_from)
  claim is_owned_up_to(hand_ins, later, added)
  claim every overlap in added { is_real(hand_ins, overlap) }

  runs = hand_ins[later].sheet.runs
  prove every earlier, rows in rows_from {
    rows == runs.count(run => first_files.get(run) == earlier) and rows >= 1
  }

  prove every earlier, _ in rows_from { 0 <= earlier < later }
  prove every run in runs {
    if first_files.get(run) is some(earlier) { rows_from.has(earlier) }
  }
}
