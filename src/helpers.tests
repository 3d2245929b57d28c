// Builds the values that several modules' tests start from.
import ./experiments
import ./measurements
import ./runs { Positive, Run, Series, Setup }
import ./scaling { Limit }
import ./sheets
import ./summary

// Each row is "size,processors,seconds".
pub fn sort_rows(rows: [Str]) -> experiments.Sorted {
  sheet = sheets.parse("size,processors,seconds\n{rows.join("\n")}", []) catch e {
    panic("{e.message}")
  }

  experiments.sort(measurements.gather(sheet.runs))
}

pub fn experiment_of(rows: [Str]) -> experiments.Experiment {
  [only] = sort_rows(rows).experiments else panic("the rows should make one experiment")
  only
}

// Each row is "student,machine,size,processors,seconds". The target is 80%.
pub fn class_tables(rows: [Str], limit: Limit? = none) -> List<summary.ClassTable> {
  text = "student,machine,size,processors,seconds\n{rows.join("\n")}"
  sheet = sheets.parse(text, ["machine"]) catch e { panic("{e.message}") }
  summary.tables(experiments_of(sheet.runs), 80, limit)
}

// Each timing is a count and its nanoseconds. The size is 8, or in weak scaling the count.
pub fn runs_of(student: Str, timings: [(Positive, Positive)], is_weak: Bool = false) -> List<Run> {
  timings.map(((processors, nanoseconds)) => {
    size = if is_weak { processors } else { 8 }
    Run { setup: Setup { series: Series { student }, size, processors }, nanoseconds }
  })
}

pub fn experiments_of(timed: [Run]) -> List<experiments.Experiment> {
  experiments.sort(measurements.gather(timed)).experiments
}
