// Builds the values that several modules' tests start from.
import ./experiments
import ./measurements
import ./runs

// Each row is "size,processors,seconds".
pub fn sort_rows(rows: [Str]) -> experiments.Sorted {
  sheet = runs.parse("size,processors,seconds\n{rows.join("\n")}", []) catch e {
    panic("{e.message}")
  }

  experiments.sort(measurements.gather(sheet.runs))
}

pub fn experiment_of(rows: [Str]) -> experiments.Experiment {
  [only] = sort_rows(rows).experiments else panic("the rows should make one experiment")
  only
}
