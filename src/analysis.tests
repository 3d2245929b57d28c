import ./helpers { experiment_of }

test "a missing single-processor run is pointed out, and the baseline is named" {
  found = Analysis(experiment_of(["1000,3,12", "2000,6,12.5"]), 80)
  expect found.title() == "Weak scaling, size 1,000/3 per processor"
  expect found.recommendation()
    == "Use 6 processors: scaled speedup 1.92 at 96.0% efficiency, for a target of 80%."
  expect found.findings().has("That's the largest count that was run, so more may still pay.")
  expect found.findings().has(
    "Baseline: 3 processors, median 12 s. There's no single-processor run, so all figures are relative to this one."
  )
}

test "when nothing beats the baseline, that's said plainly" {
  found = Analysis(experiment_of(["8,1,10", "8,2,9"]), 62.5)
  expect found.recommendation()
    == "Use 1 processor, the baseline: no larger count was both faster and 62.5% efficient."
  expect found.stops_paying()
}

test "a recommendation that one repeat missed comes with a warning" {
  experiment = experiment_of(["8,1,10", "8,2,5.5", "8,2,6", "8,2,8"])
  warning = "The median on 2 processors met the target, but the slowest repeat didn't (62.5%)."
  expect Analysis(experiment, 80).findings().has(warning)
  expect not Analysis(experiment, 62.5).findings().has(warning)
}
