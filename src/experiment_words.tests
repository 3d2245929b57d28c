import ./helpers { experiment_of }

test "a missing single-processor run is pointed out, and the baseline is named" {
  found = Analysis(experiment_of(["1000,3,12", "2000,6,12.5"]), 80)
  expect title(found) == "Weak scaling, size 1,000/3 per processor"
  expect recommendation(found)
    == "Use 6 processors: scaled speedup 1.92 at 96.0% efficiency, for a target of 80%."
  expect findings(found).has("That's the largest count that was run, so more may still pay.")
  expect findings(found).has(
    "Baseline: 3 processors, median 12 s. There's no single-processor run, so all figures are relative to this one."
  )
}

test "the recommendation gives the median's figures" {
  expect recommendation(Analysis(experiment_of(["8,1,10", "8,2,5", "8,2,6.25", "8,2,8"]), 80))
    == "Use 2 processors: speedup 1.60 at 80.0% efficiency, for a target of 80%."
}

test "when nothing beats the baseline, that's said plainly" {
  found = Analysis(experiment_of(["8,1,10", "8,2,9"]), 62.5)
  expect recommendation(found)
    == "Use 1 processor, the baseline: no larger count was both faster and 62.5% efficient."
  expect found.stops_paying()
}

test "a recommendation that one repeat missed comes with a warning" {
  experiment = experiment_of(["8,1,10", "8,2,5.5", "8,2,6", "8,2,8"])
  warning = "The median on 2 processors met the target, but the slowest repeat didn't (62.5%)."
  expect findings(Analysis(experiment, 80)).has(warning)
  expect not findings(Analysis(experiment, 62.5)).has(warning)
}

fn baseline_doubts(rows: [Str]) -> List<Text> {
  findings(Analysis(experiment_of(rows), 80)).filter(finding => finding.starts_with("Against"))
}

test "a count exactly on the target against the baseline's fastest repeat isn't doubted" {
  (size, time) = each((8, "0.1"), (24, "0.3"))
  expect baseline_doubts(["8,1,0.24", "8,1,0.3", "{size},3,{time}"]).is_empty()
  expect baseline_doubts(["8,1,0.24", "8,1,0.3", "{size},3,{time}00000001"]) == [
    "Against the baseline's fastest repeat (0.24 s), 3 processors would miss the target (79.9%).",
  ]
}

fn fit_text(rows: [Str]) -> Text { fit_findings(Analysis(experiment_of(rows), 80)).join("\n") }

test "the serial share names its baseline, and communication is for each added processor" {
  expect fit_text(["8,2,50", "8,4,31", "8,8,23", "8,16,22"]) == """
    Serial share: 20.0% of the time on 2 processors. The model is within 0.0% of every median.
    Shares from 0.0% to 24.6% fit about as well.
    Model: 10 s serial and 40 s divisible at the baseline, and 0.5 s of communication for each added processor.
    """
}

test "a fit that shouldn't be trusted says so" {
  expect fit_text(["8,1,50", "8,2,30", "8,4,20"]).contains("It's rough")
  expect fit_text(["8,1,50", "8,2,10", "8,4,40", "8,8,5"]).contains("Don't rely on it")
}

test "a fit is unreliable just when it misses a median by over 10%, in either direction" {
  // Only the time on four processors is off the model, which would give 32.5 s.
  (time, verdict) = each(
    ("26.5", "Don't rely on it: the model misses a median by 11.4%."),
    ("27", "The model is within 9.9% of every median."),
    ("36.5", "The model is within 9.1% of every median."),
    ("37", "Don't rely on it: the model misses a median by 10.1%."),
  )

  expect fit_text(["8,1,100", "8,2,55", "8,4,{time}", "8,8,21.25", "8,16,15.625"])
    .lines()[0]
    .ends_with(verdict)
}

test "a poor fit of three counts is called unreliable, and not just rough" {
  expect fit_text(["8,1,50", "8,2,10", "8,4,40"]).contains("Don't rely on it")
}

test "communication that grows with the logarithm is for each doubling" {
  expect fit_text(["8,2,50", "8,4,33", "8,8,26", "8,16,24"]).lines()[2]
    == "Model: 10 s serial and 40 s divisible at the baseline, and 3 s of communication for each doubling."
}

test "a model that's all communication gives no serial share" {
  expect fit_text(["8,1,9000", "8,2,1", "8,4,3", "8,8,9"])
    == "No serial share is fitted, since these times don't follow the model."
}

test "a count that a limit brought down has its figures, even if it's the baseline" {
  found = Analysis(experiment_of(["8,1000,10", "8,2000,5"]), 80, 1500)
  expect recommendation(found)
    == "Use 1,000 processors: speedup 1.00 at 100.0% efficiency, for a target of 80%."
  expect findings(found)[0] == "The limit is 1,500. Without it, the count would be 2,000."
}

test "a baseline that's the best count anyway is still called the baseline" {
  expect recommendation(Analysis(experiment_of(["8,1,10", "8,2,9"]), 80, 1))
    == "Use 1 processor, the baseline: no larger count was both faster and 80% efficient."
}

test "if every count is over the limit, none is recommended, and no repeat is singled out" {
  // The slowest repeat missed the target on both counts.
  (time, unlimited) = each(("5", 8), ("10", 4))
  experiment = experiment_of(["8,4,10", "8,4,10", "8,4,20", "8,8,{time}", "8,8,{time}", "8,8,20"])
  found = Analysis(experiment, 80, 3)
  expect recommendation(found)
    == "No count that was run is within the limit, so there's none to recommend."
  expect findings(found)[0] == "The limit is 3. Without it, the count would be {unlimited}."
  expect findings(found)[1].starts_with("Baseline: 4 processors")
}
