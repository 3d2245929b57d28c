import ./helpers { experiment_of }

fn speedups(rows: [Str]) -> List<F64> {
  experiment = experiment_of(rows)
  experiment.measurements.map(each => speedup(experiment, each, each.median()))
}

fn efficiencies(rows: [Str]) -> List<Text> {
  experiment = experiment_of(rows)
  experiment.measurements.map(each => efficiency(experiment, each, each.median()).decimal())
}

fn recommended(rows: [Str], target: Target, limit: Limit? = none) -> Int {
  recommend(experiment_of(rows), target, limit).processors()
}

test "strong scaling compares times for the same work" {
  expect speedups(["8,1,12", "8,2,8", "8,8,2"]) == [1.0, 1.5, 6.0]
  expect efficiencies(["8,1,12", "8,2,8", "8,8,2"]) == ["1000", "750", "750"]
}

test "weak scaling counts the extra work" {
  expect speedups(["8,1,12", "16,2,12", "64,8,16"]) == [1.0, 2.0, 6.0]
  expect efficiencies(["8,1,12", "16,2,12", "64,8,16"]) == ["1000", "1000", "750"]
}

test "without a single-processor run, speedup starts at 1 from the actual baseline" {
  expect speedups(["8,4,12", "8,16,4"]) == [1.0, 3.0]
  expect efficiencies(["8,4,12", "8,16,4"]) == ["1000", "750"]
}

test "a count exactly on the target meets it, and one a nanosecond slower doesn't" {
  expect recommended(["8,1,0.24", "8,3,0.1"], 80) == 3
  expect recommended(["8,1,0.24", "8,3,0.100000001"], 80) == 1
  expect efficiencies(["8,1,0.24", "8,3,0.100000001"]) == ["1000", "799"]
}

test "a dip below the target doesn't hide a larger count that meets it" {
  expect recommended(["8,1,80", "8,2,70", "8,4,22", "8,8,20"], 80) == 4
}

test "a count that meets a low target but is no faster isn't recommended" {
  expect recommended(["8,1,80", "8,2,40", "8,4,{each(40, 45)}"], 10) == 2
  expect recommended(["8,1,10", "16,2,10", "32,4,{each(20, 25)}"], 10) == 2
}

test "the largest numbers don't overflow" {
  rows = ["9e18,1,9e9", "9e18,4e18,1e-9", "9e18,9e18,9e9"]
  expect efficiencies(rows) == ["1000", "2250", "0"]
  expect recommended(rows, 100) == 4_000_000_000_000_000_000
}

test "a limit allows a count that equals it, and one that wasn't run isn't recommended" {
  (limit, count): (Limit, Int) = each((1, 1), (2, 2), (3, 2), (4, 4), (7, 4), (8, 8), (9, 8))
  expect recommended(["8,1,80", "8,2,40", "8,4,20", "8,8,10"], 80, limit) == count
}

test "the limit itself isn't recommended if it missed the target, or fewer did as well" {
  expect recommended(["8,1,80", "8,2,40", "8,4,30", "8,8,10"], 80, 4) == 2
  expect recommended(["8,1,80", "8,2,40", "8,4,{each(40, 45)}", "8,8,10"], 10, 4) == 2
}
