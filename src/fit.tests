import ./helpers { experiment_of }

fn model_of(rows: [Str]) -> Model {
  :fitted(model, _, _) = to_medians(experiment_of(rows)) else panic("these runs should fit")
  model
}

fn Model.has_parts(self, serial: F64, divisible: F64, communication: F64) -> Bool {
  @serial.is_near(serial, 1e-6)
    and @divisible.is_near(divisible, 1e-6)
    and @communication.is_near(communication, 1e-6)
}

type Part = Int where 0 <= it <= 50

test "recovers the parts of strong scaling" (serial: Part, work: Part, talk: Part, growth: Growth) {
  rows = List.filled_by(5, doublings => {
    count = 1 << doublings
    steps = if growth is :linear { count - 1 } else { doublings }
    "64,{count},{serial + 16 * (work + 1) / count + talk * steps}"
  })

  model = model_of(rows.map(row => row[..]))
  expect model.has_parts(F64(serial), F64(16 * (work + 1)), F64(talk))
  expect model.growth == if talk == 0 { :logarithmic } else { growth }
}

test "recovers the parts of weak scaling" (serial: Part, work: Part, talk: Part) {
  rows = List.filled_by(4, doublings => {
    count = 1 << doublings
    "{10 * count},{count},{serial * count + work + 1 + talk * doublings}"
  })

  expect model_of(rows.map(row => row[..])).has_parts(F64(serial), F64(work + 1), F64(talk))
}

test "the serial share is Amdahl's when there's a single-processor run" {
  model = model_of(["8,1,100", "8,2,55", "8,10,19", "8,90,11"])
  expect model.serial_share().is_near(0.1, 1e-9)
  expect model.speedup(100.0, 9.0).is_near(5.0, 1e-9)
}

test "without a single-processor run, the serial share is of the actual baseline's time" {
  expect model_of(["8,2,55", "8,10,19", "8,90,11"]).serial_share().is_near(10.0 / 55.0, 1e-9)
}

test "better than ideal speedup doesn't make the serial share negative" {
  expect model_of(["8,1,100", "8,2,45", "8,4,20", "8,8,9"]).serial_share() == 0.0
}

test "a program that gains nothing from more processors is all serial" {
  expect model_of(["8,1,10", "8,2,10", "8,4,10", "8,8,10"]).serial_share() == 1.0
}

test "runs that can't settle the model get no serial share" {
  expect to_medians(experiment_of(["8,1,10", "8,2,6"])) is :too_few_counts
  expect to_medians(experiment_of(["8,1,9000", "8,2,1", "8,4,3", "8,8,9"])) is :no_work
}

type Count = Int where 1 <= it <= 9
type Seconds = Int where 1 <= it <= 60
type Timings = List<(Count, Seconds)> where 3 <= it.size <= 16

// What README.md's formula multiplies each part by, as a share of each median.
fn shares_of_medians(experiment: Experiment, growth: Growth) -> List<[F64; 3]> {
  base = F64(experiment.measurements[0].setup.processors)
  experiment.measurements.map(measured => {
    (count, median) = (F64(measured.setup.processors), F64(measured.median()) / 2e9)
    steps = if growth is :linear { (count - base) / base } else { (count / base).log2() }
    if experiment.kind is :weak {
      [count / base / median, 1.0 / median, steps / median]
    } else {
      [1.0 / median, base / count / median, steps / median]
    }
  })
}

fn miss_of(shares: [F64; 3], parts: [F64; 3]) -> F64 {
  shares[0] * parts[0] + shares[1] * parts[1] + shares[2] * parts[2] - 1.0
}

fn squared_error(rows: [[F64; 3]], parts: [F64; 3]) -> F64 {
  rows.sum(shares => miss_of(shares, parts).powi(2))
}

// A slow search that improves one part at a time.
fn error_by_search(rows: [[F64; 3]]) -> F64 {
  var parts = [0.0; 3]
  for step in 0..300 {
    at = step % 3
    slope = rows.sum(shares => miss_of(shares, parts) * shares[at])
    parts[at] = max(0.0, parts[at] - slope / rows.sum(shares => shares[at].powi(2)))
  }

  squared_error(rows, parts)
}

// With three counts or more, that's the only reason to give no fit.
fn expect_all_communication(experiment: Experiment) {
  growths: List<Growth> = if experiment.kind is :weak {
    [:logarithmic]
  } else {
    [:logarithmic, :linear]
  }

  shares = growths.map(growth => shares_of_medians(experiment, growth))
  expect shares.any(rows => {
    communication = rows.sum(row => row[2]) / rows.sum(row => row[2].powi(2))
    error = squared_error(rows, [0.0, 0.0, communication])
    shares.all(other => error <= error_by_search(other) + 1e-9)
  })
}

test "the closest model can be all communication" {
  expect_all_communication(experiment_of(["8,1,9000", "8,2,1", "8,4,3", "8,8,9"]))
}

test "no search finds a closer model of noisy runs, and the worst miss is true" (
  timings: Timings,
  is_weak: Bool,
) {
  if Set.of(timings.map(timing => timing.0)).size < 3 { return }
  rows: List<Text> =
    timings.map(((count, time)) => "{if is_weak { count } else { 8 }},{count},{time}")
  experiment = experiment_of(rows.map(row => row[..]))
  :fitted(model, worst_miss, _) = to_medians(experiment) else {
    expect_all_communication(experiment)
    return
  }

  parts = [model.serial, model.divisible, model.communication]
  expect parts.all(part => part >= 0.0) and 0.0 <= model.serial_share() <= 1.0
  expect model.growth is :logarithmic or not is_weak

  shares = shares_of_medians(experiment, model.growth)
  expect shares.all(row => miss_of(row, parts).abs() <= worst_miss + 1e-9)
  expect shares.any(row => miss_of(row, parts).abs() >= worst_miss - 1e-9)
  for growth in Growth.all {
    if is_weak and growth is :linear { continue }
    expect squared_error(shares, parts)
      <= error_by_search(shares_of_medians(experiment, growth)) + 1e-9
  }
}

// The least error of a model with this share. It solves the two normal equations, and also tries
// each of their unknowns alone.
fn error_with_share(rows: [[F64; 3]], share: F64) -> F64 {
  pairs = rows.map(row => (share * row[0] + (1.0 - share) * row[1], row[2]))
  (work, talk) = (pairs.sum(pair => pair.0), pairs.sum(pair => pair.1))
  (work_squared, talk_squared) =
    (pairs.sum(pair => pair.0.powi(2)), pairs.sum(pair => pair.1.powi(2)))
  crossed = pairs.sum(pair => pair.0 * pair.1)
  determinant = work_squared * talk_squared - crossed * crossed
  weights = [
    (work / work_squared, 0.0),
    (0.0, talk / talk_squared),
    (
      (work * talk_squared - talk * crossed) / determinant,
      (talk * work_squared - work * crossed) / determinant,
    ),
  ]

  errors = weights
    .filter(pair => pair.0 >= 0.0 and pair.1 >= 0.0)
    .map(pair => squared_error(rows, [share * pair.0, (1.0 - share) * pair.0, pair.1]))
  errors.min() else never
}

fn expect_true_range(experiment: Experiment) {
  :fitted(model, _, range) = to_medians(experiment) else {
    expect_all_communication(experiment)
    return
  }

  expect 0.0 <= range.lowest <= model.serial_share() <= range.highest <= 1.0

  parts = [model.serial, model.divisible, model.communication]
  allowed = 2.0 * squared_error(shares_of_medians(experiment, model.growth), parts) + 0.001
  choices = Growth.all
    .filter(growth => growth is :logarithmic or experiment.kind is :strong)
    .map(growth => shares_of_medians(experiment, growth))

  // Both ends fit, and nothing beyond them does, whether it's just beyond or far.
  for end in [range.lowest, range.highest] {
    expect choices.any(rows => error_with_share(rows, end) <= allowed + 1e-9)
  }

  tried =
    List.filled_by(201, step => F64(step) / 200.0) + [range.lowest - 1e-6, range.highest + 1e-6]
  for share in tried {
    if not (0.0 <= share <= 1.0) or range.lowest <= share <= range.highest { continue }
    expect choices.all(rows => error_with_share(rows, share) > allowed - 1e-9)
  }
}

type Noise = Int where -8 <= it <= 8  // In percent.
type Noises = List<Noise> where 3 <= it.size <= 7
data Program { serial: Part, work: Part, talk: Part, growth: Growth }

test "the range has just the shares that fit a noisy program about as well" (
  program: Program,
  noises: Noises,
  baseline: Count,
  is_weak: Bool,
) {
  rows: List<Text> = List.filled_by(noises.size, doublings => {
    ratio = 1 << doublings
    size = if is_weak { ratio } else { 1 }
    steps = if program.growth is :linear { ratio - 1 } else { doublings }
    time = size * (program.serial + 64 * (program.work + 1) / ratio) + program.talk * steps
    "{size},{baseline * ratio},{time * (100 + noises[doublings])}"
  })

  expect_true_range(experiment_of(rows.map(row => row[..])))
}

test "the range has just the shares that fit about as well, for times that follow no model" (
  timings: Timings,
  is_weak: Bool,
) {
  if Set.of(timings.map(timing => timing.0)).size < 3 { return }
  rows: List<Text> =
    timings.map(((count, time)) => "{if is_weak { count } else { 8 }},{count},{time}")
  expect_true_range(experiment_of(rows.map(row => row[..])))
}

test "every share fits when communication alone does about as well" {
  experiment = experiment_of(["8,1,9", "8,2,1", "8,4,2", "8,8,3"])
  :fitted(_, _, range) = to_medians(experiment) else panic("these runs should fit")
  expect range == ShareRange { lowest: 0.0, highest: 1.0 }
}
