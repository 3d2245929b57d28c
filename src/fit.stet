// Fits a model of serial work, divisible work and communication to an experiment. With r times the
// baseline's processors, and w times its total size, a run is predicted to take
//
//     w · (serial + divisible / r) + communication · growth(r)
//
// Each part is zero or more. The model starts from the actual baseline, so it never needs a time
// for one processor.
import ./experiments { Experiment, Kind }
import ./least_squares
import ./measurements { seconds }

// The model has three parts, so fewer counts can't settle them.
pub const fewest_counts = 3

// A model fits about as well as the closest if its squared error is at most this many times the
// closest's, plus the allowance.
const near_fit_factor = 2.0
const near_fit_allowance = 0.001

// The ends of the range are found to within this, which is far finer than they're shown.
const share_precision = 1e-9

// How communication grows: as in a tree-shaped reduction, or as with one coordinator.
pub type Growth = logarithmic | linear

// The parts are in seconds.
pub data Model { kind: Kind, growth: Growth, serial: F64, divisible: F64, communication: F64 }

// The lowest and highest serial shares of the models that fit about as well as the closest.
pub data ShareRange { lowest: F64, highest: F64 }

pub type Fit =
  // The miss is a share of the measured time.
  | fitted(model: Model, worst_miss: F64, shares: ShareRange)
  | too_few_counts
  | no_work  // The closest model is all communication.

// What each part is multiplied by, with `ratio` times the baseline's processors.
fn factors(kind: Kind, growth: Growth, ratio: F64) -> [F64; 3] {
  work = work_ratio(kind, ratio)
  steps = match growth {
    :logarithmic => ratio.log2()
    :linear => ratio - 1.0
  }

  [work, work / ratio, steps]
}

fn work_ratio(kind: Kind, ratio: F64) -> F64 {
  match kind {
    :strong => 1.0
    :weak => ratio
  }
}

pub fn Model.time(self, ratio: F64) -> F64 {
  [serial, divisible, communication] = factors(@kind, @growth, ratio)
  @serial * serial + @divisible * divisible + @communication * communication
}

// The predicted speedup over a baseline that was measured at `baseline_seconds`.
pub fn Model.speedup(self, baseline_seconds: F64, ratio: F64) -> F64 {
  work_ratio(@kind, ratio) * baseline_seconds / @time(ratio)
}

// The share of the baseline's time that more processors don't shorten.
pub fn Model.serial_share(self) -> F64 { @serial / (@serial + @divisible) }

pub fn to_medians(experiment: Experiment) -> Fit {
  if experiment.measurements.size < fewest_counts { return :too_few_counts }
  baseline = F64(experiment.baseline().processors())
  points = experiment.measurements.map(each => Point {
    ratio: F64(each.processors()) / baseline,
    time: seconds(each.median()),
  })

  candidates = growths(experiment.kind).map(growth => closest(experiment.kind, growth, points))
  var best = candidates[0]
  for other in candidates[1..] {
    if other.squared_error < best.squared_error - least_squares.error_tolerance { best = other }
  }

  model = best.model
  if model.serial + model.divisible == 0.0 { return :no_work }
  misses = points.map(point => (model.time(point.ratio) / point.time - 1.0).abs())
  worst_miss = misses.max() else panic("an experiment has measurements")
  most_error = near_fit_factor * best.squared_error + near_fit_allowance
  :fitted(model, worst_miss, share_range(candidates, most_error))
}

fn growths(kind: Kind) -> List<Growth> {
  match kind {
    :strong => [:logarithmic, :linear]

    // Serial work grows linearly too, and the two couldn't be told apart.
    :weak => [:logarithmic]
  }
}

data Point { ratio: F64, time: F64 }

// The closest model with one growth. `columns` has each part's factors, as shares of the times.
data Candidate { model: Model, squared_error: F64, columns: List<List<F64>> }

// Errors are relative to each time, or the long runs on few processors would drown out the rest.
fn closest(kind: Kind, growth: Growth, points: [Point]) -> Candidate {
  columns = List.filled_by(
    3,
    term => points.map(point => factors(kind, growth, point.ratio)[term] / point.time),
  )
  solved = least_squares.nonnegative(columns, List.filled(points.size, 1.0))
  [serial, divisible, communication] = solved.weights else panic("each column has a weight")
  model = Model { kind, growth, serial, divisible, communication }
  Candidate { model, squared_error: solved.squared_error, columns }
}

fn share_range(candidates: [Candidate], most_error: F64) -> ShareRange {
  ends = candidates
    .filter(candidate => candidate.squared_error <= most_error)
    .flat_map(candidate => [0.0, 1.0].map(limit => candidate.furthest_share(limit, most_error)))
  ShareRange {
    lowest: ends.min() else panic("the closest model is near enough"),
    highest: ends.max() else never,
  }
}

// How far the share can go from this model's toward `limit`. The error is convex in the parts, so
// with one growth the shares that fit have no gaps, and halving finds where they end.
fn Candidate.furthest_share(self, limit: F64, most_error: F64) -> F64 {
  // A model that's all communication has no share to start from, but then every share fits.
  if @least_error_with(limit) <= most_error { return limit }

  var fits = @model.serial_share(), misses = limit
  while (misses - fits).abs() > share_precision {
    middle = (fits + misses) / 2.0
    if @least_error_with(middle) <= most_error { fits = middle } else { misses = middle }
  }

  fits
}

// Fixing the share makes one part of the serial and divisible work.
fn Candidate.least_error_with(self, share: F64) -> F64 {
  [serial, divisible, communication] = @columns else panic("each part has a column")
  work = List.filled_by(serial.size, at => share * serial[at] + (1.0 - share) * divisible[at])
  least_squares.nonnegative([work, communication], List.filled(work.size, 1.0)).squared_error
}
