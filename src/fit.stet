// Fits a model of serial work, divisible work and communication to an experiment. With r times the
// baseline's processors, and w times its total size, a run is predicted to take
//
//     w · (serial + divisible / r) + communication · growth(r)
//
// Each part is zero or more. The model starts from the actual baseline, so it never needs a time
// for one processor.
import ./experiments { Experiment, Kind }
import ./least_squares
import ./measurements { seconds }

// The model has three parts, so fewer counts can't settle them.
pub const fewest_counts = 3

// How communication grows: as in a tree-shaped reduction, or as with one coordinator.
pub type Growth = logarithmic | linear

// The parts are in seconds.
pub data Model { kind: Kind, growth: Growth, serial: F64, divisible: F64, communication: F64 }

pub type Fit =
  | fitted(model: Model, worst_miss: F64)  // The miss is a share of the measured time.
  | too_few_counts
  | no_work  // The closest model is all communication.

// What each part is multiplied by, with `ratio` times the baseline's processors.
fn factors(kind: Kind, growth: Growth, ratio: F64) -> [F64; 3] {
  work = work_ratio(kind, ratio)
  steps = match growth {
    :logarithmic => ratio.log2()
    :linear => ratio - 1.0
  }

  [work, work / ratio, steps]
}

fn work_ratio(kind: Kind, ratio: F64) -> F64 {
  match kind {
    :strong => 1.0
    :weak => ratio
  }
}

pub fn Model.time(self, ratio: F64) -> F64 {
  [serial, divisible, communication] = factors(@kind, @growth, ratio)
  @serial * serial + @divisible * divisible + @communication * communication
}

// The predicted speedup over a baseline that was measured at `baseline_seconds`.
pub fn Model.speedup(self, baseline_seconds: F64, ratio: F64) -> F64 {
  work_ratio(@kind, ratio) * baseline_seconds / @time(ratio)
}

// The share of the baseline's time that more processors don't shorten.
pub fn Model.serial_share(self) -> F64 { @serial / (@serial + @divisible) }

pub fn to_medians(experiment: Experiment) -> Fit {
  if experiment.measurements.size < fewest_counts { return :too_few_counts }
  baseline = F64(experiment.baseline().processors())
  points = experiment.measurements.map(each => Point {
    ratio: F64(each.processors()) / baseline,
    time: seconds(each.median()),
  })

  var best = closest(experiment.kind, :logarithmic, points)

  // With weak scaling, serial work grows linearly too, and the two couldn't be told apart.
  if experiment.kind is :strong {
    linear = closest(:strong, :linear, points)
    if linear.squared_error < best.squared_error - least_squares.error_tolerance { best = linear }
  }

  model = best.model
  if model.serial + model.divisible == 0.0 { return :no_work }
  misses = points.map(point => (model.time(point.ratio) / point.time - 1.0).abs())
  :fitted(model, misses.max() else panic("an experiment has measurements"))
}

data Point { ratio: F64, time: F64 }
data Candidate { model: Model, squared_error: F64 }

// Errors are relative to each time, or the long runs on few processors would drown out the rest.
fn closest(kind: Kind, growth: Growth, points: [Point]) -> Candidate {
  columns = List.filled_by(
    3,
    term => points.map(point => factors(kind, growth, point.ratio)[term] / point.time),
  )
  solved = least_squares.nonnegative(columns, List.filled(points.size, 1.0))
  [serial, divisible, communication] = solved.weights else panic("each column has a weight")
  model = Model { kind, growth, serial, divisible, communication }
  Candidate { model, squared_error: solved.squared_error }
}
