part of scaling

proof fn floor_is_at_least(dividend: Int, divisor: Int, quotient: Int) {
  require divisor > 0, quotient * divisor <= dividend < quotient * divisor + divisor
  claim every least: Int { (quotient >= least) == (dividend >= least * divisor) }
}

// Fewer processors that are at least as fast are at least as efficient.
proof fn fewer_and_as_fast_also_meets(experiment: Experiment, chosen: Measurement, target: Target) {
  require experiment.measurements.has(chosen), met_target(experiment, chosen, target)
  claim every other in experiment.measurements {
    if other.processors() < chosen.processors() and not outpaces(chosen, other) {
      met_target(experiment, other, target)
    }
  } by {
    if other.processors() < chosen.processors() and not outpaces(chosen, other) {
      match experiment.kind {
        :strong => {
          prove other.median() * other.processors() <= chosen.median() * chosen.processors()
        }
        :weak => { prove other.setup.size < chosen.setup.size }
      }
    }
  }
}

// A repeat that's as fast as the median is at least as efficient.
proof fn half_follow_the_median(experiment: Experiment, chosen: Measurement, target: Target) {
  require met_target(experiment, chosen, target)
  claim half_met_target(experiment, chosen, target)

  prove every time in chosen.times {
    if 2 * time <= chosen.median() {
      reaches(experiment.kind, experiment.baseline(), chosen, 2 * time, target.units)
    }
  }
}
