// What's decided about one experiment. The words for it are in experiment_words.stet.
import ./experiments { Experiment }
import ./fit { Fit }
import ./measurements { HalfNanoseconds, Measurement }
import ./runs { Series }
import ./scaling { Limit, Target }

// A model that misses a median by more than this share of it is called a poor fit.
const poor_fit_miss = 0.1

pub type Analysis {
  pub readonly experiment: Experiment,
  pub readonly target: Target,
  pub readonly limit: Limit?,
  pub readonly recommended_without_limit: Measurement,
  pub readonly recommended: Measurement?,
  pub readonly fit: Fit,
}
  claim is_best_count(@experiment, @recommended_without_limit, @target, none)
  claim if @recommended is some(chosen) { is_best_count(@experiment, chosen, @target, @limit) }
  // Nobody is told to use more processors than the limit.
  claim if @recommended is some(chosen) and @limit is some(most) { chosen.setup.processors <= most }
  // There's no advice only if every count that was run is over the limit.
  claim if @recommended is none {
    every measured in @experiment.measurements { not scaling.can_be_booked(measured, @limit) }
  }
  // A recommendation that's within the limit stays as it is.
  claim if scaling.can_be_booked(@recommended_without_limit, @limit) {
    @recommended == @recommended_without_limit
  }

// The report and the chart can only be given a count that was measured and met the target. It's the
// fastest such count within the limit, and fewer processors never did as well.
spec fn is_best_count(
  experiment: Experiment,
  chosen: Measurement,
  target: Target,
  limit: Limit?,
) -> Bool {
  experiment.measurements.has(chosen)
    and scaling.met_target(experiment, chosen, target)
    and scaling.half_met_target(experiment, chosen, target)
    and scaling.is_fastest_on_target(experiment, chosen, target, limit)
    and scaling.beats_every_smaller_count(experiment, chosen)
}

pub fn Analysis.new(take experiment: Experiment, target: Target, limit: Limit? = none) -> Analysis {
  claim result.experiment == old experiment and result.target == target and result.limit == limit

  // The limit has no say in the serial share or its range.
  claim identical(result.fit, fit.to_medians(old experiment))

  recommended_without_limit = scaling.recommend(experiment, target)
  recommended: Measurement? = if scaling.is_within(recommended_without_limit, limit) {
    recommended_without_limit
  } else if scaling.is_within(experiment.baseline(), limit) {
    scaling.recommend(experiment, target, limit)
  } else {
    none
  }

  Analysis {
    fit: fit.to_medians(experiment),
    experiment,
    target,
    limit,
    recommended_without_limit,
    recommended,
  }
}

pub fn Analysis.recommends(self, measured: Measurement) -> Bool {
  @recommended is some(chosen) and chosen.setup == measured.setup
}

// Whether the limit ruled out the count that would have been recommended.
pub fn Analysis.is_limited(self) -> Bool {
  not scaling.is_within(@recommended_without_limit, @limit)
}

pub fn Analysis.meets_target(self, measured: Measurement, time: HalfNanoseconds) -> Bool {
  // A count is marked as below the target by the same rule that the recommendation follows.
  claim if time == measured.median() {
    result == scaling.met_target(@experiment, measured, @target)
  }

  scaling.meets(@experiment, measured, time, @target)
}

pub fn Analysis.series(self) -> read Series { @experiment.baseline().setup.series }

// The counts with a run so fast that it may have crashed.
pub fn Analysis.questioned(self) -> List<Measurement> {
  @experiment.measurements.filter(each => scaling.may_have_crashed(@experiment, each))
}

pub fn Analysis.has_possible_crash(self) -> Bool {
  @experiment.measurements.any(each => scaling.may_have_crashed(@experiment, each))
}

// Whether a larger count than the best one was tried, and so was seen not to pay. A limit has no
// say.
pub fn Analysis.stops_paying(self) -> Bool {
  @experiment.measurements.any(each => each.processors() > @recommended_without_limit.processors())
}

// What's said of the counts above the recommended one.
pub type Outlook = limited(Limit) | stops_paying | more_may_pay

pub fn Analysis.outlook(self) -> Outlook {
  if @limit is some(most) and @is_limited() { return :limited(most) }
  if @stops_paying() { :stops_paying } else { :more_may_pay }
}

pub fn Analysis.slowest_repeat_missed(self) -> Bool {
  @recommended is some(chosen) and not @meets_target(chosen, chosen.slowest())
}

// One slow repeat of the baseline can raise its median, and so flatter every other count.
pub fn Analysis.misses_against_fastest_baseline(self) -> Bool {
  claim result == (@recommended is some(chosen) and @rests_on_slow_baseline(chosen))

  @recommended is some(chosen)
    and not @recommends(@experiment.baseline())
    and scaling.misses_against_fastest_baseline(@experiment, chosen, @target)
}

pub spec fn Analysis.rests_on_slow_baseline(self, chosen: Measurement) -> Bool {
  chosen.setup.processors > @experiment.baseline().setup.processors
    and not scaling.meets_against_every_baseline(@experiment, chosen, @target)
}

pub type FitDoubt = unreliable | rough

pub fn Analysis.fit_doubt(self) -> FitDoubt? {
  :fitted(_, worst_miss, _) = @fit else return none
  if worst_miss > poor_fit_miss { return :unreliable }
  if @experiment.measurements.size == fit.fewest_counts { :rough } else { none }
}
