// What's found about one experiment, and the words for it that the report and the chart share.
import ./experiments { Experiment }
import ./fit { Fit, Model }
import ./measurements { HalfNanoseconds, Measurement }
import ./runs { Series }
import ./scaling { Limit, Target }
import ./wording

// A model that misses a median by more than this share of it is called a poor fit.
const poor_fit_miss = 0.1

pub const weak_scaling_reminder = "Weak scaling shows only serial work that grows with the size."

pub const nothing_within_limit =
  "No count that was run is within the limit, so there's none to recommend."

pub type Analysis {
  pub readonly experiment: Experiment,
  pub readonly target: Target,
  pub readonly limit: Limit?,
  pub readonly recommended_without_limit: Measurement,
  pub readonly recommended: Measurement?,
  pub readonly fit: Fit,
}
  claim is_best_count(@experiment, @recommended_without_limit, @target, none)
  claim if @recommended is some(chosen) { is_best_count(@experiment, chosen, @target, @limit) }
  // Nobody is told to use more processors than the limit.
  claim if @recommended is some(chosen) and @limit is some(most) { chosen.setup.processors <= most }
  // There's no advice only if every count that was run is over the limit.
  claim if @recommended is none {
    every measured in @experiment.measurements { not scaling.can_be_booked(measured, @limit) }
  }
  // A recommendation that's within the limit stays as it is.
  claim if scaling.can_be_booked(@recommended_without_limit, @limit) {
    @recommended == @recommended_without_limit
  }

// The report and the chart can only be given a count that was measured and met the target. It's the
// fastest such count within the limit, and fewer processors never did as well.
spec fn is_best_count(
  experiment: Experiment,
  chosen: Measurement,
  target: Target,
  limit: Limit?,
) -> Bool {
  experiment.measurements.has(chosen)
    and scaling.met_target(experiment, chosen, target)
    and scaling.half_met_target(experiment, chosen, target)
    and scaling.is_fastest_on_target(experiment, chosen, target, limit)
    and scaling.beats_every_smaller_count(experiment, chosen)
}

pub fn Analysis.new(take experiment: Experiment, target: Target, limit: Limit? = none) -> Analysis {
  claim result.experiment == old experiment and result.target == target and result.limit == limit

  // The limit has no say in the serial share or its range.
  claim identical(result.fit, fit.to_medians(old experiment))

  recommended_without_limit = scaling.recommend(experiment, target)
  recommended: Measurement? = if scaling.is_within(recommended_without_limit, limit) {
    recommended_without_limit
  } else if scaling.is_within(experiment.baseline(), limit) {
    scaling.recommend(experiment, target, limit)
  } else {
    none
  }

  Analysis {
    fit: fit.to_medians(experiment),
    experiment,
    target,
    limit,
    recommended_without_limit,
    recommended,
  }
}

pub fn Analysis.recommends(self, measured: Measurement) -> Bool {
  @recommended is some(chosen) and chosen.setup == measured.setup
}

// Whether the limit ruled out the count that would have been recommended.
pub fn Analysis.is_limited(self) -> Bool {
  not scaling.is_within(@recommended_without_limit, @limit)
}

pub fn Analysis.meets_target(self, measured: Measurement, time: HalfNanoseconds) -> Bool {
  // A count is marked as below the target by the same rule that the recommendation follows.
  claim if time == measured.median() {
    result == scaling.met_target(@experiment, measured, @target)
  }

  scaling.meets(@experiment, measured, time, @target)
}

pub fn Analysis.efficiency_text(self, measured: Measurement, time: HalfNanoseconds) -> Text {
  wording.tenths_as_percent(scaling.efficiency(@experiment, measured, time))
}

pub fn Analysis.speedup_text(self, measured: Measurement, time: HalfNanoseconds) -> Text {
  scaling.speedup(@experiment, measured, time).to_fixed(2).with_commas()
}

pub fn Analysis.speedup_name(self) -> Str {
  match @experiment.kind {
    :strong => "Speedup"
    :weak => "Scaled speedup"
  }
}

pub fn Analysis.target_text(self) -> Text { "{@target.text().without_trailing_zeros()}%" }

pub fn Analysis.series(self) -> read Series { @experiment.baseline().setup.series }

pub fn Analysis.title(self) -> Text { wording.series_prefix(@series().labels()) + @scaling_title() }

pub fn Analysis.scaling_title(self) -> Text {
  fixed = experiments.fixed_size(@experiment.kind, @experiment.baseline().setup)
  size = wording.fraction(fixed.numerator, fixed.denominator)
  match @experiment.kind {
    :strong => "Strong scaling, total size {size}"
    :weak => "Weak scaling, size {size} per processor"
  }
}

pub fn Analysis.recommendation(self) -> Text {
  chosen = @recommended else return nothing_within_limit
  count = wording.processors(chosen.processors())
  if @recommends(@experiment.baseline()) and not @is_limited() {
    return "Use {count}, the baseline: no larger count was both faster and {@target_text()} efficient."
  }

  efficiency = @efficiency_text(chosen, chosen.median())
  speedup = @speedup_text(chosen, chosen.median())
  "Use {count}: {@speedup_name().lower_ascii()} {speedup} at {efficiency} efficiency, for a target of {@target_text()}."
}

pub fn Analysis.has_possible_crash(self) -> Bool {
  @experiment.measurements.any(each => scaling.may_have_crashed(@experiment, each))
}

// These go straight after the recommendation, which may rest on such a run.
pub fn Analysis.crash_warnings(self) -> List<Text> {
  // Every count that has a run over 200% efficient is questioned, and no other is.
  claim every measured in @experiment.measurements {
    if scaling.has_run_over_200_percent(@experiment, measured) {
      result.has(crash_warning(measured))
    }
  }

  claim result.size
    == @experiment.measurements.count(each => scaling.has_run_over_200_percent(@experiment, each))

  @experiment.measurements
    .filter(each => scaling.may_have_crashed(@experiment, each))
    .map(each => crash_warning(each))
}

fn crash_warning(measured: Measurement) -> Text {
  time = wording.seconds(measured.fastest())
  "Check the {time} s run on {wording.processors(measured.processors())}: over 200% efficiency may mean that it crashed."
}

// Whether a larger count than the best one was tried, and so was seen not to pay. A limit has no
// say.
pub fn Analysis.stops_paying(self) -> Bool {
  @experiment.measurements.any(each => each.processors() > @recommended_without_limit.processors())
}

// What's said of the counts above the recommended one.
pub type Outlook = limited(Limit) | stops_paying | more_may_pay

pub fn Analysis.outlook(self) -> Outlook {
  if @limit is some(most) and @is_limited() { return :limited(most) }
  if @stops_paying() { :stops_paying } else { :more_may_pay }
}

pub fn Analysis.slowest_repeat_missed(self) -> Bool {
  @recommended is some(chosen) and not @meets_target(chosen, chosen.slowest())
}

// One slow repeat of the baseline can raise its median, and so flatter every other count.
pub fn Analysis.misses_against_fastest_baseline(self) -> Bool {
  claim result == (@recommended is some(chosen) and @rests_on_slow_baseline(chosen))

  @recommended is some(chosen)
    and not @recommends(@experiment.baseline())
    and scaling.misses_against_fastest_baseline(@experiment, chosen, @target)
}

spec fn Analysis.rests_on_slow_baseline(self, chosen: Measurement) -> Bool {
  chosen.setup.processors > @experiment.baseline().setup.processors
    and not scaling.meets_against_every_baseline(@experiment, chosen, @target)
}

pub type FitDoubt = unreliable | rough

pub fn Analysis.fit_doubt(self) -> FitDoubt? {
  :fitted(_, worst_miss, _) = @fit else return none
  if worst_miss > poor_fit_miss { return :unreliable }
  if @experiment.measurements.size == fit.fewest_counts { :rough } else { none }
}

// The sentences that go under the recommendation and its warnings.
pub fn Analysis.findings(self) -> List<Text> {
  // Advice that only holds against the baseline's slower repeats is never given without a word.
  claim if @recommended is some(chosen) and @rests_on_slow_baseline(chosen) {
    result.has(@baseline_doubt(chosen))
  }

  var findings: List<Text> = [@outlook_finding()]
  if @recommended is some(chosen) and @slowest_repeat_missed() {
    count = wording.processors(chosen.processors())
    slowest = @efficiency_text(chosen, chosen.slowest())
    findings.push(
      "The median on {count} met the target, but the slowest repeat didn't ({slowest})."
    )
  }

  if @recommended is some(chosen) and @misses_against_fastest_baseline() {
    findings.push(@baseline_doubt(chosen))
  }

  findings + [@baseline_finding()] + @fit_findings()
}

fn Analysis.outlook_finding(self) -> Text {
  match @outlook() {
    :limited(most) => {
      count = @recommended_without_limit.processors()
      "The limit is {most.with_commas()}. Without it, the count would be {count.with_commas()}."
    }
    :stops_paying => "Adding more stops paying: every larger count that was run missed the target or was no faster."
    :more_may_pay => "That's the largest count that was run, so more may still pay."
  }
}

fn Analysis.baseline_doubt(self, chosen: Measurement) -> Text {
  fastest = @experiment.baseline().fastest()
  time = wording.seconds(fastest)
  count = wording.processors(chosen.processors())
  tenths = scaling.efficiency_against(@experiment, fastest, chosen, chosen.median())
  "Against the baseline's fastest repeat ({time} s), {count} would miss the target ({wording.tenths_as_percent(tenths)})."
}

fn Analysis.baseline_finding(self) -> Text {
  baseline = @experiment.baseline()
  time = wording.seconds(baseline.median())
  named = "Baseline: {wording.processors(baseline.processors())}, median {time} s."
  if baseline.processors() == 1 { return named }
  "{named} There's no single-processor run, so all figures are relative to this one."
}

fn Analysis.fit_findings(self) -> List<Text> {
  match @fit {
    :too_few_counts => [
      "No serial share is fitted, since that takes {fit.fewest_counts} processor counts.",
    ]
    :no_work => ["No serial share is fitted, since these times don't follow the model."]
    :fitted(model, worst_miss, shares) => {
      baseline = wording.processors(@experiment.baseline().processors())
      var findings: List<Text> = [
        "Serial share: {wording.percent(model.serial_share())} of the time on {baseline}. {@fit_quality(worst_miss)}",
        "Shares from {wording.percent(shares.lowest)} to {wording.percent(shares.highest)} fit about as well.",
      ]

      if @experiment.kind is :weak { findings.push(weak_scaling_reminder) }
      findings + [@model_parts(model)]
    }
  }
}

fn Analysis.fit_quality(self, worst_miss: F64) -> Text {
  miss = wording.percent(worst_miss)
  match @fit_doubt() {
    some(:unreliable) => "Don't rely on it: the model misses a median by {miss}."
    some(:rough) => "It's rough, since three counts leave none to check the model with."
    none => "The model is within {miss} of every median."
  }
}

fn Analysis.model_parts(self, model: Model) -> Text {
  communication = match model.growth {
    :logarithmic =>
      "{wording.significant(model.communication)} s of communication for each doubling"
    :linear => {
      each_one = model.communication / F64(@experiment.baseline().processors())
      "{wording.significant(each_one)} s of communication for each added processor"
    }
  }

  serial = wording.significant(model.serial)
  divisible = wording.significant(model.divisible)
  "Model: {serial} s serial and {divisible} s divisible at the baseline, and {communication}."
}
