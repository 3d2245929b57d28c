// The words for one experiment, which its report and its chart share.
import ./analysis { Analysis }
import ./experiments
import ./fit { Model }
import ./measurements { HalfNanoseconds, Measurement }
import ./scaling
import ./wording

pub const weak_scaling_reminder = "Weak scaling shows only serial work that grows with the size."

pub const nothing_within_limit =
  "No count that was run is within the limit, so there's none to recommend."

pub fn title(found: Analysis) -> Text {
  wording.series_prefix(found.series().labels()) + scaling_title(found)
}

pub fn scaling_title(found: Analysis) -> Text {
  fixed = experiments.fixed_size(found.experiment.kind, found.experiment.baseline().setup)
  size = wording.fraction(fixed.numerator, fixed.denominator)
  match found.experiment.kind {
    :strong => "Strong scaling, total size {size}"
    :weak => "Weak scaling, size {size} per processor"
  }
}

pub fn recommendation(found: Analysis) -> Text {
  chosen = found.recommended else return nothing_within_limit
  count = wording.processors(chosen.processors())
  if found.recommends(found.experiment.baseline()) and not found.is_limited() {
    return "Use {count}, the baseline: no larger count was both faster and {target_text(found)} efficient."
  }

  efficiency = efficiency_text(found, chosen, chosen.median())
  speedup = speedup_text(found, chosen, chosen.median())
  "Use {count}: {speedup_name(found).lower_ascii()} {speedup} at {efficiency} efficiency, for a target of {target_text(found)}."
}

// These go straight after the recommendation, which may rest on such a run.
pub fn crash_warnings(found: Analysis) -> List<Text> {
  // Every count that has a run over 200% efficient is questioned, and no other is.
  claim every measured in found.experiment.measurements {
    if scaling.has_run_over_200_percent(found.experiment, measured) {
      result.has(crash_warning(measured))
    }
  }

  claim result.size == found.experiment.measurements.count(
    each => scaling.has_run_over_200_percent(found.experiment, each)
  )

  found.questioned().map(each => crash_warning(each))
}

fn crash_warning(measured: Measurement) -> Text {
  time = wording.seconds(measured.fastest())
  "Check the {time} s run on {wording.processors(measured.processors())}: over 200% efficiency may mean that it crashed."
}

// The sentences that go under the recommendation and its warnings.
pub fn findings(found: Analysis) -> List<Text> {
  // Advice that only holds against the baseline's slower repeats is never given without a word.
  claim if found.recommended is some(chosen) and found.rests_on_slow_baseline(chosen) {
    result.has(baseline_doubt(found, chosen))
  }

  var sentences: List<Text> = [outlook_finding(found)]
  if found.recommended is some(chosen) and found.slowest_repeat_missed() {
    count = wording.processors(chosen.processors())
    slowest = efficiency_text(found, chosen, chosen.slowest())
    sentences.push(
      "The median on {count} met the target, but the slowest repeat didn't ({slowest})."
    )
  }

  if found.recommended is some(chosen) and found.misses_against_fastest_baseline() {
    sentences.push(baseline_doubt(found, chosen))
  }

  sentences + [baseline_finding(found)] + fit_findings(found)
}

fn outlook_finding(found: Analysis) -> Text {
  match found.outlook() {
    :limited(most) => {
      count = found.recommended_without_limit.processors()
      "The limit is {most.with_commas()}. Without it, the count would be {count.with_commas()}."
    }
    :stops_paying => "Adding more stops paying: every larger count that was run missed the target or was no faster."
    :more_may_pay => "That's the largest count that was run, so more may still pay."
  }
}

fn baseline_doubt(found: Analysis, chosen: Measurement) -> Text {
  fastest = found.experiment.baseline().fastest()
  time = wording.seconds(fastest)
  count = wording.processors(chosen.processors())
  tenths = scaling.efficiency_against(found.experiment, fastest, chosen, chosen.median())
  "Against the baseline's fastest repeat ({time} s), {count} would miss the target ({wording.tenths_as_percent(tenths)})."
}

fn baseline_finding(found: Analysis) -> Text {
  baseline = found.experiment.baseline()
  time = wording.seconds(baseline.median())
  named = "Baseline: {wording.processors(baseline.processors())}, median {time} s."
  if baseline.processors() == 1 { return named }
  "{named} There's no single-processor run, so all figures are relative to this one."
}

fn fit_findings(found: Analysis) -> List<Text> {
  match found.fit {
    :too_few_counts => [
      "No serial share is fitted, since that takes {fit.fewest_counts} processor counts.",
    ]
    :no_work => ["No serial share is fitted, since these times don't follow the model."]
    :fitted(model, worst_miss, shares) => {
      baseline = wording.processors(found.experiment.baseline().processors())
      var sentences: List<Text> = [
        "Serial share: {wording.percent(model.serial_share())} of the time on {baseline}. {fit_quality(found, worst_miss)}",
        "Shares from {wording.percent(shares.lowest)} to {wording.percent(shares.highest)} fit about as well.",
      ]

      if found.experiment.kind is :weak { sentences.push(weak_scaling_reminder) }
      sentences + [model_parts(found, model)]
    }
  }
}

fn fit_quality(found: Analysis, worst_miss: F64) -> Text {
  miss = wording.percent(worst_miss)
  match found.fit_doubt() {
    some(:unreliable) => "Don't rely on it: the model misses a median by {miss}."
    some(:rough) => "It's rough, since three counts leave none to check the model with."
    none => "The model is within {miss} of every median."
  }
}

fn model_parts(found: Analysis, model: Model) -> Text {
  communication = match model.growth {
    :logarithmic =>
      "{wording.significant(model.communication)} s of communication for each doubling"
    :linear => {
      each_one = model.communication / F64(found.experiment.baseline().processors())
      "{wording.significant(each_one)} s of communication for each added processor"
    }
  }

  serial = wording.significant(model.serial)
  divisible = wording.significant(model.divisible)
  "Model: {serial} s serial and {divisible} s divisible at the baseline, and {communication}."
}

pub fn efficiency_text(found: Analysis, measured: Measurement, time: HalfNanoseconds) -> Text {
  wording.tenths_as_percent(scaling.efficiency(found.experiment, measured, time))
}

pub fn speedup_text(found: Analysis, measured: Measurement, time: HalfNanoseconds) -> Text {
  scaling.speedup(found.experiment, measured, time).to_fixed(2).with_commas()
}

pub fn speedup_name(found: Analysis) -> Str {
  match found.experiment.kind {
    :strong => "Speedup"
    :weak => "Scaled speedup"
  }
}

pub fn target_text(found: Analysis) -> Text { "{found.target.text().without_trailing_zeros()}%" }
