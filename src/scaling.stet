// Speedup, efficiency and the recommended processor count. Decisions use exact arithmetic, so a
// count that's exactly on the target meets it. Floats are only for showing.
part proofs/scaling_lemmas

import big { Integer }
import ./experiments { Experiment, Kind }
import ./measurements { HalfNanoseconds, Measurement }

// An efficiency in percent. It starts at 1 so that 0.8, meant as 80%, is refused.
pub type Target = Percent where 1 <= it <= 100, "must be a percentage from 1 to 100"
pub type Percent = Decimal(1)

// The most processors that a student can book.
pub type Limit = Int where it >= 1, "must be a whole number from 1 up"

// A run that's more than this many times as fast as the ideal may have crashed.
pub const most_plausible_efficiency = 2

// How many times faster than the baseline the work was done, by a run of `measured` that took
// `time`. With weak scaling there's more work to do, which makes this the scaled speedup.
pub fn speedup(experiment: Experiment, measured: Measurement, time: HalfNanoseconds) -> F64 {
  baseline = experiment.baseline()
  F64(measured.setup.size) / F64(baseline.setup.size) * (F64(baseline.median()) / F64(time))
}

pub fn ideal_speedup(experiment: Experiment, measured: Measurement) -> F64 {
  F64(measured.processors()) / F64(experiment.baseline().processors())
}

// The speedup as a share of the ideal, in tenths of a percent. It's rounded down, so a count that
// just misses the target is never shown as reaching it.
pub fn efficiency(experiment: Experiment, measured: Measurement, time: HalfNanoseconds) -> Integer {
  claim every tenths: Int {
    (result.value() >= tenths)
      == reaches(experiment.kind, experiment.baseline(), measured, time, tenths)
  }

  efficiency_against(experiment, experiment.baseline().median(), measured, time)
}

// The same, as if the baseline had taken `baseline_time`.
pub fn efficiency_against(
  experiment: Experiment,
  baseline_time: HalfNanoseconds,
  measured: Measurement,
  time: HalfNanoseconds,
) -> Integer {
  claim every tenths: Int {
    (result.value() >= tenths) == reaches_against(
      experiment.kind,
      experiment.baseline(),
      baseline_time,
      measured,
      time,
      tenths,
    )
  }

  ideal = cost(experiment.kind, experiment.baseline(), baseline_time).mul_int(1000)
  actual = cost(experiment.kind, measured, time)
  division = ideal.div_rem_floor(actual) else panic("every run costs something")
  proof floor_is_at_least(ideal.value(), actual.value(), division.quotient.value())
  division.quotient
}

// The processor time spent on one fixed size, which perfect scaling would keep constant.
fn cost(kind: Kind, measured: Measurement, time: HalfNanoseconds) -> Integer {
  match kind {
    :strong => Integer.from_i128(time).mul_int(measured.processors())
    :weak => Integer.from_i128(time)
  }
}

// The textbook definitions, multiplied out. With baseline b, efficiency on p processors is
// b·T(b) / (p·T(p)) for strong scaling, and T(b) / T(p) for weak scaling.
spec fn reaches(
  kind: Kind,
  baseline: Measurement,
  measured: Measurement,
  time: Int,
  tenths: Int,
) -> Bool {
  reaches_against(kind, baseline, baseline.median(), measured, time, tenths)
}

spec fn reaches_against(
  kind: Kind,
  baseline: Measurement,
  baseline_time: Int,
  measured: Measurement,
  time: Int,
  tenths: Int,
) -> Bool {
  match kind {
    :strong => 1000 * (baseline_time * baseline.setup.processors)
      >= tenths * (time * measured.setup.processors)
    :weak => 1000 * baseline_time >= tenths * time
  }
}

pub fn meets(
  experiment: Experiment,
  measured: Measurement,
  time: HalfNanoseconds,
  target: Target,
) -> Bool {
  claim result == reaches(experiment.kind, experiment.baseline(), measured, time, target.units)

  efficiency(experiment, measured, time).compare(Integer.from_int(target.units)) >= 0
}

pub fn misses_against_fastest_baseline(
  experiment: Experiment,
  measured: Measurement,
  target: Target,
) -> Bool {
  claim result == not meets_against_every_baseline(experiment, measured, target)

  fastest = experiment.baseline().fastest()
  tenths = efficiency_against(experiment, fastest, measured, measured.median())
  tenths.compare(Integer.from_int(target.units)) < 0
}

// The median meets the target, whichever of the baseline's repeats it's measured against.
pub spec fn meets_against_every_baseline(
  experiment: Experiment,
  measured: Measurement,
  target: Target,
) -> Bool {
  baseline = experiment.baseline()
  every time in baseline.times {
    reaches_against(experiment.kind, baseline, 2 * time, measured, measured.median(), target.units)
  }
}

pub fn may_have_crashed(experiment: Experiment, measured: Measurement) -> Bool {
  claim result == has_run_over_200_percent(experiment, measured)

  baseline = experiment.baseline()
  ideal = cost(experiment.kind, baseline, baseline.median())
  actual = cost(experiment.kind, measured, measured.fastest())
  ideal.compare(actual.mul_int(most_plausible_efficiency)) > 0
}

pub spec fn has_run_over_200_percent(experiment: Experiment, measured: Measurement) -> Bool {
  baseline = experiment.baseline()
  any time in measured.times {
    match experiment.kind {
      :strong => 100 * (baseline.median() * baseline.setup.processors)
        > 200 * (2 * time * measured.setup.processors)
      :weak => 100 * baseline.median() > 200 * (2 * time)
    }
  }
}

// Whether `a` gets through more of the problem each second than `b` does.
fn is_faster(a: Measurement, b: Measurement) -> Bool {
  claim result == outpaces(a, b)

  Integer.from_i128(b.median())
      .mul_int(a.setup.size)
      .compare(Integer.from_i128(a.median()).mul_int(b.setup.size))
    > 0
}

spec fn outpaces(a: Measurement, b: Measurement) -> Bool {
  a.setup.size * b.median() > b.setup.size * a.median()
}

// Compares the medians' speedups, each over its own baseline. It's above zero if `a`'s is greater.
pub fn compare_speedups(of_a: Experiment, a: Measurement, of_b: Experiment, b: Measurement) -> Int {
  claim (result > 0) == has_greater_speedup(of_a, a, of_b, b)
  claim (result < 0) == has_greater_speedup(of_b, b, of_a, a)

  (first, second) = (exact_speedup(of_a, a), exact_speedup(of_b, b))
  first.numerator.mul(second.denominator).compare(second.numerator.mul(first.denominator))
}

// A speedup is the size that a count gets through each second, over the size that its baseline
// does.
spec fn has_greater_speedup(
  of_a: Experiment,
  a: Measurement,
  of_b: Experiment,
  b: Measurement,
) -> Bool {
  (base_a, base_b) = (of_a.baseline(), of_b.baseline())
  (a.setup.size * base_a.median()) * (base_b.setup.size * b.median())
    > (b.setup.size * base_b.median()) * (base_a.setup.size * a.median())
}

data Ratio { numerator: Integer, denominator: Integer }

fn exact_speedup(experiment: Experiment, measured: Measurement) -> Ratio {
  baseline = experiment.baseline()
  Ratio {
    numerator: Integer.from_i128(baseline.median()).mul_int(measured.setup.size),
    denominator: Integer.from_i128(measured.median()).mul_int(baseline.setup.size),
  }
}

pub fn is_within(measured: Measurement, limit: Limit?) -> Bool {
  claim result == can_be_booked(measured, limit)

  most = limit else return true
  measured.processors() <= most
}

pub spec fn can_be_booked(measured: Measurement, limit: Limit?) -> Bool {
  not (limit is some(most) and measured.setup.processors > most)
}

// Returns the fastest measurement within the limit that met the target. There's always one, since
// the baseline is 100% efficient by definition.
pub fn recommend(experiment: Experiment, target: Target, limit: Limit? = none) -> Measurement {
  require is_within(experiment.baseline(), limit)

  // Nobody is told to use more processors than they can book.
  claim can_be_booked(result, limit)

  // It was measured, and it met the target.
  claim experiment.measurements.has(result)
  claim met_target(experiment, result, target)

  // It isn't down to one lucky run: at least half of its repeats met the target too.
  claim half_met_target(experiment, result, target)

  // Nothing within the limit met the target with a greater speedup.
  claim is_fastest_on_target(experiment, result, target, limit)

  // Nobody is told to use more processors when fewer did as well.
  claim beats_every_smaller_count(experiment, result)

  all_counts = experiment.measurements
  var best = 0
  for at, measured in all_counts {
    invariant every earlier in all_counts[..best] {
      if met_target(experiment, earlier, target) { outpaces(all_counts[best], earlier) }
    }

    invariant every seen in all_counts[..at] {
      if can_be_booked(seen, limit) and met_target(experiment, seen, target) {
        not outpaces(seen, all_counts[best])
      }
    }

    if is_within(measured, limit)
        and is_faster(measured, all_counts[best])
        and meets(experiment, measured, measured.median(), target) {
      best = at
    }
  }

  proof fewer_and_as_fast_also_meets(experiment, all_counts[best], target)
  proof half_follow_the_median(experiment, all_counts[best], target)
  all_counts[best]
}

pub spec fn met_target(experiment: Experiment, measured: Measurement, target: Target) -> Bool {
  reaches(experiment.kind, experiment.baseline(), measured, measured.median(), target.units)
}

pub spec fn half_met_target(experiment: Experiment, measured: Measurement, target: Target) -> Bool {
  on_target = measured.times.count(
    time => reaches(experiment.kind, experiment.baseline(), measured, 2 * time, target.units)
  )

  2 * on_target >= measured.times.size
}

pub spec fn is_fastest_on_target(
  experiment: Experiment,
  chosen: Measurement,
  target: Target,
  limit: Limit?,
) -> Bool {
  every other in experiment.measurements {
    if can_be_booked(other, limit) and met_target(experiment, other, target) {
      not outpaces(other, chosen)
    }
  }
}

pub spec fn beats_every_smaller_count(experiment: Experiment, chosen: Measurement) -> Bool {
  every other in experiment.measurements {
    if other.setup.processors < chosen.setup.processors { outpaces(chosen, other) }
  }
}
