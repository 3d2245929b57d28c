// Sorts measurements into experiments, which are the only place where runs are compared.
import ./measurements { Measurement, has_each_setup_once }
import ./proofs/fractions
import ./runs { Series, Setup }

// Strong scaling fixes the total size, and weak scaling fixes the size per processor.
pub type Kind = strong | weak

pub type Experiment { pub readonly kind: Kind, pub readonly measurements: List<Measurement> }
  // Runs are only compared within one experiment.
  claim every a in @measurements {
    every b in @measurements { are_comparable(@kind, a.setup, b.setup) }
  }
  // It has at least two counts, each once, from the smallest up.
  claim @measurements.size >= 2
  claim every i in 0..@measurements.size {
    every j in i + 1..@measurements.size {
      @measurements[i].setup.processors < @measurements[j].setup.processors
    }
  }

pub spec fn are_comparable(kind: Kind, a: Setup, b: Setup) -> Bool {
  a.series == b.series and match kind {
    :strong => a.size == b.size
    :weak => a.size * b.processors == b.size * a.processors
  }
}

// The measurement that the others are compared with.
pub fn Experiment.baseline(self) -> read Measurement {
  // It's one that was really made, and none in the experiment used fewer processors.
  claim @measurements.has(result)
  claim every other in @measurements { result.setup.processors <= other.setup.processors }

  @measurements[0]
}

// A size, as a fraction in its lowest terms.
pub data Fraction { numerator: Int, denominator: Int }

// The size that an experiment of this kind holds fixed.
pub fn fixed_size(kind: Kind, setup: Setup) -> Fraction {
  match kind {
    :strong => Fraction { numerator: setup.size, denominator: 1 }
    :weak => {
      common = setup.size.gcd(setup.processors)
      Fraction { numerator: setup.size / common, denominator: setup.processors / common }
    }
  }
}

data Key { series: Series, size: Fraction }

fn key_of(kind: Kind, setup: Setup) -> Key {
  Key { series: setup.series, size: fixed_size(kind, setup) }
}

pub data Sorted {
  experiments: List<Experiment>,  // By series, and then strong before weak.
  left_over: List<Measurement>,   // Those that are in no experiment.
}

// A measurement can be in one experiment of each kind, as a shared baseline often is.
pub fn sort(measured: [Measurement]) -> Sorted {
  proved require has_each_setup_once(measured)

  // Every experiment is found, whole, and nothing in it is made up.
  claim every experiment in result.experiments { is_drawn_from(experiment, measured) }

  claim misses_none(:strong, result.experiments, measured)
    and misses_none(:weak, result.experiments, measured)

  // No measurement is dropped silently.
  claim every each in measured {
    result.left_over.has(each) or any experiment in result.experiments {
      any member in experiment.measurements { member.setup == each.setup }
    }
  }

  // Nothing is set aside that could have been compared.
  claim every each in result.left_over {
    measured.has(each)
      and not has_partner(:strong, each, measured)
      and not has_partner(:weak, each, measured)
  }

  experiments = (of_kind(:strong, measured) + of_kind(:weak, measured)).sorted_by(
    experiment => experiment.measurements[0].setup.series
  )
  var compared = Set<Setup>()
  for experiment in experiments {
    for member in experiment.measurements { compared.add(member.setup) }
  }

  prove every experiment in experiments {
    every member in experiment.measurements { compared.has(member.setup) }
  }

  Sorted { experiments, left_over: measured.filter(each => not compared.has(each.setup)) }
}

fn of_kind(kind: Kind, measured: [Measurement]) -> List<Experiment> {
  proved require has_each_setup_once(measured)
  claim every experiment in result { is_drawn_from(experiment, measured) }
  claim misses_none(kind, result, measured)

  proof keys_decide(kind)
  var experiments = List<Experiment>()
  groups = measured.group_by(each => key_of(kind, each.setup))
  for _, members in groups {
    invariant every experiment in experiments { is_drawn_from(experiment, measured) }

    invariant every a in measured {
      if has_partner(kind, a, measured) and not _rest.has(key_of(kind, a.setup)) {
        is_in_one(kind, a, experiments)
      }
    }

    if members.size < 2 { continue }
    experiments.push(in_order_of_count(kind, members))
  }

  experiments
}

fn in_order_of_count(kind: Kind, members: [Measurement]) -> Experiment {
  proved require members.size >= 2, has_each_setup_once(members)
  proved require every a in members {
    every b in members { are_comparable(kind, a.setup, b.setup) }
  }

  claim result.kind == kind and is_permutation(result.measurements, members)

  by_count = members.sorted_by(each => each.setup.processors)
  Experiment { kind, measurements: by_count }
}

// The experiment has only real measurements, and all of those that belong in it.
spec fn is_drawn_from(experiment: Experiment, measured: [Measurement]) -> Bool {
  (every member in experiment.measurements { measured.has(member) }) and every each in measured {
    if are_comparable(experiment.kind, each.setup, experiment.measurements[0].setup) {
      experiment.measurements.has(each)
    }
  }
}

// Whatever can be compared with something is in an experiment of that kind.
spec fn misses_none(kind: Kind, experiments: [Experiment], measured: [Measurement]) -> Bool {
  every a in measured {
    if has_partner(kind, a, measured) { is_in_one(kind, a, experiments) }
  }
}

spec fn has_partner(kind: Kind, a: Measurement, measured: [Measurement]) -> Bool {
  any b in measured {
    a.setup != b.setup and are_comparable(kind, a.setup, b.setup)
  }
}

spec fn is_in_one(kind: Kind, a: Measurement, experiments: [Experiment]) -> Bool {
  any experiment in experiments { experiment.kind == kind and experiment.measurements.has(a) }
}

proof fn keys_decide(kind: Kind) {
  claim every a: Setup {
    every b: Setup {
      (key_of(kind, a) == key_of(kind, b)) == are_comparable(kind, a, b)
    }
  } by {
    fractions.lowest_terms_decide(a.size, a.processors, b.size, b.processors)
  }
}
