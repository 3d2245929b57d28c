// Gathers the repeats of each setup.
part proofs/median_lemmas

import ./runs { Positive, Run, Setup }

// All the repeats of one setup, with their times in nanoseconds.
pub type Measurement { pub readonly setup: Setup, pub readonly times: Times }
  // The fastest comes first.
  claim every i in 0..@times.size {
    every j in i..@times.size { @times[i] <= @times[j] }
  }

pub type Times = List<Positive> where it.size >= 1

// Returns a measurement for each setup, in order of series, size and processor count.
pub fn gather(runs: [Run]) -> List<Measurement> {
  // No run is lost, and none is pooled with a run of another series, size or count.
  claim every run in runs {
    any measured in result { measured.setup == run.setup }
  }

  claim every measured in result { measured.times == times_of(runs, measured.setup).sorted() }

  // No run is counted twice.
  claim has_each_setup_once(result)

  groups = runs.group_by(run => run.setup)
  var gathered = List<Measurement>()
  for setup, repeats in groups {
    invariant has_each_setup_once(gathered)
    invariant every each in gathered {
      not _rest.has(each.setup) and each.times == times_of(runs, each.setup).sorted()
    }

    invariant every run in runs {
      _rest.has(run.setup) or any each in gathered { each.setup == run.setup }
    }

    gathered.push(Measurement { setup, times: repeats.map(run => run.nanoseconds).sorted() })
  }

  prove has_each_setup_once(gathered)
  gathered.sorted_by(each => (each.setup.series, each.setup.size, each.setup.processors))
}

pub spec fn has_each_setup_once(measured: [Measurement]) -> Bool {
  measured.all_distinct(each => each.setup)
}

spec fn times_of(runs: [Run], setup: Setup) -> [Positive] {
  runs.filter(run => run.setup == setup).map(run => run.nanoseconds)
}

pub fn Measurement.processors(self) -> Positive { @setup.processors }

pub fn Measurement.fastest(self) -> HalfNanoseconds {
  // A repeat took this long, and none was faster.
  claim any time in @times { result == 2 * time }
  claim every time in @times { result <= 2 * time }

  2 * i128(@times[0])
}

pub fn Measurement.slowest(self) -> HalfNanoseconds {
  // A repeat took this long, and none was slower.
  claim any time in @times { result == 2 * time }
  claim every time in @times { result >= 2 * time }

  2 * i128(@times[@times.size - 1])
}

// One disturbed repeat hardly moves the median, as it would the mean.
pub fn Measurement.median(self) -> HalfNanoseconds {
  // It's halfway between the two middle repeats, which are the same one if their number is odd.
  claim any low in @times {
    any high in @times {
      is_low_middle(@times, low) and is_high_middle(@times, high) and result == low + high
    }
  }

  // At least half of the repeats were this fast, and at least half were this slow.
  claim 2 * @times.count(time => 2 * time <= result) >= @times.size
  claim 2 * @times.count(time => 2 * time >= result) >= @times.size

  (lower, upper) = ((@times.size - 1) / 2, @times.size / 2)
  proof position_gives_counts(@times, lower)
  proof position_gives_counts(@times, upper)
  i128(@times[lower]) + @times[upper]
}

// These two count the repeats, so they share no order or position with the code.
spec fn is_low_middle(times: [Positive], middle: Int) -> Bool {
  2 * times.count(time => time < middle) < times.size <= 2 * times.count(time => time <= middle)
}

spec fn is_high_middle(times: [Positive], middle: Int) -> Bool {
  2 * times.count(time => time > middle) < times.size <= 2 * times.count(time => time >= middle)
}

// In this unit, the median of an even number of repeats is exact.
pub type HalfNanoseconds = i128 where 2 <= it < 1 << 64

pub fn seconds(time: HalfNanoseconds) -> F64 { F64(time) / 2e9 }
