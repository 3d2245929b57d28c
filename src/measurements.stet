// Gathers the repeats of each setup.
import ./runs { Positive, Run, Setup }

// All the repeats of one setup, with their times in nanoseconds, fastest first.
pub data Measurement { setup: Setup, times: Times }

pub type Times = List<Positive> where it.size >= 1

// Returns a measurement for each setup, in order of series, size and processor count.
pub fn gather(runs: [Run]) -> List<Measurement> {
  // No run is lost, and none is pooled with a run of another series, size or count.
  claim every run in runs {
    any measured in result { measured.setup == run.setup }
  }

  claim every measured in result { measured.times == times_of(runs, measured.setup).sorted() }

  runs
    .group_by(run => run.setup)
    .map((setup, repeats) => Measurement {
      setup,
      times: repeats.map(run => run.nanoseconds).sorted(),
    })
    .sorted_by(
      measured => (measured.setup.series[..], measured.setup.size, measured.setup.processors)
    )
}

spec fn times_of(runs: [Run], setup: Setup) -> [Positive] {
  runs.filter(run => run.setup == setup).map(run => run.nanoseconds)
}

pub fn Measurement.processors(self) -> Positive { @setup.processors }

pub fn Measurement.fastest(self) -> HalfNanoseconds { 2 * i128(@times[0]) }

pub fn Measurement.slowest(self) -> HalfNanoseconds { 2 * i128(@times[@times.size - 1]) }

// One disturbed repeat hardly moves the median, as it would the mean.
pub fn Measurement.median(self) -> HalfNanoseconds {
  i128(@times[(@times.size - 1) / 2]) + @times[@times.size / 2]
}

// In this unit, the median of an even number of repeats is exact.
pub type HalfNanoseconds = i128 where 2 <= it < 1 << 64

pub fn seconds(time: HalfNanoseconds) -> F64 { F64(time) / 2e9 }
