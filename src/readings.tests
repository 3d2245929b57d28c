// Checks that what a person reads from a chart's labels is what was measured.
import big { Integer }
import decimal
import ./analysis { Analysis }
import ./chart
import ./helpers { experiments_of, runs_of }
import ./panel { PlotSize }
import ./plot_reader { Place, Plot }
import ./runs { Positive }
import ./scaling { Limit, Target }

data Timing { processors: Positive, nanoseconds: Positive }

// The figures are worked out here from the timings. Only the proved decisions come from `found`.
fn expect_true_readings(timings: [Timing], is_weak: Bool, target: Target) {
  counts = Set.of(timings.map(timing => Int(timing.processors))).keys().sorted()
  if counts.size < 2 { return }
  found = analysis_of(timings, is_weak, target)
  picture = chart.svg(found)
  baseline_time = slowest_median_fastest(timings, counts[0])[1]
  questioned = counts.filter(count => has_run_over_200_percent(timings, count, is_weak))
  expect picture.count("may mean that it crashed") == questioned.size
  for id in ["speedup", "efficiency"] {
    plot = Plot(picture, id)
    dots = plot.dots()
    expect dots.size == counts.size
    expect plot.value_ticks().all(tick => plot.reads_as(tick.pixel, tick.value))
    for at, count in counts {
      dot = dots[at]
      ratio = F64(count) / F64(counts[0])
      values = slowest_median_fastest(timings, count).map(time => {
        speedup = min(baseline_time / time * if is_weak { ratio } else { 1.0 }, 2.0 * ratio)
        if id == "speedup" { speedup } else { 100.0 * speedup / ratio }
      })

      expect plot.reads_as(dot.place.y, values[1])
      expect (dot.bar is not none) == (timings.count(timing => timing.processors == count) > 1)
      if dot.bar is some(bar) {
        expect bar.x == dot.place.x
          and plot.reads_as(bar.from, values[0])
          and plot.reads_as(bar.to, values[2])
        expect 0.0 <= bar.to <= bar.from <= PlotSize.full.height
      }

      top = Place { x: dot.place.x, y: dot.bar?.to else dot.place.y }
      expect dot.arrow == if questioned.has(count) { top } else { none }

      measured = found.experiment.measurements[at]
      expect dot.is_met == found.meets_target(measured, measured.median())
    }

    expect_true_counts(plot, counts)
    expect_grid_on_labels(plot)
    expect_ideal_line(plot, counts)
    if found.fit is :fitted(_, _, _) {
      expect plot.line("model").all(place => 0.0 <= place.y <= PlotSize.full.height)
    }

    if not questioned.is_empty() { expect_axis_to_stop_at_200_percent(plot, counts) }
    expect_recommendation(plot, counts, found.recommended?.processors() else panic("no advice"))
  }

  efficiency = Plot(picture, "efficiency")
  for end in ["y1", "y2"] {
    expect efficiency.reads_as(
      efficiency.only("line", "target").number(end),
      F64(target.units) / 10.0,
    )
  }
}

fn analysis_of(timings: [Timing], is_weak: Bool, target: Target, limit: Limit? = none) -> Analysis {
  pairs = timings.map(timing => (timing.processors, timing.nanoseconds))
  [experiment] = experiments_of(runs_of("", pairs, is_weak)) else panic("not one experiment")
  Analysis(experiment, target, limit)
}

fn slowest_median_fastest(timings: [Timing], count: Int) -> List<F64> {
  times = timings
    .filter(timing => timing.processors == count)
    .map(timing => F64(timing.nanoseconds))
    .sorted_by(time => -time)
  var middle = copy times
  while middle.size > 2 { middle = copy middle[1..middle.size - 1] }
  [times[0], middle.sum() / F64(middle.size), times[times.size - 1]]
}

// It's exact, since floats can't tell 200% from just over.
fn has_run_over_200_percent(timings: [Timing], count: Int, is_weak: Bool) -> Bool {
  baseline = timings.map(timing => timing.processors).min() else never
  times = timings
    .filter(timing => timing.processors == baseline)
    .map(timing => timing.nanoseconds)
    .sorted()
  twice_median = Integer.from_i128(i128(times[(times.size - 1) / 2]) + times[times.size / 2])
  ideal_cost = twice_median.mul_int(if is_weak { 1 } else { baseline })
  timings.filter(timing => timing.processors == count).any(timing => {
    cost = Integer.from_int(timing.nanoseconds).mul_int(if is_weak { 1 } else { count })
    ideal_cost.compare(cost.mul_int(4)) > 0
  })
}

// Past its usual margin of under 20 pixels, it goes no higher than 200% on the largest count.
fn expect_axis_to_stop_at_200_percent(plot: Plot, counts: [Int]) {
  widest = F64(counts[counts.size - 1]) / F64(counts[0])
  expect plot.reads_at_most(20.0, if plot.is_logarithmic { 2.0 * widest } else { 200.0 })
}

// Every label is a count that was run, under that count's dot, and the heading names the smallest.
fn expect_true_counts(plot: Plot, counts: [Int]) {
  dots = plot.dots()
  for tick in plot.count_ticks() {
    labeled = counts.find(decimal.read(tick.text.replace(",", ""), 0) else panic("not a count"))
    expect labeled is some(at) and dots[at].place.x == tick.pixel
  }

  for at, count in counts {
    expect dots[at].tooltip.starts_with("{count.with_noun("processor", "processors")}: ")
  }

  expect plot.only("text", "heading").text
    .ends_with(" relative to {counts[0].with_noun("processor", "processors")}")
}

fn expect_grid_on_labels(plot: Plot) {
  grid = plot.all("line", "grid")
  level = grid
    .filter(line => line.get("y1") is not none)
    .map(line => (line.number("y1"), line.number("y2")))
  upright = grid
    .filter(line => line.get("x1") is not none)
    .map(line => (line.number("x1"), line.number("x2")))
  expect level.sorted_by(ends => -ends.0)
    == plot.value_ticks().map(tick => (tick.pixel, tick.pixel))
  expect upright.sorted_by(ends => ends.0)
    == plot.count_ticks().map(tick => (tick.pixel, tick.pixel))
}

fn expect_ideal_line(plot: Plot, counts: [Int]) {
  dots = plot.dots()
  [start, end] = plot.line("ideal") else panic("the ideal line should be straight")
  expect start.x == dots[0].place.x and end.x == dots[dots.size - 1].place.x

  // With both axes logarithmic, it passes through each count's ideal only if the counts are too.
  for at, count in counts {
    ideal = if plot.is_logarithmic { F64(count) / F64(counts[0]) } else { 100.0 }
    share = if start.x == end.x { 0.0 } else { (dots[at].place.x - start.x) / (end.x - start.x) }
    expect plot.reads_as(start.y + share * (end.y - start.y), ideal)
  }
}

fn expect_recommendation(plot: Plot, counts: [Int], recommended: Int) {
  at = counts.find(recommended) else panic("it wasn't measured")
  dot = plot.dots()[at]
  expect dot.is_met and plot.only("circle", "chosen").center() == dot.place
  expect ["x1", "x2"].all(end => plot.only("line", "chosen").number(end) == dot.place.x)

  // The words are over the line, unless that would put them past the right edge.
  label = plot.only("text", "chosen-label")
  expect label.text == "use {recommended.with_commas()}"
  expect label.number("x") == min(dot.place.x, PlotSize.full.width - 3.5 * F64(label.text.size))
  expect plot.count_ticks().any(tick => tick.value == F64(recommended))

  shaded = plot.all("rect", "unpaid")
  expect shaded.size == if at == counts.size - 1 { 0 } else { 1 }
  for region in shaded {
    expect region.number("x") == dot.place.x
    expect (dot.place.x + region.number("width")).is_near(
      plot.only("rect", "frame").number("width"),
      0.01,
    )
  }
}

type Count = Int where 1 <= it <= 12
type Seconds = Int where 1 <= it <= 40
type Workshop = List<(Count, Seconds)> where 2 <= it.size <= 24
type AnyTimings = List<Timing> where 2 <= it.size <= 8

test "a workshop's chart reads true" (timed: Workshop, is_weak: Bool, target: Target) {
  timings = timed.map(((processors, seconds)) => Timing {
    processors,
    nanoseconds: seconds * 1_000_000_000,
  })

  expect_true_readings(timings, is_weak, target)
}

test "a chart of any counts and times reads true" (
  timings: AnyTimings,
  is_weak: Bool,
  target: Target,
) {
  expect_true_readings(timings, is_weak, target)
}

fn timings_of(pairs: [(Positive, Positive)]) -> List<Timing> {
  pairs.map(((processors, nanoseconds)) => Timing { processors, nanoseconds })
}

test "a chart whose baseline is 4 is labeled from 4, with a bar for two repeats or more" {
  timings =
    timings_of([(4, 64), (4, 70), (8, 36), (16, 20), (16, 19), (16, 31), (48, 15), (48, 14)])
  is_weak = each(false, true)
  expect_true_readings(timings, is_weak, 80)
  plot = Plot(chart.svg(analysis_of(timings, is_weak, 80)), each("speedup", "efficiency"))
  expect plot.count_ticks().map(tick => tick.text) == ["4", "8", "16", "48"]
  expect plot.dots().map(dot => dot.bar is not none) == [true, false, true, true]
}

test "a count of eight digits isn't rounded to one that nobody ran" {
  expect_true_readings(timings_of([(5_324_800, 100), (10_649_600, 55)]), each(false, true), 80)
}

test "counts that are close together don't get the same speedup label twice" {
  expect_true_readings(timings_of([(1000, 10_000), (1001, 9995)]), each(false, true), 80)
}

test "the model's whole curve reads as the formula that made the timings" {
  // There are 8 s of serial work, 48 s of divisible work and 2 s of communication for each
  // doubling.
  is_weak = each(false, true)
  timings = timings_of(List.filled_by(4, doublings => {
    ratio = 1 << doublings
    work = if is_weak { 8 * ratio + 48 } else { 8 + 48 / ratio }
    (3 * ratio, (work + 2 * doublings) * 1_000_000_000)
  }))

  // These repeats leave the baseline's median as it is.
  repeated = timings + timings_of([(3, 40_000_000_000), (3, 60_000_000_000)])
  plot = Plot(chart.svg(analysis_of(repeated, is_weak, 80)), each("speedup", "efficiency"))
  (left, right) = (plot.dots()[0].place.x, plot.dots()[3].place.x)
  curve = plot.line("model")
  expect curve.size > 20 and curve[0].x == left and curve[curve.size - 1].x == right
  for place in curve {
    doublings = 3.0 * (place.x - left) / (right - left)
    ratio = F64(2).pow(doublings)
    size = if is_weak { ratio } else { 1.0 }
    speedup = size * 56.0 / (size * (8.0 + 48.0 / ratio) + 2.0 * doublings)
    expect plot.reads_as(
      place.y,
      if plot.is_logarithmic { speedup } else { 100.0 * speedup / ratio },
    )
  }
}

test "the recommended count keeps its label among crowded ones" {
  // Only the counts up to 37 keep to the ideal.
  timings =
    timings_of(List.filled_by(64, at => (at + 1, 1_000_000_000 / if at < 37 { at + 1 } else { 1 })))
  expect_true_readings(timings, false, 80)
  plot = Plot(chart.svg(analysis_of(timings, false, 80)), each("speedup", "efficiency"))
  labels = plot.count_ticks().map(tick => tick.text)
  expect ["1", "2", "4", "8", "16", "37"].all(count => labels.has(count)) and not labels.has("38")
}

test "a count that a limit brought down, and the one that it ruled out, keep their labels" {
  timings =
    timings_of(List.filled_by(64, at => (at + 1, 1_000_000_000 / if at < 37 { at + 1 } else { 1 })))
  plot = Plot(chart.svg(analysis_of(timings, false, 80, 13)), each("speedup", "efficiency"))
  labels = plot.count_ticks().map(tick => tick.text)
  expect labels.has("13") and labels.has("37")
}

test "a run is questioned if it's a nanosecond over 200% efficient, and not if it's on it" {
  (nanoseconds, is_over) = each((25_000_000_000, false), (24_999_999_999, true))
  timings = timings_of([(3, 100_000_000_000), (6, nanoseconds)])
  expect has_run_over_200_percent(timings, 6, false) == is_over
  expect_true_readings(timings, false, 80)
}
