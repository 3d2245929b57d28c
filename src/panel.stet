// Draws one plot against processor count. The classes are styled in chart_style.html.
import markup
import ./analysis { Analysis }
import ./axis { Axis, Label }
import ./experiment_words
import ./measurements { HalfNanoseconds, Measurement }
import ./scaling
import ./wording

pub type Metric = speedup | efficiency

// A small plot's margin is too narrow for an arrow, so its axis ends `headroom` below its top.
pub table PlotSize | width: F64 | height: F64 | headroom: F64 {
  full             | 430.0      | 330.0       | 0.0
  small            | 196.0      | 140.0       | 10.0
}

const model_segments = 60
const label_character_width = 7.0
const narrowest_labeled_region = 130.0

// How far each kind of text is from the side of the frame that it's on, in pixels.
const heading_above = 28
const labels_above = 8
const values_left = 7
const counts_below = 18.0
const caption_below = 40.0

// A point of a line, with its processors as a multiple of the baseline's.
data Point { ratio: F64, value: F64 }

// A plot's scales and its ideal line, which all the plots on a class chart share.
type Axes { metric: Metric, size: PlotSize, x: Axis, y: Axis, ideal: List<Point> }

// They have room for the ideal line, and for all of `ratios` and `values`.
fn Axes.new(metric: Metric, size: PlotSize, ratios: [F64], values: [F64]) -> Axes {
  widest = ratios.max() else panic("an experiment has measurements")
  ideal = [1.0, widest].map(ratio => metric.point(ratio, ratio))
  shown = ideal.map(point => point.value) + values
  y = match metric {
    :speedup => Axis.logarithmic(shown, size.height, size.headroom)
    :efficiency => Axis.from_zero(shown, size.height, size.headroom)
  }

  Axes { metric, size, x: Axis.logarithmic(ratios, 0.0, size.width), y, ideal }
}

type Panel { found: read Analysis, axes: read Axes }

fn Panel.width(self) -> F64 { @axes.size.width }
fn Panel.height(self) -> F64 { @axes.size.height }

// The plot's top left corner is at the origin, and its labels lie around it.
pub fn draw(found: Analysis, metric: Metric) -> Html {
  ratios = ratios_of(found)
  model = model_line(found, metric, ratios[ratios.size - 1])
  axes = Axes(metric, :full, ratios, model.map(point => point.value) + metric.range_ends(found))
  panel = Panel { found, axes }
  Html.join([
    panel.unpaid_region(),
    panel.heading(),
    panel.frame(),
    panel.count_caption(),
    panel.guides(),
    panel.line(:model, model),
    panel.recommendation_mark(),
    panel.measurements(),
  ])
}

// An efficiency plot for each of a class table's rows, all on the same axes.
pub fn draw_small(rows: [Analysis]) -> List<Html> {
  values = rows.flat_map(found => Metric.efficiency.range_ends(found))
  axes = Axes(:efficiency, :small, rows.flat_map(found => ratios_of(found)), values)
  rows.map(found => {
    panel = Panel { found, axes }
    Html.join([panel.frame(), panel.guides(), panel.recommendation_mark(), panel.measurements()])
  })
}

// How far a label can reach past the right of a plot. Only a count's can, since the "use" label is
// moved in from that edge. A full plot has room to spare on its left, so that's all that it needs.
pub fn overhang_on_right(found: Analysis) -> F64 {
  halves = found.experiment.measurements.map(each => half_width(count_label(each)))
  halves.max() else panic("an experiment has measurements")
}

// Small plots are close on both sides, and the "use" label isn't moved in from the left edge. The
// largest count's is at least as long as any other label.
pub fn overhang_on_either_side(found: Analysis) -> F64 {
  largest = found.experiment.measurements.last() else panic("an experiment has measurements")
  half_width(use_label(largest))
}

fn half_width(label: Str) -> F64 { label_character_width * F64(label.size) / 2.0 }

fn count_label(measured: Measurement) -> Text { wording.compact_count(measured.processors()) }

fn use_label(measured: Measurement) -> Text { "use {measured.processors().with_commas()}" }

fn ratios_of(found: Analysis) -> List<F64> {
  found.experiment.measurements.map(each => scaling.ideal_speedup(found.experiment, each))
}

fn Metric.point(self, ratio: F64, speedup: F64) -> Point {
  match self {
    :speedup => Point { ratio, value: speedup }
    :efficiency => Point { ratio, value: 100.0 * speedup / ratio }
  }
}

fn Metric.of_run(self, found: Analysis, measured: Measurement, time: HalfNanoseconds) -> Point {
  ratio = scaling.ideal_speedup(found.experiment, measured)
  @point(ratio, capped(scaling.speedup(found.experiment, measured, time), ratio))
}

fn Metric.range_ends(self, found: Analysis) -> List<F64> {
  found.experiment.measurements.flat_map(measured => {
    [measured.fastest(), measured.slowest()].map(time => @of_run(found, measured, time).value)
  })
}

// Drawn where it was measured, a run that crashed would flatten the rest of the plot.
fn capped(speedup: F64, ratio: F64) -> F64 {
  min(speedup, F64(scaling.most_plausible_efficiency) * ratio)
}

// The model is drawn only between the counts that were run. A crashed run can pull it up too.
fn model_line(found: Analysis, metric: Metric, widest: F64) -> List<Point> {
  :fitted(model, _, _) = found.fit else return []
  baseline_seconds = measurements.seconds(found.experiment.baseline().median())
  is_capped = found.has_possible_crash()
  List.filled_by(model_segments + 1, step => {
    ratio = widest.pow(F64(step) / F64(model_segments))
    speedup = model.speedup(baseline_seconds, ratio)
    metric.point(ratio, if is_capped { capped(speedup, ratio) } else { speedup })
  })
}

fn Panel.x_of(self, measured: Measurement) -> F64 {
  @axes.x.pixel(scaling.ideal_speedup(@found.experiment, measured))
}

fn Panel.y_of(self, measured: Measurement, time: HalfNanoseconds) -> F64 {
  @axes.y.pixel(@axes.metric.of_run(@found, measured, time).value)
}

fn Panel.heading(self) -> Html {
  name = match @axes.metric {
    :speedup => experiment_words.speedup_name(@found)
    :efficiency => "Efficiency"
  }

  baseline = wording.processors(@found.experiment.baseline().processors())
  "<text class=\"heading\" y=\"{-heading_above}\">{name} relative to {baseline}</text>\n"
}

fn Panel.frame(self) -> Html {
  "<rect class=\"frame\" width=\"{@width()}\" height=\"{@height()}\"/>\n"
}

fn Panel.count_caption(self) -> Html {
  """
    <text x="{@width() / 2.0}" y="{@height() + caption_below}" text-anchor="middle">Processors (log scale)</text>

    """
}

// What the measurements are read against.
fn Panel.guides(self) -> Html {
  Html.join([@value_ticks(), @count_ticks(), @line(:ideal, @axes.ideal), @target_line()])
}

fn Panel.value_ticks(self) -> Html {
  unit = if @axes.metric is :efficiency { "%" } else { "×" }
  Html.join(@axes.y.ticks().map(value => {
    y = @axes.y.pixel(value)
    tick: Html = """
      <line class="grid" x2="{@width()}" y1="{y}" y2="{y}"/>
      <text class="tick" x="{-values_left}" y="{y}" dy="4" text-anchor="end">{wording.compact(value)}{unit}</text>

      """
    tick
  }))
}

// Only counts that were run are labeled. Where they crowd, the recommended one comes first, then
// the one that a limit ruled out, and then the baseline and its doublings.
fn Panel.count_ticks(self) -> Html {
  experiment = @found.experiment
  by_priority = experiment.measurements.sorted_by(measured => {
    doublings = scaling.ideal_speedup(experiment, measured).log2()
    (
      not @found.recommends(measured),
      measured.setup != @found.recommended_without_limit.setup,
      doublings != doublings.round(),
    )
  })

  labels = by_priority.map(measured => {
    text = count_label(measured)
    Label { center: @x_of(measured), width: label_character_width * F64(text.size + 2), text }
  })

  Html.join(axis.without_overlaps(labels).map(label => {
    tick: Html = """
      <line class="grid" x1="{label.center}" x2="{label.center}" y2="{@height()}"/>
      <text class="tick" x="{label.center}" y="{@height() + counts_below}" text-anchor="middle">{label.text}</text>

      """
    tick
  }))
}

type LineStyle = ideal | model

fn Panel.line(self, style: LineStyle, points: [Point]) -> Html {
  if points.is_empty() { return "" }
  pixels =
    points.map(point => "{@axes.x.pixel(point.ratio)},{@axes.y.pixel(point.value)}").join(" ")
  "<polyline class=\"{style}\" points=\"{pixels}\"/>\n"
}

fn Panel.target_line(self) -> Html {
  if @axes.metric is :speedup { return "" }
  y = @axes.y.pixel(F64(@found.target.units) / 10.0)
  "<line class=\"target\" x2=\"{@width()}\" y1=\"{y}\" y2=\"{y}\"/>\n"
}

fn Panel.unpaid_region(self) -> Html {
  if not @found.stops_paying() { return "" }
  x = @x_of(@found.recommended_without_limit)
  region: Html = "<rect class=\"unpaid\" x=\"{x}\" width=\"{(@width() - x).round_to(1)}\" height=\"{@height()}\"/>\n"

  // In a narrow region there's no room for words, and the legend has them.
  if @width() - x < narrowest_labeled_region { return region }
  """
    {region}<text class="unpaid-label" x="{@width()}" y="{-labels_above}" text-anchor="end">stops paying</text>

    """
}

fn Panel.recommendation_mark(self) -> Html {
  chosen = @found.recommended else return ""
  x = @x_of(chosen)
  label = use_label(chosen)
  label_x = min(x, @width() - half_width(label))
  """
    <line class="chosen" x1="{x}" x2="{x}" y1="-3" y2="{@height()}"/>
    <circle class="chosen" cx="{x}" cy="{@y_of(chosen, chosen.median())}" r="8.5"/>
    <text class="chosen-label" x="{label_x}" y="{-labels_above}" text-anchor="middle">{label}</text>

    """
}

fn Panel.measurements(self) -> Html {
  Html.join(@found.experiment.measurements.map(measured => @measurement(measured)))
}

// A dot at the median, on a bar from the slowest repeat to the fastest.
fn Panel.measurement(self, measured: Measurement) -> Html {
  (x, median) = (@x_of(measured), measured.median())
  (slowest, fastest) = (@y_of(measured, measured.slowest()), @y_of(measured, measured.fastest()))
  outline = "M{x} {slowest}m-6 0h12m-6 0V{fastest}m-6 0h12"
  bar: Html = if measured.times.size > 1 { "<path class=\"range\" d=\"{outline}\"/>" } else { "" }
  may_have_crashed = scaling.may_have_crashed(@found.experiment, measured)
  above: Html = if may_have_crashed { arrow(x, fastest) } else { "" }
  style = if @found.meets_target(measured, median) { "met" } else { "missed" }
  value = match @axes.metric {
    :speedup => experiment_words.speedup_text(@found, measured, median)
    :efficiency => experiment_words.efficiency_text(@found, measured, median)
  }

  """
    <g><title>{wording.processors(measured.processors())}: {value}</title>{bar}{above}<circle class="{style}" cx="{x}" cy="{@y_of(measured, median)}" r="3.5"/></g>

    """
}

// It points up from just above the place, and fits in an axis's margin.
pub fn arrow(x: F64, y: F64) -> Html {
  "<path class=\"arrow\" d=\"M{x} {y}m0 -4v-12m-4.5 5l4.5 -5l4.5 5\"/>"
}
