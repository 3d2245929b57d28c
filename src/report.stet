// The text that the command prints.
import printf
import unicode
import ./analysis { Analysis }
import ./measurements { HalfNanoseconds, Measurement }
import ./wording

pub fn experiment_section(found: Analysis, chart_path: Str) -> Text {
  var rows: List<List<Text>> = [
    [
      "Processors",
      "Runs",
      "Seconds",
      "(range)",
      found.speedup_name(),
      "(range)",
      "Efficiency",
      "(range)",
    ],
  ]

  for measured in found.experiment.measurements { rows.push(row(found, measured)) }
  columns = unicode.format_table(rows, [:right, :right, :right, :left, :right, :left, :right])
  sentences =
    [found.recommendation()] + found.crash_warnings() + found.findings() + ["Chart: {chart_path}"]
  "{found.title()}\n{columns}{sentences.join("\n")}\n"
}

fn row(found: Analysis, measured: Measurement) -> List<Text> {
  (fastest, median, slowest) = (measured.fastest(), measured.median(), measured.slowest())
  [
    measured.processors().with_commas(),
    measured.times.size.with_commas(),
    seconds(median),
    range(measured, seconds(fastest), seconds(slowest)),
    found.speedup_text(measured, median),
    range(measured, found.speedup_text(measured, slowest), found.speedup_text(measured, fastest)),
    found.efficiency_text(measured, median),
    range(
      measured,
      found.efficiency_text(measured, slowest),
      found.efficiency_text(measured, fastest),
    ),
    verdict(found, measured),
  ]
}

fn seconds(time: HalfNanoseconds) -> Text { wording.significant(measurements.seconds(time)) }

// A single run has no range, and showing one of no width would make it look repeatable.
fn range(measured: Measurement, low: Str, high: Str) -> Text {
  if measured.times.size == 1 { "" } else { "({low}-{high})" }
}

fn verdict(found: Analysis, measured: Measurement) -> Str {
  if measured.setup == found.recommended.setup { return "recommended" }
  if found.meets_target(measured, measured.median()) { "" } else { "below target" }
}

pub fn left_over_section(left_over: [Measurement]) -> Text {
  var text =
    "Not charted, since no other processor count has the same size or size per processor:\n"
  for measured in left_over {
    setup = measured.setup
    text.add("  {wording.series_prefix(setup.series.labels())}size {setup.size.with_commas()} on ")
    text.add(
      "{wording.processors(setup.processors)}, {measured.times.size.with_noun("run", "runs")}\n"
    )
  }

  text
}

// A column such as "program" or a misspelled "student" may have been meant to keep runs apart.
pub fn ignored_columns_line(file_prefix: Str, names: [Text]) -> Text {
  listed = printf.replace_control_chars("{file_prefix}Ignored columns: {names.join(", ")}")
  "{listed}. To keep runs apart by one, pass --by COLUMN.\n"
}
