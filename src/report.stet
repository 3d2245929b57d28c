// The text that the command prints.
import printf
import unicode
import ./analysis { Analysis }
import ./class_words
import ./experiment_words
import ./measurements { Measurement }
import ./overlaps { Overlap }
import ./roster { HandIn }
import ./summary { ClassTable }
import ./wording

// The charts' sections come first, and then each closing paragraph that has something to say.
pub fn whole(
  take sections: List<Text>,
  left_over: [Measurement],
  hand_ins: [HandIn],
  overlaps: [Overlap],
) -> Text {
  if not left_over.is_empty() { sections.push(left_over_section(left_over)) }
  ignored = hand_ins.filter_map(each => ignored_columns_line(each, hand_ins.size))
  if not ignored.is_empty() { sections.push(ignored.join("")) }
  counted_again = overlaps.map(each => overlap_line(each))
  if not counted_again.is_empty() { sections.push(counted_again.join("")) }
  sections.join("\n")
}

pub fn experiment_section(found: Analysis, chart_path: Str) -> Text {
  var rows: List<List<Text>> = [
    [
      "Processors",
      "Runs",
      "Seconds",
      "(range)",
      experiment_words.speedup_name(found),
      "(range)",
      "Efficiency",
      "(range)",
    ],
  ]

  for measured in found.experiment.measurements { rows.push(row(found, measured)) }
  columns = unicode.format_table(rows, [:right, :right, :right, :left, :right, :left, :right])
  sentences = [experiment_words.recommendation(found)]
    + experiment_words.crash_warnings(found)
    + experiment_words.findings(found)
    + ["Chart: {chart_path}"]
  "{experiment_words.title(found)}\n{columns}{sentences.join("\n")}\n"
}

fn row(found: Analysis, measured: Measurement) -> List<Text> {
  (fastest, median, slowest) = (measured.fastest(), measured.median(), measured.slowest())
  [
    measured.processors().with_commas(),
    measured.times.size.with_commas(),
    wording.seconds(median),
    range(measured, wording.seconds(fastest), wording.seconds(slowest)),
    experiment_words.speedup_text(found, measured, median),
    range(
      measured,
      experiment_words.speedup_text(found, measured, slowest),
      experiment_words.speedup_text(found, measured, fastest),
    ),
    experiment_words.efficiency_text(found, measured, median),
    range(
      measured,
      experiment_words.efficiency_text(found, measured, slowest),
      experiment_words.efficiency_text(found, measured, fastest),
    ),
    verdict(found, measured),
  ]
}

// A single run has no range, and showing one of no width would make it look repeatable.
fn range(measured: Measurement, low: Str, high: Str) -> Text {
  if measured.times.size == 1 { "" } else { "({low}-{high})" }
}

fn verdict(found: Analysis, measured: Measurement) -> Str {
  if found.recommends(measured) { return "recommended" }
  if found.meets_target(measured, measured.median()) { "" } else { "below target" }
}

pub fn class_section(table: ClassTable, chart_path: Str) -> Text {
  rows = [class_words.headings(table)] + table.rows.map(found => class_words.student_row(found))
  columns = unicode.format_table(rows, [:left, :right, :right, :right, :right, :right])
  sentences = class_words.remarks(table) + ["Chart: {chart_path}"]
  "{class_words.title(table)}\n{class_words.subtitle(table)}\n{columns}{sentences.join("\n")}\n"
}

fn left_over_section(left_over: [Measurement]) -> Text {
  var text =
    "Not charted, since no other processor count has the same size or size per processor:\n"
  for measured in left_over {
    setup = measured.setup
    text.add("  {wording.series_prefix(setup.series.labels())}size {setup.size.with_commas()} on ")
    text.add(
      "{wording.processors(setup.processors)}, {measured.times.size.with_noun("run", "runs")}\n"
    )
  }

  text
}

// A column such as "program" or a misspelled "student" may have been meant to keep runs apart.
fn ignored_columns_line(hand_in: HandIn, file_count: Int) -> Text? {
  names = hand_in.sheet.ignored_columns
  if names.is_empty() { return none }
  file_prefix = wording.file_prefix(hand_in.path, file_count)
  listed = printf.replace_control_chars("{file_prefix}Ignored columns: {names.join(", ")}")
  "{listed}. To keep runs apart by one, pass --by COLUMN.\n"
}

// They still count, since two real runs can take the same time.
fn overlap_line(overlap: Overlap) -> Text {
  (later, earlier) = (overlap.later, overlap.earlier)
  share = "{overlap.rows.with_commas()} of {later.total_rows.with_commas()}"
  line = "Check {later.path}: runs that are also in {earlier.path} are counted again ({share})."
  "{printf.replace_control_chars(line)}\n"
}
