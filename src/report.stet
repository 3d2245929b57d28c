// The text that the command prints.
import printf
import unicode
import ./analysis { Analysis }
import ./experiment_words
import ./measurements { Measurement }
import ./roster { HandIn, Overlap }
import ./summary { ClassTable }
import ./wording

// The charts' sections come first, and then each closing paragraph that has something to say.
pub fn whole(
  take sections: List<Text>,
  left_over: [Measurement],
  hand_ins: [HandIn],
  overlaps: [Overlap],
) -> Text {
  if not left_over.is_empty() { sections.push(left_over_section(left_over)) }
  ignored = hand_ins.filter_map(each => ignored_columns_line(each, hand_ins.size))
  if not ignored.is_empty() { sections.push(ignored.join("")) }
  counted_again = overlaps.map(each => overlap_line(each, hand_ins))
  if not counted_again.is_empty() { sections.push(counted_again.join("")) }
  sections.join("\n")
}

pub fn experiment_section(found: Analysis, chart_path: Str) -> Text {
  var rows: List<List<Text>> = [
    [
      "Processors",
      "Runs",
      "Seconds",
      "(range)",
      experiment_words.speedup_name(found),
      "(range)",
      "Efficiency",
      "(range)",
    ],
  ]

  for measured in found.experiment.measurements { rows.push(row(found, measured)) }
  columns = unicode.format_table(rows, [:right, :right, :right, :left, :right, :left, :right])
  sentences = [experiment_words.recommendation(found)]
    + experiment_words.crash_warnings(found)
    + experiment_words.findings(found)
    + ["Chart: {chart_path}"]
  "{experiment_words.title(found)}\n{columns}{sentences.join("\n")}\n"
}

fn row(found: Analysis, measured: Measurement) -> List<Text> {
  (fastest, median, slowest) = (measured.fastest(), measured.median(), measured.slowest())
  [
    measured.processors().with_commas(),
    measured.times.size.with_commas(),
    wording.seconds(median),
    range(measured, wording.seconds(fastest), wording.seconds(slowest)),
    experiment_words.speedup_text(found, measured, median),
    range(
      measured,
      experiment_words.speedup_text(found, measured, slowest),
      experiment_words.speedup_text(found, measured, fastest),
    ),
    experiment_words.efficiency_text(found, measured, median),
    range(
      measured,
      experiment_words.efficiency_text(found, measured, slowest),
      experiment_words.efficiency_text(found, measured, fastest),
    ),
    verdict(found, measured),
  ]
}

// A single run has no range, and showing one of no width would make it look repeatable.
fn range(measured: Measurement, low: Str, high: Str) -> Text {
  if measured.times.size == 1 { "" } else { "({low}-{high})" }
}

fn verdict(found: Analysis, measured: Measurement) -> Str {
  if found.recommends(measured) { return "recommended" }
  if found.meets_target(measured, measured.median()) { "" } else { "below target" }
}

pub fn class_section(table: ClassTable, chart_path: Str) -> Text {
  first = table.rows[0]
  headings: List<Text> = [
    "Student",
    "Use",
    "Seconds",
    experiment_words.speedup_name(first),
    "Efficiency",
    "Serial share",
    "(range)",
  ]
  rows = [headings] + table.rows.map(found => student_row(found))
  columns = unicode.format_table(rows, [:left, :right, :right, :right, :right, :right])

  var sentences = List<Text>()
  if not table.has_advice() { sentences.push(experiment_words.nothing_within_limit) }
  if first.experiment.kind is :weak and table.rows.any(found => found.fit is :fitted(_, _, _)) {
    sentences.push(experiment_words.weak_scaling_reminder)
  }

  sentences += table.crash_warnings() + ["Chart: {chart_path}"]
  "{table.title()}\n{table.subtitle()}\n{columns}{sentences.join("\n")}\n"
}

fn student_row(found: Analysis) -> List<Text> {
  (share, share_range): (Text, Text) = match found.fit {
    :fitted(model, _, shares) => (
      wording.percent(model.serial_share()),
      "({wording.percent(shares.lowest)}-{wording.percent(shares.highest)})",
    )
    :too_few_counts | :no_work => ("none", "")
  }

  [found.series().student] + advice_cells(found) + [share, share_range, notes(found).join(", ")]
}

fn advice_cells(found: Analysis) -> List<Text> {
  chosen = found.recommended else return ["none", "", "", ""]
  median = chosen.median()
  [
    chosen.processors().with_commas(),
    wording.seconds(median),
    experiment_words.speedup_text(found, chosen, median),
    experiment_words.efficiency_text(found, chosen, median),
  ]
}

fn notes(found: Analysis) -> List<Text> {
  var notes = List<Text>()
  if found.has_possible_crash() { notes.push("may have crashed") }
  match found.outlook() {
    :limited(_) =>
      notes.push("limited from {found.recommended_without_limit.processors().with_commas()}")
    :stops_paying => {}
    :more_may_pay => notes.push("more may pay")
  }

  if found.slowest_repeat_missed() { notes.push("slowest repeat missed") }
  if found.misses_against_fastest_baseline() { notes.push("baseline varies") }
  if found.fit_doubt() is some(doubt) { notes.push("{doubt.name} fit") }
  notes
}

fn left_over_section(left_over: [Measurement]) -> Text {
  var text =
    "Not charted, since no other processor count has the same size or size per processor:\n"
  for measured in left_over {
    setup = measured.setup
    text.add("  {wording.series_prefix(setup.series.labels())}size {setup.size.with_commas()} on ")
    text.add(
      "{wording.processors(setup.processors)}, {measured.times.size.with_noun("run", "runs")}\n"
    )
  }

  text
}

// A column such as "program" or a misspelled "student" may have been meant to keep runs apart.
fn ignored_columns_line(hand_in: HandIn, file_count: Int) -> Text? {
  names = hand_in.sheet.ignored_columns
  if names.is_empty() { return none }
  file_prefix = wording.file_prefix(hand_in.path, file_count)
  listed = printf.replace_control_chars("{file_prefix}Ignored columns: {names.join(", ")}")
  "{listed}. To keep runs apart by one, pass --by COLUMN.\n"
}

// They still count, since two real runs can take the same time.
fn overlap_line(overlap: Overlap, hand_ins: [HandIn]) -> Text {
  (later, earlier) = (hand_ins[overlap.later], hand_ins[overlap.earlier])
  share = "{overlap.rows.with_commas()} of {later.sheet.runs.size.with_commas()}"
  line = "Check {later.path}: runs that are also in {earlier.path} are counted again ({share})."
  "{printf.replace_control_chars(line)}\n"
}
