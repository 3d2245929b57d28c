// The words for a class's table, and those that its chart shares.
import ./analysis { Analysis }
import ./experiment_words
import ./summary { ClassTable }
import ./wording

pub fn title(table: ClassTable) -> Text {
  wording.series_prefix(table.rows[0].series().by) + experiment_words.scaling_title(table.rows[0])
}

pub fn subtitle(table: ClassTable) -> Text {
  baseline = wording.processors(table.rows[0].experiment.baseline().processors())
  subtitle: Text =
    "Baseline: {baseline}. Target: {experiment_words.target_text(table.rows[0])} efficiency."
  most = table.rows[0].limit else return subtitle
  "{subtitle} Limit: {wording.processors(most)}."
}

pub fn crash_warnings(table: ClassTable) -> List<Text> {
  table.rows.flat_map(row => {
    prefix = wording.series_prefix([row.series().student])
    experiment_words.crash_warnings(row).map(warning => prefix + warning)
  })
}

// The sentences that go under the rows.
pub fn remarks(table: ClassTable) -> List<Text> {
  var sentences = List<Text>()
  if not table.has_advice() { sentences.push(experiment_words.nothing_within_limit) }
  if table.rows[0].experiment.kind is :weak and table.rows.any(row => row.fit is :fitted(_, _, _)) {
    sentences.push(experiment_words.weak_scaling_reminder)
  }

  sentences + crash_warnings(table)
}

pub fn headings(table: ClassTable) -> List<Text> {
  speedup = experiment_words.speedup_name(table.rows[0])
  ["Student", "Use", "Seconds", speedup, "Efficiency", "Serial share", "(range)"]
}

pub fn student_row(found: Analysis) -> List<Text> {
  (share, share_range): (Text, Text) = match found.fit {
    :fitted(model, _, shares) => (
      wording.percent(model.serial_share()),
      "({wording.percent(shares.lowest)}-{wording.percent(shares.highest)})",
    )
    :too_few_counts | :no_work => ("none", "")
  }

  [found.series().student] + advice_cells(found) + [share, share_range, notes(found).join(", ")]
}

fn advice_cells(found: Analysis) -> List<Text> {
  chosen = found.recommended else return ["none", "", "", ""]
  median = chosen.median()
  [
    chosen.processors().with_commas(),
    wording.seconds(median),
    experiment_words.speedup_text(found, chosen, median),
    experiment_words.efficiency_text(found, chosen, median),
  ]
}

fn notes(found: Analysis) -> List<Text> {
  var notes = List<Text>()
  if found.has_possible_crash() { notes.push("may have crashed") }
  match found.outlook() {
    :limited(_) =>
      notes.push("limited from {found.recommended_without_limit.processors().with_commas()}")
    :stops_paying => {}
    :more_may_pay => notes.push("more may pay")
  }

  if found.slowest_repeat_missed() { notes.push("slowest repeat missed") }
  if found.misses_against_fastest_baseline() { notes.push("baseline varies") }
  if found.fit_doubt() is some(doubt) { notes.push("{doubt.name} fit") }
  notes
}
