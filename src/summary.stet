// Sets the students' experiments side by side, in a table for each kind of experiment.
import ./analysis { Analysis }
import ./experiments { Experiment, Fraction, Kind }
import ./scaling { Target }
import ./wording

// Each row is what the student's own report would be made from.
pub type ClassTable { pub readonly rows: Rows }

pub type Rows = List<Analysis> where it.size >= 1

// What the experiments in one table have in common.
data Key { by: List<Text>, kind: Kind, size: Fraction, baseline: Int }

fn key_of(experiment: Experiment) -> Key {
  setup = experiment.baseline().setup
  size = experiments.fixed_size(experiment.kind, setup)
  Key { by: setup.series.by, kind: experiment.kind, size, baseline: setup.processors }
}

fn Key.is_before(self, other: Key) -> Bool {
  if @by != other.by { return @by < other.by }
  if @kind != other.kind { return @kind is :strong }
  if @size != other.size {
    return i128(@size.numerator) * other.size.denominator
      < i128(other.size.numerator) * @size.denominator
  }

  @baseline < other.baseline
}

pub fn tables(all_experiments: [Experiment], target: Target) -> List<ClassTable> {
  groups = all_experiments.group_by(each => key_of(each))
  var keys = groups.keys()
  keys.sort_with((a, b) => a.is_before(b))
  keys.map(key => ranked(groups.get(key) else never, target))
}

fn ranked(members: [Experiment], target: Target) -> ClassTable {
  var rows = members.map(each => Analysis(each, target))
  rows.sort_with((a, b) => ranks_above(a, b))
  ClassTable { rows }
}

// A crashed run can give any speedup, so it mustn't put its student at the top.
fn ranks_above(a: Analysis, b: Analysis) -> Bool {
  if a.has_possible_crash() != b.has_possible_crash() { return b.has_possible_crash() }
  order = scaling.compare_speedups(a.experiment, a.recommended, b.experiment, b.recommended)
  if order != 0 { order > 0 } else { a.series() < b.series() }
}

pub fn ClassTable.title(self) -> Text {
  wording.series_prefix(@rows[0].series().by) + @rows[0].scaling_title()
}

pub fn ClassTable.subtitle(self) -> Text {
  baseline = wording.processors(@rows[0].experiment.baseline().processors())
  "Baseline: {baseline}. Target: {@rows[0].target_text()} efficiency."
}

pub fn ClassTable.crash_warnings(self) -> List<Text> {
  @rows.flat_map(row => {
    prefix = wording.series_prefix([row.series().student])
    row.crash_warnings().map(warning => prefix + warning)
  })
}
