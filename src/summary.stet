// Sets the students' experiments side by side, in a table for each kind of experiment.
import ./analysis { Analysis }
import ./experiments { Experiment, Fraction, Kind }
import ./proofs/fractions
import ./scaling { Limit, Target }

// Each row is what the student's own report would be made from.
pub type ClassTable { pub readonly rows: Rows }
  // A row only stands beside those of the same --by values, kind, size and baseline.
  claim every a in @rows {
    every b in @rows { belong_together(a.experiment, b.experiment) }
  }
  // The limit that the heading names is every row's.
  claim every row in @rows { row.limit == @rows[0].limit }

spec fn belong_together(a: Experiment, b: Experiment) -> Bool {
  (first, second) = (a.measurements[0].setup, b.measurements[0].setup)
  first.series.by == second.series.by
    and a.kind == b.kind
    and first.processors == second.processors
    and match a.kind {
      :strong => first.size == second.size
      :weak => first.size * second.processors == second.size * first.processors
    }
}

pub type Rows = List<Analysis> where it.size >= 1

// What the experiments in one table have in common.
data Key { by: List<Text>, kind: Kind, size: Fraction, baseline: Int }

fn key_of(experiment: Experiment) -> Key {
  setup = experiment.baseline().setup
  size = experiments.fixed_size(experiment.kind, setup)
  Key { by: setup.series.by, kind: experiment.kind, size, baseline: setup.processors }
}

fn Key.is_before(self, other: Key) -> Bool {
  if @by != other.by { return @by < other.by }
  if @kind != other.kind { return @kind is :strong }
  if @size != other.size {
    return i128(@size.numerator) * other.size.denominator
      < i128(other.size.numerator) * @size.denominator
  }

  @baseline < other.baseline
}

pub fn tables(
  all_experiments: [Experiment],
  target: Target,
  limit: Limit? = none,
) -> List<ClassTable> {
  // Every experiment is in a table, and in only one, since no two tables belong together.
  claim every experiment in all_experiments {
    any table in result { table.experiments().has(experiment) }
  }

  claim every i in 0..result.size {
    every j in i + 1..result.size {
      not belong_together(result[i].rows[0].experiment, result[j].rows[0].experiment)
    }
  }

  // A table has a row for each experiment that belongs in it, unchanged, and no other row.
  claim every table in result { is_drawn_from(table, all_experiments, target, limit) }

  proof keys_decide()
  groups = all_experiments.group_by(each => key_of(each))
  var found = List<ClassTable>()
  for key, members in groups {
    invariant found.all_distinct(table => table.key())
    invariant every table in found {
      not _rest.has(table.key()) and is_drawn_from(table, all_experiments, target, limit)
    }

    invariant every each in all_experiments {
      _rest.has(key_of(each)) or any table in found { table.experiments().has(each) }
    }

    added = ranked(members, target, limit)
    prove members.has(added.rows[0].experiment)
    prove added.key() == key
    spec first = added.rows[0].experiment
    prove every each in all_experiments { (key_of(each) == key) == belong_together(each, first) }
    prove identical(members, all_experiments.filter(each => key_of(each) == key))
    prove identical(members, all_experiments.filter(each => belong_together(each, first)))
    prove is_drawn_from(added, all_experiments, target, limit)
    found.push(added)
  }

  found.sort_with((a, b) => a.key().is_before(b.key()))
  found
}

fn ClassTable.key(self) -> Key { key_of(@rows[0].experiment) }

spec fn ClassTable.experiments(self) -> [Experiment] { @rows.map(row => row.experiment) }

pub spec fn ClassTable.is_for(self, limit: Limit?) -> Bool {
  every row in @rows { row.limit == limit }
}

spec fn is_drawn_from(
  table: ClassTable,
  all_experiments: [Experiment],
  target: Target,
  limit: Limit?,
) -> Bool {
  members = all_experiments.filter(each => belong_together(each, table.rows[0].experiment))
  is_permutation(table.experiments(), members)
    and every row in table.rows { row.target == target and row.limit == limit }
}

proof fn keys_decide() {
  claim every a: Experiment {
    every b: Experiment { (key_of(a) == key_of(b)) == belong_together(a, b) }
  } by {
    (first, second) = (a.measurements[0].setup, b.measurements[0].setup)
    fractions.lowest_terms_decide(first.size, first.processors, second.size, second.processors)
  }
}

fn ranked(members: [Experiment], target: Target, limit: Limit?) -> ClassTable {
  proved require members.size >= 1
  proved require every a in members {
    every b in members { belong_together(a, b) }
  }

  claim is_permutation(result.experiments(), members)
  claim every row in result.rows { row.target == target and row.limit == limit }

  var rows = members.map(each => Analysis(each, target, limit))
  spec unranked = rows
  prove unranked.map(row => row.experiment) == members
  rows.sort_with((a, b) => ranks_above(a, b))
  ClassTable { rows }
}

// A crashed run can give any speedup, so it mustn't put its student at the top.
fn ranks_above(a: Analysis, b: Analysis) -> Bool {
  if a.has_possible_crash() != b.has_possible_crash() { return b.has_possible_crash() }
  if a.recommended is some(for_a) and b.recommended is some(for_b) {
    order = scaling.compare_speedups(a.experiment, for_a, b.experiment, for_b)
    if order != 0 { return order > 0 }
  }

  a.series() < b.series()
}

// The rows share a baseline, so a limit leaves a count for all of them or for none.
pub fn ClassTable.has_advice(self) -> Bool {
  claim every row in @rows { (row.recommended is not none) == result }

  @rows[0].recommended is not none
}
