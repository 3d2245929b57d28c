// What one chart and its section of the report are about: an experiment, or a class's table.
import ./analysis { Analysis }
import ./chart
import ./class_chart
import ./experiments { Experiment }
import ./file_names { FileNames }
import ./report
import ./scaling { Limit, Target }
import ./summary { ClassTable }

pub type Subject = own(Analysis) | class(ClassTable)

pub fn of_experiments(
  all_experiments: [Experiment],
  target: Target,
  limit: Limit?,
  is_summary: Bool,
) -> List<Subject> {
  claim every subject in result { subject.is_for(limit) }

  if is_summary {
    summary.tables(all_experiments, target, limit).map(table => Subject.class(table))
  } else {
    all_experiments.map(experiment => Subject.own(Analysis(experiment, target, limit)))
  }
}

pub spec fn Subject.is_for(self, limit: Limit?) -> Bool {
  match self {
    :own(found) => found.limit == limit
    :class(table) => table.is_for(limit)
  }
}

pub fn Subject.chart_name(self, edit names: FileNames) -> Text {
  match self {
    :own(found) => names.next(found.experiment)
    :class(table) => names.next_for_class(table.rows[0].experiment)
  }
}

pub fn Subject.svg(self) -> Text {
  match self {
    :own(found) => chart.svg(found)
    :class(table) => class_chart.svg(table)
  }
}

pub fn Subject.section(self, chart_path: Str) -> Text {
  match self {
    :own(found) => report.experiment_section(found, chart_path)
    :class(table) => report.class_section(table, chart_path)
  }
}
