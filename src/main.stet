// The command line, the files and the exit codes. No other module uses a port.
import cli
import io
import system
import ./analysis { Analysis }
import ./experiments
import ./measurements
import ./report
import ./runs
import ./scaling

// Charts speedup and efficiency from a CSV file with the columns size, processors, seconds and,
// optionally, student.
data Options {
  file: cli.FileOrDash,             // the timing runs, or - for standard input
  efficiency: scaling.Target = 80,  // the efficiency that a recommended count has to reach
  by: List<Text>,                   // also keep runs apart by this column
}

Options is cli.Cli {
  file as "FILE", efficiency as "-e --efficiency PERCENT", by as "--by COLUMN"
}

table ExitCode | number: u8 {
  bad_runs     | 1
  read_failed  | 2
  write_failed | 3
}

data Failure { code: ExitCode, message: Text }

fn read_sheet(options: Options) -> runs.Sheet {
  contents = io.reader_or_stdin(options.file.path()).read_all() catch e {
    fail Failure { code: :read_failed, message: "{e}" }
  }

  text = contents.utf8() else fail Failure { code: :bad_runs, message: "the file isn't UTF-8 text" }
  runs.parse(text, options.by) catch e { fail Failure { code: :bad_runs, message: e.message } }
}

fn print(text: Str) {
  io.with_stdout(add => add(text)) catch e {
    fail Failure { code: :write_failed, message: "the report is incomplete: {e}" }
  }
}

fn run(options: Options) {
  sheet = read_sheet(options)
  sorted = experiments.sort(measurements.gather(sheet.runs))
  var sections = List<Text>()
  for experiment in sorted.experiments {
    sections.push(report.experiment_section(Analysis(experiment, options.efficiency)))
  }

  if not sorted.left_over.is_empty() { sections.push(report.left_over_section(sorted.left_over)) }
  if not sheet.ignored_columns.is_empty() {
    sections.push(report.ignored_columns_section(sheet.ignored_columns))
  }

  print(sections.join("\n"))
  if sorted.experiments.is_empty() {
    fail Failure { code: :bad_runs, message: "no experiment has two processor counts to compare" }
  }
}

fn main() -> u8 {
  options = cli.read<Options>("speedup") catch e { return cli.report(e) }
  run(options) catch e {
    return io.report(e.code.number, "speedup: {system.unquoted_line(e.message)}")
  }

  0
}
