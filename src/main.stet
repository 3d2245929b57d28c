// The command line, the files and the exit codes. No other module uses a port.
import cli
import io
import system
import unicode
import ./analysis { Analysis }
import ./chart
import ./experiments
import ./file_names { FileNames }
import ./measurements
import ./report
import ./runs
import ./scaling

// Charts speedup and efficiency from a CSV file with the columns size, processors, seconds and,
// optionally, student.
data Options {
  file: cli.FileOrDash,             // the timing runs, or - for standard input
  efficiency: scaling.Target = 80,  // the efficiency that a recommended count has to reach
  out: cli.File?,                   // where to save the charts (plots by default)
  by: List<Text>,                   // also keep runs apart by this column
}

Options is cli.Cli {
  file as "FILE",
  efficiency as "-e --efficiency PERCENT",
  out as "-o --out FOLDER",
  by as "--by COLUMN"
}

fn Options.folder(self) -> Path { @out?.path() else "plots" }

table ExitCode | number: u8 {
  bad_runs     | 1
  read_failed  | 2
  write_failed | 3
}

data Failure { code: ExitCode, message: Text }

// `file` tells which file the runs are in, whatever it's called. A pipe has none.
data Input { sheet: runs.Sheet, file: io.Stat? }

fn read_input(options: Options) -> Input {
  (contents, file) = read_bytes(options.file.path()) catch e {
    fail Failure { code: :read_failed, message: "{e}" }
  }

  text = contents.utf8() else fail not_utf8(contents)
  sheet = runs.parse(text, options.by) catch e {
    fail Failure { code: :bad_runs, message: e.message }
  }

  Input { sheet, file }
}

fn not_utf8(contents: [u8]) -> Failure {
  at = contents.find_invalid_utf8() else panic("the file should have an invalid byte")
  line = 1 + contents[..at].count(byte => byte == '\n')
  Failure { code: :bad_runs, message: "line {line}: the file isn't UTF-8 text" }
}

fn read_bytes(path: Path?) -> (List<u8>, io.Stat?) {
  if path is some(named) { return (io.reader(named).read_all(), io.stat(named)) }
  redirected = io.open_stdin() else return (io.read_stdin(), none)
  (redirected.read_all(), redirected.stat())
}

// No chart is saved over another from the same file, even where file names ignore case.
claim before save_chart(_, _, name, _) {
  every save_chart(_, _, earlier, _) returned _ {
    unicode.fold_full(earlier) != unicode.fold_full(name)
  }
}

// A bad row stops the command before any chart is saved.
claim before save_chart(_, _, _, _) { runs.parse returned _ }

claim never uses files except [files.read, save_chart]

// With no student column, only the file's name keeps one student's charts from replacing another's.
fn chart_names(options: Options, sheet: runs.Sheet) -> FileNames {
  if sheet.has_student_column { return FileNames() }
  input_name = options.file.path()?.name() else return FileNames()
  FileNames(input_name.bytes.utf8_lossy())
}

fn chart_path(options: Options, name: Str) -> Path { "{options.folder()}/{name}" }

// Returns the chart's path, for the report. A chart can be made again, so it isn't synced.
fn save_chart(options: Options, input: Input, name: Str, svg: Str) -> Text {
  // It saves the chart under that name, and changes no other file.
  claim before io.save(saved, contents, _) {
    saved.display() == chart_path(options, name).display() and contents == svg.bytes
  }

  claim if succeeds { io.save returned _ }
  claim never uses files except [files.read, io.make_folders, io.save]

  path = chart_path(options, name)
  {
    if input.file is some(source) and io.stat(path) is some(there) and there.is_same_file(source) {
      fail Failure { code: :write_failed, message: "the chart {name} would replace the input" }
    }

    io.make_folders(options.folder(), durable: false)
    io.save(path, svg, durable: false)
  } catch io.Error(e) {
    fail Failure { code: :write_failed, message: "{e}" }
  }

  "{path}"
}

fn print(text: Str) {
  io.with_stdout(add => add(text)) catch e {
    fail Failure { code: :write_failed, message: "the report is incomplete: {e}" }
  }
}

fn run(options: Options) {
  input = read_input(options)
  sheet = input.sheet
  sorted = experiments.sort(measurements.gather(sheet.runs))
  var sections = List<Text>(), names = chart_names(options, sheet)
  for experiment in sorted.experiments {
    invariant every save_chart(_, _, name, _) returned _ {
      names.taken.has(unicode.fold_full(name))
    }

    found = Analysis(experiment, options.efficiency)
    saved_as = save_chart(options, input, names.next(experiment), chart.svg(found))
    sections.push(report.experiment_section(found, saved_as))
  }

  if not sorted.left_over.is_empty() { sections.push(report.left_over_section(sorted.left_over)) }
  if not sheet.ignored_columns.is_empty() {
    sections.push(report.ignored_columns_section(sheet.ignored_columns))
  }

  print(sections.join("\n"))
  if sorted.experiments.is_empty() {
    fail Failure { code: :bad_runs, message: "no experiment has two processor counts to compare" }
  }
}

fn main() -> u8 {
  options = cli.read<Options>("speedup") catch e { return cli.report(e) }
  run(options) catch e {
    return io.report(e.code.number, "speedup: {system.unquoted_line(e.message)}")
  }

  0
}
