// The command line, the files and the exit codes. No other module uses a port.
import cli
import io
import system
import unicode
import ./analysis { Analysis }
import ./chart
import ./experiments
import ./file_names { FileNames }
import ./measurements
import ./report
import ./roster { HandIn }
import ./runs
import ./scaling

// Charts speedup and efficiency from CSV files with the columns size, processors, seconds and,
// optionally, student.
data Options {
  files: Files,                     // the timing runs, or - for standard input
  efficiency: scaling.Target = 80,  // the efficiency that a recommended count has to reach
  out: cli.File?,                   // where to save the charts (plots by default)
  by: List<Text>,                   // also keep runs apart by this column
}

type Files = List<cli.FileOrDash> where it.size > 0

Options is cli.Cli {
  files as "FILE",
  efficiency as "-e --efficiency PERCENT",
  out as "-o --out FOLDER",
  by as "--by COLUMN"
}

fn Options.folder(self) -> Path { @out?.path() else "plots" }

// In a class, every student needs a name.
fn Options.is_class(self) -> Bool { @files.size > 1 }

// What a message about one of the files begins with.
fn Options.prefix(self, path: Str) -> Text {
  if @files.size > 1 { "{path}: " } else { "" }
}

table ExitCode | number: u8 {
  bad_runs     | 1
  read_failed  | 2
  write_failed | 3
}

data Failure { code: ExitCode, message: Text }

// Tells which file a path leads to, whatever it's called. A pipe on standard input has none.
data FileId { device: Int, inode: Int }

fn FileId.new(file: io.Stat) -> FileId { FileId { device: file.device, inode: file.inode } }

// `paths` has the path that each file was given by.
type Inputs { hand_ins: List<HandIn> = [], paths: Map<FileId, Text> = Map() }

fn read_inputs(options: Options) -> Inputs {
  var inputs = Inputs {}
  for file in options.files { inputs.read(file, options.by) }
  inputs
}

fn Inputs.read(edit self, file: cli.FileOrDash, by: [Text]) {
  (contents, stat) = read_bytes(file.path()) catch e {
    fail Failure { code: :read_failed, message: "{e}" }
  }

  if stat is some(known) { @paths[FileId(known)] = file.text() }
  text = contents.utf8() else fail not_utf8(contents)
  sheet = runs.parse(text, by) catch e { fail Failure { code: :bad_runs, message: e.message } }
  @hand_ins.push(HandIn { path: file.text(), file_name: file_name(file), sheet })
}

fn file_name(file: cli.FileOrDash) -> Text {
  name = file.path()?.name() else return file.text()
  name.bytes.utf8_lossy()
}

fn not_utf8(contents: [u8]) -> Failure {
  at = contents.find_invalid_utf8() else panic("the file should have an invalid byte")
  line = 1 + contents[..at].count(byte => byte == '\n')
  Failure { code: :bad_runs, message: "line {line}: the file isn't UTF-8 text" }
}

fn read_bytes(path: Path?) -> (List<u8>, io.Stat?) {
  if path is some(named) { return (io.reader(named).read_all(), io.stat(named)) }
  redirected = io.open_stdin() else return (io.read_stdin(), none)
  (redirected.read_all(), redirected.stat())
}

// No chart is saved over another from the same command, even where file names ignore case.
claim before save_chart(_, _, name, _) {
  every save_chart(_, _, earlier, _) returned _ {
    unicode.fold_full(earlier) != unicode.fold_full(name)
  }
}

// A bad row stops the command before any chart is saved.
claim before save_chart(_, _, _, _) { runs.parse returned _ }

claim never uses files except [files.read, save_chart]

// With no student column, only the file's name keeps one student's charts from replacing another's.
fn chart_names(options: Options, inputs: Inputs) -> FileNames {
  if options.is_class() or inputs.hand_ins[0].sheet.has_student_column { return FileNames() }
  input_name = options.files[0].path()?.name() else return FileNames()
  FileNames(input_name.bytes.utf8_lossy())
}

fn chart_path(options: Options, name: Str) -> Path { "{options.folder()}/{name}" }

// Returns the chart's path, for the report. A chart can be made again, so it isn't synced.
fn save_chart(options: Options, inputs: Inputs, name: Str, svg: Str) -> Text {
  // It saves the chart under that name, and changes no other file.
  claim before io.save(saved, contents, _) {
    saved.display() == chart_path(options, name).display() and contents == svg.bytes
  }

  claim if succeeds { io.save returned _ }
  claim never uses files except [files.read, io.make_folders, io.save]

  path = chart_path(options, name)
  {
    if io.stat(path) is some(there) and inputs.paths.get(FileId(there)) is some(input) {
      message: Text = "{options.prefix(input)}the chart {name} would replace the input"
      fail Failure { code: :write_failed, message }
    }

    io.make_folders(options.folder(), durable: false)
    io.save(path, svg, durable: false)
  } catch io.Error(e) {
    fail Failure { code: :write_failed, message: "{e}" }
  }

  "{path}"
}

fn print(text: Str) {
  io.with_stdout(add => add(text)) catch e {
    fail Failure { code: :write_failed, message: "the report is incomplete: {e}" }
  }
}

fn run(options: Options) {
  inputs = read_inputs(options)
  measured = if options.is_class() {
    measurements.gather(roster.join(inputs.hand_ins))
  } else {
    measurements.gather(inputs.hand_ins[0].sheet.runs)
  }

  sorted = experiments.sort(measured)
  var sections = List<Text>(), names = chart_names(options, inputs)
  for experiment in sorted.experiments {
    invariant every save_chart(_, _, name, _) returned _ {
      names.taken.has(unicode.fold_full(name))
    }

    found = Analysis(experiment, options.efficiency)
    saved_as = save_chart(options, inputs, names.next(experiment), chart.svg(found))
    sections.push(report.experiment_section(found, saved_as))
  }

  if not sorted.left_over.is_empty() { sections.push(report.left_over_section(sorted.left_over)) }
  ignored = inputs.hand_ins.filter_map(each => {
    if each.sheet.ignored_columns.is_empty() { return none }
    report.ignored_columns_line(options.prefix(each.path), each.sheet.ignored_columns)
  })

  if not ignored.is_empty() { sections.push(ignored.join("")) }

  print(sections.join("\n"))
  if sorted.experiments.is_empty() {
    fail Failure { code: :bad_runs, message: "no experiment has two processor counts to compare" }
  }
}

fn main() -> u8 {
  options = cli.read<Options>("speedup") catch e { return cli.report(e) }
  run(options) catch e {
    return io.report(e.code.number, "speedup: {system.unquoted_line(e.message)}")
  }

  0
}
