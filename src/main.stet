// The command line, the files and the exit codes. No other module uses a port.
import cli
import io
import system
import unicode
import ./chart
import ./class_chart
import ./experiments { Experiment }
import ./file_names { FileNames }
import ./measurements { Measurement }
import ./overlaps
import ./report
import ./roster { HandIn }
import ./rows { InvalidSheet }
import ./scaling
import ./sheets
import ./subjects
import ./wording

// Charts speedup and efficiency from CSV files with the columns size, processors, seconds and,
// optionally, student.
data Options {
  files: Files,  // the timing runs, or - for standard input
  efficiency: scaling.Target = 80,  // the efficiency that a recommended count has to reach
  limit: scaling.Limit?,  // recommend no more processors than this
  out: cli.File?,  // where to save the charts (plots by default)
  by: List<Text>,  // also keep runs apart by this column
  summary: Bool,  // give class tables and charts in place of each experiment's own
}

type Files = List<cli.FileOrDash> where it.size > 0

Options is cli.Cli {
  files as "FILE",
  efficiency as "-e --efficiency PERCENT",
  limit as "--limit COUNT",
  out as "-o --out FOLDER",
  by as "--by COLUMN",
  summary as "--summary"
}

fn Options.folder(self) -> Path { @out?.path() else "plots" }

// In a class, every student needs a name.
fn Options.is_class(self) -> Bool { @files.size > 1 or @summary }

fn Options.prefix(self, path: Str) -> Text { wording.file_prefix(path, @files.size) }

table ExitCode | number: u8 {
  bad_runs     | 1
  read_failed  | 2
  write_failed | 3
}

data Failure { code: ExitCode, messages: List<Text> }

fn Failure.new(code: ExitCode, message: Str) -> Failure { Failure { code, messages: [message] } }

// Tells which file a path leads to, whatever it's called.
type FileId = on_disk(device: Int, inode: Int) | standard_input

fn id_of(file: io.Stat) -> FileId { :on_disk(file.device, file.inode) }

// `paths` has the path that each file was given by.
type Inputs { hand_ins: List<HandIn> = [], paths: Map<FileId, Text> = Map() }

// Tries every file, so that all of those that are refused can be mended at once.
fn read_inputs(options: Options) -> Inputs {
  // It only succeeds if every file was read and accepted.
  claim if succeeds {
    result.hand_ins.size == options.files.size and sheets.parse never failed
  }

  var inputs = Inputs {}, messages = List<Text>(), code = ExitCode.bad_runs
  for file in options.files {
    inputs.read(file, options.by) catch e {
      match e {
        InvalidSheet(invalid) => messages.push(options.prefix(file.text()) + invalid.message)
        GivenTwice(twice) => {
          code = :read_failed
          messages.push("{file.text()}: the same file is given twice, first as {twice.first_path}")
        }
        io.Error(error) => {
          code = :read_failed
          as_given = io.Error { ..error, path: file.text() }
          messages.push(if options.files.size > 1 { as_given.unquoted() } else { "{error}" })
        }
      }
    }
  }

  if not messages.is_empty() { fail Failure { code, messages } }
  inputs
}

fn Inputs.read(edit self, file: cli.FileOrDash, by: [Text]) {
  contents = @read_bytes(file)
  sheet = sheets.parse(contents.utf8() else fail not_utf8(contents), by)
  @hand_ins.push(HandIn { path: file.text(), file_name: file_name(file), sheet })
}

// A file is recognized before it's read, since a named pipe would wait forever the second time.
fn Inputs.read_bytes(edit self, file: cli.FileOrDash) -> List<u8> {
  if file.path() is some(named) {
    if io.stat(named) is some(stat) { @add_path(id_of(stat), file.text()) }
    return io.reader(named).read_all()
  }

  @add_path(:standard_input, file.text())
  redirected = io.open_stdin() else return io.read_stdin()
  @add_path(id_of(redirected.stat()), file.text())
  redirected.read_all()
}

data GivenTwice { first_path: Text }

fn Inputs.add_path(edit self, id: FileId, path: Str) {
  if @paths.get(id) is some(first_path) { fail GivenTwice { first_path } }
  @paths[id] = path
}

fn file_name(file: cli.FileOrDash) -> Text? { (try file.path()?.name()).bytes.utf8_lossy() }

fn not_utf8(contents: [u8]) -> InvalidSheet {
  at = contents.find_invalid_utf8() else panic("the file should have an invalid byte")
  line = 1 + contents[..at].count(byte => byte == '\n')
  InvalidSheet { message: "line {line}: the file isn't UTF-8 text" }
}

// No chart is saved over another from the same command, even where file names ignore case.
claim before save_chart(_, _, name, _) {
  every save_chart(_, _, earlier, _) returned _ {
    unicode.fold_full(earlier) != unicode.fold_full(name)
  }
}

// No chart is saved before a file has been parsed, or after one was refused for a bad row.
claim before save_chart(_, _, _, _) { sheets.parse returned _ and sheets.parse never failed }

// No chart is saved until read_inputs has succeeded, which takes every file to be accepted.
claim before save_chart(_, _, _, _) { read_inputs returned _ }

claim never uses files except [files.read, save_chart]

// With no student column, only the file's name keeps one student's charts from replacing another's.
fn chart_names(options: Options, hand_ins: [HandIn]) -> FileNames {
  if options.is_class() or hand_ins[0].sheet.has_student_column { return FileNames() }
  FileNames(hand_ins[0].file_name else "")
}

fn chart_path(options: Options, name: Str) -> Path { "{options.folder()}/{name}" }

// Returns the chart's path, for the report. A chart can be made again, so it isn't synced.
fn save_chart(options: Options, inputs: Inputs, name: Str, svg: Str) -> Text {
  // It saves the chart under that name, and changes no other file.
  claim before io.save(saved, contents, _) {
    saved.display() == chart_path(options, name).display() and contents == svg.bytes
  }

  claim if succeeds { io.save returned _ }
  claim never uses files except [files.read, io.make_folders, io.save]

  path = chart_path(options, name)
  {
    if io.stat(path) is some(there) and inputs.paths.get(id_of(there)) is some(input) {
      fail Failure(:write_failed, "{options.prefix(input)}the chart {name} would replace the input")
    }

    io.make_folders(options.folder(), durable: false)
    io.save(path, svg, durable: false)
  } catch io.Error(e) {
    fail Failure(:write_failed, "{e}")
  }

  "{path}"
}

fn print(text: Str) {
  io.with_stdout(add => add(text)) catch e {
    fail Failure(:write_failed, "the report is incomplete: {e}")
  }
}

// Only a class's students need names, and giving them copies every run.
fn gather_runs(options: Options, hand_ins: [HandIn]) -> List<Measurement> {
  if not options.is_class() { return measurements.gather(hand_ins[0].sheet.runs) }
  measurements.gather(roster.join(hand_ins))
}

// Saves every chart, and returns each one's section of the report.
fn chart_experiments(options: Options, inputs: Inputs, found: [Experiment]) -> List<Text> {
  var sections = List<Text>(), names = chart_names(options, inputs.hand_ins)
  for subject in subjects.of_experiments(
    found, options.efficiency, options.limit, options.summary,
  ) {
    invariant every save_chart(_, _, name, _) returned _ {
      names.taken.has(unicode.fold_full(name))
    }

    saved_as = save_chart(options, inputs, subject.chart_name(edit names), subject.svg())
    sections.push(subject.section(saved_as))
  }

  sections
}

fn run(options: Options) {
  // All advice that's printed or drawn was worked out for the limit that was given.
  claim before report.experiment_section(found, _) { found.limit == options.limit }
  claim before chart.svg(found) { found.limit == options.limit }
  claim before report.class_section(table, _) { table.is_for(options.limit) }
  claim before class_chart.svg(table) { table.is_for(options.limit) }

  inputs = read_inputs(options)
  sorted = experiments.sort(gather_runs(options, inputs.hand_ins))
  sections = chart_experiments(options, inputs, sorted.experiments)
  print(report.whole(sections, sorted.left_over, inputs.hand_ins, overlaps.find(inputs.hand_ins)))
  if sorted.experiments.is_empty() {
    fail Failure(:bad_runs, "no experiment has two processor counts to compare")
  }
}

fn main() -> u8 {
  options = cli.read<Options>("speedup") catch e { return cli.report(e) }
  run(options) catch e {
    for message in e.messages { Log.line("speedup: {system.unquoted_line(message)}") }
    return e.code.number
  }

  0
}
