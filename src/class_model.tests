// Compares a class's report and summary with a slow model, which gives each student's runs to the
// command alone, and takes every figure from that report. model.tests checks such reports.
import server/scenarios { run_command, write_file }
import ./plot_reader { Plot }
import ./tool { has_line, saved_chart, with_tool }

table Source  | path: Str     | short_name: Str | has_column: Bool {
  ada_monday  | "monday.csv"  | "Ada"           | true
  bo_monday   | "monday.csv"  | "bo"            | true
  ada_tuesday | "tuesday.csv" | "Ada"           | true
  bo_alone    | "in/bo.csv"   | "bo"            | false
  first_runs  | "cy/runs.csv" | "runs"          | false
  second_runs | "di/runs.csv" | "runs"          | false
  piped       | "-"           | "-"             | false
}

// There are few values, so that students often share a table and often tie.
type Count = Int where 1 <= it <= 4
type Seconds = Int where 1 <= it <= 12
type Timings = List<(Count, Seconds)> where 2 <= it.size <= 6
data Sweep { source: Source, is_on_gpu: Bool, is_weak: Bool, timings: Timings }
type Class = List<Sweep> where 1 <= it.size <= 8
type Goal = Int where 1 <= it <= 100

fn student_of(source: Source, class: Class) -> Text {
  is_taken = class.any(other => {
    other.source.path != source.path and other.source.short_name == source.short_name
  })

  if is_taken and not source.has_column { source.path } else { source.short_name }
}

fn file_of(sweeps: [Sweep], student_column: Bool, class: Class) -> Text {
  var text: Text = "machine,size,processors,seconds{if student_column { ",student" } else { "" }}\n"
  for sweep in sweeps {
    for (count, seconds) in sweep.timings {
      size = if sweep.is_weak { 4 * count } else { 12 }
      text.add("{if sweep.is_on_gpu { "gpu" } else { "cpu" }},{size},{count},{seconds}")
      text.add(if student_column { ",{student_of(sweep.source, class)}\n" } else { "\n" })
    }
  }

  text
}

// An experiment's section of its student's own report.
data Own { student: Text, section: Text }

fn Own.title(self) -> Text { @section.lines()[0].trim_prefix("{@student}, ") }
fn Own.is_weak(self) -> Bool { @title().contains("Weak") }
fn Own.says(self, words: Str) -> Bool { @section.contains(words) }

// Each count's cells, without the ranges.
fn Own.counts(self) -> List<List<Text>> {
  @section.lines()
    .filter(line => line.starts_with("   "))
    .map(line => line.words().filter(word => not word.starts_with("(")).map(word => Text(word)))
}

fn Own.chosen(self) -> List<Text>? {
  if @says("No count that was run is within the limit") { return none }
  @counts().first_where(cells => cells.has("recommended")) else panic("nothing is recommended")
}

fn number(text: Str) -> F64 {
  text.trim_suffix("%").to_float() else panic("{text} isn't a number")
}

// The numbers are small, so equal fractions give equal floats, and unequal ones don't.
fn Own.speedup(self) -> F64 {
  base = @counts()[0]
  chosen = @chosen() else return 0.0
  if not @is_weak() { return number(base[2]) / number(chosen[2]) }
  number(base[2]) * number(chosen[0]) / (number(chosen[2]) * number(base[0]))
}

fn Own.table_key(self) -> (Text, Bool, F64, Text) {
  size = (@title().cut_text("size ").1 else never).cut(' ').0
  (@title().cut(':').0, @is_weak(), number(size), @counts()[0][0])
}

fn Own.word_after(self, start: Str, skipped: Int = 0) -> Text? {
  try (try @section.cut_text(start).1).words().get(skipped)
}

fn Own.row(self) -> Text {
  advice: Text = if @chosen() is some(cells) {
    "{cells[0]} {cells[2..5].join(" ")}"
  } else {
    "none"
  }

  limited: Text = "limited from {(@word_after("the count would be ") else "").trim_suffix(".")}"
  share: Text = match @word_after("Serial share: ") {
    some(fitted) => "{fitted} ({@word_after("Shares from ") else never}-{@word_after("Shares from ", 2) else never})"
    none => "none"
  }

  notes = [
    ("may mean that it crashed", "may have crashed"),
    ("The limit is ", limited[..]),
    ("more may still pay", "more may pay"),
    ("the slowest repeat didn't", "slowest repeat missed"),
    ("the baseline's fastest repeat", "baseline varies"),
    ("Don't rely on it", "unreliable fit"),
    ("It's rough", "rough fit"),
  ]
    .filter(note => @says(note.0))
    .map(note => note.1)
  "{@student} {advice} {share} {notes.join(", ")}".trim()
}

fn Own.warnings(self) -> List<Text> {
  @section.lines().filter(line => line.starts_with("Check ")).map(line => "{@student}: {line}")
}

fn Own.check_plot(self, plot: Plot, first: Plot, goal: Goal) {
  expect plot.only("text", "heading").text == @student
  expect plot.value_ticks() == first.value_ticks() and plot.line("ideal") == first.line("ideal")
  expect plot.reads_as(plot.only("line", "target").number("y1"), F64(goal))
  labels: List<Text> = if @chosen() is some(cells) { ["use {cells[0]}"] } else { [] }
  expect plot.all("text", "chosen-label").map(label => label.text) == labels
  rings = plot.all("circle", "chosen").map(ring => ring.center())
  expect rings.size == labels.size
  expect plot.dots().size == @counts().size
  for at, cells in @counts() {
    dot = plot.dots()[at]
    expect dot.tooltip.starts_with("{cells[0]} ") and dot.tooltip.ends_with(": {cells[4]}")
    expect plot.reads_as(dot.place.y, min(number(cells[4]), 200.0))
    expect dot.is_met == not cells.has("below") and (dot.bar is none) == (cells[1] == "1")
    expect (dot.arrow is not none) == @says("s run on {cells[0]} ")
    expect rings.has(dot.place) == cells.has("recommended")
  }
}

fn check_table(section: Str, members: [Own], goal: Goal, limit: Count?) {
  rows = members.sorted_by(own => (own.says("crashed"), -own.speedup(), own.student[..]))
  (machine, is_weak, size, baseline) = rows[0].table_key()
  ending: Text = if limit is some(most) {
    " Limit: {most.with_noun("processor", "processors")}."
  } else {
    ""
  }

  heading: List<Text> = [
    rows[0].title(),
    "Baseline: {baseline} processor{if baseline == "1" { "" } else { "s" }}. Target: {goal}% efficiency.{ending}",
  ]

  (kind, speedup) = if is_weak { ("weak", "Scaled speedup") } else { ("strong", "Speedup") }
  var expected = heading + ["Student Use Seconds {speedup} Efficiency Serial share (range)"]
  expected += rows.map(own => own.row())
  no_count = "No count that was run is within the limit, so there's none to recommend."
  if rows.any(own => own.says(no_count)) { expected.push(no_count) }
  reminder = "Weak scaling shows only serial work that grows with the size."
  if rows.any(own => own.says(reminder)) { expected.push(reminder) }
  warnings = rows.flat_map(own => own.warnings())
  path: Text = "plots/class-{machine.replace(" ", "-")}-{kind}-{size}-from-{baseline}.svg"
  expect section.lines().map(line => line.words().list().join(" "))
    == expected + warnings + ["Chart: {path}"]

  chart = saved_chart(path)
  expect (heading + warnings).all(line => has_line(chart, line))
  expect chart.count("<g id=") == rows.size
  for at, own in rows {
    own.check_plot(Plot(chart, "row-{at + 1}"), Plot(chart, "row-1"), goal)
  }
}

data Report { sections: List<Text>, left_over: List<Text> }

// It leaves out the paragraph on runs that are counted again, which several_files.tests checks.
fn Report.new(printed: Str) -> Report {
  (charted, not_charted) = printed.cut_text("Not charted")
  Report {
    sections: charted.split_text("\n\n")
      .filter(part => not part.is_blank() and not part.starts_with("Check "))
      .map(part => Text(part)),
    left_over: (not_charted else "").lines()
      .filter(line => line.starts_with("  "))
      .map(line => Text(line)),
  }
}

fn without_chart(section: Str) -> Text { section.cut_text("Chart: ").0 }

fn expect_own_reports(class: Class, goal: Goal, limit: Count?) {
  var options: Text = "--by machine -e {goal}"
  if limit is some(most) { options.add(" --limit {most}") }
  with_tool([], () => {
    var owns = List<Own>(), left_over = List<Text>()
    for student in Set.of(class.map(sweep => student_of(sweep.source, class))).keys().sorted() {
      sweeps = class.filter(sweep => student_of(sweep.source, class) == student)
      alone = Report(run_command("- {options}", input: file_of(sweeps, true, class)).stdout)
      owns += alone.sections.map(section => Own { student, section })
      left_over += alone.left_over
    }

    var input = ""
    files = class.group_by(sweep => Text(sweep.source.path))
    for path, sweeps in files {
      text = file_of(sweeps, sweeps[0].source.has_column, class)
      if path == "-" { input = text } else { write_file(path, text) }
    }

    command: Text = "{files.keys().join(" ")} {options}"
    if files.size > 1 {
      together = Report(run_command(command, input: input).stdout)
      expect together.sections.map(section => without_chart(section))
        == owns.map(own => without_chart(own.section))
      expect together.left_over == left_over
    }

    outcome = run_command("{command} --summary", input: input)
    expect outcome.exit_code == if owns.is_empty() { 1 } else { 0 }
    summary = Report(outcome.stdout)
    expect summary.left_over == left_over
    var keys = owns.map(own => own.table_key()).sorted_by(key => key)
    keys.dedup()
    expect summary.sections.size == keys.size
    for at, key in keys {
      check_table(summary.sections[at], owns.filter(own => own.table_key() == key), goal, limit)
    }
  })
}

test "a class's report and summary match the students' own reports" (class: Class, goal: Goal)
    with scenarios {
  expect_own_reports(class, goal, none)
}

test "with a limit, a class's report and summary match the students' own reports" (
  class: Class,
  goal: Goal,
  limit: Count,
) with scenarios {
  expect_own_reports(class, goal, limit)
}
