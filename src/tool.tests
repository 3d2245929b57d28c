// Runs the real main on a simulated machine, and reads back what it saved.
import server/scenarios { CommandResult, read_file, run_command }
import ./main

// The machine starts with `files`, each a path and its text.
pub fn with_tool(files: [(Str, Str)], scene: fn()) {
  contents = files.map(((path, text)) => (path, text.bytes))
  scenarios.run(main.main, autostart: false, files: contents, scene)
}

pub fn saved_chart(path: Str) -> Text { read_file(path) else panic("no chart was saved") }

pub fn chart_paths(report: Str) -> List<Text> {
  report.lines().filter_map(line => Text(try line.strip_prefix("Chart: ")))
}

pub fn has_line(chart: Str, line: Str) -> Bool {
  chart.contains(">{line.replace("'", "&#39;")}</text>")
}

// The command has to print just this report, and each chart has to have its section's title and
// sentences.
pub fn expect_report(command: Str, report: Str, input: Str = "") {
  expect run_command(command, input: input) == CommandResult { stdout: report }
  for section in report.split_text("\n\n") {
    chart = saved_chart(chart_paths(section).first() else continue)
    lines = section.lines()
    expect has_line(chart, lines[0])
    for sentence in lines.filter(line => line.ends_with(".")) {
      // A class chart has no serial share to remind anyone about.
      if command.contains("--summary") and sentence.starts_with("Weak scaling shows") { continue }
      expect has_line(chart, sentence)
    }
  }
}
