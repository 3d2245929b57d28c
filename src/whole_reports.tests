// The owner's examples, with every word of their reports.
import server/scenarios { CommandResult, read_file, run_command }
import ./main

// `file` is a path, or - for standard input. The chart has to have each of the report's sentences.
fn expect_report(file: Str, runs: Str, report: Str) {
  scenarios.run(main.main, autostart: false, files: [(file, runs)], () => {
    input = if file == "-" { runs } else { "" }
    expect run_command("'{file}'", input: input) == CommandResult { stdout: report }
    for section in report.split_text("\n\n") {
      path = section.cut_text("Chart: ").1 else panic("a section names its chart")
      chart = read_file(path.trim()) else panic("no chart was saved")
      for sentence in section.lines().filter(line => line.ends_with(".")) {
        expect chart.contains(">{sentence.replace("'", "&#39;")}</text>")
      }
    }
  })
}

test "weak scaling says which serial work it can show" with scenarios {
  runs = """
    size,processors,seconds
    1000,1,100
    2000,2,100
    4000,4,100
    8000,8,100

    """
  report = """
    Weak scaling, size 1,000 per processor
    Processors  Runs  Seconds  (range)  Scaled speedup  (range)  Efficiency  (range)
             1     1      100                     1.00               100.0%
             2     1      100                     2.00               100.0%
             4     1      100                     4.00               100.0%
             8     1      100                     8.00               100.0%           recommended
    Use 8 processors: scaled speedup 8.00 at 100.0% efficiency, for a target of 80%.
    That's the largest count that was run, so more may still pay.
    Baseline: 1 processor, median 100 s.
    Serial share: 0.0% of the time on 1 processor. The model is within 0.0% of every median.
    Shares from 0.0% to 0.6% fit about as well.
    Weak scaling shows only serial work that grows with the size.
    Model: 0 s serial and 100 s divisible at the baseline, and 0 s of communication for each doubling.
    Chart: plots/weak-1000.svg

    """
  expect_report("-", runs, report)
}
