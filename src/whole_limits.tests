// The owner's examples of --limit, with every word of their reports, and its odd cases.
import server/scenarios { read_file, run_command }
import ./tool { expect_report, with_tool }

const ada = """
  size,processors,seconds
  1000,1,102
  1000,2,52
  1000,4,29
  1000,8,18.6

  """

const bo = """
  size,processors,seconds
  1000,1,200
  1000,2,101
  1000,4,52
  1000,8,27
  1000,8,28
  1000,8,33

  """

const cy = """
  size,processors,seconds
  1000,1,60
  1000,2,41
  1000,4,33

  """

const di = """
  size,processors,seconds
  1000,1,100
  1000,2,50.5
  1000,4,25.5
  1000,8,20

  """

const eve = """
  size,processors,seconds
  1000,2,50
  2000,4,54
  2000,4,55
  2000,4,70
  4000,8,58
  4000,8,60
  4000,8,0.5
  8000,16,80

  """

const files: List<(Str, Str)> = [
  ("ada.csv", ada),
  ("bo.csv", bo),
  ("eve.csv", eve),
  ("Ada.csv", ada),
  ("Bo.csv", bo),
  ("Cy.csv", cy),
  ("Di.csv", di),
  ("from-4.csv", "size,processors,seconds\n1000,4,50\n1000,8,26\n1000,16,20\n"),
]

test "a recommendation that's over the limit is brought down" with scenarios {
  report = """
    Strong scaling, total size 1,000
    Processors  Runs  Seconds  (range)  Speedup  (range)      Efficiency  (range)
             1     1      200              1.00                   100.0%
             2     1      101              1.98                    99.0%
             4     1       52              3.85                    96.1%                 recommended
             8     3       28  (27-33)     7.14  (6.06-7.41)       89.2%  (75.7%-92.5%)
    Use 4 processors: speedup 3.85 at 96.1% efficiency, for a target of 80%.
    The limit is 4. Without it, the count would be 8.
    Baseline: 1 processor, median 200 s.
    Serial share: 0.0% of the time on 1 processor. The model is within 0.0% of every median.
    Shares from 0.0% to 2.4% fit about as well.
    Model: 0 s serial and 200 s divisible at the baseline, and 1 s of communication for each doubling.
    Chart: plots/bo-strong-1000.svg

    """
  with_tool(files, () => expect_report("bo.csv --limit 4", report))
}

test "one that's on the limit stays as it is" with scenarios {
  report = """
    Strong scaling, total size 1,000
    Processors  Runs  Seconds  (range)  Speedup  (range)      Efficiency  (range)
             1     1      200              1.00                   100.0%
             2     1      101              1.98                    99.0%
             4     1       52              3.85                    96.1%
             8     3       28  (27-33)     7.14  (6.06-7.41)       89.2%  (75.7%-92.5%)  recommended
    Use 8 processors: speedup 7.14 at 89.2% efficiency, for a target of 80%.
    That's the largest count that was run, so more may still pay.
    The median on 8 processors met the target, but the slowest repeat didn't (75.7%).
    Baseline: 1 processor, median 200 s.
    Serial share: 0.0% of the time on 1 processor. The model is within 0.0% of every median.
    Shares from 0.0% to 2.4% fit about as well.
    Model: 0 s serial and 200 s divisible at the baseline, and 1 s of communication for each doubling.
    Chart: plots/bo-strong-1000.svg

    """
  with_tool(files, () => expect_report("bo.csv --limit 8", report))
}

test "one that's brought down to the baseline has its figures" with scenarios {
  report = """
    Strong scaling, total size 1,000
    Processors  Runs  Seconds  (range)  Speedup  (range)  Efficiency  (range)
             1     1      102              1.00               100.0%           recommended
             2     1       52              1.96                98.0%
             4     1       29              3.52                87.9%
             8     1     18.6              5.48                68.5%           below target
    Use 1 processor: speedup 1.00 at 100.0% efficiency, for a target of 80%.
    The limit is 1. Without it, the count would be 4.
    Baseline: 1 processor, median 102 s.
    Serial share: 2.5% of the time on 1 processor. The model is within 1.0% of every median.
    Shares from 0.0% to 5.8% fit about as well.
    Model: 2.498 s serial and 98.95 s divisible at the baseline, and 0.5361 s of communication for each added processor.
    Chart: plots/ada-strong-1000.svg

    """
  with_tool(files, () => expect_report("ada.csv --limit 1", report))
}

test "the slowest repeat is the new count's, and a count over the limit is still questioned"
    with scenarios {
  report = """
    Weak scaling, size 500 per processor
    Processors  Runs  Seconds  (range)   Scaled speedup  (range)        Efficiency  (range)
             2     1       50                      1.00                     100.0%
             4     3       55  (54-70)             1.82  (1.43-1.85)         90.9%  (71.4%-92.5%)     recommended
             8     3       58  (0.5-60)            3.45  (3.33-400.00)       86.2%  (83.3%-10000.0%)
            16     1       80                      5.00                      62.5%                    below target
    Use 4 processors: scaled speedup 1.82 at 90.9% efficiency, for a target of 75%.
    Check the 0.5 s run on 8 processors: over 200% efficiency may mean that it crashed.
    The limit is 4. Without it, the count would be 8.
    The median on 4 processors met the target, but the slowest repeat didn't (71.4%).
    Baseline: 2 processors, median 50 s. There's no single-processor run, so all figures are relative to this one.
    Serial share: 8.1% of the time on 2 processors. The model is within 6.1% of every median.
    Shares from 3.9% to 10.6% fit about as well.
    Weak scaling shows only serial work that grows with the size.
    Model: 4.003 s serial and 45.53 s divisible at the baseline, and 0 s of communication for each doubling.
    Chart: plots/eve-weak-500.svg

    """
  with_tool(files, () => expect_report("eve.csv -e 75 --limit 4", report))
}

test "a class table's rows have the new counts' figures, and go by them" with scenarios {
  report = """
    Strong scaling, total size 1,000
    Baseline: 1 processor. Target: 80% efficiency. Limit: 4 processors.
    Student  Use  Seconds  Speedup  Efficiency  Serial share  (range)
    Di         4     25.5     3.92       98.0%          0.0%  (0.0%-4.0%)
    Bo         4       52     3.85       96.1%          0.0%  (0.0%-2.4%)   limited from 8
    Ada        4       29     3.52       87.9%          2.5%  (0.0%-5.8%)
    Cy         1       60     1.00      100.0%         26.7%  (5.7%-42.6%)  rough fit
    Chart: plots/class-strong-1000-from-1.svg

    """
  with_tool(files, () => expect_report("Ada.csv Bo.csv Cy.csv Di.csv --summary --limit 4", report))
}

test "a row's note on the limit stands between its others" with scenarios {
  report = """
    Weak scaling, size 500 per processor
    Baseline: 2 processors. Target: 75% efficiency. Limit: 4 processors.
    Student  Use  Seconds  Scaled speedup  Efficiency  Serial share  (range)
    eve        4       55            1.82       90.9%          8.1%  (3.9%-10.6%)  may have crashed, limited from 8, slowest repeat missed
    Weak scaling shows only serial work that grows with the size.
    eve: Check the 0.5 s run on 8 processors: over 200% efficiency may mean that it crashed.
    Chart: plots/class-weak-500-from-2.svg

    """
  with_tool(files, () => expect_report("eve.csv --summary -e 75 --limit 4", report))
}

test "a limit that isn't a whole number from 1 up is a wrong option" with scenarios {
  limit = each("0", "2.5", "-4", "four", "''", "1e3", "")
  with_tool(files, () => {
    outcome = run_command("ada.csv --limit {limit}")
    expect outcome.exit_code == 2 and outcome.stdout == "" and outcome.stderr.contains("--limit")
    expect read_file("plots/ada-strong-1000.svg") is none
  })
}

test "if every count is over the limit, there's no count to use" with scenarios {
  report = """
    Strong scaling, total size 1,000
    Processors  Runs  Seconds  (range)  Speedup  (range)  Efficiency  (range)
             4     1       50              1.00               100.0%
             8     1       26              1.92                96.1%
            16     1       20              2.50                62.5%           below target
    No count that was run is within the limit, so there's none to recommend.
    The limit is 3. Without it, the count would be 8.
    Baseline: 4 processors, median 50 s. There's no single-processor run, so all figures are relative to this one.
    Serial share: 0.0% of the time on 4 processors. It's rough, since three counts leave none to check the model with.
    Shares from 0.0% to 7.3% fit about as well.
    Model: 0 s serial and 48.65 s divisible at the baseline, and 0.6388 s of communication for each added processor.
    Chart: plots/from-4-strong-1000.svg

    """
  with_tool(files, () => expect_report("from-4.csv --limit 3", report))
}

test "such an experiment keeps its row in a class table" with scenarios {
  report = """
    Strong scaling, total size 1,000
    Baseline: 4 processors. Target: 80% efficiency. Limit: 3 processors.
    Student   Use  Seconds  Speedup  Efficiency  Serial share  (range)
    from-4   none                                        0.0%  (0.0%-7.3%)  limited from 8, rough fit
    No count that was run is within the limit, so there's none to recommend.
    Chart: plots/class-strong-1000-from-4.svg

    """
  with_tool(files, () => expect_report("from-4.csv --summary --limit 3", report))
}
