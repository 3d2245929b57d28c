// Examples of a class's summary, word for word.
import server/scenarios { CommandResult, read_file, run_command }
import ./sample_runs { sample_files }
import ./tool { expect_report, with_tool }

test "students share a table only if they have the same baseline" with scenarios {
  class = """
    student,size,processors,seconds
    Ada,1000,1,102
    Ada,1000,2,52
    Ada,1000,4,29
    Ada,1000,8,18.6
    Bo,1000,1,200
    Bo,1000,2,101
    Bo,1000,4,52
    Bo,1000,8,27
    Bo,1000,8,28
    Bo,1000,8,33
    Cy,1000,1,60
    Cy,1000,2,41
    Cy,1000,4,33
    Di,1000,2,55
    Di,1000,4,30
    Di,1000,8,19
    Di,1000,16,14
    Al,1000,1,51
    Al,1000,4,14.5

    """
  report = """
    Strong scaling, total size 1,000
    Baseline: 1 processor. Target: 80% efficiency.
    Student  Use  Seconds  Speedup  Efficiency  Serial share  (range)
    Bo         8       28     7.14       89.2%          0.0%  (0.0%-2.4%)   more may pay, slowest repeat missed
    Ada        4       29     3.52       87.9%          2.5%  (0.0%-5.8%)
    Al         4     14.5     3.52       87.9%          none                more may pay
    Cy         1       60     1.00      100.0%         26.7%  (5.7%-42.6%)  rough fit
    Chart: plots/class-strong-1000-from-1.svg

    Strong scaling, total size 1,000
    Baseline: 2 processors. Target: 80% efficiency.
    Student  Use  Seconds  Speedup  Efficiency  Serial share  (range)
    Di         4       30     1.83       91.6%          4.2%  (0.0%-13.8%)
    Chart: plots/class-strong-1000-from-2.svg

    """
  with_tool([("class.csv", class)], () => {
    expect_report("class.csv --summary", report)
    expect read_file("plots/ada-strong-1000.svg") is none
  })
}

test "a student with a questioned run comes last, and a left-over run is listed" with scenarios {
  ada = """
    size,processors,seconds
    1000,1,100
    1000,2,52
    1000,4,27
    1000,8,16
    1000,16,0.02

    """
  bo = """
    size,processors,seconds
    1000,1,102
    1000,2,52
    1000,4,29
    1000,8,18.6
    777,3,9

    """
  report = """
    Strong scaling, total size 1,000
    Baseline: 1 processor. Target: 80% efficiency.
    Student  Use  Seconds   Speedup  Efficiency  Serial share  (range)
    bo         4       29      3.52       87.9%          2.5%  (0.0%-5.8%)
    ada       16     0.02  5,000.00    31250.0%          0.0%  (0.0%-100.0%)  may have crashed, more may pay, unreliable fit
    ada: Check the 0.02 s run on 16 processors: over 200% efficiency may mean that it crashed.
    Chart: plots/class-strong-1000-from-1.svg

    Not charted, since no other processor count has the same size or size per processor:
      bo: size 777 on 3 processors, 1 run

    """
  with_tool([("in/ada.csv", ada), ("in/bo.csv", bo)], () => {
    expect_report("in/ada.csv in/bo.csv --summary", report)
  })
}

test "--by values begin the title, and a weak table with a share has the reminder" with scenarios {
  class = """
    student,machine,size,processors,seconds
    Ada,x,1000,1,100
    Ada,x,2000,2,107
    Ada,x,4000,4,118
    Ada,x,8000,8,139
    Bo,x,1000,1,50
    Bo,x,2000,2,59
    Bo,x,4000,4,76
    Bo,x,8000,8,107
    Ada,x,1000,2,70
    Ada,gpu,1000,2,10
    Ada,gpu,2000,4,12

    """
  report = """
    machine gpu: Weak scaling, size 500 per processor
    Baseline: 2 processors. Target: 70% efficiency.
    Student  Use  Seconds  Scaled speedup  Efficiency  Serial share  (range)
    Ada        4       12            1.67       83.3%          none           more may pay
    Chart: plots/class-machine-gpu-weak-500-from-2.svg

    machine x: Strong scaling, total size 1,000
    Baseline: 1 processor. Target: 70% efficiency.
    Student  Use  Seconds  Speedup  Efficiency  Serial share  (range)
    Ada        2       70     1.43       71.4%          none           more may pay
    Chart: plots/class-machine-x-strong-1000-from-1.svg

    machine x: Weak scaling, size 1,000 per processor
    Baseline: 1 processor. Target: 70% efficiency.
    Student  Use  Seconds  Scaled speedup  Efficiency  Serial share  (range)
    Ada        8      139            5.76       71.9%          4.7%  (2.2%-6.3%)    more may pay
    Bo         2       59            1.69       84.7%         14.8%  (11.7%-17.4%)
    Weak scaling shows only serial work that grows with the size.
    Chart: plots/class-machine-x-weak-1000-from-1.svg

    """
  with_tool([("class.csv", class)], () => {
    expect_report("class.csv --summary --by machine -e 70", report)
  })
}

test "standard input's student is called -, and nothing to compare is still a failure"
    with scenarios {
  with_tool([], () => {
    outcome = run_command("- --summary", input: "size,processors,seconds\n1000,1,100\n1000,1,101\n")
    expect outcome == CommandResult {
      exit_code: 1,
      stdout: "Not charted, since no other processor count has the same size or size per processor:\n  -: size 1,000 on 1 processor, 2 runs\n",
      stderr: "speedup: no experiment has two processor counts to compare\n",
    }
  })
}

test "a row says if its count misses against the baseline's fastest repeat" with scenarios {
  runs = """
    student,size,processors,seconds
    Di,1000,1,280
    Di,1000,1,100
    Di,1000,2,70
    Di,1000,4,50
    Di,1000,4,55
    Di,1000,4,64
    Di,1000,8,29
    Eve,1000,1,96
    Eve,1000,1,104
    Eve,1000,4,30
    Flo,1000,1,60
    Flo,1000,1,100
    Flo,1000,2,70
    Gus,1000,8,20
    Gus,1000,8,40
    Gus,1000,16,16

    """
  report = """
    Strong scaling, total size 1,000
    Baseline: 1 processor. Target: 80% efficiency. Limit: 6 processors.
    Student  Use  Seconds  Speedup  Efficiency  Serial share  (range)
    Di         4       55     3.45       86.3%          0.0%  (0.0%-17.2%)  limited from 8, slowest repeat missed, baseline varies, unreliable fit
    Eve        4       30     3.33       83.3%          none                more may pay
    Flo        1       80     1.00      100.0%          none
    Chart: plots/class-strong-1000-from-1.svg

    Strong scaling, total size 1,000
    Baseline: 8 processors. Target: 80% efficiency. Limit: 6 processors.
    Student   Use  Seconds  Speedup  Efficiency  Serial share  (range)
    Gus      none                                        none           limited from 16
    No count that was run is within the limit, so there's none to recommend.
    Chart: plots/class-strong-1000-from-8.svg

    """
  with_tool([("class.csv", runs)], () => { expect_report("class.csv --summary --limit 6", report) })
}

test "with a limit, a table's rows have the figures of the counts within it, and go by them"
    with scenarios {
  report = """
    Strong scaling, total size 1,000
    Baseline: 1 processor. Target: 80% efficiency. Limit: 4 processors.
    Student  Use  Seconds  Speedup  Efficiency  Serial share  (range)
    Di         4     25.5     3.92       98.0%          0.0%  (0.0%-4.0%)
    Bo         4       52     3.85       96.1%          0.0%  (0.0%-2.4%)   limited from 8
    Ada        4       29     3.52       87.9%          2.5%  (0.0%-5.8%)
    Cy         1       60     1.00      100.0%         26.7%  (5.7%-42.6%)  rough fit
    Chart: plots/class-strong-1000-from-1.svg

    """
  with_tool(
    sample_files,
    () => expect_report("Ada.csv Bo.csv Cy.csv Di.csv --summary --limit 4", report),
  )
}

test "a row's note on the limit stands between its others" with scenarios {
  report = """
    Weak scaling, size 500 per processor
    Baseline: 2 processors. Target: 75% efficiency. Limit: 4 processors.
    Student  Use  Seconds  Scaled speedup  Efficiency  Serial share  (range)
    eve        4       55            1.82       90.9%          8.1%  (3.9%-10.6%)  may have crashed, limited from 8, slowest repeat missed
    Weak scaling shows only serial work that grows with the size.
    eve: Check the 0.5 s run on 8 processors: over 200% efficiency may mean that it crashed.
    Chart: plots/class-weak-500-from-2.svg

    """
  with_tool(sample_files, () => expect_report("eve.csv --summary -e 75 --limit 4", report))
}

test "an experiment whose every count is over the limit keeps its row in a class table"
    with scenarios {
  report = """
    Strong scaling, total size 1,000
    Baseline: 4 processors. Target: 80% efficiency. Limit: 3 processors.
    Student   Use  Seconds  Speedup  Efficiency  Serial share  (range)
    from-4   none                                        0.0%  (0.0%-7.3%)  limited from 8, rough fit
    No count that was run is within the limit, so there's none to recommend.
    Chart: plots/class-strong-1000-from-4.svg

    """
  with_tool(sample_files, () => expect_report("from-4.csv --summary --limit 3", report))
}

test "a row whose closest model is all communication has no serial share" with scenarios {
  class = """
    student,size,processors,seconds
    Ada,1000,1,80
    Ada,1000,2,41
    Ada,1000,4,30
    Ada,1000,8,11
    Bo,1000,1,9000
    Bo,1000,2,1
    Bo,1000,4,3
    Bo,1000,8,9

    """
  report = """
    Strong scaling, total size 1,000
    Baseline: 1 processor. Target: 80% efficiency. Limit: 6 processors.
    Student  Use  Seconds   Speedup  Efficiency  Serial share  (range)
    Ada        2       41      1.95       97.5%          1.7%  (0.0%-8.2%)  limited from 8, unreliable fit
    Bo         2        1  9,000.00   450000.0%          none               may have crashed
    Bo: Check the 1 s run on 2 processors: over 200% efficiency may mean that it crashed.
    Bo: Check the 3 s run on 4 processors: over 200% efficiency may mean that it crashed.
    Bo: Check the 9 s run on 8 processors: over 200% efficiency may mean that it crashed.
    Chart: plots/class-strong-1000-from-1.svg

    """
  with_tool([("class.csv", class)], () => expect_report("class.csv --summary --limit 6", report))
}
