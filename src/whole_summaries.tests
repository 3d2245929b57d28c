// The owner's examples of class summaries, with every word of their reports.
import server/scenarios { CommandResult, read_file, run_command, write_file }
import ./tool { expect_report, saved_chart, with_tool }

test "students share a table only if they have the same baseline" with scenarios {
  class = """
    student,size,processors,seconds
    Ada,1000,1,102
    Ada,1000,2,52
    Ada,1000,4,29
    Ada,1000,8,18.6
    Bo,1000,1,200
    Bo,1000,2,101
    Bo,1000,4,52
    Bo,1000,8,27
    Bo,1000,8,28
    Bo,1000,8,33
    Cy,1000,1,60
    Cy,1000,2,41
    Cy,1000,4,33
    Di,1000,2,55
    Di,1000,4,30
    Di,1000,8,19
    Di,1000,16,14
    Al,1000,1,51
    Al,1000,4,14.5

    """
  report = """
    Strong scaling, total size 1,000
    Baseline: 1 processor. Target: 80% efficiency.
    Student  Use  Seconds  Speedup  Efficiency  Serial share  (range)
    Bo         8       28     7.14       89.2%          0.0%  (0.0%-2.4%)   more may pay, slowest repeat missed
    Ada        4       29     3.52       87.9%          2.5%  (0.0%-5.8%)
    Al         4     14.5     3.52       87.9%          none                more may pay
    Cy         1       60     1.00      100.0%         26.7%  (5.7%-42.6%)  rough fit
    Chart: plots/class-strong-1000-from-1.svg

    Strong scaling, total size 1,000
    Baseline: 2 processors. Target: 80% efficiency.
    Student  Use  Seconds  Speedup  Efficiency  Serial share  (range)
    Di         4       30     1.83       91.6%          4.2%  (0.0%-13.8%)
    Chart: plots/class-strong-1000-from-2.svg

    """
  with_tool([("class.csv", class)], () => {
    expect_report("class.csv --summary", report)
    expect read_file("plots/ada-strong-1000.svg") is none
  })
}

test "a student with a questioned run comes last, and a left-over run is listed" with scenarios {
  ada = """
    size,processors,seconds
    1000,1,100
    1000,2,52
    1000,4,27
    1000,8,16
    1000,16,0.02

    """
  bo = """
    size,processors,seconds
    1000,1,102
    1000,2,52
    1000,4,29
    1000,8,18.6
    777,3,9

    """
  report = """
    Strong scaling, total size 1,000
    Baseline: 1 processor. Target: 80% efficiency.
    Student  Use  Seconds   Speedup  Efficiency  Serial share  (range)
    bo         4       29      3.52       87.9%          2.5%  (0.0%-5.8%)
    ada       16     0.02  5,000.00    31250.0%          0.0%  (0.0%-100.0%)  may have crashed, more may pay, unreliable fit
    ada: Check the 0.02 s run on 16 processors: over 200% efficiency may mean that it crashed.
    Chart: plots/class-strong-1000-from-1.svg

    Not charted, since no other processor count has the same size or size per processor:
      bo: size 777 on 3 processors, 1 run

    """
  with_tool([("in/ada.csv", ada), ("in/bo.csv", bo)], () => {
    expect_report("in/ada.csv in/bo.csv --summary", report)
  })
}

test "--by values begin the title, and a weak table with a share has the reminder" with scenarios {
  class = """
    student,machine,size,processors,seconds
    Ada,x,1000,1,100
    Ada,x,2000,2,107
    Ada,x,4000,4,118
    Ada,x,8000,8,139
    Bo,x,1000,1,50
    Bo,x,2000,2,59
    Bo,x,4000,4,76
    Bo,x,8000,8,107
    Ada,x,1000,2,70
    Ada,gpu,1000,2,10
    Ada,gpu,2000,4,12

    """
  report = """
    machine gpu: Weak scaling, size 500 per processor
    Baseline: 2 processors. Target: 70% efficiency.
    Student  Use  Seconds  Scaled speedup  Efficiency  Serial share  (range)
    Ada        4       12            1.67       83.3%          none           more may pay
    Chart: plots/class-machine-gpu-weak-500-from-2.svg

    machine x: Strong scaling, total size 1,000
    Baseline: 1 processor. Target: 70% efficiency.
    Student  Use  Seconds  Speedup  Efficiency  Serial share  (range)
    Ada        2       70     1.43       71.4%          none           more may pay
    Chart: plots/class-machine-x-strong-1000-from-1.svg

    machine x: Weak scaling, size 1,000 per processor
    Baseline: 1 processor. Target: 70% efficiency.
    Student  Use  Seconds  Scaled speedup  Efficiency  Serial share  (range)
    Ada        8      139            5.76       71.9%          4.7%  (2.2%-6.3%)    more may pay
    Bo         2       59            1.69       84.7%         14.8%  (11.7%-17.4%)
    Weak scaling shows only serial work that grows with the size.
    Chart: plots/class-machine-x-weak-1000-from-1.svg

    """
  with_tool([("class.csv", class)], () => {
    expect_report("class.csv --summary --by machine -e 70", report)
  })
}

test "standard input's student is called -, and nothing to compare is still a failure"
    with scenarios {
  with_tool([], () => {
    outcome = run_command("- --summary", input: "size,processors,seconds\n1000,1,100\n1000,1,101\n")
    expect outcome == CommandResult {
      exit_code: 1,
      stdout: "Not charted, since no other processor count has the same size or size per processor:\n  -: size 1,000 on 1 processor, 2 runs\n",
      stderr: "speedup: no experiment has two processor counts to compare\n",
    }
  })
}

test "with one file, messages don't begin with its path" with scenarios {
  with_tool([("ada.csv", "size,processors,seconds,host\n8,1,10,x\n8,2,6,x\n")], () => {
    expect run_command("ada.csv --summary").stdout.contains(".svg\n\nIgnored columns: host.")
    expect run_command("- --summary", input: "size,processors,seconds\n8,1,\n").stderr
      .starts_with("speedup: line 2: ")
  })
}

test "a class chart replaces neither another nor an input" with scenarios {
  runs = "machine,size,processors,seconds\nX,8,1,10\nX,8,2,6\nx,8,1,10\nx,8,2,6\n"
  second = "plots/class-machine-x-strong-8-from-1_2.svg"
  with_tool([], () => {
    expect run_command("- --summary --by machine", input: runs).stdout
      .ends_with("Chart: {second}\n")
    expect saved_chart(second.replace("_2", "")).contains("<title>machine X: ")
    expect saved_chart(second).contains("<title>machine x: ")

    write_file(second, runs)
    expect run_command("{second} --summary --by machine").exit_code == 3
    expect read_file(second) == runs
  })
}

test "no name in a summary can control the terminal" with scenarios {
  with_tool([("a\u{1b}.csv", "size,processors,seconds\n8,1,10\n8,2,1\n")], () => {
    report = run_command("'a\u{1b}.csv' --summary").stdout
    expect report.count("a\u{fffd}") == 2 and not report.has('\u{1b}')
  })
}

test "a row says if its count misses against the baseline's fastest repeat" with scenarios {
  runs = """
    student,size,processors,seconds
    Di,1000,1,280
    Di,1000,1,100
    Di,1000,2,70
    Di,1000,4,50
    Di,1000,4,55
    Di,1000,4,64
    Di,1000,8,29
    Eve,1000,1,96
    Eve,1000,1,104
    Eve,1000,4,30
    Flo,1000,1,60
    Flo,1000,1,100
    Flo,1000,2,70
    Gus,1000,8,20
    Gus,1000,8,40
    Gus,1000,16,16

    """
  report = """
    Strong scaling, total size 1,000
    Baseline: 1 processor. Target: 80% efficiency. Limit: 6 processors.
    Student  Use  Seconds  Speedup  Efficiency  Serial share  (range)
    Di         4       55     3.45       86.3%          0.0%  (0.0%-17.2%)  limited from 8, slowest repeat missed, baseline varies, unreliable fit
    Eve        4       30     3.33       83.3%          none                more may pay
    Flo        1       80     1.00      100.0%          none
    Chart: plots/class-strong-1000-from-1.svg

    Strong scaling, total size 1,000
    Baseline: 8 processors. Target: 80% efficiency. Limit: 6 processors.
    Student   Use  Seconds  Speedup  Efficiency  Serial share  (range)
    Gus      none                                        none           limited from 16
    No count that was run is within the limit, so there's none to recommend.
    Chart: plots/class-strong-1000-from-8.svg

    """
  with_tool([("class.csv", runs)], () => { expect_report("class.csv --summary --limit 6", report) })
}
