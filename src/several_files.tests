// Runs the command on several files at once.
import server/scenarios { CommandResult, read_file, run_command, write_file }
import ./tool { saved_chart, with_tool }

const two_counts = "size,processors,seconds\n1000,1,100\n1000,2,52\n"

test "files with their own layouts are one set of runs" with scenarios {
  files = [
    ("in/bo.csv", "seconds;processors;size;host\n90;1;1000;n1\n50;2;1000;n2\n"),
    ("monday.csv", "student,size,processors,seconds\nAda,1000,1,100\nAda,1000,2,51\n"),
    ("tuesday.csv", "student,size,processors,seconds\nAda,1000,2,53\n"),
  ]

  report = """
    Ada: Strong scaling, total size 1,000
    Processors  Runs  Seconds  (range)  Speedup  (range)      Efficiency  (range)
             1     1      100              1.00                   100.0%
             2     2       52  (51-53)     1.92  (1.89-1.96)       96.1%  (94.3%-98.0%)  recommended
    Use 2 processors: speedup 1.92 at 96.1% efficiency, for a target of 80%.
    That's the largest count that was run, so more may still pay.
    Baseline: 1 processor, median 100 s.
    No serial share is fitted, since that takes 3 processor counts.
    Chart: plots/ada-strong-1000.svg

    bo: Strong scaling, total size 1,000
    Processors  Runs  Seconds  (range)  Speedup  (range)  Efficiency  (range)
             1     1       90              1.00               100.0%
             2     1       50              1.80                90.0%           recommended
    Use 2 processors: speedup 1.80 at 90.0% efficiency, for a target of 80%.
    That's the largest count that was run, so more may still pay.
    Baseline: 1 processor, median 90 s.
    No serial share is fitted, since that takes 3 processor counts.
    Chart: plots/bo-strong-1000.svg

    in/bo.csv: Ignored columns: host. To keep runs apart by one, pass --by COLUMN.

    """
  with_tool(files, () => {
    expect run_command("in/bo.csv monday.csv tuesday.csv") == CommandResult { stdout: report }
    expect saved_chart("plots/bo-strong-1000.svg").contains("<title>bo: Strong scaling")
  })
}

test "students who'd be called alike go by their paths, and aren't pooled" with scenarios {
  files = [
    ("ada/runs.csv", two_counts),
    ("bo/runs.csv", "size,processors,seconds\n1000,4,30\n"),
    ("Cy.csv", "size,processors,seconds\n1000,1,80\n"),
    ("class.csv", "student,size,processors,seconds\nCy,1000,2,41\n"),
  ]

  report = """
    ada/runs.csv: Strong scaling, total size 1,000
    Processors  Runs  Seconds  (range)  Speedup  (range)  Efficiency  (range)
             1     1      100              1.00               100.0%
             2     1       52              1.92                96.1%           recommended
    Use 2 processors: speedup 1.92 at 96.1% efficiency, for a target of 80%.
    That's the largest count that was run, so more may still pay.
    Baseline: 1 processor, median 100 s.
    No serial share is fitted, since that takes 3 processor counts.
    Chart: plots/ada-runs-csv-strong-1000.svg

    Not charted, since no other processor count has the same size or size per processor:
      Cy: size 1,000 on 2 processors, 1 run
      Cy.csv: size 1,000 on 1 processor, 1 run
      bo/runs.csv: size 1,000 on 4 processors, 1 run

    """
  with_tool(files, () => {
    expect run_command("ada/runs.csv bo/runs.csv Cy.csv class.csv")
      == CommandResult { stdout: report }
  })
}

test "ignored columns are listed in the files' order, with no blank line between" with scenarios {
  files = [
    ("zoe.csv", "size,processors,seconds,host\n8,1,10,x\n8,2,6,x\n"),
    ("bo.csv", two_counts),
    ("a\u{1b}.csv", "size,processors,seconds,day,note\n8,1,10,,\n8,2,6,,\n"),
  ]

  with_tool(files, () => {
    report = run_command("zoe.csv bo.csv 'a\u{1b}.csv'").stdout
    expect report.split_text("\n\n").last() == """
      zoe.csv: Ignored columns: host. To keep runs apart by one, pass --by COLUMN.
      a\u{fffd}.csv: Ignored columns: day, note. To keep runs apart by one, pass --by COLUMN.

      """
    expect not report.has('\u{1b}')
  })
}

test "with one file, messages don't begin with its path" with scenarios {
  with_tool([("ada.csv", "size,processors,seconds,host\n8,1,10,x\n8,2,6,x\n")], () => {
    expect run_command("ada.csv --summary").stdout.contains(".svg\n\nIgnored columns: host.")
    expect run_command("- --summary", input: "size,processors,seconds\n8,1,\n").stderr
      .starts_with("speedup: line 2: ")
  })
}

test "files whose names are spelled alike each keep their own chart" with scenarios {
  files = [("Ada.csv", two_counts), ("in/ada.csv", two_counts)]
  with_tool(files, () => {
    expect run_command("in/ada.csv Ada.csv -", input: two_counts).exit_code == 0
    charts = [("-", "strong-1000"), ("Ada", "ada-strong-1000"), ("ada", "ada-strong-1000_2")]
    for (student, name) in charts {
      expect saved_chart("plots/{name}.svg").contains("<title>{student}: Strong scaling")
    }
  })
}

test "a chart replaces none of the inputs" with scenarios {
  files = [("ada.csv", two_counts), ("plots/ada-strong-1000.svg", two_counts)]
  command = each("ada.csv plots/ada-strong-1000.svg", "plots/ada-strong-1000.svg ada.csv")
  with_tool(files, () => {
    expect run_command(command) == CommandResult {
      exit_code: 3,
      stderr: "speedup: plots/ada-strong-1000.svg: the chart ada-strong-1000.svg would replace the input\n",
    }

    expect read_file("plots/ada-strong-1000.svg") == two_counts
  })
}

test "every refused file's first fault is reported, and nothing is saved" with scenarios {
  files = [
    ("ada.csv", two_counts),
    ("bo.csv", "size,processors,seconds\n1000,1,oops\n1000,2,again\n"),
    ("cy.csv", "size,processors,seconds\n1000,1,100\n1.000,2,52\n"),
  ]

  bo = "speedup: bo.csv: line 2: seconds must be a number from 1e-9 to 9.2e9, but is \"oops\"\n"
  cy = "speedup: cy.csv: line 3: size must be written in full, but is \"1.000\"\n"
  with_tool(files, () => {
    expect run_command("ada.csv bo.csv cy.csv") == CommandResult { exit_code: 1, stderr: bo + cy }
    expect run_command("cy.csv - ada.csv", input: [0xff]) == CommandResult {
      exit_code: 1,
      stderr: "{cy}speedup: -: line 1: the file isn't UTF-8 text\n",
    }

    expect run_command("ada.csv cy.csv ./di.csv bo.csv") == CommandResult {
      exit_code: 2,
      stderr: "{cy}speedup: ./di.csv: no such file or folder\n{bo}",
    }

    expect read_file("plots/ada-strong-1000.svg") is none
  })
}

test "a file that can't be read sets the exit code, even after a bad row" with scenarios {
  runs = "student,size,processors,seconds\nAda,1000,1,100\n'',1000,2,52\n"
  with_tool([("class.csv", runs)], () => {
    outcome = run_command("class.csv missing.csv")
    expect outcome.exit_code == 2 and outcome.stdout == ""
    expect outcome.stderr.contains("class.csv: line 3: student must be filled in")
  })
}

test "a file that's given twice is refused, and a copy isn't" with scenarios {
  runs = "student,size,processors,seconds\nAda,1000,1,100\nAda,1000,2,52\n"
  (first, second) = each(("ada.csv", "./ada.csv"), ("ada.csv", "ada.csv"), ("-", "-"))
  with_tool([("ada.csv", runs), ("copy.csv", runs)], () => {
    expect run_command("{first} copy.csv {second}", input: runs) == CommandResult {
      exit_code: 2,
      stderr: "speedup: {second}: the same file is given twice, first as {first}\n",
    }

    expect read_file("plots/ada-strong-1000.svg") is none
    expect run_command("{first} copy.csv", input: runs).exit_code == 0
  })
}
