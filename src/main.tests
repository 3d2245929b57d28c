// These tests run the real main on a simulated machine.
import server/scenarios { CommandResult, read_file, run_command, start_command, write_file }
import ./tool { chart_paths, saved_chart, with_tool }

const sample = """
  student,size,processors,seconds,notes
  Ada,100,1,10,
  Ada,100,1,12,"cold, first run"
  Ada,100,1,9.5,
  Ada,100,2,5.5,
  Ada,100,4,4,
  Ada,200,2,12.5,
  Grace,100,8,3,
  """

const sample_report: Str = embed "../test/sample_report.txt"

const sample_file: List<(Str, Str)> = [("runs.csv", sample)]

test "reads a file or standard input" with scenarios {
  with_tool(sample_file, () => {
    expect run_command("runs.csv") == CommandResult { stdout: sample_report }
    expect run_command("-", input: sample) == run_command("runs.csv")
  })
}

test "saves a chart for each experiment, in the chosen folder" with scenarios {
  with_tool(sample_file, () => {
    expect run_command("runs.csv -o day/2").stdout.contains("Chart: day/2/ada-weak-100.svg\n")
    expect saved_chart("day/2/ada-strong-100.svg").contains("Ada: Strong scaling")
    expect saved_chart("day/2/ada-weak-100.svg").contains("Ada: Weak scaling")
    expect read_file("plots/ada-weak-100.svg") is none
  })
}

test "students whose names are spelled alike each keep their own chart" with scenarios {
  students = ["ADA", "Ada", "ada", "ada!"]
  rows = students.map(student => "{student},8,1,10\n{student},8,2,6\n").join("")
  with_tool([], () => {
    report = run_command("-", input: "student,size,processors,seconds\n{rows}").stdout
    paths = ["", "_2", "_3", "_4"].map(ending => "plots/ada-strong-8{ending}.svg")
    expect chart_paths(report) == paths
    for at, student in students {
      expect saved_chart(paths[at]).contains("<title>{student}: Strong scaling")
    }
  })
}

test "Bo's file doesn't replace the chart of Ada's" with scenarios {
  with_tool([], () => {
    write_file("ada.csv", "size,processors,seconds\n8,1,10\n8,2,6\n")
    write_file("bo.csv", "size,processors,seconds\n8,1,70\n8,2,60\n")
    path = chart_paths(run_command("ada.csv").stdout)[0]
    expect run_command("bo.csv").exit_code == 0
    expect saved_chart(path).contains("median 10 s")
  })
}

test "standard input takes up none of a chart's name, though a file that's called - does"
    with scenarios {
  machine = "x".repeat(100)
  runs = "machine,size,processors,seconds\n{machine},8,1,10\n{machine},8,2,6\n"
  (file, letters_kept) = each(("-", 72), ("./-", 70))
  with_tool([("-", runs)], () => {
    expect chart_paths(run_command("{file} --by machine", input: runs).stdout)
      == ["plots/machine-{machine[..letters_kept]}-strong-8.svg"]
  })
}

test "a chart replaces an earlier one of the same name, and other files stay" with scenarios {
  with_tool(sample_file, () => {
    write_file("plots/ada-strong-100.svg", "stale")
    write_file("plots/bob-strong-100.svg", "kept")
    expect run_command("runs.csv") == CommandResult { stdout: sample_report }
    expect saved_chart("plots/ada-strong-100.svg").contains("Ada: Strong scaling")
    expect read_file("plots/bob-strong-100.svg") == "kept"
  })
}

test "a bad row at the end stops the command before any chart is saved" with scenarios {
  with_tool([], () => {
    expect run_command("-", input: "{sample}\nZoe,100,2,soon,\n") == CommandResult {
      exit_code: 1,
      stderr: "speedup: line 9: seconds must be a number from 1e-9 to 9.2e9, but is \"soon\"\n",
    }

    expect read_file("plots/ada-strong-100.svg") is none
  })
}

test "a chart that can't be saved is a failure, and the input is never replaced" with scenarios {
  with_tool(sample_file, () => {
    expect run_command("runs.csv -o runs.csv").exit_code == 3
    write_file("ada-strong-100.svg", sample)
    expect run_command("ada-strong-100.svg -o .") == CommandResult {
      exit_code: 3,
      stderr: "speedup: the chart ada-strong-100.svg would replace the input\n",
    }

    expect read_file("ada-strong-100.svg") == sample
  })
}

test "a class chart replaces neither another nor an input" with scenarios {
  runs = "machine,size,processors,seconds\nX,8,1,10\nX,8,2,6\nx,8,1,10\nx,8,2,6\n"
  second = "plots/class-machine-x-strong-8-from-1_2.svg"
  with_tool([], () => {
    expect run_command("- --summary --by machine", input: runs).stdout
      .ends_with("Chart: {second}\n")
    expect saved_chart(second.replace("_2", "")).contains("<title>machine X: ")
    expect saved_chart(second).contains("<title>machine x: ")

    write_file(second, runs)
    expect run_command("{second} --summary --by machine").exit_code == 3
    expect read_file(second) == runs
  })
}

test "the target is a percentage that the user chooses" with scenarios {
  with_tool(sample_file, () => {
    expect run_command("runs.csv -e 62.5").stdout
      .contains("Use 4 processors: speedup 2.50 at 62.5%")
    expect run_command("runs.csv --efficiency 0.8") == CommandResult {
      exit_code: 2,
      stderr: "speedup: --efficiency: must be a percentage from 1 to 100 (see --help)\n",
    }
  })
}

test "a limit that isn't a whole number from 1 up is a wrong option" with scenarios {
  limit = each("0", "2.5", "-4", "four", "''", "1e3", "")
  with_tool(sample_file, () => {
    outcome = run_command("runs.csv --limit {limit}")
    expect outcome.exit_code == 2 and outcome.stdout == "" and outcome.stderr.contains("--limit")
    expect read_file("plots/ada-strong-100.svg") is none
  })
}

test "runs that make no experiment are listed, and that's a failure" with scenarios {
  with_tool([], () => {
    outcome = run_command("-", input: "size,processors,seconds\n100,1,5\n150,2,4\n")
    expect outcome.stdout.ends_with(
      "size 100 on 1 processor, 1 run\n  size 150 on 2 processors, 1 run\n"
    )
    expect outcome.stderr == "speedup: no experiment has two processor counts to compare\n"
    expect outcome.exit_code == 1
  })
}

test "nothing in the file can control the terminal" with scenarios {
  clear = "\u{1b}[2J"
  input =
    "student,size,processors,seconds,x{clear}\nA{clear},8,1,2,\nA{clear},8,2,1,\nB{clear},8,1,2,\n"
  with_tool([], () => {
    report = run_command("-", input: input).stdout
    expect report.count("\u{fffd}") == 3 and not report.has('\u{1b}')
    refusal = run_command("-", input: "{input}C,8,1,{clear},\n").stderr
    expect refusal.contains("line 5: seconds") and not refusal.has('\u{1b}')
  })
}

test "no name in a summary can control the terminal" with scenarios {
  with_tool([("a\u{1b}.csv", "size,processors,seconds\n8,1,10\n8,2,1\n")], () => {
    report = run_command("'a\u{1b}.csv' --summary").stdout
    expect report.count("a\u{fffd}") == 2 and not report.has('\u{1b}')
  })
}

test "says what's wrong with the input" with scenarios {
  with_tool(sample_file, () => {
    expect run_command("x")
      == CommandResult { exit_code: 2, stderr: "speedup: \"x\": no such file or folder\n" }
    expect run_command("-", input: [0xff])
      == CommandResult { exit_code: 1, stderr: "speedup: line 1: the file isn't UTF-8 text\n" }
    expect run_command("runs.csv --by machine") == CommandResult {
      exit_code: 1,
      stderr: "speedup: the first row has no column named \"machine\"\n",
    }
  })
}

test "a file that isn't UTF-8 is refused with its line" with scenarios {
  with_tool([], () => {
    expect run_command("-", input: concat([sample, "\nZo", [0xeb], ",100,2,5,\n"]))
      == CommandResult { exit_code: 1, stderr: "speedup: line 9: the file isn't UTF-8 text\n" }
  })
}

test "a size that a spreadsheet may have reformatted is a bad row" with scenarios {
  (input, size) = each(
    ("size,processors,seconds\n1048576,1,100\n1.04858e+06,2,52\n", "1.04858e+06"),
    ("size;processors;seconds\n500;1;50\n1.000;2;52\n", "1.000"),
  )

  with_tool([], () => {
    expect run_command("-", input: input) == CommandResult {
      exit_code: 1,
      stderr: "speedup: line 3: size must be written in full, but is \"{size}\"\n",
    }
  })
}

test "a count that a spreadsheet may have reformatted is a bad row" with scenarios {
  (input, count) = each(
    ("size,processors,seconds\n4096000,5.12E+02,100\n4096000,1.02E+03,52\n", "1.02E+03"),
    ("size;processors;seconds\n8000000;500;190\n8000000;1.000;100\n8000000;2.000;52\n", "1.000"),
  )

  with_tool([], () => {
    expect run_command("-", input: input) == CommandResult {
      exit_code: 1,
      stderr: "speedup: line 3: processors must be written in full, but is \"{count}\"\n",
    }
  })
}

test "a class whose names are under another heading is refused, and not pooled" with scenarios {
  rows = "Ada,1000,1,100\nAda,1000,2,70\nBo,1000,1,60\nBo,1000,4,24\n"
  with_tool([], () => {
    expect run_command("-", input: "Student Name,size,processors,seconds\n{rows}")
      == CommandResult {
        exit_code: 1,
        stderr: "speedup: line 4: the column \"student name\" has a second value, \"Bo\". If it says whose runs these are, rename the column \"student\"\n",
      }

    expect read_file("plots/strong-1000.svg") is none
  })
}

test "stray quotes can't hide rows that are short of a cell" with scenarios {
  (input, line) = each(
    ("size,processors,seconds,note\n10,1,20,\"slow\n10,2,10\n10,4,5\"\n10,8,3,\n", 2),
    ("size,processors,note,seconds\n1000,1,,100\n1000,2,\",70\n1000 4,\",40\n", 3),
  )

  with_tool([], () => {
    outcome = run_command("-", input: input)
    expect outcome.exit_code == 1 and outcome.stdout == ""
    expect outcome.stderr.starts_with("speedup: line {line}: a quote takes in the runs")
  })
}

test "a reader that goes away ends the tool with 141" with scenarios {
  with_tool(sample_file, () => {
    process = start_command("runs.csv")
    process.close_output()
    expect process.wait_for_exit(1m) == 141
  })
}
