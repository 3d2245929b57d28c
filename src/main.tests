// These tests run the real main on a simulated machine.
import server/scenarios { CommandResult, run_command, start_command }

const sample = """
  student,size,processors,seconds,notes
  Ada,100,1,10,
  Ada,100,1,12,"cold, first run"
  Ada,100,1,9.5,
  Ada,100,2,5.5,
  Ada,100,4,4,
  Ada,200,2,12.5,
  Grace,100,8,3,
  """

fn with_tool(scene: fn()) {
  scenarios.run(main, autostart: false, files: [("runs.csv", sample)], scene)
}

test "reads a file or standard input" with scenarios {
  with_tool(() => {
    expect run_command("runs.csv") == CommandResult { stdout: "Read 7 runs in 2 experiments.\n" }
    expect run_command("-", input: sample) == run_command("runs.csv")
  })
}

test "says what's wrong with the input" with scenarios {
  with_tool(() => {
    expect run_command("x")
      == CommandResult { exit_code: 2, stderr: "speedup: \"x\": no such file or folder\n" }
    expect run_command("-", input: [0xff])
      == CommandResult { exit_code: 1, stderr: "speedup: the file isn't UTF-8 text\n" }
    expect run_command("runs.csv --by machine") == CommandResult {
      exit_code: 1,
      stderr: "speedup: the first row has no column named \"machine\"\n",
    }
  })
}

test "a reader that goes away ends the tool with 141" with scenarios {
  with_tool(() => {
    process = start_command("runs.csv")
    process.close_output()
    expect process.wait_for_exit(1m) == 141
  })
}
