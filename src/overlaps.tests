import server/scenarios { CommandResult, run_command, write_file }
import ./tool { with_tool }

test "runs that are handed in again are counted again, and that's said" with scenarios {
  files = [
    (
      "old.csv",
      "student,size,processors,seconds,note\nAda,1000,1,100,\"busy node,\nreran at 5 pm\"\nAda,1000,2,52,\nAda,1000,4,40,\n",
    ),
    (
      "new.csv",
      "student,size,processors,seconds\nAda,1000,1,100\nAda,1000,2,52.0\nAda,1000,4,40\nAda,1000,4,27\nAda,1000,4,28\n",
    ),
    (
      "all.csv",
      "student,size,processors,seconds\nAda,1000,4,27\nBo,1000,1,100\nBo,1000,2,52\nAda,1000,2,52\n",
    ),
    ("Cy.csv", "name,size,processors,seconds\nCy,1000,1,100\n,1000,2,52\n"),
  ]

  summary = """
    Strong scaling, total size 1,000
    Baseline: 1 processor. Target: 80% efficiency.
    Student  Use  Seconds  Speedup  Efficiency  Serial share  (range)
    Ada        4       28     3.57       89.2%          4.0%  (0.0%-5.7%)  more may pay, slowest repeat missed, rough fit
    Bo         2       52     1.92       96.1%          none               more may pay
    Cy         2       52     1.92       96.1%          none               more may pay
    Chart: plots/class-strong-1000-from-1.svg

    old.csv: Ignored columns: note. To keep runs apart by one, pass --by COLUMN.
    Cy.csv: Ignored columns: name. To keep runs apart by one, pass --by COLUMN.

    Check new.csv: runs that are also in old.csv are counted again (3 of 5).
    Check all.csv: runs that are also in old.csv are counted again (1 of 4).
    Check all.csv: runs that are also in new.csv are counted again (1 of 4).

    """
  with_tool(files, () => {
    expect run_command("old.csv new.csv all.csv Cy.csv --summary")
      == CommandResult { stdout: summary }
    report = run_command("old.csv new.csv").stdout
    expect report.contains("\nUse 2 processors")
    expect report.ends_with(
      "COLUMN.\n\nCheck new.csv: runs that are also in old.csv are counted again (3 of 5).\n"
    )
  })
}

test "runs that are counted again are named even if there's nothing to compare" with scenarios {
  files = [
    ("b.csv", "student,size,processors,seconds\nAda,1000,1,100\n"),
    ("a.csv", "student,size,processors,seconds\nAda,1e3,1,100.0\nAda,1000,1,101\n"),
  ]

  report = """
    Not charted, since no other processor count has the same size or size per processor:
      Ada: size 1,000 on 1 processor, 3 runs

    Check a.csv: runs that are also in b.csv are counted again (1 of 2).

    """
  with_tool(files, () => {
    expect run_command("b.csv a.csv") == CommandResult {
      exit_code: 1,
      stdout: report,
      stderr: "speedup: no experiment has two processor counts to compare\n",
    }
  })
}

// A row differs from the usual one in at most one way, so that files often share runs, or nearly
// do.
table Row       | student: Str | other_cells: Str     | same_as: Str {
  usual         | "Ada"        | "x,1000,2,52,"       | "usual"
  respelled     | " Ada"       | "x ,1e3,2.0,52.00,"  | "usual"
  noted         | "Ada"        | "x,1000,2,52,again"  | "usual"
  other_student | "ada"        | "x,1000,2,52,"       | "other student"
  other_machine | "Ada"        | "y,1000,2,52,"       | "other machine"
  other_size    | "Ada"        | "x,1001,2,52,"       | "other size"
  other_count   | "Ada"        | "x,1000,1,52,"       | "other count"
  other_time    | "Ada"        | "x,1000,2,52.00001," | "other time"
}

data File { has_student_column: Bool, rows: List<Row> } where 1 <= rows.size <= 5
type Files = List<File> where 1 <= it.size <= 5

fn File.text(self) -> Text {
  heading = if @has_student_column { "student" } else { "who" }
  rows = @rows.map(row => "{row.student},{row.other_cells}\n")
  "{heading},machine,size,processors,seconds,note\n{rows.join("")}"
}

fn File.has_run(self, row: Row, is_by_machine: Bool) -> Bool {
  as_usual = ["usual", "other machine"]
  @has_student_column and @rows.any(own => {
    own.same_as == row.same_as
      or (not is_by_machine and as_usual.has(own.same_as) and as_usual.has(row.same_as))
  })
}

// They aren't in alphabetical order, and one would be called Ada.
const paths: List<Text> = ["z.csv", "in/Ada.csv", "m.csv", "b.csv", "a.csv"]

test "every named student's run that an earlier file has is owned up to, and no other is" (
  files: Files,
  is_by_machine: Bool,
  is_summary: Bool,
) with scenarios {
  var expected = ""
  for later, file in files {
    if not file.has_student_column { continue }
    first_files = file.rows.map(row => files.find_where(each => each.has_run(row, is_by_machine)))
    for earlier in 0..later {
      again = first_files.count(first => first == earlier)
      if again == 0 { continue }
      expected.add(
        "Check {paths[later]}: runs that are also in {paths[earlier]} are counted again ({again} of {file.rows.size}).\n"
      )
    }
  }

  var command = paths[..files.size].join(" ")
  if is_by_machine { command.add(" --by machine") }
  if is_summary { command.add(" --summary") }
  with_tool([], () => {
    for at, file in files { write_file(paths[at], file.text()) }
    report = run_command(command).stdout
    expect report.count("counted again") == expected.count("\n")
    if not expected.is_empty() { expect report.ends_with("\n\n{expected}") }
  })
}

test "the paths of files whose runs are counted again can't control the terminal" with scenarios {
  runs = "student,size,processors,seconds\nAda,1000,1,100\nAda,1000,2,52\n"
  with_tool([("a\u{1b}.csv", runs), ("b\n.csv", runs)], () => {
    expect run_command("'a\u{1b}.csv' 'b\n.csv' -", input: runs).stdout.ends_with("""

      Check b\u{fffd}.csv: runs that are also in a\u{fffd}.csv are counted again (2 of 2).
      Check -: runs that are also in a\u{fffd}.csv are counted again (2 of 2).

      """)
  })
}
