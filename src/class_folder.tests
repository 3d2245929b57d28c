// Charts a class's files one after another, into one folder.
import server/scenarios { run_command, write_file }
import ./tool { chart_paths, saved_chart, with_tool }

table Student | name: Str      | spelled: Str {
  ada         | "Ada"          | "ada"
  lovelace    | "Ada Lovelace" | "ada-lovelace"
  dotted      | "ada.v2"       | "ada-v2"
  accented    | "Zoë_(final)"  | "zoë-final"
  numbered    | "007"          | "007"
}

type Folder = here | dotted | nested

// Where a file says whose it is. Only the student column is in the charts' titles.
type Naming = in_file_name | in_column
data HandIn { student: Student, naming: Naming, folder: Folder, is_by_machine: Bool }
type Class = List<HandIn> where 1 <= it.size <= 6

fn HandIn.path(self) -> Text {
  folder = match @folder {
    :here => "./"
    :dotted => "week.1/"
    :nested => "class/week 2/"
  }

  if @naming is :in_column { "{folder}runs.txt" } else { "{folder}{@student.name}.csv" }
}

// It has a strong and a weak experiment. The baseline's time tells whose a chart is.
fn HandIn.contents(self) -> Text {
  (heading, cell): (Text, Text) = if @naming is :in_column {
    ("student,", "{@student.name},")
  } else {
    ("", "")
  }

  rows = ["8,1,{@baseline_seconds()}", "8,2,6", "16,2,11"].map(run => "{cell}x,{run}\n")
  "{heading}machine,size,processors,seconds\n{rows.join("")}"
}

fn HandIn.baseline_seconds(self) -> Int { 10 + Int(@student) }

test "each student's report still points to their own charts at the end" (class: Class)
    with scenarios {
  with_tool([], () => {
    reports = class.map(hand_in => {
      write_file(hand_in.path(), hand_in.contents())
      run_command(
        "'{hand_in.path()}' {if hand_in.is_by_machine { "--by machine" } else { "" }}"
      ).stdout
    })

    for at, hand_in in class {
      paths = chart_paths(reports[at])
      for path in paths {
        expect saved_chart(path).contains("median {hand_in.baseline_seconds()} s")
      }

      start =
        "plots/{hand_in.student.spelled}{if hand_in.is_by_machine { "-machine-x" } else { "" }}"
      expect paths == ["{start}-strong-8.svg", "{start}-weak-8.svg"]
      expect reports[at].starts_with(hand_in.student.name) == (hand_in.naming is :in_column)
    }
  })
}
