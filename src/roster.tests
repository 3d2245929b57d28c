import ./measurements

// The file has one run, which is `student`'s if there's a column to say so.
fn hand_in(path: Str, student: Str? = none) -> HandIn {
  text: Text = match student {
    some(name) => "student,size,processors,seconds\n{name},8,1,10\n"
    none => "size,processors,seconds\n8,1,10\n"
  }

  sheet = sheets.parse(text, []) catch e { panic("{e.message}") }
  file_name: Text? = if path == "-" { none } else { path.cut_last('/').1 else path }
  HandIn { path, file_name, sheet }
}

fn students(hand_ins: [HandIn]) -> List<Text> {
  join(hand_ins).map(run => run.setup.series.student)
}

test "a file with no student column is called by its name, without folder or last extension" {
  paths = ["week.1/Ada Lovelace.csv", "bo.v2.csv", "cy", ".di", "-"]
  expect students(paths.map(path => hand_in(path))) == ["Ada Lovelace", "bo.v2", "cy", ".di", "-"]
}

test "a file's student is called by its path if another file's would have the same name" {
  expect students([hand_in("ada/runs.csv"), hand_in("runs.txt"), hand_in("in/bo.csv")])
    == ["ada/runs.csv", "runs.txt", "bo"]
  expect students([hand_in("Cy.csv"), hand_in("cy.csv"), hand_in("class.csv", "Cy")])
    == ["Cy.csv", "cy", "Cy"]
  expect students([hand_in("-"), hand_in("-.csv")]) == ["-", "-.csv"]
}

test "the name of a file that has a student column is nobody's" {
  expect students([hand_in("ada.csv"), hand_in("in/ada.csv", "Bo")]) == ["ada", "Bo"]
}

test "one file's path can push another to its path too" {
  expect students([hand_in("a.csv.txt"), hand_in("a.csv"), hand_in("class.csv", "a")])
    == ["a.csv.txt", "a.csv", "a"]
}

test "runs stay apart even if a file's path is another file's student" {
  name = each("ada", "-")
  hand_ins = [hand_in(name), hand_in("class.csv", name)]
  expect students(hand_ins) == [name, name]
  expect measurements.gather(join(hand_ins)).size == 2
}

test "a named student's runs join across files" {
  [both] = measurements.gather(join([hand_in("monday.csv", "Ada"), hand_in("tuesday.csv", "Ada")]))
    else panic("they should be repeats")
  expect both.times.size == 2
}
