import ./helpers { experiment_of, experiments_of, runs_of }

// Each student gets one experiment.
fn names_for(students: [Text]) -> List<Text> {
  timed = students.flat_map(student => runs_of(student, [(1, 1), (2, 1)]))
  var names = FileNames()
  experiments_of(timed).map(each => names.next(each))
}

test "a name says whose experiment it is, and which" {
  expect names_for(["Zoë O'Neil"]) == ["zoë-o-neil-strong-8.svg"]
  var names = FileNames()
  expect names.next(experiment_of(["1000,3,1", "2000,6,1"])) == "weak-1000over3.svg"
}

test "a student's name can't choose the folder, or be too long for a file" {
  expect names_for(["../../etc/passwd"]) == ["etc-passwd-strong-8.svg"]
  expect names_for(["é".repeat(300)]) == ["{"é".repeat(40)}-strong-8.svg"]
}

test "students who are spelled alike don't share a file" {
  expect names_for(["Ada", "ada", "ada!"])
    == ["ada-strong-8.svg", "ada-strong-8_2.svg", "ada-strong-8_3.svg"]
  expect names_for(["Strauss", "Strauß"]) == ["strauss-strong-8.svg", "strauß-strong-8_2.svg"]
  expect names_for(["Zoe\u{308}", "Zo\u{eb}"]) == ["zoë-strong-8.svg", "zoë-strong-8_2.svg"]
}

test "every name is different" (students: List<Text>) {
  names = names_for(students)
  expect Set.of(names.map(name => unicode.fold_full(name))).size == Set.of(students).size
}

test "the input's name loses its last extension, and is spelled as a student's would be" {
  (input_name, student): (Text, Text) = each(
    ("Zoë O'Neil.CSV", "Zoë O'Neil"),
    ("ada.2.csv", "ada.2"),
    ("ada", "ada"),
    (".ada", ".ada"),
    ("+++.csv", "+++"),
    ("{"é".repeat(120)}.csv", "é".repeat(120)),
  )

  var names = FileNames(input_name)
  expect [names.next(experiment_of(["8,1,2", "8,2,1"]))] == names_for([student])
}
