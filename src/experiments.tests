import ./helpers { sort_rows }
import ./measurements
import ./sheets

// Shows each experiment's kind, and its setups as "size/processors".
fn outline(sorted: Sorted) -> List<Text> {
  sorted.experiments.map(experiment => {
    setups = experiment.measurements.map(each => "{each.setup.size}/{each.setup.processors}")
    "{experiment.kind.name} {setups.join(" ")}"
  })
}

test "one run can be the baseline of both kinds of experiment" {
  sorted = sort_rows(["400,4,1", "100,2,1", "100,1,1", "200,2,1", "999,5,1"])
  expect outline(sorted) == ["strong 100/1 100/2", "weak 100/1 200/2 400/4"]
  expect sorted.left_over.map(each => each.setup.size) == [999]
}

test "a size per processor needn't be whole, but has to match exactly" {
  sorted = sort_rows(["1000,3,1", "2000,6,1", "333,1,1", "4001,12,1"])
  expect outline(sorted) == ["weak 1000/3 2000/6"]
  expect fixed_size(:weak, sorted.experiments[0].measurements[1].setup)
    == Fraction { numerator: 1000, denominator: 3 }
}

test "sizes that a float can't tell apart are different" {
  sorted = sort_rows(["9007199254740992,1,1", "9007199254740993,2,1", "36028797018963969,4,1"])
  expect sorted.experiments.is_empty() and sorted.left_over.size == 3
}

test "repeats at one count aren't an experiment" {
  expect sort_rows(["100,4,1", "100,4,2"]).experiments.is_empty()
}

test "the baseline is the smallest count that was run" {
  expect sort_rows(["100,16,1", "100,4,3", "100,8,2"]).experiments[0].baseline().processors() == 4
}

test "a student can't borrow another's single-processor run" {
  text = "student,size,processors,seconds\nAda,100,1,9\nGrace,100,2,5\nGrace,100,4,3"
  sorted = sort(measurements.gather(sheets.parse(text, []).runs))
  expect outline(sorted) == ["strong 100/2 100/4"]
  expect sorted.left_over[0].setup.series.labels() == ["Ada"]
}
