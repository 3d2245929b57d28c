fn run_of(student: Str, size: Positive, processors: Positive, nanoseconds: Positive) -> Run {
  Run { setup: Setup { series: runs.Series { student }, size, processors }, nanoseconds }
}

test "only runs with the same student, size and count are repeats" {
  measured = gather([
    run_of("Grace", 100, 2, 1),
    run_of("Ada", 101, 2, 2),
    run_of("Ada", 100, 2, 9),
    run_of("Ada", 100, 1, 4),
    run_of("Ada", 100, 2, 5),
  ])

  expect measured.map(each => each.times) == [[4], [5, 9], [2], [1]]
}

test "the median ignores one slow repeat, and the range shows it" {
  measured = gather([900, 10, 12].map(time => run_of("Ada", 1, 1, time)))[0]
  expect (measured.fastest(), measured.median(), measured.slowest()) == (20, 24, 1800)
}

test "the median of an even number of repeats is halfway between the middle two" {
  measured = gather([4, 1, 9, 3].map(time => run_of("Ada", 1, 1, time * 1_000_000_000)))[0]
  expect seconds(measured.median()) == 3.5
}

test "the longest times don't overflow" {
  measured = gather([run_of("Ada", 1, 1, Int.max_value()), run_of("Ada", 1, 1, Int.max_value())])[0]
  expect measured.median() == measured.slowest()
}
