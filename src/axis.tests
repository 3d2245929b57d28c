test "each doubling takes the same room on a logarithmic axis" {
  axis = Axis.logarithmic([1.0, 64.0], 0.0, 672.0)
  expect [1.0, 2.0, 4.0, 64.0].map(value => axis.pixel(value)) == [36.0, 136.0, 236.0, 636.0]
  expect axis.ticks() == [1.0, 2.0, 4.0, 8.0, 16.0, 32.0, 64.0]
}

test "a linear axis starts at zero, and can run upward" {
  axis = Axis.from_zero([40.0, 100.0], 106.0, 0.0)
  expect (axis.pixel(0.0), axis.pixel(100.0)) == (106.0, 6.0)
  expect axis.ticks() == [0.0, 20.0, 40.0, 60.0, 80.0, 100.0]
}

type Whole = Int where it >= 1

test "any values fit on the axis, with a few ticks" (a: Whole, b: Whole, c: Whole) {
  values = [1.0, F64(a) / F64(b), F64(c)]
  for axis in [Axis.logarithmic(values, 0.0, 400.0), Axis.from_zero(values, 0.0, 400.0)] {
    expect 2 <= axis.ticks().size <= 9
    for value in axis.ticks() + values { expect 0.0 <= axis.pixel(value) <= 400.0 }
  }
}

test "a label gives way to an earlier one" {
  labels = [50.0, 0.0, 35.0, 20.0].map(center => Label { text: "", center, width: 20.0 })
  expect without_overlaps(labels).map(label => label.center) == [50.0, 0.0, 20.0]
}
