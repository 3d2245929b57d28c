test "finds the line through points that lie on one" {
  found = nonnegative([[1.0, 1.0, 1.0], [0.0, 1.0, 2.0]], [3.0, 5.0, 7.0])
  expect found.weights[0].is_near(3.0, 1e-12) and found.weights[1].is_near(2.0, 1e-12)
}

test "a slope that would be negative is zero, and the rest is fitted again" {
  found = nonnegative([[1.0, 1.0, 1.0], [0.0, 1.0, 2.0]], [7.0, 5.0, 3.0])
  expect found == Solution { weights: [5.0, 0.0], squared_error: 8.0 }
}

test "a repeated or empty column gets no weight" {
  expect nonnegative([[1.0, 2.0], [2.0, 4.0], [0.0, 0.0]], [3.0, 6.0]).weights == [3.0, 0.0, 0.0]
}

type Small = Int where -9 <= it <= 9

// The error is convex, so these conditions on its slopes hold at the best answer and nowhere else.
test "no weight can be raised or lowered to do better" (rows: List<(Small, Small, Small, Small)>) {
  columns: List<List<F64>> = [
    rows.map(row => F64(row.0)),
    rows.map(row => F64(row.1)),
    rows.map(row => F64(row.2)),
  ]
  weights = nonnegative(columns, rows.map(row => F64(row.3))).weights
  for at, column in columns {
    var slope = 0.0
    for i, row in rows {
      fitted = weights[0] * F64(row.0) + weights[1] * F64(row.1) + weights[2] * F64(row.2)
      slope += (fitted - F64(row.3)) * column[i]
    }

    expect weights[at] >= 0.0 and slope > -1e-6
    if weights[at] > 0.0 { expect slope < 1e-6 }
  }
}
