// Least squares for a few columns, with no negative weights.
import math

// A column that keeps less than this share of its length, once the earlier ones are taken out of
// it, is too like them for its weight to mean anything.
const least_independence = 1e-7

// Sums of squared errors that differ by less than this are taken as a tie.
pub const error_tolerance = 1e-15

pub data Solution { weights: List<F64>, squared_error: F64 }

// Returns the weights, none of them negative, that bring the weighted sum of the columns closest to
// `wanted`. The best answer is the ordinary one for some subset of the columns, so this tries them
// all.
pub fn nonnegative(columns: [List<F64>], wanted: [F64]) -> Solution {
  require columns.size <= 8

  var best = solution(columns, wanted, List.filled(columns.size, 0.0))
  for subset in 1..1 << columns.size {
    weights = solve(columns, wanted, subset) else continue
    if not weights.all(weight => weight >= 0.0) { continue }
    candidate = solution(columns, wanted, weights)
    if candidate.squared_error < best.squared_error - error_tolerance { best = candidate }
  }

  best
}

fn solution(columns: [List<F64>], wanted: [F64], take weights: List<F64>) -> Solution {
  var errors = copy wanted
  for at, column in columns { subtract(edit errors, weights[at], column) }
  Solution { weights, squared_error: math.dot(errors, errors) }
}

fn subtract(edit values: [F64], times: F64, amounts: [F64]) {
  for at, amount in amounts { values[at] -= times * amount }
}

// A direction at right angles to the earlier ones, and the weights on the columns that make it.
data Direction { values: List<F64>, weights: List<F64> }

// Ordinary least squares, by Gram-Schmidt, on the columns whose bits are set in `subset`. Returns
// none if they aren't independent.
fn solve(columns: [List<F64>], wanted: [F64], subset: Int) -> List<F64>? {
  var directions = List<Direction>()
  var weights = List.filled(columns.size, 0.0), unexplained = copy wanted
  for at, column in columns {
    if ((subset >> at) & 1) == 0 { continue }
    var direction = Direction { values: column, weights: List.filled(columns.size, 0.0) }
    direction.weights[at] = 1.0
    for earlier in directions {
      overlap = share_along(earlier.values, direction.values)
      subtract(edit direction.values, overlap, earlier.values)
      subtract(edit direction.weights, overlap, earlier.weights)
    }

    if length(direction.values) <= least_independence * length(column) { return none }
    explained = share_along(direction.values, unexplained)
    subtract(edit unexplained, explained, direction.values)
    subtract(edit weights, -explained, direction.weights)
    directions.push(direction)
  }

  weights
}

fn share_along(direction: [F64], values: [F64]) -> F64 {
  math.dot(direction, values) / math.dot(direction, direction)
}

fn length(values: [F64]) -> F64 { math.dot(values, values).sqrt() }
