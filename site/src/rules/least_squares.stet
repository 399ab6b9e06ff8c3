// Finds how much of each column it takes to come closest to some values.
import ./matrix { Matrix, dot }

// There's one of `amounts` for each column, and `covariance` is theirs if a value's noise has a
// variance of 1. `spare_values` are those beyond the one that each column uses up, and `scatter` is
// the standard deviation of the values around the solution, or 0 if none is spare.
pub data Solution { amounts: List<F64>, covariance: Matrix, spare_values: Int, scatter: F64 }

// No column may be a weighted sum of the others.
pub fn solve(columns: [List<F64>], values: [F64]) -> Solution {
  covariance = matrix.inverse(columns.map(column => matrix.times(columns, column)))
  amounts = matrix.times(covariance, matrix.times(columns, values))
  spare_values = values.size - columns.size
  scatter = scatter_around(columns, amounts, values, spare_values)
  Solution { amounts, covariance, spare_values, scatter }
}

fn scatter_around(columns: [List<F64>], amounts: [F64], values: [F64], spare_values: Int) -> F64 {
  if spare_values == 0 { return 0.0 }
  var residuals = values.list()
  for at, column in columns { matrix.subtract(edit residuals, amounts[at], column) }

  (dot(residuals, residuals) / F64(spare_values)).sqrt()
}

test "a line through two pairs of points goes through their averages" {
  found = solve([[1.0, 1.0, 1.0, 1.0], [-1.0, -1.0, 1.0, 1.0]], [1.0, 3.0, 7.0, 9.0])
  expect found.amounts == [5.0, 3.0] and found.covariance == [[0.25, 0.0], [0.0, 0.25]]
  expect found.spare_values == 2 and found.scatter == 2.0.sqrt()
}
