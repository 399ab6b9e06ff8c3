// The little linear algebra that the analysis needs.

pub type Matrix = List<List<F64>>

pub fn dot(a: [F64], b: [F64]) -> F64 {
  var sum = 0.0
  for at, x in a { sum += x * b[at] }

  sum
}

pub fn times(matrix: [List<F64>], vector: [F64]) -> List<F64> {
  matrix.map(row => dot(row, vector))
}

// Takes `amount` times `other` away from `row`.
pub fn subtract(edit row: [F64], amount: F64, other: [F64]) {
  for at, x in other { row[at] -= amount * x }
}

pub fn identity(size: Size, scale: F64 = 1.0) -> Matrix {
  List.filled_by(size, row => List.filled_by(size, column => if row == column {
    scale
  } else {
    0.0
  }))
}

// The matrix has to be symmetric and positive definite, so no rows need swapping.
pub fn inverse(matrix: [List<F64>]) -> Matrix {
  size = matrix.size
  ones = identity(size)
  var rows = List.filled_by(size, at => matrix[at] + ones[at])
  for at in 0..size {
    pivot = rows[at].map(x => x / rows[at][at])
    for edit row in rows {
      amount = row[at]
      subtract(edit row, amount, pivot)
    }

    rows[at] = pivot
  }

  rows.map(row => row[size..].list())
}

expect inverse([[2.0, 1.0], [1.0, 1.0]]) == [[1.0, -1.0], [-1.0, 2.0]]
