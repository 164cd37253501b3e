// Vectors and matrices with an entry for each power, for the plain fit.
import ../numerics/moments { max_powers }

pub type Vector = [F64; max_powers]
pub type Matrix = [Vector; max_powers]

pub fn dot(a: Vector, b: Vector) -> F64 {
  var total = 0.0
  for k in 0..max_powers { total += a[k] * b[k] }
  total
}

// Returns a + factor * b.
pub fn add_scaled(take a: Vector, factor: F64, b: Vector) -> Vector {
  for k in 0..max_powers { a[k] += factor * b[k] }
  a
}

// Solves matrix * x = right for a symmetric matrix. Returns none unless it's positive definite.
pub fn solve(take matrix: Matrix, take right: Vector) -> Vector? {
  for pivot in 0..max_powers {
    if not matrix[pivot][pivot] > 0.0 { return none }
    for row in pivot + 1..max_powers {
      factor = matrix[row][pivot] / matrix[pivot][pivot]
      matrix[row] = add_scaled(matrix[row], -factor, matrix[pivot])
      right[row] -= factor * right[pivot]
    }
  }

  for row in reverse 0..max_powers {
    for column in row + 1..max_powers { right[row] -= matrix[row][column] * right[column] }
    right[row] /= matrix[row][row]
  }

  right
}
