// Vectors and matrices with an entry for each power.
import ./moments { max_powers }

pub type Vector = [F64; max_powers]

// A list of columns.
pub type Matrix = [Vector; max_powers]

// Vector code works on this many numbers at once, which leaves two powers over.
pub const lanes = 8
pub const rest = max_powers - lanes

expect rest == 2  // solve relies on this.

pub fn dot(a: Vector, b: Vector) -> F64 {
  var total = 0.0
  for k in 0..max_powers { total += a[k] * b[k] }
  total
}

// Returns a + factor * b.
pub fn add_scaled(take a: Vector, factor: F64, b: Vector) -> Vector {
  for k in 0..max_powers { a[k] += factor * b[k] }
  a
}

// Solves matrix * x = right for a symmetric matrix. Returns none unless it's positive definite.
pub simd fn solve(matrix: Matrix, right: Vector) -> Vector? {
  // The right side is eliminated as one more column. The bottom of each column fills a vector, and
  // the rows above that are done singly. upper[row] is a row as it was when it became the pivot.
  var bottom = [[0.0; lanes]; max_powers + 1], upper = [[0.0; max_powers + 1]; max_powers]
  for column in 0..=max_powers {
    entries = if column < max_powers { matrix[column] } else { right }
    for row in 0..rest { upper[row][column] = entries[row] }
    for lane in 0..lanes { bottom[column][lane] = entries[rest + lane] }
  }

  second_factor = upper[1][0] / upper[0][0]
  for column in 1..=max_powers { upper[1][column] -= second_factor * upper[0][column] }

  for pivot in 0..max_powers {
    for column in 0..=max_powers {
      if pivot >= rest and column >= pivot { upper[pivot][column] = bottom[column][pivot - rest] }
    }

    if not upper[pivot][pivot] > 0.0 { return none }
    var factors = [0.0; lanes]
    for lane in 0..lanes { factors[lane] = bottom[pivot][lane] / upper[pivot][pivot] }
    for column in 0..=max_powers {
      if column <= pivot { continue }
      for lane in 0..lanes { bottom[column][lane] -= factors[lane] * upper[pivot][column] }
    }
  }

  var solution = [0.0; max_powers]
  for row in reverse 0..max_powers {
    var remainder = upper[row][max_powers]
    for column in 0..max_powers {
      if column > row { remainder -= upper[row][column] * solution[column] }
    }

    solution[row] = remainder / upper[row][row]
  }

  solution
}
