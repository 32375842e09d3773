// Finds the small move of every corner that best balances a set of springs. This is one round of
// the Gauss-Newton method.
import ../geometry { Point, point }

// Moving `corner` by some offset adds `direction.dot(offset)` to a spring's error.
pub data Lever { corner: Size, direction: Point }

// There are three unknowns for each corner. The matrix is symmetric, so only the part on and below
// its diagonal is used.
pub type Equations { matrix: List<List<F64>>, forces: List<F64> }

pub fn Equations.new(corner_count: Size) -> Equations {
  Equations {
    matrix: List.filled_by(3 * corner_count, row => List.filled(row / 3 * 3 + 3, 0.0)),
    forces: List.filled(3 * corner_count, 0.0),
  }
}

// Adds a spring that's `error` away from where it wants to be.
pub fn Equations.add_spring(edit self, stiffness: F64, error: F64, levers: [Lever]) {
  for lever in levers {
    @add_row(3 * lever.corner, stiffness * lever.direction.x, error, levers)
    @add_row(3 * lever.corner + 1, stiffness * lever.direction.y, error, levers)
    @add_row(3 * lever.corner + 2, stiffness * lever.direction.z, error, levers)
  }
}

fn Equations.add_row(edit self, number: Size, weight: F64, error: F64, levers: [Lever]) {
  @forces[number] -= weight * error
  edit row = @matrix[number]
  for lever in levers {
    column = 3 * lever.corner
    if column > number { continue }
    row[column] += weight * lever.direction.x
    row[column + 1] += weight * lever.direction.y
    row[column + 2] += weight * lever.direction.z
  }
}

// Adds a spring that wants to move one corner by `offset`, and is as stiff in every direction.
pub fn Equations.add_tether(edit self, stiffness: F64, corner: Size, offset: Point) {
  for axis, part in [offset.x, offset.y, offset.z] {
    number = 3 * corner + axis
    @matrix[number][number] += stiffness
    @forces[number] += stiffness * part
  }
}

// Resists any difference between the moves of two corners.
pub fn Equations.add_link(edit self, stiffness: F64, one: Size, other: Size) {
  for axis in 0..3 {
    (low, high) = (3 * min(one, other) + axis, 3 * max(one, other) + axis)
    @matrix[low][low] += stiffness
    @matrix[high][high] += stiffness
    @matrix[high][low] -= stiffness
  }
}

// Returns each corner's move. Every corner needs a tether, or there may be no single answer.
pub fn Equations.solve(take self) -> List<Point> {
  factor(edit @matrix)
  edit moves = @forces
  for i, row in @matrix { moves[i] = (moves[i] - dot(row, moves, i)) / row[i] }

  for i, row in reverse @matrix {
    moves[i] /= row[i]
    for k in 0..i { moves[k] -= row[k] * moves[i] }
  }

  List.filled_by(moves.size / 3, i => point(moves[3 * i], moves[3 * i + 1], moves[3 * i + 2]))
}

// Replaces the matrix with its Cholesky factor.
fn factor(edit matrix: List<List<F64>>) {
  for i in 0..matrix.size {
    for j in 0..=i {
      rest = matrix[i][j] - dot(matrix[i], matrix[j], j)
      matrix[i][j] = if j == i { rest.sqrt() } else { rest / matrix[j][j] }
    }
  }
}

fn dot(one: List<F64>, other: List<F64>, count: Size) -> F64 {
  var total = 0.0
  for k in 0..count { total += one[k] * other[k] }
  total
}
