// Least squares, done as geometry. To adjust for a variable is to remove the part of each other
// variable that lies along it.
pub type Vector = List<F64>

// What's left of a vector counts as nothing if it's this much shorter than it began.
const rounding_error = 1e-9

pub fn dot(a: [F64], b: [F64]) -> F64 {
  require a.size == b.size

  var total = 0.0
  for i, value in a { total += value * b[i] }
  total
}

pub fn length(vector: [F64]) -> F64 { dot(vector, vector).sqrt() }

pub fn add_multiple(edit vector: Vector, factor: F64, other: [F64]) {
  require vector.size == other.size

  for i, value in other { vector[i] += factor * value }
}

pub fn unit(vector: [F64]) -> Vector {
  size = length(vector)
  vector.map(value => value / size)
}

// Unit vectors at right angles to each other, which span the variables that are adjusted for.
pub type Adjustment { axes: List<Vector> }

pub fn Adjustment.new(variables: [Vector]) -> Adjustment {
  var adjustment = Adjustment { axes: [] }
  for variable in variables {
    if adjustment.remainder(variable) is some(rest) { adjustment.axes.push(unit(rest)) }
  }

  adjustment
}

// The part of a variable that the adjusted ones don't explain, or none if they explain it all.
pub fn Adjustment.remainder(self, variable: [F64]) -> Vector? {
  var rest = variable.list()
  for axis in @axes {
    along = dot(rest, axis)
    add_multiple(edit rest, -along, axis)
  }

  if length(rest) > rounding_error * length(variable) { rest } else { none }
}
