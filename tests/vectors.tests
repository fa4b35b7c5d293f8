// Helpers for the models, whose coordinates are whole numbers of some unit. They share no code with
// the package.

import random { Rng }

pub fn any_vector<n>(edit rng: Rng, most: Int) -> [Int; n] {
  var vector = [0; n]
  for edit x in vector { x = rng.between(-most, most) }
  vector
}

// The copy of a point that a shift leads to.
pub fn moved<n>(point: [Int; n], shift: [Int; n], edges: [[Int; n]; n]) -> [Int; n] {
  var sum = point
  for edge in 0..n {
    for axis in 0..n { sum[axis] += shift[edge] * edges[edge][axis] }
  }

  sum
}

pub fn as_floats<n>(vector: [Int; n], unit: F64 = 1.0) -> [F64; n] {
  var point = [0.0; n]
  for axis in 0..n { point[axis] = F64(vector[axis]) * unit }
  point
}

pub fn edges_as_floats<n>(edges: [[Int; n]; n], unit: F64) -> [[F64; n]; n] {
  var given = [[0.0; n]; n]
  for edge in 0..n { given[edge] = as_floats(edges[edge], unit) }
  given
}
