// The way from one point to a copy of another.

// `vector` is `to + shift[0] * edges[0] + shift[1] * edges[1] + … - from`, where the edges are the
// ones that the box was made with.
pub data Displacement<n> { vector: [F64; n], shift: [Int; n] }

pub fn Displacement.length(self) -> F64 {
  var squared = 0.0
  for x in @vector { squared += x * x }
  if F64.smallest_normal() <= squared <= F64.max_value() { return squared.sqrt() }

  // The squares have left a float's range, which hypot avoids, though it's slower.
  var length = 0.0
  for x in @vector { length = length.hypot(x) }
  length
}
