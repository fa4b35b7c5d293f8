// The way from one point to a copy of another.

import ./exact { SpecBasis, SpecVector, shift_of }

// `vector` is `to + shift[0] * edges[0] + shift[1] * edges[1] + … - from`, where the edges are the
// ones that the box was made with.
pub data Displacement<n> { vector: [F64; n], shift: [Int; n] }

pub fn Displacement.length(self) -> F64 {
  var squared = 0.0
  for x in @vector { squared += x * x }
  if F64.smallest_normal() <= squared <= F64.max_value() { return squared.sqrt() }

  // The squares have left a float's range, which hypot avoids, though it's slower.
  var length = 0.0
  for x in @vector { length = length.hypot(x) }
  length
}

// The shifts of some edges, with a zero for each of the three that's missing.
pub spec fn shifts_of<n>(edges: [Displacement<n>]) -> SpecBasis {
  SpecBasis { a: shift_at(edges, 0), b: shift_at(edges, 1), c: shift_at(edges, 2) }
}

spec fn shift_at<n>(edges: [Displacement<n>], number: Int) -> SpecVector {
  if edges.get(number) is some(edge) {
    shift_of(edge.shift)
  } else {
    SpecVector { x: 0, y: 0, z: 0 }
  }
}
