// A slow, plain model of a box with whole coordinates, which shares no code with the package. It
// knows nothing of short edges: it tries every whole vector, and asks whether that reaches a copy.

import skewbox { PeriodicBox }
import ./vectors { edges_as_floats }

pub type Small = Int where -5 <= it <= 5
pub type Axis = Int where 0 <= it <= 2

// Adds a multiple of one edge to another, which slants a box without changing its copies.
pub data Shear { edge: Axis, along: Axis, times: i8 }

pub data Model { edges: [[Int; 3]; 3] }

// Generated numbers lean toward 0, so they're added to a cube, or most boxes would be flat.
pub data Recipe { dents: [[Small; 3]; 3], shears: [Shear; 3] }

pub fn Recipe.model(self) -> Model {
  var edges = [[3, 0, 0], [0, 3, 0], [0, 0, 3]]
  for edge in 0..3 {
    for axis in 0..3 { edges[edge][axis] += @dents[edge][axis] }
  }

  for shear in @shears {
    if shear.edge == shear.along { continue }
    for axis in 0..3 {
      edges[shear.edge][axis] += edges[shear.along][axis] * (shear.times / 4)
    }
  }

  Model { edges }
}

pub fn plus(a: [Int; 3], b: [Int; 3]) -> [Int; 3] { [a[0] + b[0], a[1] + b[1], a[2] + b[2]] }
pub fn minus(a: [Int; 3], b: [Int; 3]) -> [Int; 3] { [a[0] - b[0], a[1] - b[1], a[2] - b[2]] }
pub fn squared(v: [Int; 3]) -> Int { v.sum(x => x * x) }

pub fn volume(a: [Int; 3], b: [Int; 3], c: [Int; 3]) -> Int {
  a[0] * (b[1] * c[2] - b[2] * c[1])
    - a[1] * (b[0] * c[2] - b[2] * c[0])
    + a[2] * (b[0] * c[1] - b[1] * c[0])
}

// Returns the real box, or none if it's flat, in which case the package has to refuse it.
pub fn Model.box(self, unit: F64 = 1.0) -> PeriodicBox<3>? {
  [a, b, c] = @edges
  given = edges_as_floats(@edges, unit)
  if volume(a, b, c) != 0 { return PeriodicBox(given) }
  expect PeriodicBox(given) fails :flat
  none
}

// Every copy of the point whose squared distance from the origin is under the limit.
pub fn Model.copies_within(self, point: [Int; 3], limit: Int) -> List<[Int; 3]> {
  [a, b, c] = @edges
  whole = volume(a, b, c)
  reach = limit.isqrt()
  var found = List<[Int; 3]>()
  for x in -reach..=reach {
    for y in -reach..=reach {
      for z in -reach..=reach {
        if squared([x, y, z]) >= limit { continue }
        gap = minus([x, y, z], point)
        parts = [volume(gap, b, c), volume(a, gap, c), volume(a, b, gap)]
        if parts.all(each_part => each_part % whole == 0) { found.push([x, y, z]) }
      }
    }
  }

  found
}
