import math { pi }
import skewbox { Displacement, PeriodicBox }
import ./model { Model, Recipe, Small, squared, volume }
import ./vectors { as_floats, moved }

test "flat boxes are refused" {
  expect PeriodicBox([[0.0]]) fails :flat
  expect PeriodicBox([[1.0, 2.0], [-3.0, -6.0]]) fails :flat
  expect PeriodicBox([[1.0, 2.0], [0.0, 0.0]]) fails :flat
  expect PeriodicBox([[1.0, 2.0, 3.0], [4.0, 5.0, 6.0], [7.0, 8.0, 9.0]]) fails :flat
}

test "boxes that only rounding keeps from being flat are refused" {
  expect PeriodicBox([[0.1, 0.2, 0.3], [0.4, 0.5, 0.6], [0.7, 0.8, 0.9]]) fails :flat
  expect PeriodicBox([[1.0, 0.0], [F64(pi).cos(), F64(pi).sin()]]) fails :flat
}

test "a plane is flat from a slant of 2^48, in any units" {
  unit = F64(1.0).ldexp(each(-1_074, 0, 900))
  expect PeriodicBox([[unit, 0.0], [F64((1 << 48) - 1) * unit, unit]]) succeeds
  expect PeriodicBox([[unit, 0.0], [F64(1 << 48) * unit, unit]]) fails :flat
}

test "the limit refuses a cube that's sheared far enough, and accepts a flat cell made from angles" {
  expect PeriodicBox([[1.0, 0.0, 0.0], [1e7, 1.0, 0.0], [1e7, 0.0, 1.0]]) succeeds
  expect PeriodicBox([[1.0, 0.0, 0.0], [2e7, 1.0, 0.0], [2e7, 0.0, 1.0]]) fails :flat

  // This is the usual formula for a cell, whose square root turns rounding into a height.
  angle = F64(120.0).to_radians()
  (cos, sin) = (angle.cos(), angle.sin())
  y = (cos - cos * cos) / sin
  height = (1.0 - cos * cos - y * y).sqrt()
  expect PeriodicBox([[1.0, 0.0, 0.0], [cos, sin, 0.0], [cos, y, height]]) succeeds
}

test "a box isn't flat for being small, large or thin" {
  width: F64 = each(1e-300, 1.0, 1e300)
  height: F64 = each(1e-300, 1.0, 1e300)
  short = PeriodicBox([[width, 0.0], [0.0, height]]).short_edges()
  expect short.map(edge => edge.length()) == [min(width, height), max(width, height)]
}

test "an edge that isn't finite is refused" {
  bad = each(F64.nan(), F64.infinity(), -F64.infinity())
  expect PeriodicBox([[1.0, 0.0], [bad, 1.0]]) fails :not_finite
}

test "short edges say how they're made from the given ones" {
  expect PeriodicBox([[10.0, 0.0], [31.5, 2.0]]).short_edges() == [
    Displacement { vector: [1.5, 2.0], shift: [-3, 1] },
    Displacement { vector: [7.0, -4.0], shift: [7, -2] },
  ]
}

test "a line's one edge is already short" {
  expect PeriodicBox([[-2.5]]).short_edges() == [Displacement { vector: [-2.5], shift: [1] }]
}

test "a short edge whose shift doesn't fit in an Int is refused" {
  box = PeriodicBox([[1e-30, 0.0], [1.0, 1.0]])
  expect box.short_edges() fails :too_far
}

test "short edges are equivalent to the given ones, and none could be shorter" (recipe: Recipe) {
  plain = recipe.model()
  short = (plain.box() else return).short_edges()
  vectors = short.map(edge => moved([0; 3], edge.shift, plain.edges))
  expect short.map(edge => edge.vector) == vectors.map(vector => as_floats(vector))
  expect volume(short[0].shift, short[1].shift, short[2].shift).abs() == 1

  // Anything shorter than an edge lies in the point, line or plane of those before it.
  [a, b, c] = vectors else panic("a box has three edges")
  axes = [[1, 0, 0], [0, 1, 0], [0, 0, 1]]
  expect plain.copies_within([0; 3], squared(a)) == [[0, 0, 0]]
  expect plain.copies_within([0; 3], squared(b)).all(v => axes.all(axis => volume(a, v, axis) == 0))
  expect plain.copies_within([0; 3], squared(c)).all(v => volume(a, b, v) == 0)
}

test "the same is true in a plane" (a: [Small; 2], b: [Small; 2], slant: i16) {
  first = [a[0] + 3, a[1], 0]
  second = [b[0] + slant * first[0], b[1] + 3 + slant * first[1], 0]
  if volume(first, second, [0, 0, 1]) == 0 { return }

  // The model's third edge is too long to matter.
  plain = Model { edges: [first, second, [0, 0, 100]] }
  edges = [[F64(first[0]), F64(first[1])], [F64(second[0]), F64(second[1])]]
  short = PeriodicBox(edges).short_edges()
  shifts = short.map(edge => [edge.shift[0], edge.shift[1], 0])
  vectors = shifts.map(shift => moved([0; 3], shift, plain.edges))
  expect short.map(edge => edge.vector) == vectors.map(v => [F64(v[0]), F64(v[1])])
  expect short.size == 2 and volume(shifts[0], shifts[1], [0, 0, 1]).abs() == 1
  expect plain.copies_within([0; 3], squared(vectors[0])) == [[0, 0, 0]]
  expect plain.copies_within([0; 3], squared(vectors[1]))
    .all(v => volume(vectors[0], v, [0, 0, 1]) == 0)
}
