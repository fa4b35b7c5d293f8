import skewbox { Displacement, PeriodicBox }
import ./model { Model, Recipe, Small, minus, squared }
import ./vectors { as_floats, moved }

test "the nearest copy is across a wall" {
  expect PeriodicBox([[10.0]]).displacement([1.0], [29.5])
    == Displacement { vector: [-1.5], shift: [-3] }
}

test "the nearest copy can be many boxes away, even when both points are in the box" {
  box = PeriodicBox([[10.0, 0.0], [52.0, 1.0]])
  expect box.displacement([0.0, 0.0], [31.0, 0.5]).length() == F64(1.25).sqrt()
  expect box.displacement([0.0, 0.0], [31.5, 0.5])
    == Displacement { vector: [-0.5, -0.5], shift: [2, -1] }
}

test "the shift leads to the copy, and none is nearer" (recipe: Recipe, p: [i16; 3], q: [i16; 3]) {
  unit = F64(1.0).ldexp(each(-1_070, -3, 0, 900))
  plain = recipe.model()
  box = plain.box(unit) else return
  from: [Int; 3] = [p[0], p[1], p[2]]
  to: [Int; 3] = [q[0], q[1], q[2]]

  found = box.displacement(as_floats(from, unit), as_floats(to, unit))
  vector = minus(moved(to, found.shift, plain.edges), from)
  expect found.vector == as_floats(vector, unit)
  expect plain.copies_within(minus(to, from), squared(vector)) == []

  // Small whole numbers often tie, so this tries the rules for ties too.
  expect box.displacement(as_floats(to, unit), as_floats(from, unit)).shift
    == minus([0; 3], found.shift)
  if squared(vector) == squared(minus(to, from)) { expect found.shift == [0, 0, 0] }
}

test "a point that ties with its copies stays where it is" {
  box = PeriodicBox([[2.0, 0.0, 0.0], [6.0, 2.0, 0.0], [4.0, -8.0, 2.0]])
  corner: [F64; 3] = [each(-1.0, 1.0), each(-1.0, 1.0), each(-1.0, 0.0, 1.0)]
  expect box.displacement([0.0; 3], corner).shift == [0, 0, 0]
}

test "the smallest float breaks a tie, though subtracting the points would lose it" {
  box = PeriodicBox([[1.0, 0.0], [7.0, 1.0]])
  speck = F64.from_bits(1)
  expect box.displacement([speck, 0.0], [0.5, 0.0]).shift == [0, 0]
  expect box.displacement([-speck, 0.0], [0.5, 0.0]).shift == [-1, 0]
}

test "a tie is broken exactly in a hexagonal box, whose edges differ in length only by rounding" {
  box = PeriodicBox([[3.615, 0.0], [-1.8075, 3.130681834680746]])
  from = [-0.09984337107731867, 0.1729337915048689]
  to = [-1.0035933710773186, 1.738274708845242]
  expect box.displacement(from, to).shift == [0, -1]
}

test "a point is no distance from its own copy" {
  box = PeriodicBox([[2.7, 0.1], [6.3, 13.1]])
  expect box.displacement([0.0, 0.0], [6.3, 13.1])
    == Displacement { vector: [0.0, 0.0], shift: [0, -1] }
}

test "a point that's only almost a copy is some way off" {
  // The float 10.1 is a little less than 10 plus the float 0.1. Neither subtraction here rounds.
  expect PeriodicBox([[10.0]]).displacement([0.1], [10.1]).vector == [F64(10.1) - 10.0 - 0.1]
}

test "a very short displacement points toward its copy" {
  box = PeriodicBox([[2.7, 0.1], [0.3, 13.1]])
  found = box.displacement([0.0, 0.0], [13.8, 13.6])
  expect found.vector == box.image([13.8, 13.6], found.shift).position
}

test "a shift is exact beyond what a float can count" {
  expect PeriodicBox([[3.0]]).displacement([0.0], [1e18])
    == Displacement { vector: [1.0], shift: [-333_333_333_333_333_333] }
}

test "a shift is refused only when it doesn't fit in an Int" {
  box = PeriodicBox([[1.0]])
  limit = F64(1.0).ldexp(63)
  expect box.displacement([0.0], [limit]).shift == [Int.min_value()]
  expect box.displacement([limit], [1.0]).shift == [Int.max_value()]
  expect box.displacement([limit], [0.0]) fails :too_far
}

test "points can be further apart than the largest float" {
  expect PeriodicBox([[1e308]]).displacement([-1e308], [1e308])
    == Displacement { vector: [0.0], shift: [-2] }
}

test "the search ends promptly in the thinnest box, from the furthest point" {
  box = PeriodicBox([[1e-300, 2e-300, 0.0], [0.3, -0.1, 0.7], [3e299, 1e300, -2e299]])
  expect box.displacement([5e-324, 0.0, 0.0], [1e308, -1e308, 1e307]) fails :too_far
}

test "a point that isn't finite is refused" {
  box = PeriodicBox([[1.0, 0.0], [0.0, 1.0]])
  bad = [0.0, each(F64.nan(), F64.infinity(), -F64.infinity())]
  expect box.displacement(bad, [0.0, 0.0]) fails :not_finite
  expect box.displacement([0.0, 0.0], bad) fails :not_finite
  expect box.displacement(bad, bad) fails :not_finite
}

test "no copy is nearer in a plane either" (a: [Small; 2], b: [Small; 2], slant: i16, p: [i16; 2]) {
  first = [a[0] + 3, a[1], 0]
  second = [b[0] + slant * first[0], b[1] + 3 + slant * first[1], 0]
  edges = [[F64(first[0]), F64(first[1])], [F64(second[0]), F64(second[1])]]
  if first[0] * second[1] == first[1] * second[0] {
    expect PeriodicBox(edges) fails :flat
    return
  }

  plain = Model { edges: [first, second, [0, 0, 1]] }
  found = PeriodicBox(edges).displacement([0.0, 0.0], [F64(p[0]), F64(p[1])])
  vector = moved([p[0], p[1], 0], [found.shift[0], found.shift[1], 0], plain.edges)
  expect found.vector == [F64(vector[0]), F64(vector[1])]
  expect plain.copies_within(vector, squared(vector)) == []
}
