// Measures the edges of boxes that were made from cells, with none of the package's formulas.

import big { Integer }
import math
import random { Rng }
import skewbox { PeriodicBox, box_from_cell, box_from_plane_cell, find_links }

fn length_of<n>(edge: [F64; n]) -> F64 { edge.sum(x => x * x).sqrt() }

// These allow a hundredth of the error that's promised, which leaves room for their own rounding.
fn has_length<n>(edge: [F64; n], length: F64) -> Bool {
  (length_of(edge) - length).abs() <= 1e-14 * length
}

fn have_angle<n>(first: [F64; n], second: [F64; n], degrees: F64) -> Bool {
  dot = math.dot(first, second)
  (dot / length_of(first) / length_of(second) - degrees.to_radians().cos()).abs() <= 1e-14
}

// A float's exact value, in units that are small enough for any.
fn exact(x: F64) -> Integer {
  (fraction, exponent) = x.frexp()
  digits = Integer.from_float(fraction.ldexp(53)) else panic("it's finite")
  digits.shl(exponent + 1_074)
}

// Twice the amount by which two edges' dot product falls short of what it is on paper.
fn shortfall<n>(edges: [[F64; n]; n], lengths: [F64; n], i: Int, j: Int, degrees: F64) -> Integer {
  twice_cosine = [(0.0, 2), (60.0, 1), (90.0, 0), (120.0, -1)].first_where(row => row.0 == degrees)
    else panic("no other cosine is exact")

  var rest = exact(lengths[i]).mul(exact(lengths[j])).mul_int(twice_cosine.1)
  for axis in 0..n {
    rest = rest.sub(exact(edges[i][axis]).mul(exact(edges[j][axis])).mul_int(2))
  }

  rest
}

fn has_no_long_edge<n>(edges: [[F64; n]; n], lengths: [F64; n]) -> Bool {
  every at in 0..n { not shortfall(edges, lengths, at, at, 0.0).negative }
}

// Whether no shift at all leads further than it does on paper. That's when the matrix of shortfalls
// is positive semidefinite, which is when none of its principal minors is negative.
fn has_no_far_copy<n>(edges: [[F64; n]; n], lengths: [F64; n], angles: [F64; 3]) -> Bool {
  [aa, bb, cc, bc, ac, ab] = [(0, 0), (1, 1), (2, 2), (1, 2), (0, 2), (0, 1)].map(((i, j)) => {
    if j >= n { return Integer.from_int(0) }
    shortfall(edges, lengths, i, j, if i == j { 0.0 } else { angles[3 - i - j] })
  }) else panic("there are six pairs")

  pairs = [bb.mul(cc).sub(bc.mul(bc)), aa.mul(cc).sub(ac.mul(ac)), aa.mul(bb).sub(ab.mul(ab))]
  whole =
    aa.mul(pairs[0]).sub(ab.mul(ab.mul(cc).sub(bc.mul(ac)))).add(ac.mul(ab.mul(bc).sub(bb.mul(ac))))

  [aa, bb, cc, pairs[0], pairs[1], pairs[2], whole].all(minor => not minor.negative)
}

fn check_cell(lengths: [F64; 3], angles: [F64; 3]) {
  [a, b, c] = box_from_cell(lengths, angles).edges
  expect a == [lengths[0], 0.0, 0.0] and b[1] > 0.0 and b[2] == 0.0 and c[2] > 0.0
  expect has_length(b, lengths[1]) and has_length(c, lengths[2])
  expect has_no_long_edge([a, b, c], lengths)
  expect have_angle(b, c, angles[0]) and have_angle(a, c, angles[1]) and have_angle(a, b, angles[2])
}

fn any_length(edit rng: Rng) -> F64 {
  [1e-100, 1e100, 1.0 + rng.float(), F64(10.0).pow(200.0 * rng.float() - 100.0)][rng.below(4)]
}

// It's often very near one end, but at least 10^-digits of the range away from it.
fn any_between(edit rng: Rng, low: F64, high: F64, digits: F64) -> F64 {
  gap = (high - low) / 2.0
    * F64(10.0).pow(-rng.float() * if rng.below(3) == 0 { 1.0 } else { digits })
  if rng.below(2) == 0 { low + gap } else { high - gap }
}

test "angles are accepted just when their cosines leave a volume" {
  alpha = F64(10 * each(1..18))
  for beta in 10..180 by 10 {
    for gamma in 10..180 by 10 {
      angles = [alpha, F64(beta), F64(gamma)]
      [x, y, z] = angles.map(angle => angle.to_radians().cos()) else panic("there are three angles")
      if 1.0 - x * x - y * y - z * z + 2.0 * x * y * z > 1e-9 {
        check_cell([2.0, 3.0, 5.0], angles)
      } else {
        expect box_from_cell([2.0, 3.0, 5.0], angles) fails :bad_cell
      }
    }
  }
}

test "any cell that's flat in decimals is refused, however many places they have" (seed: u64) {
  var rng = random.new(seed)
  places = each(1, 2, 3, 6, 12, 16)
  straight = 180 * Int(10).pow(places)
  (first, second) = (rng.between(1, straight - 1), rng.between(1, straight - 1))
  third = each((first - second).abs(), min(first + second, 2 * straight - first - second))
  var angles = [first, second, third].map(digits => F64.from_decimal(digits, -places))
  rng.shuffle(edit angles)
  expect box_from_cell([10.0; 3], [angles[0], angles[1], angles[2]]) fails :bad_cell
}

test "a cell has its lengths and angles, even when it's nearly flat" (seed: u64) {
  var rng = random.new(seed)

  // Between them, these leave a volume that's above the limit for flat.
  (first_digits, second_digits, third_digits) =
    each((1.0, 1.0, 11.0), (10.0, 1.0, 2.0), (5.0, 5.0, 3.0))
  first = any_between(edit rng, 0.0, 180.0, first_digits)
  second = any_between(edit rng, 0.0, 180.0, second_digits)
  (least, most) = ((first - second).abs(), min(first + second, 360.0 - first - second))
  var angles = [first, second, any_between(edit rng, least, most, third_digits)]
  rng.shuffle(edit angles)
  check_cell([any_length(edit rng), any_length(edit rng), any_length(edit rng)], angles)
}

test "so does a cell in a plane" (seed: u64) {
  var rng = random.new(seed)
  lengths = [any_length(edit rng), any_length(edit rng)]
  gamma = any_between(edit rng, 0.0, 180.0, 14.0)
  [a, b] = box_from_plane_cell(lengths, gamma).edges
  expect a == [lengths[0], 0.0] and b[1] > 0.0
  expect has_length(b, lengths[1]) and have_angle(a, b, gamma)
  expect has_no_long_edge([a, b], lengths)
}

test "where every angle is 60, 90 or 120, no copy is further than it is on paper" (seed: u64) {
  var rng = random.new(seed)
  for alpha in [60.0, 90.0, 120.0] {
    for beta in [60.0, 90.0, 120.0] {
      for gamma in [60.0, 90.0, 120.0] {
        angles = [alpha, beta, gamma]
        if alpha + beta + gamma == 360.0 or angles.sorted() == [60.0, 60.0, 120.0] { continue }
        lengths = [any_length(edit rng), any_length(edit rng), any_length(edit rng)]
        check_cell(lengths, angles)
        expect has_no_far_copy(box_from_cell(lengths, angles).edges, lengths, angles)
      }
    }
  }
}

test "nor is one in a plane" (seed: u64) {
  var rng = random.new(seed)
  (lengths, gamma) = ([any_length(edit rng), any_length(edit rng)], each(60.0, 90.0, 120.0))
  [a, b] = box_from_plane_cell(lengths, gamma).edges
  expect has_length(b, lengths[1]) and have_angle(a, b, gamma)
  expect has_no_far_copy([a, b], lengths, [90.0, 90.0, gamma])
}

test "an edge at right angles to the others is alone on its axis, with its exact length" (
  seed: u64,
) {
  var rng = random.new(seed), angles = [90.0; 3]
  axis = each(0..3)
  angles[axis] = any_between(edit rng, 0.0, 180.0, 14.0)
  lengths = [any_length(edit rng), any_length(edit rng), any_length(edit rng)]
  check_cell(lengths, angles)

  edges = box_from_cell(lengths, angles).edges
  expect edges[axis][axis] == lengths[axis]
  expect every other in 0..3 {
    other == axis or (edges[axis][other] == 0.0 and edges[other][axis] == 0.0)
  }
}

test "a needle of a cell is flat by its true volume" {
  // Three equal small angles, in radians, leave a volume of their square times sqrt(3) / 2.
  limit = (F64(1.0).ldexp(-47) / F64(3.0).sqrt()).sqrt().to_degrees()
  check_cell([1.0; 3], [limit * 1.000001; 3])
  expect box_from_cell([1.0; 3], [limit * 0.999999; 3]) fails :flat
}

test "no length is too long to make a box" (seed: u64) {
  var rng = random.new(seed)
  angles = [90.0 + rng.normal() * 1e-7, 90.0, any_between(edit rng, 0.0, 180.0, 2.0)]
  expect box_from_cell([F64.max_value(); 3], angles) succeeds
}

test "a cell's box answers as one made from its edges does" (seed: u64) {
  var rng = random.new(seed), lengths = [0.0; 3], angles = [0.0; 3], points = [[0.0; 3]; 2]
  for axis in 0..3 {
    (lengths[axis], angles[axis]) = (2.0 + rng.float(), 65.0 + 50.0 * rng.float())
    for edit point in points { point[axis] = 20.0 * rng.normal() }
  }

  box = box_from_cell(lengths, angles)
  again = PeriodicBox(box.edges)
  expect box.short_edges() == again.short_edges()
  expect box.displacement(points[0], points[1]) == again.displacement(points[0], points[1])
  expect find_links(box, points, lengths[1], 100) == find_links(again, points, lengths[1], 100)
}
