// Works out a cell's edges from its lengths, and its angles in degrees.

import big { Integer }
import math { exact_sum }
import ./exact { Basis, Vector }
import ./floats {
  check_finite, is_no_longer, max_places, places_for, specks, to_units, unit, units,
}
import ./padding { padded }
import ./problem { Problem }

// Angles have to clear flat by more than 2^-margin_places of a degree. Rounding a decimal under 180
// to a float moves it by at most 2^-46, so three of them can't take a flat cell that far.
const margin_places = 43

// Whether every length is positive, and every angle is strictly between 0 and 180.
pub spec fn are_in_range(lengths: [F64], angles: [F64]) -> Bool {
  (every length in lengths { length > 0.0 }) and every angle in angles { 0.0 < angle < 180.0 }
}

// Whether each angle is less than the other two together, and all three are less than a full turn,
// by more than 2^-43 of a degree, with each float at its exact value.
pub spec fn make_a_corner(angles: [F64; 3]) -> Bool {
  (alpha, beta, gamma) = (specks(angles[0]), specks(angles[1]), specks(angles[2]))
  margin = unit(43)
  alpha + margin < beta + gamma
    and beta + margin < alpha + gamma
    and gamma + margin < alpha + beta
    and alpha + beta + gamma + margin < specks(360.0)
}

pub fn edges_in_plane(lengths: [F64; 2], gamma: F64) -> [[F64; 2]; 2] {
  claim if succeeds {
    is_no_longer(result[0], lengths[0]) and is_no_longer(result[1], lengths[1])
  }

  check_numbers(lengths, [gamma])

  [a, b] = lengths
  second = [b * cosine(gamma), b * sine(gamma)]

  // This comes first, since shortening a sliver's edge can lift it just over the limit for flat.
  if is_flat_on_x_axis(second) { fail Problem.flat }
  [[a, 0.0], shortened(second, b)]
}

pub fn edges_in_space(lengths: [F64; 3], angles: [F64; 3]) -> [[F64; 3]; 3] {
  claim if succeeds {
    every at, edge in result { is_no_longer(edge, lengths[at]) }
  }

  check_numbers(lengths, angles)
  if not can_meet(angles) { fail Problem.bad_cell }

  [a, b, c] = lengths
  (second, third) = if angles.all(angle => exact_cosine(angle) is not none) {
    edges_rounded_inward(b, c, angles)
  } else {
    rounded_edges(b, c, angles)
  }

  [[a, 0.0, 0.0], padded(shortened(second, b), 0.0), shortened(third, c)]
}

// Returns the second and third edges. The usual formula subtracts products of cosines, which loses
// every digit in a cell that's nearly flat. This uses the half-angle formulas for a spherical
// triangle, which take sums of angles.
fn rounded_edges(b: F64, c: F64, angles: [F64; 3]) -> ([F64; 2], [F64; 3]) {
  // The third edge is turned about the x axis, out of the xy plane. These are in proportion to the
  // squared cosine and sine of half that turn. When it's a right angle because two of the cell's
  // are, they have the same factors, so the turn's cosine is exactly 0 and its sine exactly 1.
  [alpha, beta, gamma] = angles
  toward = sine_of_half(alpha, beta, gamma) * sine_of_half(-alpha, beta, gamma)
  away = sine_of_half(alpha, -beta, gamma) * sine_of_half(alpha, beta, -gamma)

  // This is the cell's volume if its lengths were 1.
  volume = 2.0 * (toward * away).sqrt()

  // Dividing by their own hypotenuse keeps both within 1, so the longest edge can't overflow.
  scale = volume.hypot(toward - away)
  (turn_cosine, turn_sine) = ((toward - away) / scale, volume / scale)

  off_axis = c * sine(beta)
  (
    [b * cosine(gamma), b * sine(gamma)],
    [c * cosine(beta), off_axis * turn_cosine, off_axis * turn_sine],
  )
}

// The same where every cosine is exact, so that the usual formula loses nothing. Once these are
// shortened, no sum of edges is longer than it is on paper.
fn edges_rounded_inward(b: F64, c: F64, angles: [F64; 3]) -> ([F64; 2], [F64; 3]) {
  (cos_alpha, cos_beta, cos_gamma) = (cosine(angles[0]), cosine(angles[1]), cosine(angles[2]))
  sin_gamma_squared = 1.0 - cos_gamma * cos_gamma
  lean = cos_alpha - cos_beta * cos_gamma
  y = lean / sin_gamma_squared.sqrt()
  z = (1.0 - cos_beta * cos_beta - lean * lean / sin_gamma_squared).sqrt()

  // Each x is exact. If only one other coordinate is rounded, it's enough to shorten its edge.
  // Otherwise their errors of up to 4 * 2^-53 can stretch a sum of edges by 7 * 2^-53, so the
  // whole cell is drawn in toward the x axis by more than that.
  inward = if cos_gamma == 0.0 or lean == 0.0 { 1.0 } else { 1.0 - F64(1.0).ldexp(-49) }
  (
    [b * cos_gamma, b * inward * sin_gamma_squared.sqrt()],
    [c * cos_beta, c * inward * y, c * inward * z],
  )
}

// Takes last digits off a rounded edge's largest coordinate, until it's no longer than its length.
fn shortened<n>(rounded: [F64; n], length: F64) -> [F64; n] {
  claim if length > 0.0 { is_no_longer(result, length) }

  var edge = rounded
  while is_too_long(edge, length) {
    axis = edge.find_max_by(x => x.abs()) else panic("an edge has coordinates")
    edge[axis] = edge[axis].nextafter(0.0)
  }

  edge
}

fn is_too_long<n>(edge: [F64; n], length: F64) -> Bool {
  claim if length > 0.0 { result == not is_no_longer(edge, length) }

  places = max(places_for(edge), places_for([length]))
  (vector, most) = (to_units(padded(edge, 0.0), places), units(length, places))
  proof exact.scaling_keeps_within(vector.value(), most.value(), unit(places))
  vector.length_squared().compare(most.mul(most)) > 0
}

// Whether this edge makes a flat box with one along x.
fn is_flat_on_x_axis(edge: [F64; 2]) -> Bool {
  second = to_units(padded(edge, 0.0), places_for(edge))
  Basis { a: Vector(1, 0, 0), b: second, c: Vector(0, 0, 1) }.is_flat()
}

fn check_numbers(lengths: [F64], angles: [F64]) {
  check_finite(lengths)
  check_finite(angles)
  if lengths.any(length => length <= 0.0) or angles.any(angle => not (0.0 < angle < 180.0)) {
    fail Problem.bad_cell
  }
}

// Whether three edges can have these angles, at their exact values, and clear flat by the margin.
fn can_meet(angles: [F64; 3]) -> Bool {
  require angles.all(angle => angle.is_finite())
  claim result == make_a_corner(angles)

  exact = to_units(angles, max_places)
  total = exact.x.add(exact.y).add(exact.z)
  margin = Integer.from_int(1).shl(max_places - margin_places)
  total.add(margin).compare(units(360.0, max_places)) < 0
    and [exact.x, exact.y, exact.z].all(angle => angle.mul_int(2).add(margin).compare(total) < 0)
}

// Returns the sine of half the sum, which keeps its digits even if the sum is all but 0 or 360.
fn sine_of_half(x: F64, y: F64, z: F64) -> F64 {
  sine(min(exact_sum([x, y, z]), exact_sum([360.0, -x, -y, -z])) / 2.0)
}

// These two subtract in degrees, where 90 and 180 are exact, as they aren't in radians. So a small
// result keeps its digits.
fn sine(degrees: F64) -> F64 { min(degrees, 180.0 - degrees).to_radians().sin() }

fn cosine(degrees: F64) -> F64 {
  exact_cosine(degrees) else (90.0 - degrees).to_radians().sin()
}

fn exact_cosine(degrees: F64) -> F64? {
  if degrees == 60.0 { return 0.5 }
  if degrees == 90.0 { return 0.0 }
  if degrees == 120.0 { -0.5 } else { none }
}
