// Works out a cell's second and third edges in floats. Their rounding keeps three promises:
// - At any angles, the edges are *accurate*, even in a cell that's nearly flat.
// - Once an edge is *capped*, it's no longer than its length.
// - Where every angle is 60, 90 or 120, the capped edges are also *unstretched*: no sum of edges is
//   longer than it is on paper.

import math { exact_sum }
import ./exact
import ./floats { is_no_longer, places_for, to_units, unit, units }
import ./padding { padded }

// Errors of up to 4 * 2^-53 in several coordinates can stretch a sum of edges by 7 * 2^-53 of
// itself. Drawing the whole cell in toward the x axis by this much more than makes up for that.
const stretch_allowance = F64(1.0).ldexp(-49)

// It lies in the xy plane. An `inward` of less than 1 draws it in toward the x axis.
pub fn second_edge(b: F64, gamma: F64, inward: F64 = 1.0) -> [F64; 2] {
  [b * cosine(gamma), b * inward * sine(gamma)]
}

// The usual formula subtracts products of cosines, which loses every digit in a cell that's nearly
// flat. This uses the half-angle formulas for a spherical triangle, which take sums of angles.
pub fn accurate_at_any_angles(b: F64, c: F64, angles: [F64; 3]) -> ([F64; 2], [F64; 3]) {
  // The third edge is turned about the x axis, out of the xy plane. These are in proportion to the
  // squared cosine and sine of half that turn. When it's a right angle because two of the cell's
  // are, they have the same factors, so the turn's cosine is exactly 0 and its sine exactly 1.
  [alpha, beta, gamma] = angles
  toward = sine_of_half(alpha, beta, gamma) * sine_of_half(-alpha, beta, gamma)
  away = sine_of_half(alpha, -beta, gamma) * sine_of_half(alpha, beta, -gamma)

  // This is the cell's volume if its lengths were 1.
  volume = 2.0 * (toward * away).sqrt()

  // Dividing by their own hypotenuse keeps both within 1, so the longest edge can't overflow.
  scale = volume.hypot(toward - away)
  (turn_cosine, turn_sine) = ((toward - away) / scale, volume / scale)

  off_axis = c * sine(beta)
  third = [c * cosine(beta), off_axis * turn_cosine, off_axis * turn_sine]
  (second_edge(b, gamma), third)
}

pub fn is_60_90_or_120(degrees: F64) -> Bool { exact_cosine(degrees) is not none }

// Every cosine is exact here, so the usual formula loses nothing.
pub fn unstretched_at_60_90_120(b: F64, c: F64, angles: [F64; 3]) -> ([F64; 2], [F64; 3]) {
  (cos_alpha, cos_beta, cos_gamma) = (cosine(angles[0]), cosine(angles[1]), cosine(angles[2]))
  sin_gamma_squared = 1.0 - cos_gamma * cos_gamma
  lean = cos_alpha - cos_beta * cos_gamma
  y = lean / sin_gamma_squared.sqrt()
  z = (1.0 - cos_beta * cos_beta - lean * lean / sin_gamma_squared).sqrt()

  // Each x is exact. If only one other coordinate is rounded, it's enough to cap its edge.
  inward = if cos_gamma == 0.0 or lean == 0.0 { 1.0 } else { 1.0 - stretch_allowance }
  (second_edge(b, angles[2], inward), [c * cos_beta, c * inward * y, c * inward * z])
}

// Takes last digits off a rounded edge's largest coordinate, until it's no longer than its length.
pub fn capped_at_length<n>(rounded: [F64; n], length: F64) -> [F64; n] {
  claim if length > 0.0 { is_no_longer(result, length) }

  var edge = rounded
  while is_too_long(edge, length) {
    axis = edge.find_max_by(x => x.abs()) else panic("an edge has coordinates")
    edge[axis] = edge[axis].nextafter(0.0)
  }

  edge
}

fn is_too_long<n>(edge: [F64; n], length: F64) -> Bool {
  claim if length > 0.0 { result == not is_no_longer(edge, length) }

  places = max(places_for(edge), places_for([length]))
  (vector, most) = (to_units(padded(edge, 0.0), places), units(length, places))
  proof exact.scaling_keeps_within(vector.value(), most.value(), unit(places))
  vector.length_squared().compare(most.mul(most)) > 0
}

// Returns the sine of half the sum, which keeps its digits even if the sum is all but 0 or 360.
fn sine_of_half(x: F64, y: F64, z: F64) -> F64 {
  sine(min(exact_sum([x, y, z]), exact_sum([360.0, -x, -y, -z])) / 2.0)
}

// These two subtract in degrees, where 90 and 180 are exact, as they aren't in radians. So a small
// result keeps its digits.
fn sine(degrees: F64) -> F64 { min(degrees, 180.0 - degrees).to_radians().sin() }

fn cosine(degrees: F64) -> F64 {
  exact_cosine(degrees) else (90.0 - degrees).to_radians().sin()
}

fn exact_cosine(degrees: F64) -> F64? {
  if degrees == 60.0 { return 0.5 }
  if degrees == 90.0 { return 0.0 }
  if degrees == 120.0 { -0.5 } else { none }
}

// The allowance counts on these sines being rounded to nearest, which `sin` doesn't promise.
expect sine(60.0) == F64(0.75).sqrt() and sine(90.0) == 1.0 and sine(120.0) == sine(60.0)
