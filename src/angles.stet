// Works out a cell's edges from its lengths, and its angles in degrees.

import big { Integer }
import math { exact_sum }
import ./floats { are_finite, check_finite, max_places, specks, to_units, unit, units }
import ./problem { Problem }

// Angles have to clear flat by more than 2^-margin_places of a degree. Rounding a decimal under 180
// to a float moves it by at most 2^-46, so three of them can't take a flat cell that far.
const margin_places = 43

// Whether every length is positive, and every angle is strictly between 0 and 180.
pub spec fn are_in_range(lengths: [F64], angles: [F64]) -> Bool {
  (every length in lengths { length > 0.0 }) and every angle in angles { 0.0 < angle < 180.0 }
}

// Whether each angle is less than the other two together, and all three are less than a full turn,
// by more than 2^-43 of a degree, with each float at its exact value.
pub spec fn make_a_corner(angles: [F64; 3]) -> Bool {
  (alpha, beta, gamma) = (specks(angles[0]), specks(angles[1]), specks(angles[2]))
  margin = unit(43)
  alpha + margin < beta + gamma
    and beta + margin < alpha + gamma
    and gamma + margin < alpha + beta
    and alpha + beta + gamma + margin < specks(360.0)
}

pub fn edges_in_plane(lengths: [F64; 2], gamma: F64) -> [[F64; 2]; 2] {
  check_numbers(lengths, [gamma])

  [a, b] = lengths
  [[a, 0.0], [b * cosine(gamma), b * sine(gamma)]]
}

// The usual formula subtracts products of cosines, which loses every digit in a cell that's nearly
// flat. This uses the half-angle formulas for a spherical triangle, which take sums of angles.
pub fn edges_in_space(lengths: [F64; 3], angles: [F64; 3]) -> [[F64; 3]; 3] {
  check_numbers(lengths, angles)
  if not can_meet(angles) { fail Problem.bad_cell }

  // The third edge is turned about the x axis, out of the xy plane. These are in proportion to the
  // squared cosine and sine of half that turn. When it's a right angle because two of the cell's
  // are, they have the same factors, so the turn's cosine is exactly 0 and its sine exactly 1.
  [alpha, beta, gamma] = angles
  toward = sine_of_half(alpha, beta, gamma) * sine_of_half(-alpha, beta, gamma)
  away = sine_of_half(alpha, -beta, gamma) * sine_of_half(alpha, beta, -gamma)

  // This is the cell's volume if its lengths were 1.
  volume = 2.0 * (toward * away).sqrt()

  // Dividing by their own hypotenuse keeps both within 1, so the longest edge can't overflow.
  scale = volume.hypot(toward - away)
  (turn_cosine, turn_sine) = ((toward - away) / scale, volume / scale)

  [a, b, c] = lengths
  off_axis = c * sine(beta)
  [
    [a, 0.0, 0.0],
    [b * cosine(gamma), b * sine(gamma), 0.0],
    [c * cosine(beta), off_axis * turn_cosine, off_axis * turn_sine],
  ]
}

fn check_numbers(lengths: [F64], angles: [F64]) {
  check_finite(lengths)
  check_finite(angles)
  if lengths.any(length => length <= 0.0) or angles.any(angle => not (0.0 < angle < 180.0)) {
    fail Problem.bad_cell
  }
}

// Whether three edges can have these angles, at their exact values, and clear flat by the margin.
fn can_meet(angles: [F64; 3]) -> Bool {
  require angles.all(angle => angle.is_finite())
  claim result == make_a_corner(angles)

  exact = to_units(angles, max_places)
  total = exact.x.add(exact.y).add(exact.z)
  margin = Integer.from_int(1).shl(max_places - margin_places)
  total.add(margin).compare(units(360.0, max_places)) < 0
    and [exact.x, exact.y, exact.z].all(angle => angle.mul_int(2).add(margin).compare(total) < 0)
}

// Returns the sine of half the sum, which keeps its digits even if the sum is all but 0 or 360.
fn sine_of_half(x: F64, y: F64, z: F64) -> F64 {
  sine(min(exact_sum([x, y, z]), exact_sum([360.0, -x, -y, -z])) / 2.0)
}

// These two subtract in degrees, where 90 and 180 are exact, as they aren't in radians. So a right
// angle's cosine is exactly 0, and a small sine keeps its digits.
fn sine(degrees: F64) -> F64 { min(degrees, 180.0 - degrees).to_radians().sin() }
fn cosine(degrees: F64) -> F64 { (90.0 - degrees).to_radians().sin() }
