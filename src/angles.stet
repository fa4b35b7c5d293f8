// Works out a cell's edges from its lengths, and its angles in degrees.

import ./floats { check_finite }
import ./problem { Problem }

pub fn edges_in_plane(lengths: [F64; 2], gamma: F64) -> [[F64; 2]; 2] {
  check_numbers(lengths, [gamma])

  [a, b] = lengths
  [[a, 0.0], [b * cosine(gamma), b * sine(gamma)]]
}

fn check_numbers(lengths: [F64], angles: [F64]) {
  check_finite(lengths)
  check_finite(angles)
  if lengths.any(length => length <= 0.0) or angles.any(angle => not (0.0 < angle < 180.0)) {
    fail Problem.bad_cell
  }
}

// These two subtract in degrees, where 90 and 180 are exact, as they aren't in radians. So a right
// angle's cosine is exactly 0, and a small sine keeps its digits.
fn sine(degrees: F64) -> F64 { min(degrees, 180.0 - degrees).to_radians().sin() }
fn cosine(degrees: F64) -> F64 { (90.0 - degrees).to_radians().sin() }
