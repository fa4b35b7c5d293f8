// Checks a cell's lengths, and its angles in degrees, and puts its edges together.

import big { Integer }
import ./cell_edges { capped_at_length, is_60_90_or_120 }
import ./exact { Basis, Vector }
import ./floats {
  check_finite, is_no_longer, max_places, places_for, specks, to_units, unit, units,
}
import ./padding { padded }
import ./problem { Problem }

// Angles have to clear flat by more than 2^-margin_places of a degree. Rounding a decimal under 180
// to a float moves it by at most 2^-46, so three of them can't take a flat cell that far.
const margin_places = 43

// Whether every length is positive, and every angle is strictly between 0 and 180.
pub spec fn are_in_range(lengths: [F64], angles: [F64]) -> Bool {
  (every length in lengths { length > 0.0 }) and every angle in angles { 0.0 < angle < 180.0 }
}

// Whether each angle is less than the other two together, and all three are less than a full turn,
// by more than 2^-43 of a degree, with each float at its exact value.
pub spec fn make_a_corner(angles: [F64; 3]) -> Bool {
  (alpha, beta, gamma) = (specks(angles[0]), specks(angles[1]), specks(angles[2]))
  margin = unit(43)
  alpha + margin < beta + gamma
    and beta + margin < alpha + gamma
    and gamma + margin < alpha + beta
    and alpha + beta + gamma + margin < specks(360.0)
}

pub fn edges_in_plane(lengths: [F64; 2], gamma: F64) -> [[F64; 2]; 2] {
  claim if succeeds {
    is_no_longer(result[0], lengths[0]) and is_no_longer(result[1], lengths[1])
  }

  check_numbers(lengths, [gamma])

  [a, b] = lengths
  second = cell_edges.second_edge(b, gamma)

  // This comes first, since capping a sliver's edge can lift it just over the limit for flat.
  if is_flat_on_x_axis(second) { fail Problem.flat }
  [[a, 0.0], capped_at_length(second, b)]
}

pub fn edges_in_space(lengths: [F64; 3], angles: [F64; 3]) -> [[F64; 3]; 3] {
  claim if succeeds {
    every at, edge in result { is_no_longer(edge, lengths[at]) }
  }

  check_numbers(lengths, angles)
  if not can_meet(angles) { fail Problem.bad_cell }

  [a, b, c] = lengths
  (second, third) = if angles.all(angle => is_60_90_or_120(angle)) {
    cell_edges.unstretched_at_60_90_120(b, c, angles)
  } else {
    cell_edges.accurate_at_any_angles(b, c, angles)
  }

  [[a, 0.0, 0.0], padded(capped_at_length(second, b), 0.0), capped_at_length(third, c)]
}

// Whether this edge makes a flat box with one along x.
fn is_flat_on_x_axis(edge: [F64; 2]) -> Bool {
  second = to_units(padded(edge, 0.0), places_for(edge))
  Basis { a: Vector(1, 0, 0), b: second, c: Vector(0, 0, 1) }.is_flat()
}

fn check_numbers(lengths: [F64], angles: [F64]) {
  check_finite(lengths)
  check_finite(angles)
  if lengths.any(length => length <= 0.0) or angles.any(angle => not (0.0 < angle < 180.0)) {
    fail Problem.bad_cell
  }
}

// Whether three edges can have these angles, at their exact values, and clear flat by the margin.
fn can_meet(angles: [F64; 3]) -> Bool {
  require angles.all(angle => angle.is_finite())
  claim result == make_a_corner(angles)

  exact = to_units(angles, max_places)
  total = exact.x.add(exact.y).add(exact.z)
  margin = Integer.from_int(1).shl(max_places - margin_places)
  total.add(margin).compare(units(360.0, max_places)) < 0
    and [exact.x, exact.y, exact.z].all(angle => angle.mul_int(2).add(margin).compare(total) < 0)
}
