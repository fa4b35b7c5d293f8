// Converts between the user's floats and exact vectors. Every finite float is a whole number of
// units of 2^-places, for enough places, so nothing is lost on the way in.

import big { Integer }
import ./exact { Vector }
import ./problem { Problem }

const significand_bits = 53

pub fn check_finite(coordinates: [F64]) {
  if not coordinates.all(x => x.is_finite()) { fail Problem.not_finite }
}

// Splits a float into an odd number, or 0, and the power of two that multiplies it.
fn split(x: F64) -> (Int, Int) {
  if x == 0.0 { return (0, 0) }
  (fraction, exponent) = x.frexp()
  digits = fraction.ldexp(significand_bits).to_int() else panic("the float is finite")
  zeros = u64(digits.abs()).trailing_zeros()
  (digits >> zeros, exponent - significand_bits + zeros)
}

// Returns how many binary places it takes to write all of these exactly.
pub fn places_for(coordinates: [F64]) -> Size {
  var places = 0
  for x in coordinates { places = max(places, -split(x).1) }
  places
}

pub fn to_units(point: [F64; 3], places: Size) -> Vector {
  Vector { x: units(point[0], places), y: units(point[1], places), z: units(point[2], places) }
}

fn units(x: F64, places: Size) -> Integer {
  (digits, exponent) = split(x)
  Integer.from_int(digits).shl(exponent + places)
}

// Rounds each coordinate to the nearest float.
pub fn from_units(vector: Vector, places: Size) -> [F64; 3] {
  one = Integer.from_int(1).shl(places)
  [rounded(vector.x, one), rounded(vector.y, one), rounded(vector.z, one)]
}

fn rounded(count: Integer, one: Integer) -> F64 {
  count.divide_to_float(one) else fail Problem.too_far
}
