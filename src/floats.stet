// Converts between the user's floats and exact vectors. Every finite float is a whole number of
// units of 2^-places, for enough places, so nothing is lost on the way in.

import big { Integer, power }
import ./exact { SpecBasis, SpecVector, Vector }
import ./problem { Problem }

const fraction_bits = 52

// The smallest float is 2^-max_places, which the claims call a *speck*.
pub const max_places = 1_074

pub type Places = Int where 0 <= it <= max_places

// The exact value of a finite float in specks, as IEEE 754 defines it.
pub spec fn specks(x: F64) -> Int {
  opaque
  exponent = Int(x.bits() >> 52 & 0x7ff)
  fraction = Int(x.bits() & 0xf_ffff_ffff_ffff)
  size = if exponent == 0 { fraction } else { (fraction + (1 << 52)) * power(2, exponent - 1) }
  if x.bits() >> 63 == 1 { -size } else { size }
}

// The exact value of a point, with 0 for each axis that it lacks.
pub spec fn vector_of(point: [F64]) -> SpecVector {
  SpecVector { x: specks_at(point, 0), y: specks_at(point, 1), z: specks_at(point, 2) }
}

pub spec fn offset_between(from: [F64], to: [F64]) -> SpecVector {
  vector_of(to).plus(vector_of(from).times(-1))
}

// Whether a vector's exact length is at most this.
pub spec fn is_no_longer(vector: [F64], length: F64) -> Bool {
  vector_of(vector).is_within(specks(length))
}

// The exact value of a box's edges, with a zero vector for each edge that it lacks.
pub spec fn basis_of<n>(edges: [[F64; n]; n]) -> SpecBasis {
  SpecBasis { a: edge_at(edges, 0), b: edge_at(edges, 1), c: edge_at(edges, 2) }
}

spec fn edge_at<n>(edges: [[F64; n]; n], number: Int) -> SpecVector {
  if 0 <= number < n { vector_of(edges[number]) } else { SpecVector { x: 0, y: 0, z: 0 } }
}

spec fn specks_at(point: [F64], axis: Int) -> Int {
  if point.get(axis) is some(x) { specks(x) } else { 0 }
}

// How many specks make a unit.
pub spec fn unit(places: Places) -> Int {
  claim result > 0

  power(2, max_places - places)
}

pub spec fn are_finite(coordinates: [F64]) -> Bool {
  every x in coordinates { x.is_finite() }
}

pub fn check_finite(coordinates: [F64]) {
  if not coordinates.all(x => x.is_finite()) { fail Problem.not_finite }
}

// Splits a float into an odd number, or 0, and the power of two that multiplies it.
fn split(x: F64) -> (Int, Int) {
  require x.is_finite()
  claim result.1 >= -max_places
  claim result.0 * power(2, result.1 + max_places) == specks(x)

  biased = Int(x.bits() >> fraction_bits & 0x7ff)
  fraction = Int(x.bits() & ((1 << fraction_bits) - 1))
  digits = if biased == 0 { fraction } else { fraction + (1 << fraction_bits) }
  if digits == 0 { return (0, 0) }
  zeros = u64(digits).trailing_zeros()
  odd = digits >> zeros
  prove odd * power(2, zeros) == digits
  proof big.exponents_add(2, zeros, max(biased - 1, 0))
  (if x.bits() >> 63 == 1 { -odd } else { odd }, max(biased - 1, 0) + zeros - max_places)
}

// Returns how many binary places it takes to write all of these exactly.
pub fn places_for(coordinates: [F64]) -> Places {
  var places = 0
  for x in coordinates { places = max(places, -split(x).1) }
  places
}

// It panics if there are too few places, so it never rounds.
pub fn to_units(point: [F64; 3], places: Places) -> Vector {
  claim result.value().times(unit(places)) == vector_of(point)

  Vector { x: units(point[0], places), y: units(point[1], places), z: units(point[2], places) }
}

pub fn units(x: F64, places: Places) -> Integer {
  claim result.value() * unit(places) == specks(x)

  (digits, exponent) = split(x)
  zeros = Size(exponent + places)
  prove power(2, exponent + max_places) == power(2, zeros) * unit(places) by {
    big.exponents_add(2, zeros, max_places - places)
  }

  Integer.from_int(digits).shl(zeros)
}

// Rounds each coordinate to the nearest float.
pub fn from_units(vector: Vector, places: Places) -> [F64; 3] {
  one = Integer.from_int(1).shl(places)
  [rounded(vector.x, one), rounded(vector.y, one), rounded(vector.z, one)]
}

fn rounded(count: Integer, one: Integer) -> F64 {
  count.divide_to_float(one) else fail Problem.too_far
}
