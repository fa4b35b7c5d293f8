fn round_trip(point: [F64; 3], spare_places: u8 = 0) -> [F64; 3] {
  check_finite(point)
  places = min(places_for(point) + spare_places, max_places)
  from_units(to_units(point, places), places)
}

expect places_for([0.0, 1024.0, -3.0]) == 0
expect places_for([0.5, -0.375]) == 3
expect to_units([0.5, -0.375, 2.0], 3) == Vector(4, -3, 16)

expect split(-0.0) == (0, 0) and split(-24.0) == (-3, 3)
expect split(F64.from_bits(1)) == (1, -1_074)
expect split(F64.smallest_normal().nextafter(0.0)) == ((1 << 52) - 1, -1_074)
expect split(F64.smallest_normal()) == (1, -1_022)
expect split(F64.max_value()) == ((1 << 53) - 1, 971)

test "any finite point comes back as it was" (bits: [u64; 3], spare_places: u8) {
  point = [F64.from_bits(bits[0]), F64.from_bits(bits[1]), F64.from_bits(bits[2])]
  if point.all(x => x.is_finite()) {
    expect round_trip(point, spare_places) == point
  } else {
    expect round_trip(point) fails :not_finite
  }
}

test "the largest and smallest floats can share a point" {
  point = [F64.max_value(), F64.from_bits(1), -0.1]
  expect round_trip(point) == point
}

test "a coordinate beyond the largest float is refused" {
  largest = to_units([F64.max_value(), 0.0, 0.0], 0)
  expect from_units(largest.plus(largest), 0) fails :too_far
}
