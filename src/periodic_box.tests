import random

test "a copy's position in floats is the exact one, at any scale" {
  var rng = random.new(each(0..20))
  size: F64 = each(1e-320, 1e-300, 1.0, 1e290)
  var vectors = [[0.0; 3]; 4], shift = [0; 3]
  for edit vector in vectors {
    for edit x in vector { x = rng.normal() * size }
  }

  for edit count in shift {
    count = rng.between(-max_float_count, max_float_count) >> rng.below(54)
  }

  [a, b, c, point] = vectors
  box = PeriodicBox([a, b, c])
  expect box.shifted_in_floats(point, shift) == box.lattice.shifted(point, shift)
}
