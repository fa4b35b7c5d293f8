import random { Rng }

test "a copy's position in floats is the exact one, at any scale" {
  var rng = random.new(each(0..20))
  size: F64 = each(1e-320, 1e-300, 1.0, 1e290)
  var vectors = [[0.0; 3]; 4], shift = [0; 3]
  for edit vector in vectors {
    for edit x in vector { x = rng.normal() * size }
  }

  for edit count in shift {
    count = rng.between(-max_float_count, max_float_count) >> rng.below(54)
  }

  [a, b, c, point] = vectors
  box = PeriodicBox([a, b, c])
  expect box.quick_vector([0.0; 3], point, shift)
    == box.lattice.exact_vector([0.0; 3], point, shift)
}

fn any_point<n>(edit rng: Rng, size: F64) -> [F64; n] {
  var point = [0.0; n]
  for edit x in point { x = rng.normal() * size }
  point
}

fn check_shortcut<n>(edit rng: Rng, size: F64) {
  var edges = [[0.0; n]; n]
  for edit edge in edges { edge = any_point<n>(edit rng, size) }
  box = PeriodicBox(edges)
  for _ in 0..10 {
    from = any_point<n>(edit rng, size)
    to = any_point<n>(edit rng, 10.0 * size)
    expect box.shortcut?.displacement(padded(from, 0.0), padded(to, 0.0)) is not none

    found = box.displacement(from, to)
    expected = box.exact_displacement(from, to)
    expect found.shift == expected.shift
    distance = to.sum(x => x.abs()) + from.sum(x => x.abs())
    expect every axis in 0..n {
      (found.vector[axis] - expected.vector[axis]).abs() <= 1e-14 * distance
    }
  }
}

test "the shortcut answers in each dimension and in any units, as the exact search does" {
  var rng = random.new(each(0..10))
  size: F64 = each(1e-80, 1e-10, 1.0, 1e80)
  check_shortcut<1>(edit rng, size)
  check_shortcut<2>(edit rng, size)
  check_shortcut<3>(edit rng, size)
}
