test "the volume's sign gives the edges' handedness" {
  a = Vector(2, 0, 0)
  b = Vector(7, 3, 0)
  c = Vector(-4, 9, 5)
  expect Basis { a, b, c }.volume().to_int() == 30
  expect Basis { a: b, b: a, c }.volume().to_int() == -30
}

test "an edge that's made of the others flattens a box" (p: [i32; 3], q: [i32; 3], times: Int) {
  a = Vector(p[0], p[1], p[2])
  b = Vector(q[0], q[1], q[2])
  expect Basis { a, b, c: a.times(Integer.from_int(times)).plus(b.negated()) }.is_flat()
}

test "a right-angled box isn't flat, however thin it is" {
  long = Int.max_value()
  expect not Basis { a: Vector(long, 0, 0), b: Vector(0, long, 0), c: Vector(0, 0, 1) }.is_flat()
}

fn sheared(slant: Int) -> Basis {
  Basis { a: Vector(1, 0, 0), b: Vector(slant, 1, 0), c: Vector(0, 0, 1) }
}

expect not sheared((1 << 48) - 1).is_flat()
expect sheared(1 << 48).is_flat()
