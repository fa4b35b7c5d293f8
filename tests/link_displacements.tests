import skewbox { Displacement, Link, PeriodicBox, link_displacement }

fn along_line(length: F64, points: [F64], from: Int, to: Int, shift: Int) -> Displacement<1> {
  link_displacement(PeriodicBox([[length]]), points.map(x => [x]), Link {
    from,
    to,
    shift: [shift],
  })
}

test "a link leads to the copy that it names, nearest or not" {
  (to, shift, vector) = each((1, -1, -2.0), (2, 0, 3.0), (1, 2, 28.0), (0, -3, -30.0), (0, 0, 0.0))
  expect along_line(10.0, [1.0, 9.0, 4.0], 0, to, shift)
    == Displacement { vector: [vector], shift: [shift] }
}

test "a shift that no float can hold still counts exactly" {
  far = F64(1 << 62)
  expect along_line(1.0, [0.25, far], 0, 1, 1 - (1 << 62)).vector == [0.75]
  expect along_line(1.0, [0.25, 2.0 * far], 0, 1, Int.min_value()).vector == [-0.25]
}

test "only the vector has to fit in a float, and not its terms" {
  expect along_line(1e308, [-1e308, 1e308], 0, 1, -3).vector == [-1e308]
  expect along_line(1e308, [-1e308, 1e308], 0, 1, 0) fails :too_far
}

test "a missing end is refused by its number, before the other is looked at" {
  (from, to, missing) = each((0, 3, 3), (-1, 0, -1), (4, 3, 4))
  expect along_line(10.0, [each(1.0, F64.nan()), 9.0, 4.0], from, to, 0) fails :no_such_point(named)
    and named == missing
}

test "only a link's own ends have to be finite" {
  points = [1.0, each(F64.nan(), F64.infinity()), 4.0]
  expect along_line(10.0, points, 0, 2, 0).vector == [3.0]

  (from, to) = each((0, 1), (1, 0), (1, 1))
  expect along_line(10.0, points, from, to, 0) fails :not_finite
}
