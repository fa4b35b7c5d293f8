import skewbox { box_from_plane_cell }

fn is_near(found: [F64], expected: [F64]) -> Bool {
  found.size == expected.size and every axis, x in found { (x - expected[axis]).abs() <= 1e-11 }
}

test "a cell in a plane has shifts that count its edges in order" {
  box = box_from_plane_cell([10.0, 20.0], 30.0)
  expect box.edges[0] == [10.0, 0.0] and is_near(box.edges[1], [17.320508075688775, 10.0])

  way = box.displacement([0.0, 0.0], [17.0, 9.0])
  expect way.shift == [0, -1] and is_near(way.vector, [-0.320508075688775, -1.0])
}

test "a rectangle is exact, with no negative zero" {
  expect "{box_from_plane_cell([10.0, 20.0], 90.0).edges}" == "[[10, 0], [0, 20]]"
}

test "a plane's lengths have to be positive, and its angle strictly between 0 and 180" {
  expect box_from_plane_cell([10.0, 20.0], each(-30.0, -0.0, 0.0, 180.0, 270.0)) fails :bad_cell

  bad = each(-4.0, -0.0, 0.0)
  expect box_from_plane_cell(each([bad, 20.0], [10.0, bad]), 30.0) fails :bad_cell
}

test "a plane's number that isn't finite is refused before any other" {
  bad = each(F64.nan(), F64.infinity(), -F64.infinity())
  expect box_from_plane_cell(each([bad, -4.0], [-4.0, bad]), -30.0) fails :not_finite
  expect box_from_plane_cell([-4.0, 20.0], bad) fails :not_finite
}

test "a plane's angle can be so near 0 or 180 that it's flat" {
  expect box_from_plane_cell([1.0, 1.0], each(3e-13, 180.0 - 3e-13)) succeeds
  expect box_from_plane_cell([1.0, 1.0], each(5e-324, 1e-13, 180.0 - 1e-13)) fails :flat
}
