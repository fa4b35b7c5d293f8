// These repeat space as edges of 4, 6 and 10 along the axes do.
fn sheared() -> Basis {
  Basis { a: Vector(4, 0, 0), b: Vector(28, 6, 0), c: Vector(-12, 600, -10) }
}

test "a point is brought inside by whole shifts of the given edges" {
  point = Vector(4_001, -5_998, 17)
  inside = Cell(sheared()).copy_inside(point)
  expect inside.vector == Vector(1, 2, -3)
  expect point.plus(sheared().travel(inside.shift)) == inside.vector
}

test "a point on a wall stays where it is" {
  point = Vector(each(-2, 2), each(-3, 3), each(-5, 5))
  expect Cell(sheared()).copy_inside(point).vector == point
}

fn Outward.list(self) -> List<Int> { List.filled_by(@size, place => @at(place)) }

test "a copy that only just reaches a wall is counted, and the nearest come first" {
  cell = Cell(sheared())
  point = cell.copy_inside(Vector(1, 0, 0))
  counts = cell.counts_within(Integer.from_int(5), point.vector)
  expect counts.a.list().map(count => count.abs()) == [0, 1, 1, 2]
  expect cell.moved(point, counts.a.at(3), 0, 0).vector == Vector(-7, 0, 0)
  expect counts.b.list() == [0, -1, 1] and counts.c.list() == [0, -1, 1]
  expect cell.counts_within(Integer.from_int(4), point.vector).c.list() == [0]
}

expect Cell(sheared()).fewest_own_links(Integer.from_int(11), 3).is_zero()
expect Cell(sheared()).fewest_own_links(Integer.from_int(30), 3).to_int() == (5 * 3 * 3 - 1) / 2
