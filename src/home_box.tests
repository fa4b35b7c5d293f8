// These repeat space as edges of 4, 6 and 10 along the axes do.
fn sheared() -> Basis {
  Basis { a: Vector(4, 0, 0), b: Vector(28, 6, 0), c: Vector(-12, 600, -10) }
}

test "a point is brought inside by whole shifts of the given edges" {
  point = Vector(4_001, -5_998, 17)
  inside = HomeBox(sheared()).copy_inside(point)
  expect inside.vector == Vector(1, 2, -3)
  expect point.plus(sheared().travel(inside.shift)) == inside.vector
}

test "a point on a wall stays where it is" {
  point = Vector(each(-2, 2), each(-3, 3), each(-5, 5))
  expect HomeBox(sheared()).copy_inside(point).vector == point
}

fn all_steps(take sweep: Sweep) -> List<[Int; 3]> {
  var all = List<[Int; 3]>()
  while sweep.next() is some(steps) { all.push(steps) }
  all
}

test "a copy that only just reaches a wall is counted, and the nearest come first" {
  home = HomeBox(sheared())
  point = home.copy_inside(Vector(1, 0, 0))
  all = all_steps(home.sweep_within(Integer.from_int(5), point.vector))
  row = all[..4].map(steps => steps[0])
  expect row.map(count => count.abs()) == [0, 1, 1, 2]
  expect home.moved(point, all[3]).vector == Vector(-7, 0, 0)
  expect all == [0, -1, 1].flat_map(c => [0, -1, 1].flat_map(b => row.map(a => [a, b, c])))

  fewer = all_steps(home.sweep_within(Integer.from_int(4), point.vector))
  expect fewer.size == 9 and fewer.all(steps => steps[2] == 0)
}

expect HomeBox(sheared()).fewest_own_links(Integer.from_int(11), 3).is_zero()
expect HomeBox(sheared()).fewest_own_links(Integer.from_int(30), 3).to_int() == (5 * 3 * 3 - 1) / 2
