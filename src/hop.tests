fn along_x(x: Int) -> Hop { Hop { vector: Vector(x, 0, 0), shift: Vector(0, 0, 0) } }

fn steps(from: Int, step: Int) -> Int? {
  (try along_x(from).steps_to_shorten(along_x(step))).to_int()
}

expect steps(26, 10) == -3
expect steps(-24, 10) == 2
expect steps(4, 10) is none
expect steps(4, 0) is none

test "a tie goes to fewer steps" {
  expect steps(5, 10) is none and steps(-5, 10) is none
  expect steps(15, 10) == -1 and steps(-15, 10) == 1
}
