fn lengths_squared(edges: Basis) -> List<Int?> {
  Frame { a, b, c } = shorten(edges)
  [a, b, c].map(edge => edge.vector.length_squared().to_int())
}

test "a sheared brick is stood upright, with its edges in order" {
  edges = Basis { a: Vector(5, 0, 0), b: Vector(5_000, 3, 0), c: Vector(-35, 3_000_000, 2) }
  expect lengths_squared(edges) == [4, 9, 25]
}

test "an edge is shortened by two others together, where neither would do alone" {
  edges = Basis { a: Vector(10, 0, 1), b: Vector(-5, 9, 1), c: Vector(-5, -9, 1) }
  expect lengths_squared(edges) == [9, 101, 107]
}

test "Fibonacci edges, which take the most passes, come down to a cube" {
  edges = Basis {
    a: Vector(2_880_067_194_370_816_120, 1_779_979_416_004_714_189, 0),
    b: Vector(1_779_979_416_004_714_189, 1_100_087_778_366_101_931, 0),
    c: Vector(Int.max_value(), Int.min_value(), 1),
  }

  expect lengths_squared(edges) == [1, 1, 1]
}
