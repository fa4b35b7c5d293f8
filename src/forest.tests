fn link(from: Int, to: Int, shift: Int) -> Link<1> { Link { from, to, shift: [shift] } }

test "shifts add up along links, and subtract against them" {
  grown = grow(6, [link(4, 2, 5), link(0, 2, 1), link(5, 1, -3)])
  expect grown.roots == [0, 1, 3]
  expect grown.nodes.map(node => Int(node.group)) == [0, 1, 0, 2, 0, 1]
  expect grown.nodes.map(node => node.shift[0]) == [0, 0, 1, 0, -4, 3]
}

test "a ring is entered from both sides" {
  ring = List.filled_by(5, at => link(at, (at + 1) % 5, 0))
  expect grow(5, ring).nodes.map(node => Int(node.depth)) == [0, 1, 2, 2, 1]
}

test "a shift that outgrows an Int is refused" {
  expect grow(3, [link(0, 1, Int.max_value()), link(1, 2, 1)]) fails :too_far
  expect grow(2, [link(1, 0, Int.min_value())]) fails :too_far
}
