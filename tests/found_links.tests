import skewbox { Link, PeriodicBox, find_links, find_links_by_radii, link_displacement, reassemble }

fn written<n>(links: [Link<n>]) -> List<(Int, Int, [Int; n])> {
  links.map(link => (link.from, link.to, link.shift))
}

fn in_line(
  length: F64,
  points: [F64],
  cutoff: F64,
  limit: Int = 100,
) -> List<(Int, Int, [Int; 1])> {
  written(find_links(PeriodicBox([[length]]), points.map(x => [x]), cutoff, limit))
}

fn by_radii(length: F64, points: [F64], radii: [F64]) -> List<(Int, Int, [Int; 1])> {
  written(find_links_by_radii(PeriodicBox([[length]]), points.map(x => [x]), radii, 100))
}

// The directions of each group.
fn directions<n>(box: PeriodicBox<n>, points: [[F64; n]], links: [Link<n>]) -> List<Int> {
  groups = reassemble(box, points, links).groups
  expect groups.all(group => (group.directions == 0) == (group.extent is :whole))
  groups.map(group => group.directions)
}

test "points are linked across a wall, and at exactly the cutoff" {
  (box, points) = (PeriodicBox([[10.0]]), [[1.0], [9.0], [4.0]])
  links = find_links(box, points, 3.0, 100)
  expect written(links) == [(0, 1, [-1]), (0, 2, [0])]
  expect links.map(link => link_displacement(box, points, link).vector) == [[-2.0], [3.0]]
  expect directions(box, points, links) == [0]
  expect in_line(10.0, [1.0, 9.0, 4.0], 2.9999999999999996) == [(0, 1, [-1])]
  expect in_line(10.0, [1.0, 1_009.0, 4.0], 3.0) == [(0, 1, [-101]), (0, 2, [0])]
}

test "an edge that points backward reverses the shifts" {
  (box, points) = (PeriodicBox([[-10.0]]), [[1.0], [9.0], [4.0]])
  links = find_links(box, points, 3.0, 100)
  expect written(links) == [(0, 1, [1]), (0, 2, [0])] and directions(box, points, links) == [0]
}

test "a point is linked to its own copies, by shifts of the given edges" {
  (box, points) = (PeriodicBox([[10.0, 0.0], [24.0, 8.0]]), [[1.0, 1.0]])
  expect find_links(box, points, 8.0, 100) == [] and directions(box, points, []) == [0]

  chain = find_links(box, points, 9.0, 100)
  expect written(chain) == [(0, 0, [2, -1])] and directions(box, points, chain) == [1]
  expect link_displacement(box, points, chain[0]).vector == [-4.0, -8.0]

  sheet = find_links(box, points, 10.0, 100)
  expect written(sheet) == [(0, 0, [1, 0]), (0, 0, [2, -1]), (0, 0, [3, -1])]
  expect directions(box, points, sheet) == [2]
  expect find_links_by_radii(box, points, [5.0], 100) == sheet
}

test "diamond's two atoms make a framework" {
  box = PeriodicBox([[0.0, 2.0, 2.0], [2.0, 0.0, 2.0], [2.0, 2.0, 0.0]])
  points = [[0.0; 3], [1.0; 3]]
  links = find_links(box, points, 1.8, 4)
  expect written(links)
    == [(0, 1, [-1, 0, 0]), (0, 1, [0, -1, 0]), (0, 1, [0, 0, -1]), (0, 1, [0, 0, 0])]
  expect directions(box, points, links) == [3]
  expect find_links(box, points, 1.8, 3) fails :too_many
  expect find_links(box, points, each(1e10, 1e300), each(100, Int.max_value())) fails :too_many
}

test "a pair's own length, which is rounded, may be too short a cutoff for it" {
  box = PeriodicBox([[0.0, 2.0, 2.0], [2.0, 0.0, 2.0], [2.0, 2.0, 0.0]])
  points = [[0.0; 3], [1.0; 3]]
  length = box.displacement(points[0], points[1]).length()
  expect length == 1.7320508075688772 and find_links(box, points, length, 100) == []

  links = find_links(box, points, 1.7320508075688774, 100)
  expect links.size == 4 and directions(box, points, links) == [3]
}

test "cuprite's two frameworks are one group or two, according to the box" {
  cube = PeriodicBox([[4.0, 0.0, 0.0], [0.0, 4.0, 0.0], [0.0, 0.0, 4.0]])
  points = [[0.0; 3], [2.0; 3], [1.0; 3], [3.0, 3.0, 1.0], [3.0, 1.0, 3.0], [1.0, 3.0, 3.0]]
  links = find_links(cube, points, 2.0, 100)
  expect links.size == 8 and directions(cube, points, links) == [3]

  doubled = PeriodicBox([[0.0, 4.0, 4.0], [4.0, 0.0, 4.0], [4.0, 4.0, 0.0]])
  more_points = [0.0, 4.0].flat_map(offset => points.map(([x, y, z]) => [x + offset, y, z]))
  more_links = find_links(doubled, more_points, 2.0, 100)
  groups = reassemble(doubled, more_points, more_links).groups
  expect more_links.size == 16
  expect groups.map(group => group.members) == [[0, 1, 2, 3, 4, 5], [6, 7, 8, 9, 10, 11]]
  expect groups.map(group => group.directions) == [3, 3]
}

test "two layers join into a sheet, and then a framework" {
  box = PeriodicBox([[2.0, 0.0, 0.0], [0.0, 2.0, 0.0], [7.0, 0.0, 6.0]])
  points = [[0.0; 3], [0.0, 0.0, 3.0]]
  (cutoff, count, expected): (F64, Int, List<Int>) =
    each((2.0, 4, [2, 2]), (3.0, 9, [2]), (3.25, 11, [3]))
  links = find_links(box, points, cutoff, 100)
  expect links.size == count and directions(box, points, links) == expected
}

test "two points reach as far as the sum of their radii" {
  expect by_radii(10.0, [9.5, 1.0, 2.0], [1.0, 0.5, 0.25]) == [(0, 1, [1])]
  expect in_line(10.0, [9.5, 1.0, 2.0], 1.5) == [(0, 1, [1]), (1, 2, [0])]
}

test "a point with no radius is linked at exactly the other's, in a slanted box" {
  (box, points) = (PeriodicBox([[10.0, 0.0], [4.0, 8.0]]), [[0.0, 0.0], [7.0, 4.0]])
  sheet = find_links_by_radii(box, points, [0.0, 5.0], 100)
  expect written(sheet)
    == [(0, 1, [-1, 0]), (0, 1, [0, -1]), (1, 1, [0, 1]), (1, 1, [1, -1]), (1, 1, [1, 0])]
  expect directions(box, points, sheet) == [2]

  chain = find_links_by_radii(box, points, [0.0, 4.999], 100)
  expect written(chain) == [(1, 1, [0, 1])] and directions(box, points, chain) == [0, 1]
}

test "each float counts at its exact value, and so does a sum of radii" {
  expect by_radii(10.0, [0.0, 0.3], [0.1, 0.2]) == [(0, 1, [0])]
  expect by_radii(10.0, [0.0, 0.30000000000000004], [0.1, 0.2]) == []

  (square, points) = (PeriodicBox([[10.0, 0.0], [0.0, 10.0]]), [[0.0, 0.0], [0.6, 0.8]])
  expect find_links(square, points, 1.0, 100) == []
  expect written(find_links(square, points, 1.0000000000000002, 100)) == [(0, 1, [0, 0])]
}

test "points in the same place are linked with no reach at all" {
  zero: F64 = each(0.0, -0.0)
  expect in_line(10.0, [3.0, 13.0], zero) == [(0, 1, [-1])]
  expect by_radii(10.0, [3.0, 13.0], [zero, zero]) == [(0, 1, [-1])]
}

test "a sum of radii needn't fit in a float" {
  largest = F64.max_value()
  expect by_radii(largest, [largest], [largest]) == [(0, 0, [1]), (0, 0, [2])]
}

test "only the shift of a link has to fit in an Int" {
  expect in_line(1.0, [1e300, 1e300], 0.25) == [(0, 1, [0])]
  expect in_line(1.0, [0.5, 1e300], 0.25) == []
  expect in_line(1.0, [0.0, 1e300], 0.25) fails :too_far

  edge = -F64(Int.min_value())
  radii: [F64; 2] = each([0.0, 0.25], [0.25, 0.0])
  expect by_radii(1.0, [0.0, edge], radii) == [(0, 1, [Int.min_value()])]
  expect by_radii(1.0, [edge, 0.0], radii) fails :too_far
}

test "a box whose short edges are too far still has links" {
  box = PeriodicBox([[1e-30, 0.0], [1.0, 1.0]])
  expect box.short_edges() fails :too_far
  expect written(find_links(box, [[0.5, 7.5]], 1e-30, 100)) == [(0, 0, [1, 0])]
}

test "the first refusal that applies is given" {
  (points, bad) = ([9.5, 1.0, 2.0], each(F64.nan(), F64.infinity(), -F64.infinity()))
  expect by_radii(10.0, points, [1.0, bad]) fails :radii_mismatch
  expect by_radii(10.0, [], [1.0]) fails :radii_mismatch
  expect by_radii(10.0, points, [-1.0, bad, 1.0]) fails :not_finite
  expect in_line(10.0, points, bad) fails :not_finite
  expect in_line(10.0, [1.0, bad], -1.0) fails :not_finite
  expect by_radii(10.0, points, [-1.0, 2.0, 2.0]) fails :negative_reach
  expect by_radii(10.0, points, [1e300, 2.0, -5e-324]) fails :negative_reach

  // Two of these three links are too far, and they count toward the limit.
  expect in_line(1.0, [1e300, 0.0, 0.0], 0.25, 2) fails :too_many
  expect in_line(1.0, [1e300, 0.0, 0.0], 0.25, 3) fails :too_far
}

test "a crowd may have exactly as many links as the limit" {
  cutoff: F64 = each(0.0, 1.0, 4.0)
  points = List.filled_by(40, at => F64(at) * cutoff / 128.0)
  expect in_line(10.0, points, cutoff, 780).size == 780
  expect in_line(10.0, points, cutoff, 779) fails :too_many
}

test "points that are close along each axis don't count toward the limit unless they're linked" {
  box = PeriodicBox([[99.0, 0.0, 0.0], [0.0, 99.0, 0.0], [0.0, 0.0, 99.0]])
  (corner, cutoff): (F64, F64) = each((1.0, 1.0), (3.0, 4.0), (3.0, 5.0), (7.0, 8.0), (7.0, 12.0))
  expect find_links(box, [[0.0; 3], [corner; 3]], cutoff, 0) == []
  expect find_links(box, [[-corner; 3], [corner; 3]], 2.0 * cutoff, 0) == []
}

test "no points have no links, but the cutoff and the limit are still checked" {
  expect in_line(10.0, [], each(1.0, 1e300), 0) == []
  expect in_line(10.0, [], -1.0, 0) fails :negative_reach
  expect in_line(10.0, [], 1.0, -1) fails :too_many
}
