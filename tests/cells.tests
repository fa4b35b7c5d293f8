import skewbox { PeriodicBox, Tracker, box_from_cell, box_from_plane_cell, find_links, reassemble }

const right_angles = [90.0, 90.0, 90.0]

fn is_near(found: [F64], expected: [F64]) -> Bool {
  found.size == expected.size and every axis, x in found { (x - expected[axis]).abs() <= 1e-11 }
}

// The shifts of a lone point's links to itself, and the directions in which they go on forever.
fn own_links<n>(box: PeriodicBox<n>, cutoff: F64) -> (List<[Int; n]>, Int) {
  points = [[0.0; n]]
  links = find_links(box, points, cutoff, 100)
  (links.map(link => link.shift), reassemble(box, points, links).groups[0].directions)
}

test "a cell in a plane has shifts that count its edges in order" {
  box = box_from_plane_cell([10.0, 20.0], 30.0)
  expect box.edges[0] == [10.0, 0.0] and is_near(box.edges[1], [17.320508075688775, 10.0])

  way = box.displacement([0.0, 0.0], [17.0, 9.0])
  expect way.shift == [0, -1] and is_near(way.vector, [-0.320508075688775, -1.0])
}

test "a rectangle is exact, with no negative zero" {
  expect "{box_from_plane_cell([10.0, 20.0], 90.0).edges}" == "[[10, 0], [0, 20]]"
}

test "a plane's lengths have to be positive, and its angle strictly between 0 and 180" {
  expect box_from_plane_cell([10.0, 20.0], each(-30.0, -0.0, 0.0, 180.0, 270.0)) fails :bad_cell

  bad = each(-4.0, -0.0, 0.0)
  expect box_from_plane_cell(each([bad, 20.0], [10.0, bad]), 30.0) fails :bad_cell
}

test "a plane's number that isn't finite is refused before any other" {
  bad = each(F64.nan(), F64.infinity(), -F64.infinity())
  expect box_from_plane_cell(each([bad, -4.0], [-4.0, bad]), -30.0) fails :not_finite
  expect box_from_plane_cell([-4.0, 20.0], bad) fails :not_finite
}

test "a plane's angle can be so near 0 or 180 that it's flat" {
  expect box_from_plane_cell([1.0, 1.0], each(3e-13, 180.0 - 3e-13)) succeeds
  expect box_from_plane_cell([1.0, 1.0], each(5e-324, 1e-13, 180.0 - 1e-13)) fails :flat
}

test "the last angle that's flat in a plane is the one whose sine is 2^-48" {
  (lengths, last) = ([1.0, each(0.5, 1.0, 1.5, 3.0)], 2.0355549961366507e-13)
  expect box_from_plane_cell(lengths, last) fails :flat
  expect box_from_plane_cell(lengths, last.nextafter(1.0)) succeeds
}

test "a length that's too small to round well isn't refused for that" {
  (tiny, gamma) = (each(5e-324, 1e-323, 1.5e-323, 1e-310), each(45.0, 60.0, 120.0))
  expect box_from_plane_cell([tiny; 2], gamma) succeeds
  expect box_from_cell([tiny; 3], [60.0, 60.0, gamma / 2.0 + 30.0]) succeeds
}

test "right angles give exact edges, so a point in a cube makes a framework" {
  expect "{box_from_cell([3.0, 4.0, 5.0], right_angles).edges}"
    == "[[3, 0, 0], [0, 4, 0], [0, 0, 5]]"

  (box, points) = (box_from_cell([10.0; 3], right_angles), [[0.0; 3]])
  links = find_links(box, points, 10.0, 100)
  expect links.map(link => (link.from, link.to, link.shift))
    == [(0, 0, [0, 0, 1]), (0, 0, [0, 1, 0]), (0, 0, [1, 0, 0])]
  expect reassemble(box, points, links).groups.map(group => group.directions) == [3]
}

test "a cutoff of exactly its length finds every neighbor in a face-centered cubic crystal" {
  box = box_from_cell([3.0; 3], [60.0; 3])
  expect own_links(box, 3.0)
    == ([[0, 0, 1], [0, 1, -1], [0, 1, 0], [1, -1, 0], [1, 0, -1], [1, 0, 0]], 3)
  expect own_links(box, 2.9999999) == ([], 0)
}

test "it finds them all in another cell of that crystal, with three different angles" {
  expect own_links(box_from_cell([3.0; 3], [60.0, 90.0, 120.0]), 3.0)
    == ([[0, 0, 1], [0, 1, -1], [0, 1, 0], [1, 0, 0], [1, 1, -1], [1, 1, 0]], 3)
}

test "it reaches along each edge of a rhombohedral cell" {
  expect own_links(box_from_cell([3.0; 3], [75.0; 3]), 3.0)
    == ([[0, 0, 1], [0, 1, 0], [1, 0, 0]], 3)
}

test "it finds every neighbor in a hexagonal cell, in space or in a plane" {
  box = box_from_cell([2.46, 2.46, 6.7], [90.0, 90.0, 120.0])
  expect own_links(box, 2.46) == ([[0, 1, 0], [1, 0, 0], [1, 1, 0]], 2)
  expect own_links(box_from_plane_cell([2.46, 2.46], 120.0), 2.46) == ([[0, 1], [1, 0], [1, 1]], 2)
}

test "graphene's cell makes a sheet" {
  box = box_from_cell([2.46, 2.46, 6.7], [90.0, 90.0, 120.0])
  [a, b, c] = box.edges
  expect a == [2.46, 0.0, 0.0] and c == [0.0, 0.0, 6.7]
  expect is_near(b, [-1.23, 2.130422493309719, 0.0])

  points = [[0.0, 0.0, 0.0], [0.0, 1.42, 0.0]]
  links = find_links(box, points, 1.5, 100)
  expect links.map(link => (link.from, link.to, link.shift))
    == [(0, 1, [-1, -1, 0]), (0, 1, [0, -1, 0]), (0, 1, [0, 0, 0])]
  expect reassemble(box, points, links).groups.map(group => group.directions) == [2]
}

test "a monoclinic cell keeps its second edge on the y axis, and the others off it" {
  [a, b, c] = box_from_cell([5.0, 6.0, 8.0], [90.0, 120.0, 90.0]).edges
  expect a == [5.0, 0.0, 0.0] and b == [0.0, 6.0, 0.0]
  expect is_near(c, [-4.0, 0.0, 6.928203230275509]) and c[1] == 0.0
}

test "a track that began in a triclinic cell carries on in a box of the edges that are read back" {
  box = box_from_cell([7.0, 8.0, 9.0], [70.0, 80.0, 100.0])
  [a, b, c] = box.edges
  expect a == [7.0, 0.0, 0.0]
  expect is_near(b, [-1.3891854213354429, 7.878462024097664, 0.0])
  expect is_near(c, [1.5628335990023732, 3.4012369278665786, 8.184689273414477])

  var tracker = Tracker<3>()
  _ = tracker.follow(box, [6.5, 1.0, 1.0])
  image = tracker.follow(PeriodicBox(box.edges), [0.5, 1.0, 1.0])
  expect image.shift == [1, 0, 0] and image.position == [7.5, 1.0, 1.0]
}

test "lengths and angles that no cell has are refused" {
  angles = each([20.0, 30.0, 100.0], [150.0; 3], [90.0, 90.0, 270.0], [0.0, 90.0, 90.0])
  expect box_from_cell([1.0; 3], angles) fails :bad_cell
  expect box_from_cell([3.0, each(-4.0, 0.0), 5.0], right_angles) fails :bad_cell
}

test "a cell's number that isn't finite is refused before any other" {
  bad = each(F64.nan(), F64.infinity(), -F64.infinity())
  expect box_from_cell([3.0, -4.0, 5.0], [90.0, bad, 90.0]) fails :not_finite
  expect box_from_cell([3.0, -4.0, bad], [90.0, 90.0, 270.0]) fails :not_finite
}

test "angles are refused from flat to exactly the margin, and the next float makes a cell" {
  (flat, inward) = each(([120.0; 3], 0.0), ([90.0, 30.0, 60.0], 0.0), ([30.0, 60.0, 90.0], 180.0))
  first = each(0..3)
  var angles = [flat[(3 - first) % 3], flat[(4 - first) % 3], flat[(5 - first) % 3]]
  expect box_from_cell([1.0; 3], angles) fails :bad_cell

  angles[first] += F64(1.0).ldexp(-43).copysign(inward - angles[first])
  expect box_from_cell([1.0; 3], angles) fails :bad_cell

  angles[first] = angles[first].nextafter(inward)
  expect box_from_cell([1.0; 3], angles) succeeds
}

test "a cell that's flat as it's written is refused, in any order of its angles" {
  var angles = each([119.8, 120.1, 120.1], [10.1, 20.3, 30.4], [111.3, 122.1, 126.6], [120.0; 3])
  angles.swap(0, each(0..3))
  angles.swap(1, each(1..3))
  expect box_from_cell([10.0; 3], angles) fails :bad_cell
}

test "angles have to clear flat by more than 2^-43 of a degree" {
  expect box_from_cell([10.0; 3], [120.0, 120.0, 119.99999999999989]) fails :bad_cell
  expect box_from_cell([10.0; 3], [120.0, 120.0, 119.99999999999987]) succeeds
  expect box_from_cell([10.0; 3], [90.0, 90.0, 1e-13]) fails :bad_cell
  expect box_from_cell([10.0; 3], [90.0, 90.0, 1.5e-13]) fails :flat
  expect box_from_cell([10.0; 3], [90.0, 90.0, 3e-13]) succeeds
}

test "angles count at their exact values, and not as a rounded sum" {
  expect box_from_cell([1.0; 3], [10.1, 20.2, 30.3]) fails :bad_cell

  margin = F64(1.0).ldexp(-43)
  expect box_from_cell([1.0; 3], [89.0, 90.0, 1.0 + margin]) fails :bad_cell
  expect box_from_cell([1.0; 3], [89.0, 90.0, (1.0 + margin).nextafter(2.0)]) succeeds
}

test "a cell that exists but has next to no volume is flat, unless it's within the margin" {
  tiny = each(1.5e-13, 1e-13, 1e-100, 1e-200, 5e-324)
  angles = each([tiny; 3], [90.0, 90.0, tiny], [50.0, tiny, 50.0], [tiny, 130.0, 130.0])
  if tiny > 1e-13 {
    expect box_from_cell([1.0; 3], angles) fails :flat
  } else {
    expect box_from_cell([1.0; 3], angles) fails :bad_cell
  }
}
