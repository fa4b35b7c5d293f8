import skewbox { Assembly, Group, Leg, Link, Loop, PeriodicBox, nearest_links, reassemble }
import ./model { Model, minus, plus }
import ./vectors { as_floats, moved }

fn slanted() -> PeriodicBox<2> { PeriodicBox([[10.0, 0.0], [4.0, 8.0]]) }

test "a ring that's split across a corner comes back whole" {
  points = [[0.5, 0.5], [9.5, 0.5], [13.5, 7.5], [4.5, 7.5]]
  links = nearest_links(slanted(), points, [(0, 1), (1, 2), (2, 3), (3, 0)])
  assembly = reassemble(slanted(), points, links)
  expect assembly.groups == [Group { members: [0, 1, 2, 3], extent: :whole, directions: 0 }]
  expect assembly.images.map(image => image.position)
    == [[0.5, 0.5], [-0.5, 0.5], [-0.5, -0.5], [0.5, -0.5]]
}

test "a chain that meets its own copy is endless, and its tail isn't part of the loop" {
  points = [[1.0, 2.0], [1.0, 1.0], [4.0, 1.0], [8.0, 1.0], [7.0, 5.0]]
  links = nearest_links(slanted(), points, [(0, 1), (1, 2), (2, 3), (3, 1)])
  legs = List.filled_by(3, at => Leg { link: at + 1, is_forward: true })
  expect reassemble(slanted(), points, links).groups == [
    Group { members: [0, 1, 2, 3], extent: :endless(Loop { legs, shift: [1, 0] }), directions: 1 },
    Group { members: [4], extent: :whole, directions: 0 },
  ]
}

test "an endless chain is laid out in one piece, and a molecule beside it is still whole" {
  box = PeriodicBox([[10.0]])
  points = [[9.0], [0.5], [2.0], [9.5], [14.0], [-4.0]]
  links = nearest_links(box, points, [(0, 2), (1, 3), (2, 4), (4, 5), (5, 0)])
  Assembly { images, groups, .. } = reassemble(box, points, links)
  expect groups.map(group => group.members) == [[0, 2, 4, 5], [1, 3]]
  expect groups.map(group => group.extent is :whole) == [false, true]
  expect images.map(image => image.position[0]) == [9.0, 0.5, 12.0, -0.5, 14.0, 6.0]
}

test "a chain that's many boxes long is whole, if it has ends" {
  box = PeriodicBox([[10.0]])
  points = List.filled_by(100, at => [F64(at * 3 % 10)])
  links = nearest_links(box, points, List.filled_by(99, at => (at + 1, Int(at))))
  assembly = reassemble(box, points, links)
  expect assembly.groups.map(group => group.extent) == [:whole]
  expect assembly.images[99].position == [297.0]
}

test "a point that's linked to its own copy is endless" {
  rows = each(0, 1)
  assembly = reassemble(slanted(), [[1.0, 1.0]], [Link { from: 0, to: 0, shift: [0, rows] }])
  expect (assembly.groups[0].extent is :whole) == (rows == 0)
}

test "listing a pair both ways doesn't make it endless, even at exactly half a box" {
  points = [[0.0, 0.0], [each(5.0, 15.0, -25.0), 0.0]]
  links = nearest_links(slanted(), points, [(0, 1), (1, 0), (0, 1), (1, 1)])
  expect reassemble(slanted(), points, links).groups[0].extent is :whole
}

test "at exactly half a box the copy that was written decides, unless the link gives its shift" {
  box = PeriodicBox([[10.0]])
  (last, shift, is_whole) = each((5.0, 0, true), (-5.0, -1, false))
  points = [[0.0], [2.0], [last]]
  var links = nearest_links(box, points, [(0, 1), (1, 2), (2, 0)])
  expect (reassemble(box, points, links).groups[0].extent is :whole) == is_whole

  links[2] = Link { from: 2, to: 0, shift: [shift] }
  expect reassemble(box, points, links).groups[0].extent is :whole
}

test "no points make no groups" {
  expect reassemble(slanted(), [], []) == Assembly { images: [], group_of: [], groups: [] }
}

test "a link to a point that doesn't exist is refused, with that point's number" {
  bad = each(-1, 1, Int.max_value())
  (from, to) = each((0, bad), (bad, 0))
  points = [[0.0, 0.0]]
  links = [Link { from: 0, to: 0, shift: [0, 0] }, Link { from, to, shift: [0, 0] }]
  expect nearest_links(slanted(), points, [(0, 0), (from, to)]) fails :no_such_point(named)
    and named == bad
  expect reassemble(slanted(), points, links) fails :no_such_point(named) and named == bad
}

test "a point that isn't finite is refused, even if it has no links" {
  expect reassemble(slanted(), [[0.0, F64.nan()]], []) fails :not_finite
}

test "a loop whose shift would wrap around to zero is refused, and not called whole" {
  links = List.filled_by(4, at => Link { from: at, to: (at + 1) % 4, shift: [-(1 << 62), 0] })
  expect reassemble(slanted(), [[0.0; 2]; 4], links) fails :too_far
}

const point_count = 7

type Point = Int where 0 <= it < point_count
type Count = Int where -1 <= it <= 1

// A link's shift comes from where its ends were wrapped, which keeps loops at zero, plus any twist.
data Plan { from: Point, to: Point, twist: [Count; 3]? }

// Finds the copies of points that can be walked to, by trying every link until nothing changes.
// Two copies of each are enough to show that a group is endless.
fn walkable(start: Int, links: [Link<3>]) -> List<Set<[Int; 3]>> {
  var reached = List.filled(point_count, Set<[Int; 3]>())
  var waiting: List<(Int, [Int; 3])> = [(start, [0; 3])]
  while waiting.pop() is some((point, shift)) {
    if reached[point].size == 2 or reached[point].has(shift) { continue }
    reached[point].add(shift)
    for link in links {
      if link.from == point { waiting.push((link.to, plus(shift, link.shift))) }
      if link.to == point { waiting.push((link.from, minus(shift, link.shift))) }
    }
  }

  reached
}

fn check_loop(reason: Loop<3>, members: [Int], links: [Link<3>]) {
  walked = reason.legs.map(leg => {
    Link { from, to, shift } = links[leg.link]
    if leg.is_forward {
      links[leg.link]
    } else {
      Link { from: to, to: from, shift: minus([0; 3], shift) }
    }
  })

  var total = [0; 3]
  for at, link in walked {
    expect members.has(link.from) and link.to == walked[(at + 1) % walked.size].from
    expect walked.count(other => other.from == link.from) == 1
    total = plus(total, link.shift)
  }

  expect total == reason.shift and total != [0; 3]
}

test "groups match a plain search" (wraps: [[Count; 3]; point_count], plans: List<Plan>) {
  plain = Model { edges: [[4, 0, 1], [9, 3, 0], [-7, 20, 5]] }
  box = plain.box() else panic("the box isn't flat")
  points = List.filled_by(point_count, at => [Int(at), 2 * at, -at])
  links = plans.map(plan => {
    var shift = [0; 3]
    for edge in 0..3 {
      shift[edge] = wraps[plan.to][edge] - wraps[plan.from][edge]
      if plan.twist is some(twist) { shift[edge] += twist[edge] }
    }

    Link { from: plan.from, to: plan.to, shift }
  })

  Assembly { images, group_of, groups } =
    reassemble(box, points.map(point => as_floats(point)), links)
  expect groups.map(group => group.members[0]).is_sorted()
  expect groups.sum(group => group.members.size) == point_count
  joined = links.filter(link => plus(images[link.from].shift, link.shift) == images[link.to].shift)
  for at, point in points {
    reached = walkable(at, links)
    group = groups[group_of[at]]
    expect group.members
      == List.filled_by(point_count, i => Int(i)).filter(i => reached[i].size > 0)
    expect (group.extent is :whole) == reached.all(copies => copies.size < 2)
    expect images[at].position == as_floats(moved(point, images[at].shift, plain.edges))
    expect images[group.members[0]].shift == [0; 3]

    // Even an endless group is in one piece, so the links that are joined reach all of it.
    piece = walkable(at, joined)
    expect group.members.all(i => piece[i].size == 1)
    match group.extent {
      :whole => {
        expect group.members.all(i => reached[i].has(minus(images[i].shift, images[at].shift)))
      }
      :endless(reason) => check_loop(reason, group.members, links)
    }
  }
}
