import skewbox { Group, Link, PeriodicBox, reassemble }
import ./model { minus, plus, volume }

const axes = [[1, 0, 0], [0, 1, 0], [0, 0, 1]]

fn groups_of(count: Size, links: [Link<3>]) -> List<Group<3>> {
  box = PeriodicBox([[2.0, 0.0, 0.0], [0.0, 2.0, 0.0], [7.0, 0.0, 6.0]])
  reassemble(box, List.filled(count, [0.0; 3]), links).groups
}

// The directions of one point that's linked to these copies of itself.
fn directions_of(shifts: [[Int; 3]]) -> Int {
  groups_of(1, shifts.map(shift => Link { from: 0, to: 0, shift }))[0].directions
}

expect directions_of([]) == 0
expect directions_of([[0, 0, 0]]) == 0
expect directions_of([[1, 1, 0], [-2, -2, 0]]) == 1
expect directions_of([[1, 1, 0], [0, 1, 1], [1, 0, -1]]) == 2
expect directions_of([[1, 1, 0], [0, 1, 1], [1, 0, 1], [5, 6, 7]]) == 3

test "loops that floats would call parallel are told apart" {
  k = 1_000_000_000_000_000_000
  expect directions_of([[k, k + 1, 0], [k + 1, k + 2, 0]]) == 2
  expect directions_of([[k, k + 1, 1], [k + 1, k + 2, 1], [k + 2, k + 3, 1]]) == 2
  expect directions_of([[k, k + 1, 1], [k + 1, k + 2, 1], [k + 2, k + 4, 1]]) == 3
}

test "a loop that isn't reported still counts, though its total doesn't fit in an Int" {
  far = Int.max_value()
  (sideways, directions) = each((0, 1), (1, 2))
  [group] = groups_of(2, [
    Link { from: 0, to: 0, shift: [1, 0, 0] },
    Link { from: 0, to: 1, shift: [far, 0, 0] },
    Link { from: 1, to: 0, shift: [far, sideways, 0] },
  ]) else panic("the points are linked")

  expect group.directions == directions
  expect group.extent is :endless(reason) and reason.shift == [1, 0, 0]
}

test "a line has one direction, and a plane two" {
  line = [Link { from: 0, to: 0, shift: [2] }, Link { from: 0, to: 0, shift: [3] }]
  expect reassemble(PeriodicBox([[1.0]]), [[0.0]], line).groups[0].directions == 1

  plane = [[1, 0], [1, 1], [0, 1]].map(shift => Link { from: 0, to: 0, shift })
  square = PeriodicBox([[1.0, 0.0], [0.0, 1.0]])
  expect reassemble(square, [[0.0; 2]], plane).groups[0].directions == 2
}

const point_count = 4

type Point = Int where 0 <= it < point_count
type Count = Int where -1 <= it <= 1

// The totals of all walks from a point back to it, up to a length that reaches every simple loop.
fn loop_totals(start: Int, links: [Link<3>]) -> List<[Int; 3]> {
  var reached = Set.of([(start, [0; 3])])
  for _ in 0..2 * point_count - 1 {
    for (point, shift) in reached.keys() {
      for link in links {
        if link.from == point { reached.add((link.to, plus(shift, link.shift))) }
        if link.to == point { reached.add((link.from, minus(shift, link.shift))) }
      }
    }
  }

  reached.keys().filter(stop => stop.0 == start).map(stop => stop.1)
}

// Swaps each total in for one of the axes, wherever the three then still have a volume.
fn rank_of(totals: [[Int; 3]]) -> Int {
  var edges = axes, is_swapped = [false; 3]
  for total in totals {
    for at in 0..3 {
      var tried = edges
      tried[at] = total
      if is_swapped[at] or volume(tried[0], tried[1], tried[2]) == 0 { continue }
      (edges, is_swapped[at]) = (tried, true)
    }
  }

  is_swapped.count(is_total => is_total)
}

test "directions match a plain search" (plans: [(Point, Point, [Count; 3])?; 7]) {
  links = plans.filter_map(plan => plan.map(((from, to, [x, y, z])) => Link<3> {
    from,
    to,
    shift: [x, y, z],
  }))

  for group in groups_of(point_count, links) {
    expect group.directions == rank_of(loop_totals(group.members[0], links))
    expect (group.directions == 0) == (group.extent is :whole)
  }
}
