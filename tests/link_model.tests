// Compares the links that are found with a plain model, which tries every pair at every shift. Its
// coordinates are whole numbers of some unit, so Ints give the exact answers.

import random { Rng }
import skewbox { Link, PeriodicBox, find_links, find_links_by_radii, reassemble }
import ./vectors { any_vector, as_floats, edges_as_floats, moved }

type Reach = cutoff(Int) | radii(List<Int>)

data World<n> { edges: [[Int; n]; n], points: List<[Int; n]>, reach: Reach }

fn World.reach_between(self, from: Int, to: Int) -> Int {
  match @reach {
    :cutoff(cutoff) => cutoff
    :radii(radii) => radii[from] + radii[to]
  }
}

// In order, lowest first.
fn shifts_up_to<n>(most: Int) -> List<[Int; n]> {
  choices = 2 * most + 1
  List.filled_by(choices.pow(n), number => {
    var shift = [0; n]
    for edge in 0..n {
      shift[edge] = number / choices.pow(n - 1 - edge) % choices - most
    }

    shift
  })
}

fn World.plain_links(self, most: Int) -> List<Link<n>> {
  shifts = shifts_up_to<n>(most)
  var links = List<Link<n>>()
  for from in 0..@points.size {
    for to in from..@points.size {
      for shift in shifts {
        if from == to and (shift.first_where(count => count != 0) else 0) <= 0 { continue }
        reached = moved(@points[to], shift, @edges)
        var squared = 0
        for axis in 0..n { squared += (reached[axis] - @points[from][axis]).pow(2) }
        if squared <= @reach_between(from, to).pow(2) { links.push(Link { from, to, shift }) }
      }
    }
  }

  links
}

fn World.box(self, unit: F64) -> PeriodicBox<n> { PeriodicBox(edges_as_floats(@edges, unit)) }

fn World.found_links(self, unit: F64, limit: Int) -> List<Link<n>> {
  points = @points.map(point => as_floats(point, unit))
  match @reach {
    :cutoff(cutoff) => find_links(@box(unit), points, F64(cutoff) * unit, limit)
    :radii(radii) => find_links_by_radii(@box(unit), points, radii.map(r => F64(r) * unit), limit)
  }
}

// Each group's members and directions.
fn World.groups(self) -> List<(List<Int>, Int)> {
  points = @points.map(point => as_floats(point, 1.0))
  assembly = reassemble(@box(1.0), points, @found_links(1.0, Int.max_value()))
  assembly.groups.map(group => (group.members, group.directions))
}

// A shift of k moves a point at least k * side / 2 along some axis, so no link's shift has a number
// over 2 + 2 * longest / side.
fn any_world<n>(edit rng: Rng, side: Int, count: Int, longest: Int) -> World<n> {
  var edges = [[0; n]; n]
  for edge in 0..n {
    edges[edge] = any_vector<n>(edit rng, side / 4)
    edges[edge][edge] = (side + (rng.below(4 * side) >> rng.below(6))) * (2 * rng.below(2) - 1)
  }

  points = List.filled_by(count, _ => any_vector<n>(edit rng, side / 2))
  radii = List.filled_by(count, _ => rng.between(0, longest / 2) >> rng.below(3))
  World {
    edges,
    points,
    reach: if rng.chance(0.5) { :radii(radii) } else { :cutoff(rng.between(0, longest)) },
  }
}

fn check_links<n>(world: World<n>, most: Int) {
  expected = world.plain_links(most)
  for exponent in [-1_074, -40, 0, 60, 1_000] {
    unit = F64(1.0).ldexp(exponent)
    expect world.found_links(unit, expected.size) == expected
    expect world.found_links(unit, expected.size - 1) fails :too_many
  }
}

test "a few points have the model's links, with a reach of up to two boxes" {
  var rng = random.new(each(0..60))
  side = rng.between(1, 12)
  check_links(any_world<1>(edit rng, side, 5, 2 * side), 6)
  check_links(any_world<2>(edit rng, side, 4, 2 * side), 6)
  check_links(any_world<3>(edit rng, side, 3, 2 * side), 6)
}

test "enough points to need a tree have the model's links" {
  var rng = random.new(each(0..12))
  check_links(any_world<1>(edit rng, 100, 70, 9), 2)
  check_links(any_world<2>(edit rng, 24, 50, 9), 2)
  check_links(any_world<3>(edit rng, 20, 34, 9), 2)
}

fn check_rewriting<n>(edit rng: Rng) {
  world = any_world<n>(edit rng, 8, 5, 12)
  var other = copy world
  for edit point in other.points {
    point = moved(point, any_vector<n>(edit rng, 5_000), world.edges)
  }

  for _ in 0..4 {
    (edge, along) = (rng.below(n), rng.below(n))
    var shear = [0; n]
    shear[along] = if edge == along { -2 } else { rng.between(-20, 20) }
    other.edges[edge] = moved(other.edges[edge], shear, other.edges)
    other.edges.swap(edge, rng.below(n))
  }

  expect other.groups() == world.groups()

  // The links are as many, all different and all within reach, so they're the same ones.
  links = other.found_links(1.0, Int.max_value())
  expect links.size == world.found_links(1.0, Int.max_value()).size
  expect Set.of(links).size == links.size
  for link in links {
    var way = moved(other.points[link.to], link.shift, other.edges)
    for axis in 0..n { way[axis] -= other.points[link.from][axis] }
    expect way.sum(x => x * x) <= other.reach_between(link.from, link.to).pow(2)
  }
}

test "other copies of the points and equivalent edges make the same groups" {
  var rng = random.new(each(0..100))
  check_rewriting<1>(edit rng)
  check_rewriting<2>(edit rng)
  check_rewriting<3>(edit rng)
}

test "a link is decided by the last digit, in a box that uses all of a float's" (seed: u16) {
  var rng = random.new(seed)
  var world = any_world<3>(edit rng, 1 << 49, 1, 0)
  size = rng.between(1, 1 << rng.below(44))
  [x, y, z] = moved(world.points[0], any_vector<3>(edit rng, 2), world.edges)

  // The sides 2, 3 and 6 have a diagonal of 7.
  world.points.push([x + 2 * size, y - 3 * size, z + 6 * size])
  for shortfall in 0..=1 {
    world.reach = :radii([size, 6 * size - shortfall])
    expect world.found_links(1_024.0, 100).size == 1 - shortfall
  }
}
