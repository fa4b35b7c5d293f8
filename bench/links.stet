// Times the search for links at the size of a large simulation, and panics if an answer is wrong.
// Given a word, it runs only the jobs that have it in their names.

import random
import skewbox { PeriodicBox, find_links, find_links_by_radii, reassemble }
import ./common { grid, timed, upright_box }

const side = 100
const count = side * side * side
const limit = 10 * count

// A ball of this radius holds a dozen of the liquid's points.
const cutoff = 1.4202

// These repeat space as a cube of that side does.
const slanted = [[100.0, 0.0, 0.0], [700.0, 100.0, 0.0], [-300.0, 50_000.0, 100.0]]

fn main() {
  (cube, vast, sheared) = (upright_box([100.0; 3]), upright_box([1e9; 3]), PeriodicBox(slanted))
  timed("a liquid in a cube", () => has_a_dozen_each(cube, liquid(0)))
  timed("a sheared and drifted liquid", () => has_a_dozen_each(sheared, liquid(5_000)))
  timed("a droplet in a cube of 1e9", () => has_a_dozen_each(vast, liquid(0)))
  timed("a liquid of mixed radii, with one giant", () => mixture(sheared))
  timed("an endless crystal, reassembled", () => is_one_group(sheared, 3_000_000, 3))
  timed("a whole crystal, reassembled", () => is_one_group(vast, 2_970_000, 0))
  timed("a thousand points with a long reach", () => has_ten_million_links())
  timed("refusing a crystal's every pair", () => is_refused(vast, grid(side, side), 1_000.0))
  timed("refusing a droplet in its vapor", () => is_refused(vast, with_vapor(), 1_000.0))
  timed("refusing one point's copies", () => is_refused(sheared, [[0.0; 3]], 25_000.0))
}

// Random points, which have each drifted by up to this many boxes along each axis.
fn liquid(drift: Int) -> List<[F64; 3]> {
  var rng = random.new(1), points = List.filled(count, [0.0; 3])
  for edit point in points {
    for edit x in point {
      x = F64(side) * (rng.float() + F64(rng.between(-drift, drift)))
    }
  }

  points
}

// Each point of the vapor is within 1,000 of the droplet along each axis, but out of its reach.
fn with_vapor() -> List<[F64; 3]> {
  List.filled_by(2_000, at => [-800.0, -800.0, F64(at) / 100.0 - 800.0]) + liquid(0)
}

// A droplet has a few fewer, at its surface.
fn has_a_dozen_each(box: PeriodicBox<3>, points: [[F64; 3]]) -> Bool {
  5_890_000 < find_links(box, points, cutoff, limit).size < 6_010_000
}

fn mixture(box: PeriodicBox<3>) -> Bool {
  var rng = random.new(2), radii = List.filled_by(count, _ => 0.3 + 0.75 * rng.float())
  radii[0] = 40.0

  // On average the giant reaches 40.675, which takes in 28.2% of the box.
  links = find_links_by_radii(box, liquid(0), radii, limit)
  280_000 < links.count(link => link.from == 0) < 284_000
}

fn is_one_group(box: PeriodicBox<3>, link_count: Int, directions: Int) -> Bool {
  points = grid(side, side)
  links = find_links(box, points, 1.25, 3_000_000)
  groups = reassemble(box, points, links).groups
  links.size == link_count
    and groups.size == 1
    and groups[0].directions == directions
    and (groups[0].extent is :whole) == (directions == 0)
}

fn has_ten_million_links() -> Bool {
  points = grid(10, 10)
  find_links(upright_box([10.0; 3]), points, 16.8, limit).size == 9_966_000
}

fn is_refused(box: PeriodicBox<3>, points: [[F64; 3]], reach: F64) -> Bool {
  _ = find_links(box, points, reach, 3_000_000) catch :too_many { return true }
  false
}
