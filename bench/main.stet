// Times each job at the size of a large simulation, and panics if an answer is wrong.

import random
import skewbox { Link, PeriodicBox, nearest_links, reassemble, unwrap }
import ./common { grid, timed }

const side = 100
const count = side * side * side

// These repeat space as a cube of that side does.
const edges = [[100.0, 0.0, 0.0], [700.0, 100.0, 0.0], [-300.0, 2_000.0, 100.0]]

fn main() {
  box = PeriodicBox(edges)
  timed("1,000 boxes", () => boxes())
  timed("1,000,000 displacements", () => displacements())
  timed("100,000 ties", () => ties(box))
  timed("a track of 1,000,000 points", () => track(box))
  timed("a crystal of 1,000,000 points and 3,000,000 links", () => crystal(box))
  timed("a loop of 1,000,000 links", () => long_loop(box))
}

fn awkward_box(slant: F64) -> PeriodicBox<3> {
  PeriodicBox([[10.1, 0.3, -0.2], [slant, 9.7, 0.1], [-31.9, 47.3, 11.3]])
}

fn boxes() -> Bool {
  for slant in 0..1_000 {
    if awkward_box(F64(slant) / 7.0).short_edges().size != 3 { return false }
  }

  true
}

fn displacements() -> Bool {
  box = awkward_box(73.3)
  limit = box.short_edges()[2].length()
  var rng = random.new(1)
  for _ in 0..count {
    to = [100.0 * rng.float(), 100.0 * rng.float(), 100.0 * rng.float()]
    if box.displacement([0.1, 0.2, 0.3], to).length() > limit { return false }
  }

  true
}

fn ties(box: PeriodicBox<3>) -> Bool {
  for at in 0..count / 10 {
    if box.displacement([0.0; 3], [50.0, F64(at) / 7.0, 0.3]).vector[0].abs() != 50.0 {
      return false
    }
  }

  true
}

fn track(box: PeriodicBox<3>) -> Bool {
  wrapped = List.filled_by(count, at => [F64(at * 7 % side), F64(at * 31 % side), F64(at % side)])
  last = F64(count - 1)
  unwrap(box, wrapped)[count - 1].position == [7.0 * last, 31.0 * last, last]
}

fn crystal(box: PeriodicBox<3>) -> Bool {
  points = grid(side, side)
  var pairs = List<(Int, Int)>()
  for at in 0..count {
    for stride in [1, side, side * side] {
      is_at_wall = at / stride % side == side - 1
      pairs.push((at, if is_at_wall { at - (side - 1) * stride } else { at + stride }))
    }
  }

  groups = reassemble(box, points, nearest_links(box, points, pairs)).groups
  groups.size == 1 and groups[0].extent is :endless(_)
}

fn long_loop(box: PeriodicBox<3>) -> Bool {
  links = List.filled_by(count, at => Link { from: at, to: (at + 1) % count, shift: [0, 1, 0] })
  groups = reassemble(box, List.filled(count, [0.0; 3]), links).groups
  groups[0].extent is :endless(reason)
    and reason.legs.size == count
    and reason.shift == [0, count, 0]
}
