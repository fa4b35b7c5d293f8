// The box that short edges enclose, centered on the origin. Every point has a copy inside it, and
// only a few that are near it, however slanted the user's edges are.

import big { Integer }
import ./exact { Basis, Vector }
import ./frame { Frame }
import ./hop { Hop }

// The space between two opposite walls, which `edge` leads across. A point is in it if its dot
// product with `normal` is within half of `volume`, which is the edge's.
type Slab { edge: Hop, normal: Vector, normal_length: Integer, volume: Integer }

// The shortest edge is a's.
pub type Cell { a: Slab, b: Slab, c: Slab }

pub fn Cell.new(edges: Basis) -> Cell {
  Frame { a, b, c } = frame.shorten(edges)
  Cell { a: Slab(a, b, c), b: Slab(b, c, a), c: Slab(c, a, b) }
}

fn Slab.new(edge: Hop, first: Hop, second: Hop) -> Slab {
  across = first.vector.cross(second.vector)
  normal = if edge.vector.dot(across).negative { across.negated() } else { across }
  Slab { edge, normal, normal_length: normal.length_rounded_up(), volume: edge.vector.dot(normal) }
}

// Returns a copy of the point that's inside. A point that's already there stays, so a droplet at
// the origin of a vast box keeps its small coordinates.
pub fn Cell.copy_inside(self, point: Vector) -> Hop {
  var inside = Hop { vector: point, shift: Vector(0, 0, 0) }
  @a.bring_in(edit inside)
  @b.bring_in(edit inside)
  @c.bring_in(edit inside)
  inside
}

fn Slab.bring_in(self, edit point: Hop) {
  count = quotient(point.vector.dot(@normal).neg(), @volume, :half_down)
  if not count.is_zero() { point = point.after_steps(count, @edge) }
}

// How many steps along each edge may leave a point within reach of the cell.
pub data Counts { a: List<Int>, b: List<Int>, c: List<Int> }

pub fn Cell.counts_within(self, reach: Integer, point: Vector) -> Counts {
  Counts {
    a: @a.counts_within(reach, point),
    b: @b.counts_within(reach, point),
    c: @c.counts_within(reach, point),
  }
}

// The smallest come first, so that a search with too many links meets them before the empty
// corners.
fn Slab.counts_within(self, reach: Integer, point: Vector) -> List<Int> {
  height = point.dot(@normal)
  limit = @volume.shr(1).add(reach.mul(@normal_length))
  var counts = List<Int>()
  for count in -@steps_in(limit.add(height))..=@steps_in(limit.sub(height)) { counts.push(count) }
  counts.sort_by_int(count => count.abs())
  counts
}

fn Slab.steps_in(self, room: Integer) -> Int {
  quotient(room, @volume, :floor).to_int() else panic("so long a reach has too many links")
}

pub fn Cell.moved(self, point: Hop, a: Int, b: Int, c: Int) -> Hop {
  @a.moved(@b.moved(@c.moved(point, c), b), a)
}

fn Slab.moved(self, take point: Hop, count: Int) -> Hop {
  if count == 0 { point } else { point.after_steps(Integer.from_int(count), @edge) }
}

// A point has at least this many links to its own copies. They're those that go no more than an
// equal share of the reach along each of the box's edges.
pub fn Cell.fewest_own_links(self, reach: Integer, dimensions: Int) -> Integer {
  var copies = Integer.from_int(1)
  for edge in [@a.edge, @b.edge, @c.edge] {
    steps = quotient(reach, edge.vector.length_rounded_up().mul_int(dimensions), :floor)
    copies = copies.mul(steps.mul_int(2).add_int(1))
  }

  // One is the point itself, and each link leads to two of the others.
  copies.shr(1)
}

fn quotient(amount: Integer, size: Integer, rounding: Round) -> Integer {
  amount.div_rounded(size, rounding) else panic("a box that isn't flat has a volume and edges")
}
