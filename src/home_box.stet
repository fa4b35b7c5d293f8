// A search for links works in the *home box*, which the short edges enclose around the origin.
// Every point has a copy inside it, and only a few near it, however slanted the user's edges are.

import big { Integer }
import ./exact { Basis, SpecBasis, SpecNumber, SpecVector, Vector, shift_of }
import ./frame { Frame }
import ./hop { Hop }
import ./sweep { Outward, Sweep }

// The space between two opposite walls, which `edge` leads across. A point is in it if its dot
// product with `normal` is within half of `volume`, which is the edge's own dot product with it.
type Slab { edge: Hop, normal: Vector, normal_length: Integer, volume: Integer }
  claim @volume.value() == @edge.vector.value().dot(@normal.value()) and @volume.value() >= 0
  claim @normal.value().is_within(@normal_length.value())

// The shortest edge is a's.
pub type HomeBox { a: Slab, b: Slab, c: Slab, pub readonly edges: ProofOnly<SpecBasis> }
  claim Frame { a: @a.edge, b: @b.edge, c: @c.edge }.is_equivalent_to(@edges)
  claim @a.lies_along(@b.edge, @c.edge)
    and @b.lies_along(@c.edge, @a.edge)
    and @c.lies_along(@a.edge, @b.edge)

spec fn HomeBox.frame(self) -> Frame { Frame { a: @a.edge, b: @b.edge, c: @c.edge } }

// The shift along the user's edges that these steps along the home box's make, and the reverse.
pub spec fn HomeBox.shift_for(self, steps: SpecVector) -> SpecVector {
  opaque
  @frame().shifts().travel(steps)
}

pub spec fn HomeBox.steps_for(self, shift: SpecVector) -> SpecVector { @frame().counts_for(shift) }

pub spec fn HomeBox.holds(self, point: SpecVector) -> Bool {
  opaque
  @a.holds(point) and @b.holds(point) and @c.holds(point)
}

spec fn Slab.height(self, point: SpecVector) -> Int { point.dot(@normal.value()) }

spec fn Slab.holds(self, point: SpecVector) -> Bool {
  -@volume.value() <= 2 * @height(point) <= @volume.value()
}

spec fn Slab.lies_along(self, first: Hop, second: Hop) -> Bool {
  @height(first.vector.value()) == 0 and @height(second.vector.value()) == 0
}

pub fn HomeBox.new(edges: Basis) -> HomeBox {
  claim result.edges == edges.value()

  Frame { a, b, c } = frame.shorten(edges)
  HomeBox { a: Slab(a, b, c), b: Slab(b, c, a), c: Slab(c, a, b), edges: proof_only(edges.value()) }
}

fn Slab.new(edge: Hop, first: Hop, second: Hop) -> Slab {
  claim result.edge == edge and result.lies_along(first, second)

  across = first.vector.cross(second.vector)
  normal = if edge.vector.dot(across).negative { across.negated() } else { across }
  Slab { edge, normal, normal_length: normal.length_rounded_up(), volume: edge.vector.dot(normal) }
}

// Returns a copy of the point that's inside. A point that's already there stays, so a droplet at
// the origin of a vast box keeps its small coordinates.
pub fn HomeBox.copy_inside(self, point: Vector) -> Hop {
  claim result.is_copy_of(point.value(), @edges) and @holds(result.vector.value())

  var inside = Hop { vector: point, shift: Vector(0, 0, 0) }
  @a.bring_in(edit inside)
  @b.bring_in(edit inside)
  @c.bring_in(edit inside)
  inside
}

fn Slab.bring_in(self, edit point: Hop) {
  claim @holds(point.vector.value())
  claim every edges: SpecBasis {
    every given: SpecVector {
      if (old point).is_copy_of(given, edges) and @edge.is_repeat_of(edges) {
        point.is_copy_of(given, edges)
      }
    }
  }

  claim every other: Slab {
    if other.height(@edge.vector.value()) == 0 {
      other.height(point.vector.value()) == other.height(old point.vector.value())
    }
  }

  count = quotient(point.vector.dot(@normal).neg(), @volume, :half_down)
  if not count.is_zero() { point = point.after_steps(count, @edge) }
}

// Whether these steps leave a point within reach of each of the three slabs.
pub spec fn HomeBox.is_near(self, reach: Int, point: SpecVector, steps: SpecVector) -> Bool {
  opaque
  @a.is_near(reach, point, steps.x)
    and @b.is_near(reach, point, steps.y)
    and @c.is_near(reach, point, steps.z)
}

spec fn Slab.is_near(self, reach: Int, point: SpecVector, steps: Int) -> Bool {
  limit = @volume.value() / 2 + reach * @normal_length.value()
  -limit <= @height(point) + steps * @volume.value() <= limit
}

// The steps along each edge that may leave a point within reach of the home box.
pub fn HomeBox.sweep_within(self, reach: Integer, point: Vector) -> Sweep {
  claim every steps: SpecVector {
    if @is_near(reach.value(), point.value(), steps) { result.will_give(steps) }
  }

  Sweep(
    @a.counts_within(reach, point),
    @b.counts_within(reach, point),
    @c.counts_within(reach, point),
  )
}

fn Slab.counts_within(self, reach: Integer, point: Vector) -> Outward {
  claim every steps: SpecNumber {
    if @is_near(reach.value(), point.value(), steps.value) { result.has(steps.value) }
  }

  height = point.dot(@normal)
  limit = @volume.shr(1).add(reach.mul(@normal_length))
  (low, high) = (-@steps_in(limit.add(height)), @steps_in(limit.sub(height)))
  prove every steps: SpecNumber {
    if @is_near(reach.value(), point.value(), steps.value) { low <= steps.value <= high }
  }

  Outward.covering(low, high)
}

fn Slab.steps_in(self, room: Integer) -> Int {
  claim @volume.value() > 0 and room.value() < (result + 1) * @volume.value()

  // Most points aren't near a wall, and dividing is slow.
  if not room.negative and room.compare(@volume) < 0 { return 0 }
  quotient(room, @volume, :floor).to_int() else panic("so long a reach has too many links")
}

pub inline fn HomeBox.moved(self, point: Hop, steps: [Int; 3]) -> Hop {
  spec shift = @shift_for(shift_of(steps))
  claim result.shift.value() == point.shift.value().plus(shift)
  claim result.vector.value() == point.vector.value().plus(@edges.travel(shift)) by {
    frame.no_copy_is_gained(@frame(), @edges, shift_of(steps))
  }

  @a.moved(@b.moved(@c.moved(point, steps[2]), steps[1]), steps[0])
}

fn Slab.moved(self, take point: Hop, count: Int) -> Hop {
  if count == 0 { point } else { point.after_steps(Integer.from_int(count), @edge) }
}

// A point has at least this many links to its own copies. They're those that go no more than an
// equal share of the reach along each of the box's edges.
pub fn HomeBox.fewest_own_links(self, reach: Integer, dimensions: Int) -> Integer {
  var copies = Integer.from_int(1)
  for edge in [@a.edge, @b.edge, @c.edge] {
    steps = quotient(reach, edge.vector.length_rounded_up().mul_int(dimensions), :floor)
    copies = copies.mul(steps.mul_int(2).add_int(1))
  }

  // One is the point itself, and each link leads to two of the others.
  copies.shr(1)
}

fn quotient(amount: Integer, size: Integer, rounding: Round) -> Integer {
  amount.div_rounded(size, rounding) else panic("a box that isn't flat has a volume and edges")
}

proof fn slab_is_near(
  slab: Slab,
  reach: Int,
  point: SpecVector,
  steps: Int,
  moved: SpecVector,
  target: SpecVector,
) {
  require slab.height(moved) == slab.height(point) + steps * slab.volume.value()
  require slab.holds(target), target.minus(moved).is_within(reach)
  claim slab.is_near(reach, point, steps)

  exact.dot_is_within_lengths(
    target.minus(moved),
    reach,
    slab.normal.value(),
    slab.normal_length.value(),
  )
}

proof fn heights_add(slab: Slab, point: SpecVector, edges: SpecBasis, steps: SpecVector) {
  claim slab.height(point.plus(edges.travel(steps)))
    == slab.height(point)
      + steps.x * slab.height(edges.a)
      + steps.y * slab.height(edges.b)
      + steps.z * slab.height(edges.c)
}

// A copy that reaches a point in the home box is one of those that are counted.
pub proof fn reaching_copies_are_near(
  home: HomeBox,
  reach: Int,
  point: SpecVector,
  shift: SpecVector,
  target: SpecVector,
) {
  require home.holds(target), target.minus(point.plus(home.edges.travel(shift))).is_within(reach)
  claim home.is_near(reach, point, home.steps_for(shift))
  claim home.shift_for(home.steps_for(shift)) == shift by {
    exact.travel_undoes_solve(home.frame().shifts(), shift.times(home.frame().shifts().volume()))
  }

  (short, steps) = (home.frame().edges(), home.steps_for(shift))
  frame.no_copy_is_lost(home.frame(), home.edges, shift)
  heights_add(home.a, point, short, steps)
  heights_add(home.b, point, short, steps)
  heights_add(home.c, point, short, steps)

  moved = point.plus(short.travel(steps))
  slab_is_near(home.a, reach, point, steps.x, moved, target)
  slab_is_near(home.b, reach, point, steps.y, moved, target)
  slab_is_near(home.c, reach, point, steps.z, moved, target)
}
