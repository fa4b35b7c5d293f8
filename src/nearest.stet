// Finds the nearest copy of a point, exactly.
//
// Three edges and minus their sum make a *superbase*, which is *obtuse* if no two of those four
// meet at an acute angle. Every box has one (Selling, 1874). It gives seven steps, and a copy that
// none of them brings nearer is the nearest of all (Conway and Sloane, 1992).

import big { Integer }
import ./exact { SpecBasis, SpecVector, Vector }
import ./frame { Frame }
import ./hop { Hop, is_settled }

part proofs/nearest

// `edges` are the user's. The fourth vector is worked out when it's needed.
pub type Superbase { frame: Frame, pub readonly edges: ProofOnly<SpecBasis> }
  claim @frame.is_equivalent_to(@edges) and is_obtuse(@frame.edges())

spec fn fourth(edges: SpecBasis) -> SpecVector { edges.a.plus(edges.b).plus(edges.c).times(-1) }

spec fn is_obtuse(edges: SpecBasis) -> Bool {
  SpecBasis { a, b, c } = edges
  d = fourth(edges)
  a.dot(b) <= 0
    and a.dot(c) <= 0
    and b.dot(c) <= 0
    and a.dot(d) <= 0
    and b.dot(d) <= 0
    and c.dot(d) <= 0
}

spec fn no_step_helps(vector: SpecVector, edges: SpecBasis) -> Bool {
  SpecBasis { a, b, c } = edges
  is_settled(vector, a)
    and is_settled(vector, b)
    and is_settled(vector, c)
    and is_settled(vector, a.plus(b))
    and is_settled(vector, a.plus(c))
    and is_settled(vector, b.plus(c))
    and is_settled(vector, a.plus(b).plus(c))
}

// Each of Selling's steps makes this smaller.
spec fn spread(edges: SpecBasis) -> Int {
  opaque

  claim result >= 0

  edges.a.length_squared()
    + edges.b.length_squared()
    + edges.c.length_squared()
    + fourth(edges).length_squared()
}

// Any equivalent frame would do, but a short one takes only a few passes.
pub fn Superbase.new(short: Frame, edges: ProofOnly<SpecBasis>) -> Superbase {
  proved require short.is_equivalent_to(edges)
  claim result.edges == edges
  claim terminates

  var current = copy short
  while less_acute(current, edges) is some(next) {
    decreases spread(current.edges())

    current = next
  }

  Superbase { frame: current, edges }
}

// Makes one of Selling's steps, or returns none if the superbase is obtuse.
fn less_acute(current: Frame, edges: ProofOnly<SpecBasis>) -> Frame? {
  proved require current.is_equivalent_to(edges)
  claim if result is some(next) {
    next.is_equivalent_to(edges) and spread(next.edges()) < spread(current.edges())
  } else {
    is_obtuse(current.edges())
  }

  // Any three of the four vectors are a frame, so each pair can have a turn as a and b.
  Frame { a, b, c } = current
  d = a.plus(b).plus(c).negated()
  proof reorderings(current.edges())
  proof reorderings(current.shifts())
  flipped(current, edges)
    else flipped(Frame { a: c, b: a, c: b }, edges)
    else flipped(Frame { a: b, b: c, c: a }, edges)
    else flipped(Frame { a, b: d, c: b }, edges)
    else flipped(Frame { a: b, b: d, c }, edges)
    else flipped(Frame { a: c, b: d, c: a }, edges)
}

// If a and b meet at an acute angle, turns a around, and adds it to c and so to the fourth vector.
fn flipped(current: Frame, edges: ProofOnly<SpecBasis>) -> Frame? {
  proved require current.is_equivalent_to(edges)
  claim if result is some(next) {
    next.is_equivalent_to(edges) and spread(next.edges()) < spread(current.edges())
  } else {
    current.edges().a.dot(current.edges().b) <= 0
  }

  Frame { a, b, c } = current
  if a.vector.dot(b.vector).compare(Integer.from_int(0)) <= 0 { return none }
  proof flipping_lessens_spread(current.edges())
  Frame { a: a.negated(), b, c: c.plus(a) }
}

// Returns the same box, in units that are `scale` times smaller.
pub fn Superbase.magnified(self, scale: Integer) -> Superbase {
  claim result.edges == @edges.times(scale.value())

  Frame { a, b, c } = @frame
  larger = Frame { a: a.magnified(scale), b: b.magnified(scale), c: c.magnified(scale) }
  proof scaling_keeps_obtuse(@frame.edges(), scale.value())
  Superbase { frame: larger, edges: proof_only(@edges.times(scale.value())) }
}

// Returns the hop to the nearest copy of a point that's `offset` away.
pub fn Superbase.nearest_copy(self, offset: Vector) -> Hop {
  // The shift leads exactly to the copy, and no other shift leads to a nearer one.
  claim result.vector.value() == offset.value().plus(@edges.travel(result.shift.value()))
  claim @edges.is_nearest(offset.value(), result.shift.value()) by {
    settled_copy_is_nearest(@frame, @edges, offset.value(), result)
  }

  claim terminates

  steps = @steps()
  var best = Hop { vector: offset, shift: Vector(0, 0, 0) }
  loop {
    // Every move gains something, so the point as it was given wins a tie.
    invariant best.is_as_given_or_nearer(offset.value())
    decreases best.vector.value().length_squared()

    if not sweep(edit best, steps, proof_only(offset.value()), @edges) { return best }
  }
}

// Returns the seven steps. They and their opposites lead to all of a point's neighboring copies.
pub fn Superbase.steps(self) -> [Hop; 7] {
  claim every step in result { step.is_repeat_of(@edges) }
  claim every vector: SpecVector {
    if every step in result { is_settled(vector, step.vector.value()) } {
      no_step_helps(vector, @frame.edges())
    }
  }

  Frame { a, b, c } = @frame
  [a, b, c, a.plus(b), a.plus(c), b.plus(c), a.plus(b).plus(c)]
}

// Goes as far along each step as helps, and returns whether it moved. Starting over after each move
// instead could zigzag between two long steps for ages, in a thin box.
fn sweep(
  edit best: Hop,
  steps: [Hop],
  offset: ProofOnly<SpecVector>,
  edges: ProofOnly<SpecBasis>,
) -> Bool {
  proved require best.is_copy_of(offset, edges)
  proved require every step in steps { step.is_repeat_of(edges) }
  spec start = old best.vector.value()
  claim best.is_copy_of(offset, edges)
  claim if result {
    best.vector.value().length_squared() < start.length_squared()
  } else {
    best == old best and every step in steps { is_settled(start, step.vector.value()) }
  }

  var has_moved = false
  for step in steps {
    count = best.steps_to_shorten(step) else continue
    best = best.after_steps(count, step)
    has_moved = true
  }

  has_moved
}
