// Other sets of edges that repeat space exactly as the user's do.

import ./exact { Basis, SpecBasis, SpecVector, Vector }
import ./hop { Hop, is_settled }
import ./padding { is_added, is_own, is_split, keeps_apart, respects_padding }

part proofs/frame

pub data Frame { a: Hop, b: Hop, c: Hop }

pub spec fn Frame.edges(self) -> SpecBasis {
  SpecBasis { a: @a.vector.value(), b: @b.vector.value(), c: @c.vector.value() }
}

pub spec fn Frame.shifts(self) -> SpecBasis {
  SpecBasis { a: @a.shift.value(), b: @b.shift.value(), c: @c.shift.value() }
}

// Whether the frame's edges are whole shifts of these ones, and enclose exactly one box.
pub spec fn Frame.is_equivalent_to(self, edges: SpecBasis) -> Bool {
  @a.is_repeat_of(edges)
    and @b.is_repeat_of(edges)
    and @c.is_repeat_of(edges)
    and (@shifts().volume() == 1 or @shifts().volume() == -1)
}

// Minkowski's conditions, under which no equivalent set has shorter edges.
pub spec fn is_short(edges: SpecBasis) -> Bool {
  SpecBasis { a, b, c } = edges
  a.length_squared() <= b.length_squared() <= c.length_squared()
    and is_settled(b, a)
    and is_settled(c, a)
    and is_settled(c, b)
    and is_settled(c, a.plus(b))
    and is_settled(c, a.plus(b.times(-1)))
}

// Returns the shortest equivalent edges, in order of length. As in Euclid's algorithm, the number
// of passes grows with the number of digits in the edges, and not with how slanted they are.
pub fn shorten(edges: Basis) -> Frame {
  claim result.is_equivalent_to(edges.value())
  claim is_short(result.edges())
  claim respects_padding(result.shifts(), edges.value())
  claim terminates

  var frame = Frame {
    a: Hop { vector: edges.a, shift: Vector(1, 0, 0) },
    b: Hop { vector: edges.b, shift: Vector(0, 1, 0) },
    c: Hop { vector: edges.c, shift: Vector(0, 0, 1) },
  }

  loop {
    decreases frame.bulk()

    frame = frame.improved(proof_only(edges.value())) else return frame
  }
}

// The weights make this fall when edges are put in order, as well as when one is shortened.
spec fn Frame.bulk(self) -> Int {
  3 * @edges().a.length_squared() + 2 * @edges().b.length_squared() + @edges().c.length_squared()
}

// Puts two edges in order or shortens one, or returns none if there's nothing left to do.
fn Frame.improved(self, edges: ProofOnly<SpecBasis>) -> Frame? {
  proved require @is_equivalent_to(edges), respects_padding(@shifts(), edges)
  claim if result is some(next) {
    next.is_equivalent_to(edges) and next.bulk() < @bulk()
  } else {
    is_short(@edges())
  }

  claim if result is some(next) { respects_padding(next.shifts(), edges) }

  Frame { a, b, c } = self
  if is_shorter(b, a) { return Frame { a: b, b: a, c } }
  if is_shorter(c, b) { return Frame { a, b: c, c: b } }
  if b.steps_to_shorten(a) is some(count) {
    proof exact.shears_keep_volume(@shifts(), a.shift.value(), count.value())
    proof second_stays_apart(self, edges, count.value())
    return Frame { a, b: b.after_steps(count, a), c }
  }

  steps = [b, a, a.plus(b), a.plus(b.negated())]
  prove every i in 0..4 { Frame { a, b, c: steps[i] }.shifts().volume() == 0 }
  for at, step in steps {
    invariant every i in 0..at { is_settled(c.vector.value(), steps[i].vector.value()) }

    if c.steps_to_shorten(step) is some(count) {
      proof exact.shears_keep_volume(@shifts(), step.shift.value(), count.value())
      proof third_stays_apart(self, edges, at, count.value())
      return Frame { a, b, c: c.after_steps(count, step) }
    }
  }

  none
}

fn is_shorter(first: Hop, second: Hop) -> Bool {
  claim result == (first.vector.value().length_squared() < second.vector.value().length_squared())

  first.vector.length_squared().compare(second.vector.length_squared()) < 0
}

// How many of each of the frame's edges make up a shift along the user's.
pub spec fn Frame.counts_for(self, shift: SpecVector) -> SpecVector {
  opaque
  @shifts().solve(shift.times(@shifts().volume()))
}

pub proof fn no_copy_is_gained(frame: Frame, edges: SpecBasis, counts: SpecVector) {
  require frame.is_equivalent_to(edges)
  claim frame.edges().travel(counts) == edges.travel(frame.shifts().travel(counts))

  exact.travels_compose(edges, frame.shifts(), counts)
}

pub proof fn no_copy_is_lost(frame: Frame, edges: SpecBasis, shift: SpecVector) {
  require frame.is_equivalent_to(edges)
  claim edges.travel(shift) == frame.edges().travel(frame.counts_for(shift))

  prove frame.shifts().travel(frame.counts_for(shift)) == shift by {
    exact.travel_undoes_solve(frame.shifts(), shift.times(frame.shifts().volume()))
  }

  no_copy_is_gained(frame, edges, frame.counts_for(shift))
}
