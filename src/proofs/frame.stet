// Why shortening never mixes a line's or a plane's own edges with those that were added to it.
//
// The two kinds meet at right angles. So a step of the other kind can't shorten an edge, and a step
// of both kinds only can if its part of the same kind can, which is tried first.

part of frame

spec fn are_alike(first: SpecVector, second: SpecVector, n: Int) -> Bool {
  (is_own(first, n) and is_own(second, n)) or (is_added(first, n) and is_added(second, n))
}

proof fn kinds_meet_at_right_angles(edges: SpecBasis, n: Int, first: Hop, second: Hop) {
  require is_split(edges, n), first.is_repeat_of(edges), second.is_repeat_of(edges)
  require is_own(first.shift.value(), n) or is_added(first.shift.value(), n)
  require is_own(second.shift.value(), n) or is_added(second.shift.value(), n)
  claim are_alike(first.shift.value(), second.shift.value(), n)
    or first.vector.value().dot(second.vector.value()) == 0
}

// The edges after `count` of a step are added to the second, or to the third.
spec fn second_moved(edges: SpecBasis, step: SpecVector, count: Int) -> SpecBasis {
  SpecBasis { ..edges, b: edges.b.plus(step.times(count)) }
}

spec fn third_moved(edges: SpecBasis, step: SpecVector, count: Int) -> SpecBasis {
  SpecBasis { ..edges, c: edges.c.plus(step.times(count)) }
}

// The steps that are tried on the third edge, in order.
spec fn step_at(edges: SpecBasis, at: Int) -> SpecVector {
  match at {
    0 => edges.b
    1 => edges.a
    2 => edges.a.plus(edges.b)
    else => edges.a.plus(edges.b.times(-1))
  }
}

proof fn second_stays_apart(frame: Frame, edges: SpecBasis, count: Int) {
  require frame.is_equivalent_to(edges), respects_padding(frame.shifts(), edges)
  require not is_settled(frame.edges().b, frame.edges().a)

  spec next = second_moved(frame.shifts(), frame.shifts().a, count)
  claim respects_padding(next, edges)

  prove every n in 1..=3 {
    if is_split(edges, n) { keeps_apart(next, n) }
  } by {
    if is_split(edges, n) { kinds_meet_at_right_angles(edges, n, frame.b, frame.a) }
  }
}

proof fn mixed_steps_never_help(a: SpecVector, b: SpecVector, c: SpecVector) {
  claim if is_settled(c, a)
      and is_settled(c, b)
      and a.dot(b) == 0
      and (c.dot(a) == 0 or c.dot(b) == 0) {
    is_settled(c, a.plus(b)) and is_settled(c, a.plus(b.times(-1)))
  }
}

proof fn third_stays_apart(frame: Frame, edges: SpecBasis, at: Int, count: Int) {
  require frame.is_equivalent_to(edges), respects_padding(frame.shifts(), edges), 0 <= at < 4
  require at < 2
    or (is_settled(frame.edges().c, frame.edges().a)
      and is_settled(frame.edges().c, frame.edges().b))
  require not is_settled(frame.edges().c, step_at(frame.edges(), at))

  spec step = step_at(frame.shifts(), at)
  spec next = third_moved(frame.shifts(), step, count)
  claim respects_padding(next, edges)

  mixed_steps_never_help(frame.edges().a, frame.edges().b, frame.edges().c)
  prove every n in 1..=3 {
    if is_split(edges, n) { are_alike(frame.shifts().c, step, n) }
  } by {
    if is_split(edges, n) {
      kinds_meet_at_right_angles(edges, n, frame.a, frame.b)
      kinds_meet_at_right_angles(edges, n, frame.c, frame.a)
      kinds_meet_at_right_angles(edges, n, frame.c, frame.b)
    }
  }
}
