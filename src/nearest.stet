// Finds the nearest copy of a point, exactly.
//
// Three edges and minus their sum make a *superbase*, which is *obtuse* if no two of those four
// meet at an acute angle. Every box has one (Selling, 1874). It gives seven steps, and a copy that
// none of them brings nearer is the nearest of all (Conway and Sloane, 1992).

import big { Integer }
import ./exact { SpecBasis, SpecVector, Vector }
import ./frame { Frame }
import ./hop { Hop }

// `edges` are the user's. The fourth vector is worked out when it's needed.
pub type Superbase { frame: Frame, pub readonly edges: ProofOnly<SpecBasis> }

// Any equivalent frame would do, but a short one takes only a few passes.
pub fn Superbase.new(short: Frame, edges: ProofOnly<SpecBasis>) -> Superbase {
  claim result.edges == edges

  var current = copy short
  while less_acute(current) is some(next) { current = next }
  Superbase { frame: current, edges }
}

// Makes one of Selling's steps, or returns none if the superbase is obtuse.
fn less_acute(current: Frame) -> Frame? {
  Frame { a, b, c } = current
  d = a.plus(b).plus(c).negated()
  flipped(a, b, c)
    else flipped(b, c, a)
    else flipped(c, a, b)
    else flipped(a, d, b)
    else flipped(b, d, c)
    else flipped(c, d, a)
}

// Turns `a` around if it's at an acute angle to `b`, and adds it to the other two vectors.
fn flipped(a: Hop, b: Hop, c: Hop) -> Frame? {
  if a.vector.dot(b.vector).sign() <= 0 { return none }
  Frame { a: a.negated(), b, c: c.plus(a) }
}

// Returns the same box, in units that are `scale` times smaller.
pub fn Superbase.magnified(self, scale: Integer) -> Superbase {
  claim result.edges == @edges.times(scale.value())

  Frame { a, b, c } = @frame
  larger = Frame {
    a: Hop { ..a, vector: a.vector.times(scale) },
    b: Hop { ..b, vector: b.vector.times(scale) },
    c: Hop { ..c, vector: c.vector.times(scale) },
  }

  Superbase { frame: larger, edges: proof_only(@edges.times(scale.value())) }
}

// Returns the hop to the nearest copy of a point that's `offset` away.
pub fn Superbase.nearest_copy(self, offset: Vector) -> Hop {
  Frame { a, b, c } = @frame
  steps = [a, b, c, a.plus(b), a.plus(c), b.plus(c), a.plus(b).plus(c)]
  var best = Hop { vector: offset, shift: Vector(0, 0, 0) }
  while sweep(edit best, steps) {}
  best
}

// Goes as far along each step as helps, and returns whether it moved. Starting over after each move
// instead could zigzag between two long steps for ages, in a thin box.
fn sweep(edit best: Hop, steps: [Hop]) -> Bool {
  var has_moved = false
  for step in steps {
    count = best.steps_to_shorten(step) else continue
    best = best.after_steps(count, step)
    has_moved = true
  }

  has_moved
}
