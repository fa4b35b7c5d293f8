// A displacement that remembers its shift, and the one way in which the package shortens it.

import big { Integer }
import ./exact { SpecBasis, SpecVector, Vector }

// The shift always counts the edges that the user gave.
pub data Hop { vector: Vector, shift: Vector }

// Whether this hop leads from a point to its own copy.
pub spec fn Hop.is_repeat_of(self, edges: SpecBasis) -> Bool {
  opaque
  @vector.value() == edges.travel(@shift.value())
}

// Whether this hop leads to the copy that its shift names, of a point that's `offset` away.
pub spec fn Hop.is_copy_of(self, offset: SpecVector, edges: SpecBasis) -> Bool {
  opaque
  @vector.value() == offset.plus(edges.travel(@shift.value()))
}

// Whether this hop has left a point that's `offset` away only for a copy that's strictly nearer.
pub spec fn Hop.is_as_given_or_nearer(self, offset: SpecVector) -> Bool {
  (@shift.value() == SpecVector { x: 0, y: 0, z: 0 } and @vector.value() == offset)
    or @vector.value().length_squared() < offset.length_squared()
}

// Whether neither adding nor subtracting the step would make the vector shorter.
pub spec fn is_settled(vector: SpecVector, step: SpecVector) -> Bool {
  -step.length_squared() <= 2 * vector.dot(step) <= step.length_squared()
}

pub fn Hop.plus(self, other: Hop) -> Hop {
  claim result.vector.value() == @vector.value().plus(other.vector.value())
  claim result.shift.value() == @shift.value().plus(other.shift.value())
  claim every edges: SpecBasis {
    if @is_repeat_of(edges) and other.is_repeat_of(edges) { result.is_repeat_of(edges) }
  }

  Hop { vector: @vector.plus(other.vector), shift: @shift.plus(other.shift) }
}

pub fn Hop.negated(self) -> Hop {
  claim result.vector.value() == @vector.value().times(-1)
  claim result.shift.value() == @shift.value().times(-1)
  claim every edges: SpecBasis {
    if @is_repeat_of(edges) { result.is_repeat_of(edges) }
  }

  Hop { vector: @vector.negated(), shift: @shift.negated() }
}

pub fn Hop.after_steps(self, count: Integer, step: Hop) -> Hop {
  claim result.vector.value() == @vector.value().plus(step.vector.value().times(count.value()))
  claim result.shift.value() == @shift.value().plus(step.shift.value().times(count.value()))
  claim every edges: SpecBasis {
    if @is_repeat_of(edges) and step.is_repeat_of(edges) { result.is_repeat_of(edges) }
  } by {
    exact.travel_is_linear(edges, @shift.value(), step.shift.value(), count.value())
  }

  claim every edges: SpecBasis {
    every offset: SpecVector {
      if @is_copy_of(offset, edges) and step.is_repeat_of(edges) {
        result.is_copy_of(offset, edges)
      }
    }
  }

  @plus(Hop { vector: step.vector.times(count), shift: step.shift.times(count) })
}

pub fn Hop.magnified(self, scale: Integer) -> Hop {
  claim result.vector.value() == @vector.value().times(scale.value())
  claim result.shift.value() == @shift.value()
  claim every edges: SpecBasis {
    if @is_repeat_of(edges) { result.is_repeat_of(edges.times(scale.value())) }
  } by {
    exact.travel_scales(edges, @shift.value(), scale.value())
  }

  Hop { vector: @vector.times(scale), shift: @shift }
}

// Returns the number of steps that makes this hop shortest, or none if no steps shorten it. A tie
// goes to fewer steps, so the opposite hop always gets the opposite answer.
pub fn Hop.steps_to_shorten(self, step: Hop) -> Integer? {
  spec start = @vector.value()
  spec along = step.vector.value()

  claim (result is none) == is_settled(start, along)
  claim if result is some(count) {
    start.plus(along.times(count.value())).length_squared() < start.length_squared()
  }

  overlap = @vector.dot(step.vector)
  step_squared = step.vector.length_squared()
  if overlap.abs().mul_int(2).compare(step_squared) <= 0 { return none }
  count = overlap.neg().div_rounded(step_squared, :half_down)
    else panic("a step that overlaps something has a length")

  proof rounded_count_gains(overlap.value(), step_squared.value(), count.value())
  proof length_after_steps(start, along, count.value())
  count
}

pub proof fn length_after_steps(start: SpecVector, step: SpecVector, count: Int) {
  claim start.plus(step.times(count)).length_squared()
    == start.length_squared() + count * (2 * start.dot(step) + count * step.length_squared())
}

proof fn rounded_count_gains(overlap: Int, step_squared: Int, count: Int) {
  require step_squared > 0
  require 2 * overlap > step_squared or 2 * overlap < -step_squared
  require -step_squared <= 2 * (overlap + count * step_squared) <= step_squared
  claim count * (2 * overlap + count * step_squared) < 0
}
