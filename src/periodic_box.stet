// The box that users hold, in one, two or three dimensions.

import math
import ./displacement { Displacement }
import ./lattice { Lattice }
import ./problem { Problem }
import ./shortcut { Shortcut }

// A float can hold every whole number up to this one.
const max_float_count = 1 << 53

pub type PeriodicBox<n> { pub readonly edges: [[F64; n]; n], lattice: Lattice, shortcut: Shortcut? }
  where 1 <= n <= 3

// A copy of a point, and the shift that leads to it from the point as it was given.
pub data Image<n> { position: [F64; n], shift: [Int; n] }

// Makes a box from its edge vectors, which can point any way. It fails with `:flat` if its volume
// is zero, or so near zero that rounding could account for it.
pub fn PeriodicBox.new(edges: [[F64; n]; n]) -> PeriodicBox<n> fails Problem {
  require 1 <= n <= 3

  exact = Lattice(padded_edges(edges))
  PeriodicBox { edges, shortcut: shortcut_for(exact), lattice: exact }
}

// Returns the shortest edges that repeat space as this box does, shortest first. Each one's shift
// says how it's made from the given edges. Their handedness may differ from the box's.
pub fn PeriodicBox.short_edges(self) -> List<Displacement<n>> fails Problem {
  @lattice.short_edges()
    .filter(edge => edge.shift[n..].all(count => count == 0))
    .map(edge => trimmed<n>(edge))
}

// Returns the way from `from` to the nearest copy of `to`. Neither has to be inside the box.
//
// If several copies are equally near, `to` itself is preferred. Swapping the points always gives
// the opposite shift.
pub fn PeriodicBox.displacement(self, from: [F64; n], to: [F64; n]) -> Displacement<n>
    fails Problem {
  (start, end) = (padded(from, 0.0), padded(to, 0.0))
  trimmed<n>(@shortcut?.displacement(start, end) else @lattice.displacement(start, end))
}

// Returns the copy of a point that a shift leads to. Its position is worked out exactly, and then
// rounded once, since large shifts along slanted edges mostly cancel.
pub fn PeriodicBox.image(self, point: [F64; n], shift: [Int; n]) -> Image<n> fails Problem {
  claim if succeeds { result.shift == shift }

  position = @shifted_in_floats(point, shift)
    else leading<F64, n>(@lattice.shifted(padded(point, 0.0), padded(shift, 0)))

  Image { position, shift }
}

// Returns none if the shift or any term is beyond a float's range.
fn PeriodicBox.shifted_in_floats(self, point: [F64; n], shift: [Int; n]) -> [F64; n]? {
  if not shift.all(count => -max_float_count <= count <= max_float_count) { return none }

  var position = point
  for axis in 0..n {
    var terms = [point[axis]; n + 1], counts = [1.0; n + 1]
    for edge in 0..n {
      (terms[edge], counts[edge]) = (@edges[edge][axis], F64(shift[edge]))
    }

    position[axis] = math.exact_dot(terms, counts)
  }

  if position.all(x => x.is_finite()) { position } else { none }
}

// A box whose own steps are out of range has no shortcut, but the exact search still works there.
fn shortcut_for(exact: Lattice) -> Shortcut? {
  Shortcut.of_box(exact.short_edges(), exact.steps()) catch :too_far { none }
}

// A box with fewer than three edges gets more, at right angles to it, which no answer ever uses.
// They're about its size, so that the floats in play stay in the same range.
fn padded_edges<n>(edges: [[F64; n]; n]) -> [[F64; 3]; 3] {
  var size = 0.0
  for edge in edges {
    for x in edge { size = max(size, x.abs()) }
  }

  var all = [[0.0; 3]; 3]
  for axis in 0..n { all[axis] = padded(edges[axis], 0.0) }
  for axis in n..3 { all[axis][axis] = size }
  all
}

fn padded<T: Plain, n>(values: [T; n], zero: T) -> [T; 3] {
  var all = [zero; 3]
  for axis in 0..n { all[axis] = values[axis] }
  all
}

fn leading<T: Plain, n>(all: [T; 3]) -> [T; n] {
  var values = [all[0]; n]
  for axis in 0..n { values[axis] = all[axis] }
  values
}

fn trimmed<n>(found: Displacement<3>) -> Displacement<n> {
  Displacement { vector: leading<F64, n>(found.vector), shift: leading<Int, n>(found.shift) }
}
