// The box that users hold, in one, two or three dimensions.

import ./displacement { Displacement }
import ./lattice { Lattice }
import ./problem { Problem }
import ./shortcut { Shortcut }

pub type PeriodicBox<n> { pub readonly edges: [[F64; n]; n], lattice: Lattice, shortcut: Shortcut? }
  where 1 <= n <= 3

// Makes a box from its edge vectors, which can point any way. It fails with `:flat` if its volume
// is zero, or so near zero that rounding could account for it.
pub fn PeriodicBox.new(edges: [[F64; n]; n]) -> PeriodicBox<n> fails Problem {
  require 1 <= n <= 3

  exact = Lattice(padded_edges(edges))
  PeriodicBox { edges, shortcut: shortcut_for(exact), lattice: exact }
}

// Returns the shortest edges that repeat space as this box does, shortest first. Each one's shift
// says how it's made from the given edges. Their handedness may differ from the box's.
pub fn PeriodicBox.short_edges(self) -> List<Displacement<n>> fails Problem {
  @lattice.short_edges()
    .filter(edge => edge.shift[n..].all(count => count == 0))
    .map(edge => trimmed<n>(edge))
}

// Returns the way from `from` to the nearest copy of `to`. Neither has to be inside the box.
//
// If several copies are equally near, `to` itself is preferred. Swapping the points always gives
// the opposite shift.
pub fn PeriodicBox.displacement(self, from: [F64; n], to: [F64; n]) -> Displacement<n>
    fails Problem {
  (start, end) = (padded(from), padded(to))
  trimmed<n>(@shortcut?.displacement(start, end) else @lattice.displacement(start, end))
}

// A box whose own steps are out of range has no shortcut, but the exact search still works there.
fn shortcut_for(exact: Lattice) -> Shortcut? {
  Shortcut.of_box(exact.short_edges(), exact.steps()) catch :too_far { none }
}

// A box with fewer than three edges gets more, at right angles to it, which no answer ever uses.
// They're about its size, so that the floats in play stay in the same range.
fn padded_edges<n>(edges: [[F64; n]; n]) -> [[F64; 3]; 3] {
  var size = 0.0
  for edge in edges {
    for x in edge { size = max(size, x.abs()) }
  }

  var all = [[0.0; 3]; 3]
  for axis in 0..n { all[axis] = padded(edges[axis]) }
  for axis in n..3 { all[axis][axis] = size }
  all
}

fn padded<n>(point: [F64; n]) -> [F64; 3] {
  var all = [0.0; 3]
  for axis in 0..n { all[axis] = point[axis] }
  all
}

fn trimmed<n>(found: Displacement<3>) -> Displacement<n> {
  var vector = [0.0; n], shift = [0; n]
  for axis in 0..n {
    vector[axis] = found.vector[axis]
    shift[axis] = found.shift[axis]
  }

  Displacement { vector, shift }
}
