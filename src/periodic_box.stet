// The box that users hold, in one, two or three dimensions.

import math
import ./displacement { Displacement, shifts_of }
import ./exact { shift_of }
import ./floats { are_finite, basis_of, offset_between }
import ./lattice { Lattice }
import ./padding { is_padding_of, leading, padded, padded_edges, trimmed }
import ./problem { Problem }
import ./shortcut { Shortcut, has_lost_digits }

// A float can hold every whole number up to this one.
const max_float_count = 1 << 53

pub type PeriodicBox<n> { pub readonly edges: [[F64; n]; n], lattice: Lattice, shortcut: Shortcut? }
  where 1 <= n <= 3
  claim is_padding_of(@lattice.value(), basis_of(@edges), n)
  claim every edge in @edges { are_finite(edge) }

// A copy of a point, and the shift that leads to it from the point as it was given.
pub data Image<n> { position: [F64; n], shift: [Int; n] }

// Makes a box from its edge vectors, which can point any way. It fails with `:flat` if its volume
// is zero, or so near zero that rounding could account for it.
pub fn PeriodicBox.new(edges: [[F64; n]; n]) -> PeriodicBox<n> fails Problem {
  require 1 <= n <= 3
  spec given = padding.solid(basis_of(edges), n)
  claim if not (every edge in edges { are_finite(edge) }) {
    fails :not_finite
  } else if given.is_flat() {
    fails :flat
  } else {
    succeeds and identical(result.edges, edges)
  }

  claim if given.volume() == 0 { fails } by { exact.no_volume_is_flat(given) }

  wide = Lattice(padded_edges(edges))
  PeriodicBox { edges, shortcut: shortcut_for(wide), lattice: wide }
}

// Whether making a box from this one's edges gives the very same box, and so the same answers.
pub spec fn PeriodicBox.is_made_from_its_edges(self) -> Bool {
  PeriodicBox(@edges) returns again and identical(again, self)
}

// Returns the shortest edges that repeat space as this box does, shortest first. Each one's shift
// says how it's made from the given edges. Their handedness may differ from the box's.
pub fn PeriodicBox.short_edges(self) -> List<Displacement<n>> fails Problem {
  // The shifts enclose exactly one box, so no copy is gained or lost.
  claim if succeeds {
    result.size == n and padding.solid(shifts_of(result), n).volume().abs() == 1
  }

  all = @lattice.short_edges()
  own = all.filter(edge => edge.shift[n..].all(count => count == 0)).map(edge => trimmed<n>(edge))

  // No edge mixes the box's own with added ones, so the filter drops just those that were added.
  prove padding.keeps_apart(shifts_of(all), n)
  proof padding.own_shifts_are_counted(shifts_of(all), n)
  prove own.size == n
  proof padding.own_shifts_enclose_one_box(shifts_of(all), shifts_of(own), n)

  own
}

// Returns the way from `from` to the nearest copy of `to`. Neither has to be inside the box.
//
// If several copies are equally near, `to` itself is preferred. Swapping the points always gives
// the opposite shift.
pub fn PeriodicBox.displacement(self, from: [F64; n], to: [F64; n]) -> Displacement<n>
    fails Problem {
  claim if succeeds and not @takes_shortcut(from, to) { @is_nearest(from, to, result.shift) }

  claim if are_finite(from) and are_finite(to) {
    succeeds or fails :too_far
  } else {
    fails :not_finite
  }

  // The prover can't relate arithmetic in floats to exact values, so the rest is left to tests.
  tested claim if succeeds { result.shift == @exact_displacement(from, to).shift }

  @quick_displacement(from, to) else @exact_displacement(from, to)
}

// Whether no copy of `to` is nearer to `from` than the one that this shift leads to, with each
// float at its exact value. If `to` itself is as near, the shift has to be zero.
pub spec fn PeriodicBox.is_nearest(self, from: [F64; n], to: [F64; n], shift: [Int]) -> Bool {
  basis_of(@edges).is_nearest(offset_between(from, to), shift_of(shift))
}

// Whether the shortcut in floats is sure enough to answer for these points.
pub spec fn PeriodicBox.takes_shortcut(self, from: [F64; n], to: [F64; n]) -> Bool {
  @quick_displacement(from, to) is not none
}

fn PeriodicBox.quick_displacement(self, from: [F64; n], to: [F64; n]) -> Displacement<n>? {
  claim result is none or (are_finite(from) and are_finite(to))

  (start, end) = (padded(from, 0.0), padded(to, 0.0))
  found = try @shortcut?.displacement(start, end)
  way = trimmed<n>(found)
  if not has_lost_digits(found.vector, start, end) { return way }
  Displacement { ..way, vector: try @quick_vector(from, to, way.shift) }
}

fn PeriodicBox.exact_displacement(self, from: [F64; n], to: [F64; n]) -> Displacement<n> {
  claim if succeeds { @is_nearest(from, to, result.shift) }
  claim if are_finite(from) and are_finite(to) {
    succeeds or fails :too_far
  } else {
    fails :not_finite
  }

  (start, end) = (padded(from, 0.0), padded(to, 0.0))
  found = @lattice.displacement(start, end)
  spec offset = offset_between(from, to)
  prove offset_between(start, end) == offset
  proof padding.trimming_keeps_nearest(
    @lattice.value(),
    basis_of(@edges),
    n,
    offset,
    shift_of(found.shift),
  )
  trimmed<n>(found)
}

// Returns the copy of a point that a shift leads to. Its position is worked out exactly, and then
// rounded once, since large shifts along slanted edges mostly cancel.
pub fn PeriodicBox.image(self, point: [F64; n], shift: [Int; n]) -> Image<n> fails Problem {
  claim if succeeds { result.shift == shift }
  claim succeeds or fails :not_finite or fails :too_far

  Image { position: @vector_to_copy([0.0; n], point, shift), shift }
}

// Returns the way from `from` to the copy of `to` that a shift leads to, rounded once.
pub fn way_to_copy<n>(
  box: PeriodicBox<n>,
  from: [F64; n],
  to: [F64; n],
  shift: [Int; n],
) -> Displacement<n> {
  claim if succeeds { result.shift == shift }
  claim succeeds or fails :not_finite or fails :too_far

  Displacement { vector: box.vector_to_copy(from, to, shift), shift }
}

// Whether this is what `image` gives for the point, at the shift that it names.
pub spec fn PeriodicBox.is_copy(self, point: [F64; n], placed: Image<n>) -> Bool {
  opaque
  @image(point, placed.shift) returns found and identical(found, placed)
}

// Whether the shifts of two points differ by the one that `displacement` gives for them.
pub spec fn PeriodicBox.is_step(
  self,
  from: [F64; n],
  to: [F64; n],
  before: [Int; n],
  after: [Int; n],
) -> Bool {
  opaque
  @displacement(from, to) returns _
    and @displacement(from, to) returns way
    and every edge in 0..n { after[edge] == before[edge] + way.shift[edge] }
}

// Returns the vector from `from` to a copy of `to`, rounded once.
inline fn PeriodicBox.vector_to_copy(
  self,
  from: [F64; n],
  to: [F64; n],
  shift: [Int; n],
) -> [F64; n] {
  @quick_vector(from, to, shift) else leading<F64, n>(
    @lattice.exact_vector(padded(from, 0.0), padded(to, 0.0), padded(shift, 0))
  )
}

// The same without big integers, or none if the shift or any term is beyond a float's range.
fn PeriodicBox.quick_vector(self, from: [F64; n], to: [F64; n], shift: [Int; n]) -> [F64; n]? {
  if not shift.all(count => -max_float_count <= count <= max_float_count) { return none }

  var vector = [0.0; n]
  for axis in 0..n {
    var terms = [0.0; n + 2], counts = [1.0; n + 2]
    for edge in 0..n {
      (terms[edge], counts[edge]) = (@edges[edge][axis], F64(shift[edge]))
    }

    (terms[n], terms[n + 1]) = (to[axis], -from[axis])
    vector[axis] = math.exact_dot(terms, counts)
  }

  if vector.all(x => x.is_finite()) { vector } else { none }
}

// A box whose own steps are out of range has no shortcut, but the exact search still works there.
fn shortcut_for(wide: Lattice) -> Shortcut? {
  Shortcut.of_box(wide.short_edges(), wide.steps()) catch :too_far { none }
}
