// A box in three dimensions that takes and gives floats, and works exactly in between.

import big { Integer }
import ./displacement { Displacement }
import ./exact { Basis, SpecBasis, Vector, shift_of }
import ./floats { Places, are_finite, basis_of, offset_between, unit }
import ./frame { Frame }
import ./hop { Hop }
import ./nearest { Superbase }
import ./padding { respects_padding }
import ./problem { Problem }

// Its vectors count units of 2^-places.
pub type Lattice { places: Places, edges: Basis, short: Frame, superbase: Superbase }
  claim @edges.value().volume() != 0
  claim @short.is_equivalent_to(@edges.value()) and frame.is_short(@short.edges())
  claim respects_padding(@short.shifts(), @edges.value())
  claim @superbase.edges == @edges.value()

// The exact value of its edges.
pub spec fn Lattice.value(self) -> SpecBasis { @edges.value().times(unit(@places)) }

pub fn Lattice.new(given: [[F64; 3]; 3]) -> Lattice {
  claim if not (every edge in given { are_finite(edge) }) {
    fails :not_finite
  } else if basis_of(given).is_flat() {
    fails :flat
  } else {
    succeeds and result.value() == basis_of(given)
  }

  var places = 0
  for edge in given {
    floats.check_finite(edge)
    places = max(places, floats.places_for(edge))
  }

  edges = Basis {
    a: floats.to_units(given[0], places),
    b: floats.to_units(given[1], places),
    c: floats.to_units(given[2], places),
  }

  proof exact.stretching_keeps_flatness(edges.value(), unit(places), unit(places), unit(places))
  if edges.is_flat() { fail Problem.flat }
  short = frame.shorten(edges)
  Lattice { places, edges, short, superbase: Superbase(short, proof_only(edges.value())) }
}

pub fn Lattice.short_edges(self) -> [Displacement<3>; 3] {
  claim if succeeds { displacement.shifts_of(result).volume().abs() == 1 }
  claim if succeeds { respects_padding(displacement.shifts_of(result), @value()) }
  claim succeeds or fails :too_far

  proof padding.scaling_respects_padding(@short.shifts(), @edges.value(), unit(@places))
  [rounded(@short.a, @places), rounded(@short.b, @places), rounded(@short.c, @places)]
}

// The seven steps by which the search for a nearest copy moves.
pub fn Lattice.steps(self) -> [Displacement<3>; 7] {
  var steps = [Displacement { vector: [0.0; 3], shift: [0; 3] }; 7]
  for at, step in @superbase.steps() { steps[at] = rounded(step, @places) }
  steps
}

pub fn Lattice.displacement(self, from: [F64; 3], to: [F64; 3]) -> Displacement<3> {
  claim if succeeds {
    @value().is_nearest(offset_between(from, to), shift_of(result.shift))
  }

  claim if are_finite(from) and are_finite(to) {
    succeeds or fails :too_far
  } else {
    fails :not_finite
  }

  Pair { offset, places, scale } = @measure(from, to)
  finer = @superbase.magnified(scale)
  found = finer.nearest_copy(offset)
  prove finer.edges.times(unit(places)) == @value()
  proof exact.scaling_keeps_nearest(finer.edges, offset.value(), found.shift.value(), unit(places))
  rounded(found, places)
}

pub fn Lattice.exact_vector(self, from: [F64; 3], to: [F64; 3], shift: [Int; 3]) -> [F64; 3] {
  Pair { offset, places, scale } = @measure(from, to)
  travel = @edges.travel(Vector(shift[0], shift[1], shift[2])).times(scale)
  floats.from_units(offset.plus(travel), places)
}

// The offset from one point to another, in units of 2^-places. Points may need finer units than the
// edges do, and `scale` of theirs make one of the edges'.
data Pair { offset: Vector, places: Places, scale: Integer }

fn Lattice.measure(self, from: [F64; 3], to: [F64; 3]) -> Pair {
  claim if are_finite(from) and are_finite(to) { succeeds } else { fails :not_finite }
  claim if succeeds {
    result.offset.value().times(unit(result.places)) == offset_between(from, to)
      and result.scale.value() * unit(result.places) == unit(@places)
  }

  floats.check_finite(from)
  floats.check_finite(to)
  places = max(@places, max(floats.places_for(from), floats.places_for(to)))
  proof big.exponents_add(2, places - @places, floats.max_places - places)
  offset = floats.to_units(to, places).minus(floats.to_units(from, places))
  Pair { offset, places, scale: Integer.from_int(1).shl(places - @places) }
}

fn rounded(found: Hop, places: Places) -> Displacement<3> {
  claim if succeeds { shift_of(result.shift) == found.shift.value() }
  claim succeeds or fails :too_far

  Displacement {
    vector: floats.from_units(found.vector, places),
    shift: [narrowed(found.shift.x), narrowed(found.shift.y), narrowed(found.shift.z)],
  }
}

fn narrowed(count: Integer) -> Int { count.to_int() else fail Problem.too_far }
