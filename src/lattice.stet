// A box in three dimensions that takes and gives floats, and works exactly in between.

import big { Integer }
import ./displacement { Displacement }
import ./exact { Basis }
import ./floats
import ./frame { Frame }
import ./hop { Hop }
import ./problem { Problem }

// Its vectors count units of 2^-places.
pub type Lattice { places: Size, edges: Basis, short: Frame }
  claim @edges.value().volume() != 0
  claim @short.is_equivalent_to(@edges.value()) and frame.is_short(@short.edges())

pub fn Lattice.new(given: [[F64; 3]; 3]) -> Lattice {
  var places = 0
  for edge in given {
    floats.check_finite(edge)
    places = max(places, floats.places_for(edge))
  }

  edges = Basis {
    a: floats.to_units(given[0], places),
    b: floats.to_units(given[1], places),
    c: floats.to_units(given[2], places),
  }

  if edges.is_flat() { fail Problem.flat }
  Lattice { places, edges, short: frame.shorten(edges) }
}

pub fn Lattice.short_edges(self) -> [Displacement<3>; 3] {
  [rounded(@short.a, @places), rounded(@short.b, @places), rounded(@short.c, @places)]
}

fn rounded(found: Hop, places: Size) -> Displacement<3> {
  Displacement {
    vector: floats.from_units(found.vector, places),
    shift: [narrowed(found.shift.x), narrowed(found.shift.y), narrowed(found.shift.z)],
  }
}

fn narrowed(count: Integer) -> Int { count.to_int() else fail Problem.too_far }
