// Counts how many of some shifts are linearly independent, exactly.

import big { Integer }
import ./exact { Basis, SpecBasis, SpecVector, Vector }

// The total shift of a loop, which may not fit in an Int.
pub data Total { x: i128, y: i128, z: i128 }

pub spec fn Total.value(self) -> SpecVector { SpecVector { x: @x, y: @y, z: @z } }

// Whether these vectors have a length, an area or a volume, according to their number.
pub spec fn are_independent(vectors: [SpecVector]) -> Bool {
  match vectors.size {
    0 => true
    1 => not vectors[0].is_zero()
    2 => not vectors[0].cross(vectors[1]).is_zero()
    3 => SpecBasis { a: vectors[0], b: vectors[1], c: vectors[2] }.volume() != 0
    else => false
  }
}

// Whether a vector adds no direction to these.
pub spec fn is_spanned(vector: SpecVector, basis: [SpecVector]) -> Bool {
  opaque
  not are_independent(basis + [vector])
}

// Keeps each total that was independent of those before it.
pub type Span { totals: List<Total> }
  claim are_independent(@basis())

pub spec fn Span.basis(self) -> [SpecVector] { @totals.map(total => total.value()) }

pub fn Span.new() -> Span { Span { totals: [] } }

pub fn Span.directions(self) -> Int { @totals.size }

pub fn Span.add(edit self, total: Total) {
  if not @holds(total) { @totals.push(total) }
}

fn Span.holds(self, total: Total) -> Bool {
  claim result == is_spanned(total.value(), @basis())

  // Almost every total is one of these, which need no big integers.
  if total == (Total { x: 0, y: 0, z: 0 }) or @totals.has(total) { return true }
  match @totals {
    [] => false
    [a] => widened(a).cross(widened(total)).is_zero()
    [a, b] => Basis { a: widened(a), b: widened(b), c: widened(total) }.volume().is_zero()
    else => true
  }
}

fn widened(total: Total) -> Vector {
  claim result.value() == total.value()

  Vector {
    x: Integer.from_i128(total.x),
    y: Integer.from_i128(total.y),
    z: Integer.from_i128(total.z),
  }
}
