// Counts how many of some shifts are linearly independent, exactly.

import big { Integer }
import ./exact { Basis, SpecBasis, SpecVector, Vector }
import ./padding { leading }

// The total shift of a loop, which may not fit in an Int.
pub data Total { x: i128, y: i128, z: i128 }

pub spec fn Total.value(self) -> SpecVector { SpecVector { x: @x, y: @y, z: @z } }

pub fn Total.is_zero(self) -> Bool { @x == 0 and @y == 0 and @z == 0 }

// Returns its first n numbers, or none if any number doesn't fit in an Int.
pub fn Total.to_shift<n>(self) -> [Int; n]? {
  leading<Int, n>([try Int.of(@x), try Int.of(@y), try Int.of(@z)])
}

// Whether these vectors have a length, an area or a volume, according to their number.
pub spec fn are_independent(vectors: [SpecVector]) -> Bool {
  match vectors.size {
    0 => true
    1 => not vectors[0].is_zero()
    2 => not vectors[0].cross(vectors[1]).is_zero()
    3 => SpecBasis { a: vectors[0], b: vectors[1], c: vectors[2] }.volume() != 0
    else => false
  }
}

// Whether a vector adds no direction to these.
pub spec fn is_spanned(vector: SpecVector, basis: [SpecVector]) -> Bool {
  opaque
  not are_independent(basis + [vector])
}

// Keeps each total that was independent of those before it.
pub type Span { totals: List<Total> }
  claim are_independent(@basis())

pub spec fn Span.basis(self) -> [SpecVector] { @totals.map(total => total.value()) }

pub fn Span.new() -> Span { Span { totals: [] } }

pub fn Span.directions(self) -> Int { @totals.size }

pub fn Span.add(edit self, total: Total) {
  spec before = (old self).basis()
  claim @basis() == before or @basis() == before + [total.value()]
  claim is_spanned(total.value(), @basis())
  claim every vector: SpecVector {
    if is_spanned(vector, before) { is_spanned(vector, @basis()) }
  }

  if not @holds(total) { @totals.push(total) }
}

fn Span.holds(self, total: Total) -> Bool {
  claim result == is_spanned(total.value(), @basis())

  // Almost every total is one of these, which need no big integers.
  if total.is_zero() or @totals.has(total) { return true }
  match @totals {
    [] => false
    [a] => widened(a).cross(widened(total)).is_zero()
    [a, b] => Basis { a: widened(a), b: widened(b), c: widened(total) }.volume().is_zero()
    else => true
  }
}

fn widened(total: Total) -> Vector {
  claim result.value() == total.value()

  Vector {
    x: Integer.from_i128(total.x),
    y: Integer.from_i128(total.y),
    z: Integer.from_i128(total.z),
  }
}

pub proof fn sums_are_spanned(
  first: SpecVector,
  second: SpecVector,
  count: Int,
  basis: [SpecVector],
) {
  require is_spanned(first, basis), is_spanned(second, basis)
  claim is_spanned(first.plus(second.times(count)), basis)
}

proof fn a_line_has_no_area(along: SpecVector, a: SpecVector, b: SpecVector) {
  require not along.is_zero(), along.cross(a).is_zero(), along.cross(b).is_zero()
  claim a.cross(b).is_zero()

  // One of the three coordinates isn't zero.
  prove a.cross(b).times(along.x).is_zero()
  prove a.cross(b).times(along.y).is_zero()
  prove a.cross(b).times(along.z).is_zero()
}

proof fn a_plane_has_no_volume(normal: SpecVector, edges: SpecBasis) {
  require not normal.is_zero()
  require normal.dot(edges.a) == 0, normal.dot(edges.b) == 0, normal.dot(edges.c) == 0
  claim edges.volume() == 0

  SpecBasis { a, b, c } = edges
  prove normal.times(edges.volume())
    == b.cross(c)
      .times(normal.dot(a))
      .plus(c.cross(a).times(normal.dot(b)))
      .plus(a.cross(b).times(normal.dot(c)))
}

// Steinitz's exchange lemma, in three dimensions.
pub proof fn spanned_vectors_are_few(vectors: [SpecVector], basis: [SpecVector]) {
  require are_independent(vectors), are_independent(basis)
  require every vector in vectors { is_spanned(vector, basis) }
  claim vectors.size <= basis.size

  if basis.size == 1 and vectors.size > 1 {
    prove is_spanned(vectors[0], basis) and is_spanned(vectors[1], basis)
    a_line_has_no_area(basis[0], vectors[0], vectors[1])
  } else if basis.size == 2 and vectors.size > 2 {
    a_plane_has_no_volume(basis[0].cross(basis[1]), SpecBasis {
      a: vectors[0],
      b: vectors[1],
      c: vectors[2],
    })
  }
}
