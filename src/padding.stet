// Fits one or two dimensions into three, and takes the answers back out.

import ./displacement { Displacement }
import ./exact { SpecBasis, SpecVector, shift_of }
import ./floats { are_finite, basis_of, specks }

// The part of a vector or a shift that's along the first n axes or edges.
pub spec fn cut(vector: SpecVector, n: Int) -> SpecVector {
  SpecVector {
    x: vector.x,
    y: if n >= 2 { vector.y } else { 0 },
    z: if n >= 3 { vector.z } else { 0 },
  }
}

// Whether `given` is a box of n dimensions, and `wide` only adds edges along the axes that it
// lacks.
pub spec fn is_padding_of(wide: SpecBasis, given: SpecBasis, n: Int) -> Bool {
  zero = SpecVector { x: 0, y: 0, z: 0 }
  1 <= n <= 3
    and given == SpecBasis {
      a: cut(wide.a, n),
      b: if n >= 2 { cut(wide.b, n) } else { zero },
      c: if n >= 3 { wide.c } else { zero },
    }
    and wide == SpecBasis {
      a: given.a,
      b: if n >= 2 { given.b } else { SpecVector { ..zero, y: wide.c.z } },
      c: if n >= 3 { given.c } else { SpecVector { ..zero, z: wide.c.z } },
    }
}

// Whether a shift uses only the first n edges, which are the box's own.
pub spec fn is_own(shift: SpecVector, n: Int) -> Bool { cut(shift, n) == shift }

// Whether it uses only the edges that were added.
pub spec fn is_added(shift: SpecVector, n: Int) -> Bool {
  cut(shift, n) == SpecVector { x: 0, y: 0, z: 0 }
}

// Whether none of these shifts mixes the box's own edges with added ones.
pub spec fn keeps_apart(shifts: SpecBasis, n: Int) -> Bool {
  (is_own(shifts.a, n) or is_added(shifts.a, n))
    and (is_own(shifts.b, n) or is_added(shifts.b, n))
    and (is_own(shifts.c, n) or is_added(shifts.c, n))
}

// Whether the first n edges lie along the first n axes, and the others along the rest.
pub spec fn is_split(edges: SpecBasis, n: Int) -> Bool {
  is_own(edges.a, n)
    and (if n >= 2 { is_own(edges.b, n) } else { is_added(edges.b, n) })
    and (n >= 3 or is_added(edges.c, n))
}

// Whether these shifts keep a box's own edges apart from added ones, however many it has.
pub spec fn respects_padding(shifts: SpecBasis, edges: SpecBasis) -> Bool {
  opaque
  every n in 1..=3 {
    if is_split(edges, n) { keeps_apart(shifts, n) }
  }
}

// A box of n dimensions with a unit edge along each axis that it lacks. Those add nothing to its
// volume or its slant.
pub spec fn solid(given: SpecBasis, n: Int) -> SpecBasis {
  SpecBasis {
    a: given.a,
    b: if n >= 2 { given.b } else { SpecVector { x: 0, y: 1, z: 0 } },
    c: if n >= 3 { given.c } else { SpecVector { x: 0, y: 0, z: 1 } },
  }
}

// A box with fewer than three edges gets more, at right angles to it, which no answer ever uses.
// They're about its size, so that the floats in play stay in the same range.
pub fn padded_edges<n>(edges: [[F64; n]; n]) -> [[F64; 3]; 3] {
  require 1 <= n <= 3
  claim is_padding_of(basis_of(result), basis_of(edges), n)
  claim (every edge in result { are_finite(edge) }) == every edge in edges { are_finite(edge) }
  claim basis_of(result).is_flat() == solid(basis_of(edges), n).is_flat()

  var size = 0.0
  for edge in edges {
    for x in edge { size = max(size, x.abs()) }
  }

  var all = [[0.0; 3]; 3]
  for axis in 0..n { all[axis] = padded(edges[axis], 0.0) }
  for axis in n..3 { all[axis][axis] = size }
  prove if specks(size) == 0 {
    every axis in 0..n { specks(edges[0][axis]) == 0 }
  }

  proof padding_keeps_flatness(basis_of(all), basis_of(edges), n)
  all
}

pub fn padded<T: Plain, n>(values: [T; n], zero: T) -> [T; 3] {
  var all = [zero; 3]
  for axis in 0..n { all[axis] = values[axis] }
  all
}

pub fn leading<T: Plain, n>(all: [T; 3]) -> [T; n] {
  var values = [all[0]; n]
  for axis in 0..n { values[axis] = all[axis] }
  values
}

pub fn trimmed<n>(found: Displacement<3>) -> Displacement<n> {
  claim shift_of(result.shift) == cut(shift_of(found.shift), n)

  Displacement { vector: leading<F64, n>(found.vector), shift: leading<Int, n>(found.shift) }
}

// An added edge only moves a point out of the box's own line or plane, and so further away.
proof fn added_edges_never_help(
  wide: SpecBasis,
  given: SpecBasis,
  n: Int,
  offset: SpecVector,
  shift: SpecVector,
) {
  require is_padding_of(wide, given, n), cut(offset, n) == offset
  claim given.distance_squared(offset, shift) == wide.distance_squared(offset, cut(shift, n))
  claim given.distance_squared(offset, cut(shift, n)) <= wide.distance_squared(offset, shift)
}

pub proof fn trimming_keeps_nearest(
  wide: SpecBasis,
  given: SpecBasis,
  n: Int,
  offset: SpecVector,
  shift: SpecVector,
) {
  require is_padding_of(wide, given, n), cut(offset, n) == offset, wide.is_nearest(offset, shift)
  claim given.is_nearest(offset, cut(shift, n))

  prove every other: SpecVector {
    wide.distance_squared(offset, shift) <= given.distance_squared(offset, other)
  } by {
    added_edges_never_help(wide, given, n, offset, other)
  }
}

proof fn padding_keeps_flatness(wide: SpecBasis, given: SpecBasis, n: Int) {
  require is_padding_of(wide, given, n)
  require n == 3 or wide.c.z != 0 or given.a == SpecVector { x: 0, y: 0, z: 0 }
  claim wide.is_flat() == solid(given, n).is_flat()

  size = wide.c.z
  if n < 3 and size != 0 {
    exact.stretching_keeps_flatness(solid(given, n), 1, if n == 1 { size } else { 1 }, size)
  } else if n < 3 {
    // An added edge has no length only if the given ones have none, and then both boxes are flat.
    exact.no_volume_is_flat(wide)
    exact.no_volume_is_flat(solid(given, n))
  }
}

pub proof fn scaling_respects_padding(shifts: SpecBasis, edges: SpecBasis, scale: Int) {
  require respects_padding(shifts, edges), scale > 0
  claim respects_padding(shifts, edges.times(scale))
}

// With more or fewer than n of the box's own, the shifts would enclose nothing.
pub proof fn own_shifts_are_counted(shifts: SpecBasis, n: Int) {
  require 1 <= n <= 3, keeps_apart(shifts, n), shifts.volume() != 0
  claim Int(is_own(shifts.a, n)) + Int(is_own(shifts.b, n)) + Int(is_own(shifts.c, n)) == n
}

proof fn factor_of_one(factor: Int, other: Int) {
  claim if (factor * other).abs() == 1 { factor.abs() == 1 }
}

// If n of the three shifts use no added edge, their volume in n dimensions is a factor of the
// whole.
pub proof fn own_shifts_enclose_one_box(all: SpecBasis, own: SpecBasis, n: Int) {
  require 1 <= n <= 3, all.volume().abs() == 1
  require cut(own.a, n) == own.a, cut(own.b, n) == own.b
  require match n {
    1 => own.a == all.a or own.a == all.b or own.a == all.c
    2 => (own.a, own.b) == (all.a, all.b)
      or (own.a, own.b) == (all.a, all.c)
      or (own.a, own.b) == (all.b, all.c)
    else => own == all
  }

  claim solid(own, n).volume().abs() == 1

  SpecBasis { a, b, c } = all
  if n == 1 {
    factor_of_one(own.a.x, b.y * c.z - b.z * c.y)
    factor_of_one(own.a.x, a.y * c.z - a.z * c.y)
    factor_of_one(own.a.x, a.y * b.z - a.z * b.y)
  } else if n == 2 {
    factor_of_one(solid(own, n).volume(), a.z)
    factor_of_one(solid(own, n).volume(), b.z)
    factor_of_one(solid(own, n).volume(), c.z)
  }
}
