// Vectors of whole numbers of any size, so that no answer depends on rounding or overflow.

import big { Integer }

pub data Vector { x: Integer, y: Integer, z: Integer }

// The three edges of a box.
pub data Basis { a: Vector, b: Vector, c: Vector }

// What a Vector and a Basis stand for, in claims.
pub spec data SpecVector { x: Int, y: Int, z: Int }
pub spec data SpecBasis { a: SpecVector, b: SpecVector, c: SpecVector }

// A whole number of any size. A claim about `every x: Int` would cover only those that fit in 64
// bits, but the field of a spec type has no limit.
pub spec data SpecNumber { value: Int }

pub spec fn SpecVector.plus(self, other: SpecVector) -> SpecVector {
  SpecVector { x: @x + other.x, y: @y + other.y, z: @z + other.z }
}

pub spec fn SpecVector.minus(self, other: SpecVector) -> SpecVector {
  SpecVector { x: @x - other.x, y: @y - other.y, z: @z - other.z }
}

pub spec fn SpecVector.times(self, factor: Int) -> SpecVector {
  SpecVector { x: @x * factor, y: @y * factor, z: @z * factor }
}

pub spec fn SpecVector.dot(self, other: SpecVector) -> Int {
  @x * other.x + @y * other.y + @z * other.z
}

pub spec fn SpecVector.length_squared(self) -> Int { @dot(self) }

// Whether its length is at most this.
pub spec fn SpecVector.is_within(self, length: Int) -> Bool {
  opaque
  length >= 0 and @length_squared() <= length * length
}

pub spec fn SpecVector.is_zero(self) -> Bool { @x == 0 and @y == 0 and @z == 0 }

pub spec fn SpecVector.cross(self, other: SpecVector) -> SpecVector {
  SpecVector {
    x: @y * other.z - @z * other.y,
    y: @z * other.x - @x * other.z,
    z: @x * other.y - @y * other.x,
  }
}

// The volume is negative if the edges are left-handed.
pub spec fn SpecBasis.volume(self) -> Int {
  @a.x * @b.y * @c.z
    + @a.y * @b.z * @c.x
    + @a.z * @b.x * @c.y
    - @a.z * @b.y * @c.x
    - @a.y * @b.x * @c.z
    - @a.x * @b.z * @c.y
}

pub spec fn SpecBasis.times(self, factor: Int) -> SpecBasis {
  SpecBasis { a: @a.times(factor), b: @b.times(factor), c: @c.times(factor) }
}

// How far a point moves when it's shifted this many times along each edge.
pub spec fn SpecBasis.travel(self, shift: SpecVector) -> SpecVector {
  @a.times(shift.x).plus(@b.times(shift.y)).plus(@c.times(shift.z))
}

// The squared distance to the copy that a shift leads to, of a point that's `offset` away.
pub spec fn SpecBasis.distance_squared(self, offset: SpecVector, shift: SpecVector) -> Int {
  offset.plus(@travel(shift)).length_squared()
}

// Whether no other shift leads to a nearer copy, and the point as it was given has won any tie.
pub spec fn SpecBasis.is_nearest(self, offset: SpecVector, shift: SpecVector) -> Bool {
  opaque
  least = @distance_squared(offset, shift)
  (every other: SpecVector { least <= @distance_squared(offset, other) })
    and (shift == SpecVector { x: 0, y: 0, z: 0 } or least < offset.length_squared())
}

// A shift along the first few edges, with 0 for the others.
pub spec fn shift_of(counts: [Int]) -> SpecVector {
  SpecVector { x: counts.get(0) else 0, y: counts.get(1) else 0, z: counts.get(2) else 0 }
}

// The shift that travels to `target`, times the volume, by Cramer's rule.
pub spec fn SpecBasis.solve(self, target: SpecVector) -> SpecVector {
  SpecVector {
    x: SpecBasis { ..self, a: target }.volume(),
    y: SpecBasis { ..self, b: target }.volume(),
    z: SpecBasis { ..self, c: target }.volume(),
  }
}

pub spec fn Vector.value(self) -> SpecVector {
  SpecVector { x: @x.value(), y: @y.value(), z: @z.value() }
}

pub spec fn Basis.value(self) -> SpecBasis {
  SpecBasis { a: @a.value(), b: @b.value(), c: @c.value() }
}

pub fn Vector.new(x: Int, y: Int, z: Int) -> Vector {
  claim result.value() == SpecVector { x, y, z }

  Vector { x: Integer.from_int(x), y: Integer.from_int(y), z: Integer.from_int(z) }
}

pub fn Vector.plus(self, other: Vector) -> Vector {
  claim result.value() == @value().plus(other.value())

  Vector { x: @x.add(other.x), y: @y.add(other.y), z: @z.add(other.z) }
}

pub fn Vector.minus(self, other: Vector) -> Vector {
  claim result.value() == @value().minus(other.value())

  Vector { x: @x.sub(other.x), y: @y.sub(other.y), z: @z.sub(other.z) }
}

pub fn Vector.times(self, factor: Integer) -> Vector {
  claim result.value() == @value().times(factor.value())

  Vector { x: @x.mul(factor), y: @y.mul(factor), z: @z.mul(factor) }
}

pub fn Vector.negated(self) -> Vector {
  claim result.value() == @value().times(-1)

  Vector { x: @x.neg(), y: @y.neg(), z: @z.neg() }
}

pub fn Vector.dot(self, other: Vector) -> Integer {
  claim result.value() == @value().dot(other.value())

  @x.mul(other.x).add(@y.mul(other.y)).add(@z.mul(other.z))
}

pub fn Vector.length_squared(self) -> Integer {
  claim result.value() == @value().length_squared()

  @dot(self)
}

pub fn Vector.length_rounded_up(self) -> Integer {
  claim @value().is_within(result.value())

  squared = @length_squared()
  var length = squared.magnitude.sqrt().to_integer()
  while length.mul(length).compare(squared) < 0 { length = length.add_int(1) }
  length
}

pub fn Vector.is_zero(self) -> Bool {
  claim result == @value().is_zero()

  @x.is_zero() and @y.is_zero() and @z.is_zero()
}

pub fn Vector.cross(self, other: Vector) -> Vector {
  claim result.value() == @value().cross(other.value())

  Vector {
    x: @y.mul(other.z).sub(@z.mul(other.y)),
    y: @z.mul(other.x).sub(@x.mul(other.z)),
    z: @x.mul(other.y).sub(@y.mul(other.x)),
  }
}

pub fn Basis.volume(self) -> Integer {
  claim result.value() == @value().volume()

  @a.dot(@b.cross(@c))
}

pub fn Basis.travel(self, shift: Vector) -> Vector {
  claim result.value() == @value().travel(shift.value())

  @a.times(shift.x).plus(@b.times(shift.y)).plus(@c.times(shift.z))
}

// A box is flat if a right-angled one with edges as long would hold at least this many times its
// volume. Rounding a flat box's edges to floats leaves that ratio above 2^51, so this has room for
// edges that were rounded several times.
const flat_ratio = 1 << 48

pub spec fn SpecBasis.is_flat(self) -> Bool {
  opaque
  upright = @a.length_squared() * @b.length_squared() * @c.length_squared()
  @volume() * @volume() * (1 << 96) <= upright
}

pub fn Basis.is_flat(self) -> Bool {
  claim result == @value().is_flat()
  claim if @value().volume() == 0 { result }

  magnified = @volume().mul_int(flat_ratio)
  upright_squared = @a.length_squared().mul(@b.length_squared()).mul(@c.length_squared())
  magnified.mul(magnified).compare(upright_squared) <= 0
}

pub proof fn travel_is_linear(edges: SpecBasis, shift: SpecVector, step: SpecVector, count: Int) {
  claim edges.travel(shift.plus(step.times(count)))
    == edges.travel(shift).plus(edges.travel(step).times(count))
}

pub proof fn shears_keep_volume(edges: SpecBasis, step: SpecVector, count: Int) {
  spec a = edges.a
  spec b = edges.b
  spec c = edges.c

  claim SpecBasis { a, b: b.plus(a.times(count)), c }.volume() == edges.volume()
  claim if (SpecBasis { a, b, c: step }).volume() == 0 {
    SpecBasis { a, b, c: c.plus(step.times(count)) }.volume() == edges.volume()
  }
}

pub proof fn travel_undoes_solve(edges: SpecBasis, target: SpecVector) {
  claim edges.travel(edges.solve(target)) == target.times(edges.volume())
}

pub proof fn travels_compose(edges: SpecBasis, shifts: SpecBasis, counts: SpecVector) {
  spec others = SpecBasis {
    a: edges.travel(shifts.a),
    b: edges.travel(shifts.b),
    c: edges.travel(shifts.c),
  }

  claim others.travel(counts) == edges.travel(shifts.travel(counts))
}

pub proof fn travel_scales(edges: SpecBasis, shift: SpecVector, scale: Int) {
  claim edges.times(scale).travel(shift) == edges.travel(shift).times(scale)
}

proof fn length_scales(vector: SpecVector, scale: Int) {
  claim vector.times(scale).length_squared() == scale * scale * vector.length_squared()
}

proof fn distance_scales(edges: SpecBasis, offset: SpecVector, shift: SpecVector, scale: Int) {
  claim edges.times(scale).distance_squared(offset.times(scale), shift)
    == scale * scale * edges.distance_squared(offset, shift)

  way = offset.plus(edges.travel(shift))
  prove offset.times(scale).plus(edges.times(scale).travel(shift)) == way.times(scale)

  // This keeps the prover from multiplying out the whole square.
  length_scales(way, scale)
}

proof fn scaling_keeps_order(low: Int, high: Int, scale: Int) {
  require scale != 0
  claim (scale * scale * low <= scale * scale * high) == (low <= high)
}

pub proof fn scaling_keeps_nearest(
  edges: SpecBasis,
  offset: SpecVector,
  shift: SpecVector,
  scale: Int,
) {
  require edges.is_nearest(offset, shift), scale > 0
  claim edges.times(scale).is_nearest(offset.times(scale), shift)

  least = edges.distance_squared(offset, shift)
  distance_scales(edges, offset, shift, scale)
  prove every other: SpecVector {
    scale * scale * least <= edges.times(scale).distance_squared(offset.times(scale), other)
  } by {
    // Every other distance grows by the same factor.
    distance_scales(edges, offset, other, scale)
    scaling_keeps_order(least, edges.distance_squared(offset, other), scale)
  }

  // The point as it was given still wins any tie.
  scaling_keeps_order(offset.length_squared(), least, scale)
}

pub proof fn no_volume_is_flat(edges: SpecBasis) {
  require edges.volume() == 0
  claim edges.is_flat()
}

proof fn stretching_keeps_ratio(volume: Int, a: Int, b: Int, c: Int, x: Int, y: Int, z: Int) {
  require x != 0, y != 0, z != 0

  spec stretched = x * y * z * volume
  claim (stretched * stretched * (1 << 96) <= (x * x * a) * (y * y * b) * (z * z * c))
    == (volume * volume * (1 << 96) <= a * b * c)

  scaling_keeps_order(volume * volume * (1 << 96), a * b * c, x * y * z)
}

// Only the angles between its edges make a box flat, and not their lengths.
pub proof fn stretching_keeps_flatness(edges: SpecBasis, x: Int, y: Int, z: Int) {
  require x != 0, y != 0, z != 0

  spec stretched = SpecBasis { a: edges.a.times(x), b: edges.b.times(y), c: edges.c.times(z) }
  claim stretched.is_flat() == edges.is_flat()

  SpecBasis { a, b, c } = edges
  prove stretched.volume() == x * y * z * edges.volume()
  length_scales(a, x)
  length_scales(b, y)
  length_scales(c, z)
  stretching_keeps_ratio(
    edges.volume(),
    a.length_squared(),
    b.length_squared(),
    c.length_squared(),
    x,
    y,
    z,
  )
}

proof fn squares_keep_order(x: Int, limit: Int) {
  require limit >= 0
  claim (x * x <= limit * limit) == (-limit <= x <= limit)
}

pub proof fn coordinates_are_within_length(vector: SpecVector, length: Int) {
  require vector.is_within(length)
  claim vector.x.abs() <= length and vector.y.abs() <= length and vector.z.abs() <= length
}

pub proof fn scaling_keeps_within(vector: SpecVector, length: Int, scale: Int) {
  require scale > 0
  claim vector.times(scale).is_within(length * scale) == vector.is_within(length)
}

// The Cauchy-Schwarz inequality, by Lagrange's identity.
pub proof fn dot_is_within_lengths(a: SpecVector, a_length: Int, b: SpecVector, b_length: Int) {
  require a.is_within(a_length), b.is_within(b_length)
  claim a.dot(b).abs() <= a_length * b_length

  prove a.dot(b) * a.dot(b) + a.cross(b).length_squared() == a.length_squared() * b.length_squared()

  squares_keep_order(a.dot(b), a_length * b_length)
}
