// Why seven steps are enough.
//
// Write a shift as counts i, j, k and l of a superbase's four vectors. What it adds to a squared
// length is symmetric in the four, so suppose that i >= j >= k >= l. It's then i - j times what the
// step a adds, plus j - k times what a + b adds, plus k - l times what a + b + c adds, plus a term
// for each pair of vectors, which can't be negative unless they meet at an acute angle.

part of nearest

// `a` is twice the dot product of the displacement with a, and `ab` is minus that of a with b.
spec data Products {
  a: Int,
  b: Int,
  c: Int,
  d: Int,
  ab: Int,
  ac: Int,
  ad: Int,
  bc: Int,
  bd: Int,
  cd: Int,
}

spec fn products(vector: SpecVector, edges: SpecBasis) -> Products {
  SpecBasis { a, b, c } = edges
  d = fourth(edges)
  Products {
    a: 2 * vector.dot(a),
    b: 2 * vector.dot(b),
    c: 2 * vector.dot(c),
    d: 2 * vector.dot(d),
    ab: -a.dot(b),
    ac: -a.dot(c),
    ad: -a.dot(d),
    bc: -b.dot(c),
    bd: -b.dot(d),
    cd: -c.dot(d),
  }
}

spec fn is_within(x: Int, limit: Int) -> Bool { -limit <= x <= limit }

// The superbase is obtuse, and none of the seven steps helps.
spec fn Products.are_settled(self) -> Bool {
  @a + @b + @c + @d == 0
    and @ab >= 0
    and @ac >= 0
    and @ad >= 0
    and @bc >= 0
    and @bd >= 0
    and @cd >= 0
    and is_within(@a, @ab + @ac + @ad)
    and is_within(@b, @ab + @bc + @bd)
    and is_within(@c, @ac + @bc + @cd)
    and is_within(@d, @ad + @bd + @cd)
    and is_within(@a + @b, @ac + @ad + @bc + @bd)
    and is_within(@a + @c, @ab + @ad + @bc + @cd)
    and is_within(@b + @c, @ab + @ac + @bd + @cd)
}

// What these counts of the four vectors add to the squared length.
spec fn Products.growth(self, i: Int, j: Int, k: Int, l: Int) -> Int {
  opaque
  i * @a
    + j * @b
    + k * @c
    + l * @d
    + @ab * (i - j) * (i - j)
    + @ac * (i - k) * (i - k)
    + @ad * (i - l) * (i - l)
    + @bc * (j - k) * (j - k)
    + @bd * (j - l) * (j - l)
    + @cd * (k - l) * (k - l)
}

proof fn square_outgrows(weight: Int, gap: Int) {
  require weight >= 0
  claim weight * gap * gap >= weight * gap
}

proof fn product_is_not_negative(x: Int, y: Int) {
  require x >= 0, y >= 0
  claim x * y >= 0
}

proof fn sorted_counts_grow(p: Products, i: Int, j: Int, k: Int, l: Int) {
  require p.are_settled(), i >= j >= k >= l
  claim p.growth(i, j, k, l) >= 0

  // None of the steps a, a + b and a + b + c helps, however often it's taken.
  product_is_not_negative(i - j, p.a + p.ab + p.ac + p.ad)
  product_is_not_negative(j - k, p.a + p.b + p.ac + p.ad + p.bc + p.bd)
  product_is_not_negative(k - l, p.a + p.b + p.c + p.ad + p.bd + p.cd)

  // Those count each pair's gap once, where the growth has its square.
  // There's one term for each of the six pairs.
  square_outgrows(p.ab, i - j)
  square_outgrows(p.ac, i - k)
  square_outgrows(p.ad, i - l)
  square_outgrows(p.bc, j - k)
  square_outgrows(p.bd, j - l)
  square_outgrows(p.cd, k - l)
}

// Sorts the counts by swapping neighbors, along with their vectors.
proof fn all_counts_grow(p: Products, i: Int, j: Int, k: Int, l: Int) {
  require p.are_settled()
  claim p.growth(i, j, k, l) >= 0
  decreases Int(i < j) + Int(i < k) + Int(i < l) + Int(j < k) + Int(j < l) + Int(k < l)

  if i < j {
    swapped = Products { ..p, a: p.b, b: p.a, ac: p.bc, bc: p.ac, ad: p.bd, bd: p.ad }
    all_counts_grow(swapped, j, i, k, l)
  } else if j < k {
    swapped = Products { ..p, b: p.c, c: p.b, ab: p.ac, ac: p.ab, bd: p.cd, cd: p.bd }
    all_counts_grow(swapped, i, k, j, l)
  } else if k < l {
    swapped = Products { ..p, c: p.d, d: p.c, ac: p.ad, ad: p.ac, bc: p.bd, bd: p.bc }
    all_counts_grow(swapped, i, j, l, k)
  } else {
    sorted_counts_grow(p, i, j, k, l)
  }
}

proof fn growth_is_added(vector: SpecVector, edges: SpecBasis, counts: SpecVector) {
  claim vector.plus(edges.travel(counts)).length_squared()
    == vector.length_squared() + products(vector, edges).growth(counts.x, counts.y, counts.z, 0)
}

proof fn products_are_settled(vector: SpecVector, edges: SpecBasis) {
  require is_obtuse(edges), no_step_helps(vector, edges)
  claim products(vector, edges).are_settled()

  SpecBasis { a, b, c } = edges
  p = products(vector, edges)

  // The four vectors add up to zero, so each step's length follows from the products of pairs.
  prove a.length_squared() == p.ab + p.ac + p.ad
  prove b.length_squared() == p.ab + p.bc + p.bd
  prove c.length_squared() == p.ac + p.bc + p.cd
  prove a.plus(b).plus(c).length_squared() == p.ad + p.bd + p.cd
  prove a.plus(b).length_squared() == p.ac + p.ad + p.bc + p.bd
  prove a.plus(c).length_squared() == p.ab + p.ad + p.bc + p.cd
  prove b.plus(c).length_squared() == p.ab + p.ac + p.bd + p.cd
}

proof fn seven_steps_suffice(vector: SpecVector, edges: SpecBasis, counts: SpecVector) {
  require is_obtuse(edges), no_step_helps(vector, edges)
  claim vector.length_squared() <= vector.plus(edges.travel(counts)).length_squared()

  products_are_settled(vector, edges)
  all_counts_grow(products(vector, edges), counts.x, counts.y, counts.z, 0)
  growth_is_added(vector, edges, counts)
}

// The same, for a shift along the user's edges.
proof fn no_copy_is_nearer(
  obtuse: Frame,
  edges: SpecBasis,
  offset: SpecVector,
  best: Hop,
  other: SpecVector,
) {
  require obtuse.is_equivalent_to(edges), is_obtuse(obtuse.edges())
  require best.is_copy_of(offset, edges), no_step_helps(best.vector.value(), obtuse.edges())
  claim best.vector.value().length_squared() <= offset.plus(edges.travel(other)).length_squared()

  further = other.plus(best.shift.value().times(-1))
  prove offset.plus(edges.travel(other)) == best.vector.value().plus(edges.travel(further)) by {
    exact.travel_is_linear(edges, other, best.shift.value(), -1)
  }

  frame.no_copy_is_lost(obtuse, edges, further)
  seven_steps_suffice(best.vector.value(), obtuse.edges(), obtuse.counts_for(further))
}

proof fn settled_copy_is_nearest(obtuse: Frame, edges: SpecBasis, offset: SpecVector, best: Hop) {
  require obtuse.is_equivalent_to(edges), is_obtuse(obtuse.edges())
  require best.is_copy_of(offset, edges), no_step_helps(best.vector.value(), obtuse.edges())
  require best.is_as_given_or_nearer(offset)
  claim edges.is_nearest(offset, best.shift.value())

  least = best.vector.value().length_squared()
  prove every other: SpecVector { least <= edges.distance_squared(offset, other) } by {
    no_copy_is_nearer(obtuse, edges, offset, best, other)
  }
}

proof fn scaling_keeps_angle(a: SpecVector, b: SpecVector, scale: Int) {
  require a.dot(b) <= 0
  claim a.times(scale).dot(b.times(scale)) <= 0

  product_is_not_negative(scale * scale, -a.dot(b))
}

proof fn scaling_keeps_obtuse(edges: SpecBasis, scale: Int) {
  require is_obtuse(edges)
  claim is_obtuse(edges.times(scale))

  prove fourth(edges.times(scale)) == fourth(edges).times(scale)

  scaling_keeps_angle(edges.a, edges.b, scale)
  scaling_keeps_angle(edges.a, edges.c, scale)
  scaling_keeps_angle(edges.b, edges.c, scale)
  scaling_keeps_angle(edges.a, fourth(edges), scale)
  scaling_keeps_angle(edges.b, fourth(edges), scale)
  scaling_keeps_angle(edges.c, fourth(edges), scale)
}

proof fn flipping_lessens_spread(edges: SpecBasis) {
  spec after = SpecBasis { a: edges.a.times(-1), b: edges.b, c: edges.c.plus(edges.a) }

  claim spread(after) == spread(edges) - 2 * edges.a.dot(edges.b)
}

spec fn is_reordering(edges: SpecBasis, a: SpecVector, b: SpecVector, c: SpecVector) -> Bool {
  other = SpecBasis { a, b, c }
  spread(other) == spread(edges) and other.volume() == edges.volume()
}

proof fn reorderings(edges: SpecBasis) {
  spec d = fourth(edges)

  claim is_reordering(edges, edges.b, edges.c, edges.a)
  claim is_reordering(edges, edges.c, edges.a, edges.b)
  claim is_reordering(edges, edges.a, d, edges.b)
  claim is_reordering(edges, edges.b, d, edges.c)
  claim is_reordering(edges, edges.c, d, edges.a)
}
