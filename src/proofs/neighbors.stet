// Why a scene in whole numbers has the same links as the floats that it was made from.

part of neighbors

// Whether the scene is this input in units of `scale` specks, with any added edges out of reach.
spec fn is_in_units<n>(
  scene: Scene,
  scale: Int,
  box: PeriodicBox<n>,
  points: [[F64; n]],
  radii: [F64],
  cutoff: F64,
) -> Bool {
  is_padding_of(scene.home.edges.times(scale), basis_of(box.edges), n)
    and (n == 3 or scene.home.edges.c.z > scene.cutoff.value() + 2 * scene.largest_radius.value())
    and scene.cutoff.value() * scale == specks(cutoff)
    and scene.sites.size == points.size
    and radii.size == points.size
    and every at, site in scene.sites {
      site.given.times(scale) == vector_of(points[at])
        and site.radius.value() * scale == specks(radii[at])
        and site.radius.value() <= scene.largest_radius.value()
    }
}

proof fn units_keep_reach<n>(
  link: SpecLink,
  scene: Scene,
  scale: Int,
  box: PeriodicBox<n>,
  points: [[F64; n]],
  radii: [F64],
  cutoff: F64,
) {
  require scale > 0, is_in_units(scene, scale, box, points, radii, cutoff)
  claim scene.reaches(link) == is_within_reach(link, box, points, radii, cutoff)
  claim if scene.reaches(link) { is_own(link.shift, n) }

  if 0 <= link.from < points.size and 0 <= link.to < points.size {
    (from, to, wide) = (scene.sites[link.from], scene.sites[link.to], scene.home.edges)
    way = to.given.minus(from.given).plus(wide.travel(link.shift))
    reach = scene.cutoff.value() + from.radius.value() + to.radius.value()
    offset = offset_between(points[link.from], points[link.to])
    prove reach * scale == specks(cutoff) + specks(radii[link.from]) + specks(radii[link.to])
    prove n == 3 or wide.c.z * scale > reach * scale
    exact.travel_scales(wide, link.shift, scale)
    prove way.times(scale) == offset.plus(wide.times(scale).travel(link.shift))
    exact.scaling_keeps_within(way, reach, scale)
    long_edges_are_never_crossed(
      wide.times(scale),
      basis_of(box.edges),
      n,
      offset,
      link.shift,
      reach * scale,
    )
  }
}

proof fn long_edges_are_never_crossed(
  wide: SpecBasis,
  given: SpecBasis,
  n: Int,
  offset: SpecVector,
  shift: SpecVector,
  reach: Int,
) {
  require is_padding_of(wide, given, n), is_own(offset, n), n == 3 or wide.c.z > reach

  spec way = offset.plus(wide.travel(shift))
  claim if is_own(shift, n) {
    way == offset.plus(given.travel(shift))
  } else {
    not way.is_within(reach)
  }

  if way.is_within(reach) { exact.coordinates_are_within_length(way, reach) }
}
