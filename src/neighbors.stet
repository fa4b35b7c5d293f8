// Finds links among the user's floats, by handing their exact values to search.stet.

import big { Integer }
import ./home_box { HomeBox }
import ./exact { Basis, SpecBasis, SpecVector, Vector }
import ./floats {
  Places, are_finite, basis_of, check_finite, offset_between, places_for, specks, to_units, unit,
  units, vector_of,
}
import ./link_order { put_in_order }
import ./links { Link, SpecLink }
import ./padding { is_own, is_padding_of, padded }
import ./periodic_box { PeriodicBox }
import ./problem { Problem }
import ./scene { Scene, Site }
import ./search

part proofs/neighbors

// Whether a link's copy is no further away than the cutoff plus the radii of both its points, with
// each float at its exact value.
spec fn is_within_reach<n>(
  link: SpecLink,
  box: PeriodicBox<n>,
  points: [[F64; n]],
  radii: [F64],
  cutoff: F64,
) -> Bool {
  opaque
  SpecLink { from, to, shift } = link
  if not (0 <= from < points.size and 0 <= to < points.size and radii.size == points.size) {
    return false
  }

  way = offset_between(points[from], points[to]).plus(basis_of(box.edges).travel(shift))
  is_own(shift, n) and way.is_within(specks(cutoff) + specks(radii[from]) + specks(radii[to]))
}

// Whether these are exactly the forward links that are within reach, however large their shifts.
pub spec fn are_all_in_reach<n>(
  found: [Link<n>],
  box: PeriodicBox<n>,
  points: [[F64; n]],
  radii: [F64],
  cutoff: F64,
) -> Bool {
  every link: SpecLink {
    link.is_among(found)
      == (link.is_forward() and is_within_reach(link, box, points, radii, cutoff))
  }
}

pub spec fn are_all_finite<n>(points: [[F64; n]], reaches: [F64]) -> Bool {
  (every point in points { are_finite(point) }) and are_finite(reaches)
}

// Two points reach as far as the cutoff plus both of their radii, so a caller zeroes one of those.
pub fn find<n>(
  box: PeriodicBox<n>,
  points: [[F64; n]],
  radii: [F64],
  cutoff: F64,
  limit: Int,
) -> List<Link<n>> {
  claim if succeeds {
    result.size <= limit and are_all_in_reach(result, box, points, radii, cutoff)
  }

  claim if radii.size != points.size {
    fails :radii_mismatch
  } else if not (are_all_finite(points, radii) and cutoff.is_finite()) {
    fails :not_finite
  } else if cutoff < 0.0 or (any radius in radii { radius < 0.0 }) {
    fails :negative_reach
  } else {
    succeeds or fails :too_many or fails :too_far
  }

  check_input(points, radii, cutoff)
  var found = search.links_in<n>(scene_of(box, points, radii, cutoff), limit)
  put_in_order(edit found)
  found
}

fn check_input<n>(points: [[F64; n]], radii: [F64], cutoff: F64) {
  if radii.size != points.size { fail Problem.radii_mismatch }
  for point in points { check_finite(point) }
  check_finite(radii)
  check_finite([cutoff])
  if cutoff < 0.0 or radii.any(radius => radius < 0.0) { fail Problem.negative_reach }
}

fn scene_of<n>(box: PeriodicBox<n>, points: [[F64; n]], radii: [F64], cutoff: F64) -> Scene {
  proved require radii.size == points.size, cutoff >= 0.0, every radius in radii { radius >= 0.0 }
  claim result.is_valid() and result.has_dimensions(n)
  claim every link: SpecLink {
    result.reaches(link) == is_within_reach(link, box, points, radii, cutoff)
  }

  var places = max(places_for(radii), places_for([cutoff]))
  for edge in box.edges { places = max(places, places_for(edge)) }
  for point in points { places = max(places, places_for(point)) }

  scene = scene_in(places, box, points, radii, cutoff)
  prove every link: SpecLink {
    scene.reaches(link) == is_within_reach(link, box, points, radii, cutoff)
      and if scene.reaches(link) { is_own(link.shift, n) }
  } by {
    units_keep_reach(link, scene, unit(places), box, points, radii, cutoff)
  }

  scene
}

fn scene_in<n>(
  places: Places,
  box: PeriodicBox<n>,
  points: [[F64; n]],
  radii: [F64],
  cutoff: F64,
) -> Scene {
  proved require radii.size == points.size, cutoff >= 0.0, every radius in radii { radius >= 0.0 }
  claim result.is_valid() and is_in_units(result, unit(places), box, points, radii, cutoff)

  sizes = radii.map(radius => reach_in(places, radius))
  var largest_radius = Integer.from_int(0)
  for at, size in sizes {
    invariant every earlier in 0..at { sizes[earlier].value() <= largest_radius.value() }
    invariant largest_radius.value() >= 0

    if size.compare(largest_radius) > 0 { largest_radius = size }
  }

  // The points of a line or a plane lie midway between the walls that an added edge leads across.
  // Those walls are just beyond the longest reach, so no link or turn gets past them.
  longest_reach = reach_in(places, cutoff).add(largest_radius.mul_int(2))
  added = longest_reach.mul_int(2).add_int(1)
  home = HomeBox(padded_basis(box, places, added))
  sites = List.filled_by(points.size, at => Site(home, point_in(places, points[at]), sizes[at]))
  Scene { home: home, sites, cutoff: reach_in(places, cutoff), largest_radius }
}

fn reach_in(places: Places, reach: F64) -> Integer {
  claim result.value() * unit(places) == specks(reach)
  claim if reach >= 0.0 { result.value() >= 0 }

  units(reach, places)
}

fn point_in<n>(places: Places, point: [F64; n]) -> Vector {
  claim result.value().times(unit(places)) == vector_of(point)

  to_units(padded(point, 0.0), places)
}

fn padded_basis<n>(box: PeriodicBox<n>, places: Places, added: Integer) -> Basis {
  claim is_padding_of(result.value().times(unit(places)), basis_of(box.edges), n)
  claim n == 3 or result.c.z == added

  own = box.edges.map(edge => point_in(places, edge))
  zero = Integer.from_int(0)
  Basis {
    a: own[0],
    b: own.get(1) else Vector { x: zero, y: added, z: zero },
    c: own.get(2) else Vector { x: zero, y: zero, z: added },
  }
}
