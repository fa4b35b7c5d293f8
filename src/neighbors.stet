// Finds links among the user's floats, by handing their exact values to search.stet.

import big { Integer }
import ./cell { Cell }
import ./exact { Basis, Vector }
import ./floats { Places, check_finite, places_for, to_units, units }
import ./links { Link }
import ./padding { padded }
import ./periodic_box { PeriodicBox }
import ./problem { Problem }
import ./search { Scene, Site }

// Two points reach as far as the cutoff plus both of their radii.
pub fn find<n>(
  box: PeriodicBox<n>,
  points: [[F64; n]],
  radii: [F64],
  cutoff: F64,
  limit: Int,
) -> List<Link<n>> {
  check_input(points, radii, cutoff)
  var found = scene_of(box, points, radii, cutoff).links<n>(limit)

  // The first sort is only for speed, as it leaves the second little to do.
  found.sort_by_int(link => link.from)
  found.sort_with((first, second) => comes_before(first, second))
  found
}

fn check_input<n>(points: [[F64; n]], radii: [F64], cutoff: F64) {
  if radii.size != points.size { fail Problem.radii_mismatch }
  for point in points { check_finite(point) }
  check_finite(radii)
  check_finite([cutoff])
  if cutoff < 0.0 or radii.any(radius => radius < 0.0) { fail Problem.negative_reach }
}

fn scene_of<n>(box: PeriodicBox<n>, points: [[F64; n]], radii: [F64], cutoff: F64) -> Scene {
  var places = max(places_for(radii), places_for([cutoff]))
  for edge in box.edges { places = max(places, places_for(edge)) }
  for point in points { places = max(places, places_for(point)) }

  // An added edge is so long that no link crosses it, and no turn even looks across it.
  largest = units(radii.max() else 0.0, places)
  added = units(cutoff, places).add(largest.mul_int(3)).mul_int(2).add_int(1)
  home = Cell(padded_basis(box, places, added))
  sites = List.filled_by(points.size, at => Site {
    inside: home.copy_inside(to_units(padded(points[at], 0.0), places)),
    radius: units(radii[at], places),
  })

  Scene { cell: home, sites, cutoff: units(cutoff, places) }
}

fn padded_basis<n>(box: PeriodicBox<n>, places: Places, added: Integer) -> Basis {
  Basis {
    a: to_units(padded(box.edges[0], 0.0), places),
    b: if box.edges.get(1) is some(b) {
      to_units(padded(b, 0.0), places)
    } else {
      Vector(0, 1, 0).times(added)
    },
    c: if box.edges.get(2) is some(c) {
      to_units(padded(c, 0.0), places)
    } else {
      Vector(0, 0, 1).times(added)
    },
  }
}

fn comes_before<n>(first: Link<n>, second: Link<n>) -> Bool {
  (first.from, first.to, first.shift) < (second.from, second.to, second.shift)
}
