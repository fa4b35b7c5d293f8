// Checks the floats that come back, in boxes whose coordinates use all of a float's digits. Those
// are whole numbers of some unit, so Ints give the exact answers.

import random { Rng }
import skewbox { Link, PeriodicBox, link_displacement }
import ./vectors { any_vector, as_floats, edges_as_floats, moved }

// A point that floats can hold, which is anything from no distance to a whole box from this one.
fn any_point_near<n>(edit rng: Rng, site: [Int; n]) -> [Int; n] {
  reach = (1 << rng.below(54)) - 1
  var point = site
  for edit x in point {
    x = F64(x + rng.between(-reach, reach)).to_int() else panic("it's within 200 boxes")
  }

  point
}

fn check_box<n>(edit rng: Rng, unit: F64) {
  var edges = [[0; n]; n]
  for edit edge in edges { edge = any_vector<n>(edit rng, 1 << 53) }

  box = PeriodicBox(edges_as_floats(edges, unit))
  for short in box.short_edges() {
    expect short.vector == as_floats(moved([0; n], short.shift, edges), unit)
  }

  for _ in 0..20 {
    from = any_point_near(edit rng, [0; n])
    boxes_away = 1 << rng.below(7)
    shift = any_vector<n>(edit rng, boxes_away)
    site = moved(from, shift, edges)
    expect box.image(as_floats(from, unit), shift).position == as_floats(site, unit)

    to = any_point_near(edit rng, site)
    found = box.displacement(as_floats(from, unit), as_floats(to, unit))
    reached = moved(to, found.shift, edges)
    var error = 0.0, length = 0.0
    for axis in 0..n {
      expected = F64(reached[axis] - from[axis])
      error = error.hypot(found.vector[axis] / unit - expected)
      length = length.hypot(expected)
    }

    expect error <= 1e-10 * length

    // A link may name the nearest copy, where almost everything cancels, or one that's far away.
    ends = [as_floats(from, unit), as_floats(to, unit)]
    for named in [found.shift, shift] {
      var way = moved(to, named, edges)
      for axis in 0..n { way[axis] -= from[axis] }
      link = Link { from: 0, to: 1, shift: named }
      expect link_displacement(box, ends, link).vector == as_floats(way, unit)
    }
  }
}

test "a vector is good to ten digits however short it is, and the rest are rounded once" {
  var rng = random.new(each(0..30))
  unit = F64(1.0).ldexp(each(-1_074, -340, -50, 240, 900))
  check_box<1>(edit rng, unit)
  check_box<2>(edit rng, unit)
  check_box<3>(edit rng, unit)
}
