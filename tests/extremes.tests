// Boxes and points from the whole range of floats, where a search could stall or overflow.

import random { Rng }
import skewbox { Link, PeriodicBox, find_links_by_radii, link_displacement }

// Each coordinate has its own size, within 2^spread of 2^middle.
fn any_point<n>(edit rng: Rng, middle: Int, spread: Int) -> [F64; n] {
  var point = [0.0; n]
  for edit x in point {
    exponent = rng.between(middle - spread, min(middle + spread, 1_024))
    if rng.chance(0.8) { x = (2.0 * rng.float() - 1.0).ldexp(exponent) }
  }

  point
}

// Returns whether a random box gave an answer, having checked it.
fn answers<n>(edit rng: Rng, spread: Int) -> Bool {
  middle = rng.between(-1_074, 1_024)
  var edges = [[0.0; n]; n]
  for edit edge in edges { edge = any_point<n>(edit rng, middle, spread) }
  from = any_point<n>(edit rng, middle, spread)
  to = any_point<n>(edit rng, middle, spread)
  box = PeriodicBox(edges) catch :flat { return false }
  found = box.displacement(from, to) catch :too_far { return false }
  short = box.short_edges() catch :too_far { return false }

  // No point is further from its nearest copy than half of the edges laid end to end.
  expect short.size == n
  expect 2.0 * found.length() <= short.sum(edge => edge.length())

  back = box.displacement(to, from)
  for axis in 0..n {
    expect back.shift[axis] == -found.shift[axis] and back.vector[axis] == -found.vector[axis]
  }

  true
}

test "any finite input is answered or refused" {
  spread = each(1, 10, 30, 100, 2_000)
  var rng = random.new(spread), answered = 0
  for _ in 0..100 {
    answered += Int(answers<1>(edit rng, spread))
    answered += Int(answers<2>(edit rng, spread))
    answered += Int(answers<3>(edit rng, spread))
  }

  expect answered >= if spread <= 10 { 200 } else { 20 }
}

// Returns how many links a random box gave, having checked them.
fn count_links<n>(edit rng: Rng, spread: Int) -> Int {
  middle = rng.between(-1_074, 1_024)
  var edges = [[0.0; n]; n]
  for edit edge in edges { edge = any_point<n>(edit rng, middle, spread) }
  points = List.filled_by(2, _ => any_point<n>(edit rng, middle, spread))
  radii = any_point<2>(edit rng, middle - 1, spread).map(x => x.abs())
  box = PeriodicBox(edges) catch :flat { return 0 }
  links = find_links_by_radii(box, points, radii, 100) catch problem {
    expect problem is :too_many | :too_far
    return 0
  }

  // Lengths are rounded, so they can only judge a link that isn't close to the limit.
  for link in links {
    way = link_displacement(box, points, link) catch :too_far { continue }
    expect way.length() <= (radii[link.from] + radii[link.to]) * (1.0 + 1e-9)
  }

  nearest = box.displacement(points[0], points[1]) catch :too_far { return links.size }
  if nearest.length() * (1.0 + 1e-9) < radii[0] + radii[1] {
    expect links.has(Link { from: 0, to: 1, shift: nearest.shift })
  }

  links.size
}

test "any finite points and radii are linked or refused" {
  spread = each(1, 10, 30, 100, 2_000)
  var rng = random.new(spread), found = 0
  for _ in 0..100 {
    found += count_links<1>(edit rng, spread)
    found += count_links<2>(edit rng, spread)
    found += count_links<3>(edit rng, spread)
  }

  expect found > 0
}
