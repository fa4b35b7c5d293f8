import skewbox { Image, PeriodicBox, Tracker, unwrap }
import ./model { Recipe, minus, squared }
import ./vectors { as_floats, moved }

test "a track carries on through the walls, and back" {
  track = unwrap(PeriodicBox([[10.0]]), [[8.0], [1.0], [5.0], [9.0], [2.0], [9.0]])
  expect track.map(image => image.position[0]) == [8.0, 11.0, 15.0, 19.0, 22.0, 19.0]
  expect track.map(image => image.shift[0]) == [0, 1, 1, 1, 2, 1]
}

test "a step of exactly half a box goes to the copy that was written" {
  end: F64 = each(5.0, -5.0)
  expect unwrap(PeriodicBox([[10.0]]), [[0.0], [end]])[1] == Image { position: [end], shift: [0] }
}

test "a true step of more than half a box is taken for a shorter one the other way" {
  track = unwrap(PeriodicBox([[10.0]]), [[0.0], [6.0], [2.0]])
  expect track.map(image => image.position[0]) == [0.0, -4.0, -8.0]
  expect track.map(image => image.shift[0]) == [0, -1, -1]
}

test "an empty track stays empty, and a first point stays where it is" {
  box = PeriodicBox([[10.0]])
  expect unwrap(box, []) == []
  expect unwrap(box, [[37.0]]) == [Image { position: [37.0], shift: [0] }]
  expect unwrap(box, [[F64.nan()]]) fails :not_finite
}

test "points move by whole shifts, and each step is a shortest one" (
  recipe: Recipe,
  given: List<[i8; 3]>,
) {
  plain = recipe.model()
  box = plain.box() else return
  points = given.map(p => [Int(p[0]), p[1], p[2]])
  track = unwrap(box, points.map(point => as_floats(point)))
  expect track.size == points.size

  for at, image in track {
    here = moved(points[at], image.shift, plain.edges)
    expect image.position == as_floats(here)
    if at == 0 { continue }
    step = minus(here, moved(points[at - 1], track[at - 1].shift, plain.edges))
    expect plain.copies_within(step, squared(step)) == []
  }
}

test "a long trip out and back ends exactly where it began" {
  box = PeriodicBox([[1.1, 0.3], [7.9, 3.4]])
  lap = [[0.1, 0.1], [0.47, 0.21], [0.83, 0.29]]
  out = List.filled_by(3_001, at => lap[at % 3])
  track = unwrap(box, out + out.reversed())
  expect track[3_000].shift == [1_000, 0]
  expect track.last() == Image { position: lap[0], shift: [0, 0] }
}

test "a tracker carries on after a point that's refused" {
  box = PeriodicBox([[1.0]])
  var tracker = Tracker<1>()
  _ = tracker.follow(box, [0.0])
  expect tracker.follow(box, [-6e18])
    == Image { position: [0.0], shift: [6_000_000_000_000_000_000] }
  expect tracker.follow(box, [-12e18]) fails :too_far
  expect tracker.follow(box, [F64.nan()]) fails :not_finite
  expect tracker.follow(box, [0.75]) == Image { position: [-0.25], shift: [-1] }
}

test "a copy's position is rounded only once" {
  box = PeriodicBox([[1.0, 0.0], [3.0, 1.0]])
  rows = each(1 << 40, 1 << 51, 1 << 60)
  expect box.image([0.1, 0.0], [1 - 3 * rows, rows]).position == [1.1, F64(rows)]
}

test "a copy's position uses every digit of a shift that a float can't hold" {
  sign = each(-1, 1)
  limit = F64(sign * (1 << 53))
  expect PeriodicBox([[1.0]]).image([-limit], [sign * ((1 << 53) + 1)]).position == [F64(sign)]
}

test "a copy is refused only if it's beyond the largest float" {
  box = PeriodicBox([[1e308]])
  expect box.image([-1e308], [2]).position == [1e308]
  expect box.image([-1e308], [3]) fails :too_far
  expect box.image([F64.infinity()], [0]) fails :not_finite
}
