// Tracks that are given more than one box.

import skewbox { Image, PeriodicBox, Tracker }
import ./model { Axis, Model, Recipe, minus, plus, squared }
import ./vectors { as_floats, moved }

fn line(length: F64) -> PeriodicBox<1> { PeriodicBox([[length]]) }
fn slanted() -> PeriodicBox<2> { PeriodicBox([[10.0, 0.0], [5.0, 8.0]]) }

test "a flipped or reordered box is refused, though it repeats space in the same way" {
  flipped = PeriodicBox([[10.0, 0.0], [-5.0, 8.0]])
  reordered = PeriodicBox([[5.0, 8.0], [10.0, 0.0]])
  var tracker = Tracker<2>()
  expect tracker.follow(slanted(), [6.0, 7.0]) == Image { position: [6.0, 7.0], shift: [0, 0] }
  expect tracker.follow(slanted(), [1.0, 1.0]) == Image { position: [6.0, 9.0], shift: [0, 1] }
  expect tracker.follow(flipped, [1.0, 1.0]) fails :box_changed
  expect tracker.follow(reordered, [1.0, 1.0]) fails :box_changed
  expect tracker.follow(slanted(), [2.0, 1.0]) == Image { position: [7.0, 9.0], shift: [0, 1] }
}

test "a box that has grown is refused after many walls, and the track carries on in its own" {
  box = line(10.0)
  var tracker = Tracker<1>(), image = tracker.follow(box, [1.0])
  for _ in 0..20 {
    for x in [4.0, 7.0, 1.0] { image = tracker.follow(box, [x]) }
  }

  expect image == Image { position: [201.0], shift: [20] }
  expect tracker.follow(line(10.5), [1.0]) fails :box_changed
  expect tracker.follow(box, [4.0]) == Image { position: [204.0], shift: [20] }
}

test "an edge that's reversed or off in its last digit is refused, and one made again isn't" {
  var tracker = Tracker<1>()
  _ = tracker.follow(line(10.0), [8.0])
  expect tracker.follow(line(10.000000000000002), [1.0]) fails :box_changed
  expect tracker.follow(line(-10.0), [1.0]) fails :box_changed
  expect tracker.follow(line(10.0), [1.0]) == Image { position: [11.0], shift: [1] }
}

test "the sign of a zero doesn't make a box different" {
  signed = PeriodicBox([[10.0, -0.0], [5.0, 8.0]])
  expect signed.edges[0][1].bits() != slanted().edges[0][1].bits()

  var tracker = Tracker<2>()
  _ = tracker.follow(slanted(), [6.0, 7.0])
  expect tracker.follow(signed, [1.0, 1.0]) == Image { position: [6.0, 9.0], shift: [0, 1] }
}

test "a call that fails ties a tracker to no box, and a box is refused before its point" {
  var tracker = Tracker<1>()
  expect tracker.follow(line(10.0), [F64.nan()]) fails :not_finite
  expect tracker.follow(line(10.5), [8.0]) == Image { position: [8.0], shift: [0] }
  expect tracker.follow(line(10.5), [1.0]) == Image { position: [11.5], shift: [1] }
  expect tracker.follow(line(10.0), [F64.nan()]) fails :box_changed
  expect tracker.follow(line(10.0), [1e300]) fails :box_changed
  expect tracker.follow(line(10.5), [F64.nan()]) fails :not_finite
  expect tracker.follow(line(10.5), [1e300]) fails :too_far
}

test "a box that differs only in its third edge is refused" {
  cube = PeriodicBox([[10.0, 0.0, 0.0], [0.0, 10.0, 0.0], [0.0, 0.0, 10.0]])
  taller = PeriodicBox([[10.0, 0.0, 0.0], [0.0, 10.0, 0.0], [0.0, 0.0, 10.5]])
  var tracker = Tracker<3>()
  _ = tracker.follow(cube, [1.0, 1.0, 9.0])
  expect tracker.follow(taller, [1.0, 1.0, 1.0]) fails :box_changed
  expect tracker.follow(cube, [1.0, 1.0, 1.0])
    == Image { position: [1.0, 1.0, 11.0], shift: [0, 0, 1] }
}

// Ways for a frame's box to differ from the run's. Some of them repeat space as it does.
type Change = same | dented(Axis, Axis) | reversed(Axis) | swapped(Axis, Axis) | flipped(Axis, Axis)

// A frame with no point stands for one whose point isn't finite.
data Frame { change: Change, point: [i8; 3]? }

fn changed(plain: Model, change: Change) -> Model {
  var edges = plain.edges
  match change {
    :same => {}
    :dented(edge, axis) => edges[edge][axis] += 1
    :reversed(edge) => edges[edge] = minus([0; 3], edges[edge])
    :swapped(edge, other) => edges.swap(edge, other)
    :flipped(edge, along) => edges[edge] = plus(edges[edge], edges[along])
  }

  Model { edges }
}

test "whatever the boxes, a track is of copies in the first, and each step is a shortest one" (
  recipe: Recipe,
  frames: List<Frame>,
) {
  var tracker = Tracker<3>(), home: Model? = none, last: [Int; 3]? = none
  for frame in frames {
    plain = changed(recipe.model(), frame.change)
    box = plain.box() else continue
    point = frame.point.map(p => [Int(p[0]), p[1], p[2]])
    given = point.map(p => as_floats(p)) else [F64.nan(); 3]
    if home is some(first) and first != plain {
      expect tracker.follow(box, given) fails :box_changed
    } else if point is some(good) {
      image = tracker.follow(box, given)
      here = moved(good, image.shift, plain.edges)
      expect image.position == as_floats(here)

      step = minus(here, last else good)
      expect plain.copies_within(step, squared(step)) == []
      expect last is not none or here == good
      (home, last) = (plain, here)
    } else {
      expect tracker.follow(box, given) fails :not_finite
    }
  }
}
