// Tracks that are given more than one box.

import skewbox { Image, PeriodicBox, Tracker }

fn line(length: F64) -> PeriodicBox<1> { PeriodicBox([[length]]) }
fn slanted() -> PeriodicBox<2> { PeriodicBox([[10.0, 0.0], [5.0, 8.0]]) }

test "a flipped or reordered box is refused, though it repeats space in the same way" {
  flipped = PeriodicBox([[10.0, 0.0], [-5.0, 8.0]])
  reordered = PeriodicBox([[5.0, 8.0], [10.0, 0.0]])
  var tracker = Tracker<2>()
  expect tracker.follow(slanted(), [6.0, 7.0]) == Image { position: [6.0, 7.0], shift: [0, 0] }
  expect tracker.follow(slanted(), [1.0, 1.0]) == Image { position: [6.0, 9.0], shift: [0, 1] }
  expect tracker.follow(flipped, [1.0, 1.0]) fails :box_changed
  expect tracker.follow(reordered, [1.0, 1.0]) fails :box_changed
  expect tracker.follow(slanted(), [2.0, 1.0]) == Image { position: [7.0, 9.0], shift: [0, 1] }
}

test "a box that has grown is refused after many walls, and the track carries on in its own" {
  box = line(10.0)
  var tracker = Tracker<1>(), image = tracker.follow(box, [1.0])
  for _ in 0..20 {
    for x in [4.0, 7.0, 1.0] { image = tracker.follow(box, [x]) }
  }

  expect image == Image { position: [201.0], shift: [20] }
  expect tracker.follow(line(10.5), [1.0]) fails :box_changed
  expect tracker.follow(box, [4.0]) == Image { position: [204.0], shift: [20] }
}

test "an edge that's reversed or off in its last digit is refused, and one made again isn't" {
  var tracker = Tracker<1>()
  _ = tracker.follow(line(10.0), [8.0])
  expect tracker.follow(line(10.000000000000002), [1.0]) fails :box_changed
  expect tracker.follow(line(-10.0), [1.0]) fails :box_changed
  expect tracker.follow(line(10.0), [1.0]) == Image { position: [11.0], shift: [1] }
}

test "the sign of a zero doesn't make a box different" {
  signed = PeriodicBox([[10.0, -0.0], [5.0, 8.0]])
  expect signed.edges[0][1].bits() != slanted().edges[0][1].bits()

  var tracker = Tracker<2>()
  _ = tracker.follow(slanted(), [6.0, 7.0])
  expect tracker.follow(signed, [1.0, 1.0]) == Image { position: [6.0, 9.0], shift: [0, 1] }
}

test "a call that fails ties a tracker to no box, and a box is refused before its point" {
  var tracker = Tracker<1>()
  expect tracker.follow(line(10.0), [F64.nan()]) fails :not_finite
  expect tracker.follow(line(10.5), [8.0]) == Image { position: [8.0], shift: [0] }
  expect tracker.follow(line(10.5), [1.0]) == Image { position: [11.5], shift: [1] }
  expect tracker.follow(line(10.0), [F64.nan()]) fails :box_changed
  expect tracker.follow(line(10.0), [1e300]) fails :box_changed
  expect tracker.follow(line(10.5), [F64.nan()]) fails :not_finite
  expect tracker.follow(line(10.5), [1e300]) fails :too_far
}

test "a box that differs only in its third edge is refused" {
  cube = PeriodicBox([[10.0, 0.0, 0.0], [0.0, 10.0, 0.0], [0.0, 0.0, 10.0]])
  taller = PeriodicBox([[10.0, 0.0, 0.0], [0.0, 10.0, 0.0], [0.0, 0.0, 10.5]])
  var tracker = Tracker<3>()
  _ = tracker.follow(cube, [1.0, 1.0, 9.0])
  expect tracker.follow(taller, [1.0, 1.0, 1.0]) fails :box_changed
  expect tracker.follow(cube, [1.0, 1.0, 1.0])
    == Image { position: [1.0, 1.0, 11.0], shift: [0, 0, 1] }
}
