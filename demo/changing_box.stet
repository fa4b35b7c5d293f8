// README.md's example for a box that changes. Users copy it, so it has tests of its own.

import skewbox { PeriodicBox }

fn wrapped<n>(box: PeriodicBox<n>, point: [F64; n]) -> [F64; n] {
  var middle = [0.0; n]
  for edge in box.edges {
    for axis, distance in edge { middle[axis] += distance / 2.0 }
  }

  box.image(point, box.displacement(middle, point).shift).position
}

fn path_through<n>(boxes: [PeriodicBox<n>], points: [[F64; n]]) -> List<[F64; n]> {
  var position = points[0], path: List<[F64; n]> = [points[0]]
  for frame in 1..points.size {
    before = wrapped(boxes[frame - 1], points[frame - 1])
    step = boxes[frame].displacement(before, wrapped(boxes[frame], points[frame]))
    for axis, distance in step.vector { position[axis] += distance }
    path.push(position)
  }

  path
}

fn main() {
  boxes = [PeriodicBox([[10.0]]), PeriodicBox([[10.5]]), PeriodicBox([[10.0]])]
  (points, copies) = ([[8.0], [1.0], [4.0]], [[108.0], [116.5], [114.0]])
  Console.print("{path_through(boxes, points)}")  // [[8], [11.5], [14.5]]
  Console.print("{path_through(boxes, copies)}")  // [[108], [111.5], [114.5]]
}
