import random { Rng }

fn check_copies<n>(edit rng: Rng) {
  var boxes = List<PeriodicBox<n>>(), points = List<[F64; n]>(), copies = List<[F64; n]>()
  for _ in 0..5 {
    var edges = [[0.0; n]; n], point = [0.0; n], shift = [0; n]
    for edge in 0..n {
      for axis in 0..edge { edges[edge][axis] = 4.0 + rng.float() }
      edges[edge][edge] = 10.0 + rng.float()
      (point[edge], shift[edge]) = (10.0 * rng.float(), rng.between(-99, 99))
    }

    box = PeriodicBox(edges)
    points.push(point)
    copies.push(box.image(point, shift).position)
    boxes.push(box)
  }

  (path, other) = (path_through(boxes, points), path_through(boxes, copies))
  for frame in 1..5 {
    for axis in 0..n {
      step = path[frame][axis] - path[frame - 1][axis]
      expect (other[frame][axis] - other[frame - 1][axis] - step).abs() < 1e-9
    }
  }
}

test "the steps don't depend on which copies are written" {
  var rng = random.new(each(0..100))
  check_copies<1>(edit rng)
  check_copies<2>(edit rng)
  check_copies<3>(edit rng)
}
