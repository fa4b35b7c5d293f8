// What the benchmarks share.

import skewbox { PeriodicBox, find_links_by_radii }

// Runs a job and prints its time, unless the program was given a word that isn't in the job's name.
// It panics if the answer is wrong, or if the job takes as long as its time limit.
pub fn timed<E>(job: Str, is_right: fn() -> Bool fails E, time_limit: Duration? = none) fails E {
  if not Env.args().all(word => job.contains(word)) { return }

  start = Clock.monotonic()
  was_right = is_right()
  time = Clock.monotonic() - start
  Console.print("{job}: {time.ms()} ms")
  if not was_right { panic("that job's answer was wrong") }
  if time_limit is some(limit) and time >= limit { panic("that job was too slow") }
}

// A box whose edges lie along the axes.
pub fn upright_box<n>(lengths: [F64; n]) -> PeriodicBox<n> {
  var edges = [[0.0; n]; n]
  for axis, length in lengths { edges[axis][axis] = length }
  PeriodicBox(edges)
}

// Square layers of points, which are 1 apart along each axis.
pub fn grid(side: Int, layers: Int) -> List<[F64; 3]> {
  List.filled_by(side * side * layers, at => {
    [F64(at % side), F64(at / side % side), F64(at / side / side)]
  })
}

// Returns none if there are too many.
pub fn count_links<n>(box: PeriodicBox<n>, points: [[F64; n]], radii: [F64], limit: Int) -> Int? {
  find_links_by_radii(box, points, radii, limit).size catch :too_many { none }
}
