// Times searches in which large radii just miss many small points. It panics if an answer is wrong,
// or takes 5 s.

import skewbox { PeriodicBox, find_links_by_radii }

data Crowd { points: List<[F64; 3]>, radii: List<F64> }

fn main() {
  vast = PeriodicBox([[1e9, 0.0, 0.0], [0.0, 1e9, 0.0], [0.0, 0.0, 1e9]])
  needle = PeriodicBox([[1.0, 0.0, 0.0], [0.0, 1.0, 0.0], [0.0, 0.0, 1_000.0]])
  times = [
    timed("giants off a grid's corner", vast, giants_and_grid(), 1_000_000, 787_500),
    timed("refusing those", vast, giants_and_grid(), 600_000, none),
    timed("a giant's copies under a row", needle, giant_and_row(), 100_000, 62_814),
    timed("refusing those", needle, giant_and_row(), 10_000, none),
  ]

  if times.any(time => time >= 5s) { panic("a search was too slow") }
}

// `expected` is the number of links, or none for a refusal.
fn timed(job: Str, box: PeriodicBox<3>, crowd: Crowd, limit: Int, expected: Int?) -> Duration {
  start = Clock.monotonic()
  found: Int? = find_links_by_radii(box, crowd.points, crowd.radii, limit).size catch :too_many {
    none
  }

  time = Clock.monotonic() - start
  Console.print("{job}: {time.ms()} ms")
  if found != expected { panic("that job's answer was wrong") }
  time
}

fn giants_and_grid() -> Crowd {
  grid = List.filled_by(100_000, at => [F64(at % 100), F64(at / 100 % 100), F64(at / 10_000)])
  Crowd {
    points: grid + List.filled(1_000, [-800.0; 3]),
    radii: List.filled(100_000, 0.5) + List.filled(1_000, 1_000.0),
  }
}

fn giant_and_row() -> Crowd {
  row = List.filled_by(10_000, at => [F64(at) / 10_000.0, 0.5, 100.0])
  Crowd { points: [[0.0; 3]] + row, radii: [100.0] + List.filled(10_000, 0.0) }
}
