// Times searches in which large radii just miss many small points. It panics if an answer is wrong,
// or takes 5 s.

import skewbox { PeriodicBox }
import ./common { count_links, grid, timed, upright_box }

data Crowd { points: List<[F64; 3]>, radii: List<F64> }

fn main() {
  (vast, needle) = (upright_box([1e9; 3]), upright_box([1.0, 1.0, 1_000.0]))
  search("giants off a grid's corner", vast, giants_and_grid(), 1_000_000, 787_500)
  search("refusing those", vast, giants_and_grid(), 600_000, none)
  search("a giant's copies under a row", needle, giant_and_row(), 100_000, 62_814)
  search("refusing those", needle, giant_and_row(), 10_000, none)
}

// `expected` is the number of links, or none for a refusal.
fn search(job: Str, box: PeriodicBox<3>, crowd: Crowd, limit: Int, expected: Int?) {
  timed(job, () => count_links(box, crowd.points, crowd.radii, limit) == expected, time_limit: 5s)
}

fn giants_and_grid() -> Crowd {
  Crowd {
    points: grid(100, 10) + List.filled(1_000, [-800.0; 3]),
    radii: List.filled(100_000, 0.5) + List.filled(1_000, 1_000.0),
  }
}

fn giant_and_row() -> Crowd {
  row = List.filled_by(10_000, at => [F64(at) / 10_000.0, 0.5, 100.0])
  Crowd { points: [[0.0; 3]] + row, radii: [100.0] + List.filled(10_000, 0.0) }
}
