// Makes one large search for links, so that slow/memory.sh can measure its peak. It prints the
// number of points and the limit, and panics if the answer is wrong.

import random
import skewbox { PeriodicBox }
import ./common { count_links, grid, upright_box }

// A list of links has just doubled its room when it reaches this size.
const past_doubling = (1 << 23) + 1

fn main() {
  [job] = Env.args() else panic("name one job")
  (line, needle) = (upright_box([1.0]), upright_box([1.0, 1e9, 1e9]))
  (small_cube, large_cube) = (upright_box([10.0; 3]), upright_box([100.0; 3]))
  match job {
    "dense" => search(small_cube, grid(10, 10), 8.4, 10_000_000, 9_966_000)
    "dense-refused" => search(small_cube, grid(10, 10), 8.4, past_doubling, none)
    "line" => search(line, [[0.0]], 2e6, 4_000_000, 4_000_000)
    "needle" => search(needle, [[0.0; 3]], 2e6, 4_000_000, 4_000_000)
    "needle-refused" => search(needle, [[0.0; 3]], 6e6, 4_000_000, none)
    "small" => search(small_cube, grid(10, 10), 2.0, 128_000, 128_000)
    "crystal" => search(large_cube, grid(100, 100), 0.5, 3_000_000, 3_000_000)
    "gas" => search(large_cube, gas((1 << 20) + 1), 1e-6, 0, 0)
    else => panic("there's no such job")
  }
}

// Points that use all of a float's digits, and are many boxes out.
fn gas(count: Size) -> List<[F64; 3]> {
  var rng = random.new(1)
  List.filled_by(count, _ => [1e4 * rng.normal(), 1e4 * rng.normal(), 1e4 * rng.normal()])
}

// `expected` is the number of links, or none for a refusal.
fn search<n>(box: PeriodicBox<n>, points: [[F64; n]], radius: F64, limit: Int, expected: Int?) {
  radii = points.map(_ => radius)
  if count_links(box, points, radii, limit) != expected { panic("the answer was wrong") }
  Console.print("{points.size} {limit}")
}
