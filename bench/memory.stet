// Makes one large search for links, so that slow/memory.sh can measure its peak. It prints the
// number of points and the limit, and panics if the answer is wrong.

import random
import skewbox { PeriodicBox, find_links_by_radii }

// A list of links has just doubled its room when it reaches this size.
const past_doubling = (1 << 23) + 1

fn main() {
  [job] = Env.args() else panic("name one job")
  (line, needle) = (PeriodicBox([[1.0]]), brick(1.0, 1e9))
  match job {
    "dense" => search(brick(10.0, 10.0), grid(10), 8.4, 10_000_000, 9_966_000)
    "dense-refused" => search(brick(10.0, 10.0), grid(10), 8.4, past_doubling, none)
    "line" => search(line, [[0.0]], 2e6, 4_000_000, 4_000_000)
    "needle" => search(needle, [[0.0; 3]], 2e6, 4_000_000, 4_000_000)
    "needle-refused" => search(needle, [[0.0; 3]], 6e6, 4_000_000, none)
    "small" => search(brick(10.0, 10.0), grid(10), 2.0, 128_000, 128_000)
    "crystal" => search(brick(100.0, 100.0), grid(100), 0.5, 3_000_000, 3_000_000)
    "gas" => search(brick(100.0, 100.0), gas((1 << 20) + 1), 1e-6, 0, 0)
    else => panic("there's no such job")
  }
}

fn brick(length: F64, width: F64) -> PeriodicBox<3> {
  PeriodicBox([[length, 0.0, 0.0], [0.0, width, 0.0], [0.0, 0.0, width]])
}

fn grid(side: Int) -> List<[F64; 3]> {
  List.filled_by(side.pow(3), at => [F64(at % side), F64(at / side % side), F64(at / side / side)])
}

// Points that use all of a float's digits, and are many boxes out.
fn gas(count: Size) -> List<[F64; 3]> {
  var rng = random.new(1)
  List.filled_by(count, _ => [1e4 * rng.normal(), 1e4 * rng.normal(), 1e4 * rng.normal()])
}

// `expected` is the number of links, or none for a refusal.
fn search<n>(box: PeriodicBox<n>, points: [[F64; n]], radius: F64, limit: Int, expected: Int?) {
  radii = points.map(_ => radius)
  found: Int? = find_links_by_radii(box, points, radii, limit).size catch :too_many { none }
  if found != expected { panic("the answer was wrong") }
  Console.print("{points.size} {limit}")
}
