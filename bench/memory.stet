// Makes one large search for links, so that its peak memory can be measured from outside. It prints
// the number of points and the limit, and panics if the answer is wrong.

import skewbox { PeriodicBox, find_links, find_links_by_radii }

fn main() {
  [job] = Env.args() else panic("name one job")
  cube = PeriodicBox([[10.0, 0.0, 0.0], [0.0, 10.0, 0.0], [0.0, 0.0, 10.0]])
  if job == "dense" { search(cube, grid(10), 16.8, 10_000_000, 9_966_000) }
}

fn grid(side: Int) -> List<[F64; 3]> {
  List.filled_by(side.pow(3), at => [F64(at % side), F64(at / side % side), F64(at / side / side)])
}

// `expected` is the number of links, or none for a refusal.
fn search<n>(box: PeriodicBox<n>, points: [[F64; n]], cutoff: F64, limit: Int, expected: Int?) {
  found: Int? = find_links(box, points, cutoff, limit).size catch :too_many { none }
  if found != expected { panic("the answer was wrong") }
  Console.print("{points.size} {limit}")
}
