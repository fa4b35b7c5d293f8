// What follows from the claims on the package's calls.

import ./skewbox { Assembly, Image, Leg, Link, PeriodicBox, nearest_links, reassemble, unwrap }
import ./src/links as walks { is_walk, total_along }

// In a whole group, a walk's total shift depends only on where it starts and ends.
proof fn walks_add_up<n>(assembly: Assembly<n>, links: [Link<n>], legs: [Leg], from: Int, to: Int) {
  require assembly.is_true_to(links), is_walk(legs, from, to, links)
  require assembly.groups[assembly.group_of[from]].extent is :whole
  claim assembly.group_of[from] == assembly.group_of[to]
  claim every edge in 0..n {
    total_along(edge, legs, links)
      == assembly.images[to].shift[edge] - assembly.images[from].shift[edge]
  }

  decreases legs.size

  if legs.size > 1 {
    walks_add_up(assembly, links, legs[..legs.size - 1], from, legs[legs.size - 1].start(links))
  }
}

// So no loop with a shift is ever missed, even one that `reassemble` never looked at.
pub fn whole_groups_have_no_shifted_loop<n>(
  box: PeriodicBox<n>,
  points: [[F64; n]],
  links: [Link<n>],
  legs: [Leg],
  point: Int,
) -> Assembly<n> {
  claim if succeeds
      and is_walk(legs, point, point, links)
      and result.groups[result.group_of[point]].extent is :whole {
    every edge in 0..n { total_along(edge, legs, links) == 0 }
  } by {
    walks_add_up(result, links, legs, point, point)
  }

  reassemble(box, points, links)
}

// No copy of a track's point is nearer to the image before it than its own image is.
pub fn steps_are_shortest<n>(box: PeriodicBox<n>, track: [[F64; n]], at: Size) -> List<Image<n>> {
  claim if succeeds and 0 < at < track.size and not box.takes_shortcut(track[at - 1], track[at]) {
    box.is_nearest(track[at - 1], track[at], shift_between(result[at - 1], result[at]))
  } by {
    prove box.is_step(track[at - 1], track[at], result[at - 1].shift, result[at].shift)
    prove box.displacement(track[at - 1], track[at]) returns _
  }

  unwrap(box, track)
}

spec fn shift_between<n>(first: Image<n>, second: Image<n>) -> [Int] {
  range_list(0, n).map(edge => (second.shift.get(edge) else 0) - (first.shift.get(edge) else 0))
}

// Generic code is proved only at the sizes that it's called with, so this calls it with all three.
pub fn in_each_dimension(line: PeriodicBox<1>, plane: PeriodicBox<2>, space: PeriodicBox<3>) {
  use_box(line)
  use_box(plane)
  use_box(space)
}

fn use_box<n>(box: PeriodicBox<n>) {
  _ = PeriodicBox(box.edges).short_edges()
  _ = steps_are_shortest(box, [], 0)
  _ = nearest_links(box, [], [])
  _ = whole_groups_have_no_shifted_loop(box, [], [], [], 0)
}
