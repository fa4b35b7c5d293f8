// What follows from the claim on `reassemble`, for every loop and not just the ones it looked at.

import ./skewbox { Assembly, Leg, Link, PeriodicBox, Tracker, nearest_links, reassemble }
import ./src/links as walks { is_walk, total_along }

// In a whole group, a walk's total shift depends only on where it starts and ends.
proof fn walks_add_up<n>(assembly: Assembly<n>, links: [Link<n>], legs: [Leg], from: Int, to: Int) {
  require assembly.is_true_to(links), is_walk(legs, from, to, links)
  require assembly.groups[assembly.group_of[from]].extent is :whole
  claim assembly.group_of[from] == assembly.group_of[to]
  claim every edge in 0..n {
    total_along(edge, legs, links)
      == assembly.images[to].shift[edge] - assembly.images[from].shift[edge]
  }

  decreases legs.size

  if legs.size > 1 {
    walks_add_up(assembly, links, legs[..legs.size - 1], from, legs[legs.size - 1].start(links))
  }
}

// So no loop with a shift is ever missed.
pub fn whole_groups_have_no_shifted_loop<n>(
  box: PeriodicBox<n>,
  points: [[F64; n]],
  links: [Link<n>],
  legs: [Leg],
  point: Int,
) -> Assembly<n> {
  claim if succeeds
      and is_walk(legs, point, point, links)
      and result.groups[result.group_of[point]].extent is :whole {
    every edge in 0..n { total_along(edge, legs, links) == 0 }
  } by {
    walks_add_up(result, links, legs, point, point)
  }

  reassemble(box, points, links)
}

// Generic code is proved only at the sizes that it's called with, so this calls it with all three.
pub fn in_each_dimension(line: PeriodicBox<1>, plane: PeriodicBox<2>, space: PeriodicBox<3>) {
  use_box(line)
  use_box(plane)
  use_box(space)
}

fn use_box<n>(box: PeriodicBox<n>) {
  _ = PeriodicBox(box.edges)
  var tracker = Tracker<n>()
  _ = tracker.follow(box, [0.0; n])
  _ = nearest_links(box, [], [])
  _ = whole_groups_have_no_shifted_loop(box, [], [], [], 0)
}
