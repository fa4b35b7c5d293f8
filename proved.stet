// What follows from the claims on the package's calls.

import ./skewbox {
  Assembly, Image, Leg, Link, PeriodicBox, Tracker, find_links, find_links_by_radii,
  link_displacement, nearest_links, reassemble, unwrap,
}
import ./src/floats { basis_of, specks }
import ./src/links as walks { is_walk, total_along }

// In a whole group, a walk's total shift depends only on where it starts and ends.
proof fn walks_add_up<n>(assembly: Assembly<n>, links: [Link<n>], legs: [Leg], from: Int, to: Int) {
  require assembly.is_true_to(links), is_walk(legs, from, to, links)
  require assembly.groups[assembly.group_of[from]].extent is :whole
  claim assembly.group_of[from] == assembly.group_of[to]
  claim every edge in 0..n {
    total_along(edge, legs, links)
      == assembly.images[to].shift[edge] - assembly.images[from].shift[edge]
  }

  decreases legs.size

  if legs.size > 1 {
    walks_add_up(assembly, links, legs[..legs.size - 1], from, legs[legs.size - 1].start(links))
  }
}

// So no loop with a shift is ever missed, even one that `reassemble` never looked at.
pub fn whole_groups_have_no_shifted_loop<n>(
  box: PeriodicBox<n>,
  points: [[F64; n]],
  links: [Link<n>],
  legs: [Leg],
  point: Int,
) -> Assembly<n> {
  claim if succeeds
      and is_walk(legs, point, point, links)
      and result.groups[result.group_of[point]].extent is :whole {
    every edge in 0..n { total_along(edge, legs, links) == 0 }
  } by {
    walks_add_up(result, links, legs, point, point)
  }

  reassemble(box, points, links)
}

// No copy of a track's point is nearer to the image before it than its own image is.
pub fn steps_are_shortest<n>(box: PeriodicBox<n>, track: [[F64; n]], at: Size) -> List<Image<n>> {
  claim if succeeds and 0 < at < track.size and not box.takes_shortcut(track[at - 1], track[at]) {
    box.is_nearest(track[at - 1], track[at], shift_between(result[at - 1], result[at]))
  }

  unwrap(box, track)
}

pub data Call<n> { box: PeriodicBox<n>, point: [F64; n] }
pub data Accepted<n> { box: PeriodicBox<n>, point: [F64; n], image: Image<n> }
pub data Run<n> { tracker: Tracker<n>, track: List<Accepted<n>> }

// Makes any calls of a new tracker, and carries on after each refusal. Whatever their boxes, the
// images are all copies in one box, and each step between them is a shortest one there.
pub fn tracks_stay_in_one_box<n>(calls: [Call<n>]) -> Run<n> {
  claim every stop in result.track { is_copy_in(result.track[0].box, stop) }
  claim every at in 1..result.track.size {
    is_shortest_in(result.track[0].box, result.track[at - 1], result.track[at])
  }

  claim is_at_end(result.tracker, result.track)

  var tracker = Tracker<n>.new(), track = List<Accepted<n>>()
  for call in calls {
    invariant is_at_end(tracker, track)
    invariant every stop in track { is_copy_in(track[0].box, stop) }
    invariant every at in 1..track.size { is_shortest_in(track[0].box, track[at - 1], track[at]) }

    image = tracker.follow(call.box, call.point) catch _ { continue }
    next = Accepted { box: call.box, point: call.point, image }
    prove is_copy_in(next.box, next)
    prove if track.size > 0 {
      is_copy_in(track[0].box, next) and is_shortest_in(track[0].box, track[track.size - 1], next)
    } by {
      steps_carry_over(track[0].box, track[track.size - 1], next)
    }

    track.push(next)
  }

  Run { tracker, track }
}

// Whether the image is a copy of its point, in a box with this one's edges.
spec fn is_copy_in<n>(box: PeriodicBox<n>, stop: Accepted<n>) -> Bool {
  opaque
  stop.box.edges == box.edges and stop.box.is_copy(stop.point, stop.image)
}

// Whether the step is a shortest one in this box. The proof stops at the shortcut.
spec fn is_shortest_in<n>(box: PeriodicBox<n>, from: Accepted<n>, to: Accepted<n>) -> Bool {
  opaque
  to.box.takes_shortcut(from.point, to.point)
    or box.is_nearest(from.point, to.point, shift_between(from.image, to.image))
}

// Whether the tracker is ready for the point that comes after these.
spec fn is_at_end<n>(tracker: Tracker<n>, track: [Accepted<n>]) -> Bool {
  last = track.last() else return tracker.is_new()
  tracker.is_at(last.box, last.point, last.image)
}

// A step that's taken in an equal box is as good as one in the first.
proof fn steps_carry_over<n>(first: PeriodicBox<n>, from: Accepted<n>, to: Accepted<n>) {
  require is_copy_in(first, from), from.box.edges == to.box.edges
  require to.box.is_copy(to.point, to.image)
  require to.box.is_step(from.point, to.point, from.image.shift, to.image.shift)
  claim is_copy_in(first, to) and is_shortest_in(first, from, to)

  prove from.box.edges == first.edges

  equal_edges_make_one_basis(to.box.edges, first.edges)
}

// Edges that are equal as floats have the same exact value, though their zeros may differ in sign.
proof fn equal_edges_make_one_basis<n>(first: [[F64; n]; n], second: [[F64; n]; n]) {
  require first == second
  claim basis_of(first) == basis_of(second)

  prove every edge in 0..n {
    every axis in 0..n { specks(first[edge][axis]) == specks(second[edge][axis]) }
  }
}

// After any calls, a tracker refuses a box exactly when its edges differ from those in which it
// first accepted a point, whatever point comes with it.
pub fn only_other_boxes_are_refused<n>(earlier: [Call<n>], next: Call<n>) -> Bool {
  claim result

  var run = tracks_stay_in_one_box(earlier)
  prove if run.track.last() is some(last) { last.box.edges == run.track[0].box.edges }
  is_other_box = run.track.first() is some(first) and first.box.edges != next.box.edges
  _ = run.tracker.follow(next.box, next.point) catch problem {
    return (problem is :box_changed) == is_other_box
  }

  not is_other_box
}

spec fn shift_between<n>(first: Image<n>, second: Image<n>) -> [Int] {
  range_list(0, n).map(edge => (second.shift.get(edge) else 0) - (first.shift.get(edge) else 0))
}

// Generic code is proved only at the sizes that it's called with, so this calls it with all three.
pub fn in_each_dimension(line: PeriodicBox<1>, plane: PeriodicBox<2>, space: PeriodicBox<3>) {
  use_box(line)
  use_box(plane)
  use_box(space)
}

fn use_box<n>(box: PeriodicBox<n>) {
  _ = PeriodicBox(box.edges).short_edges()
  _ = steps_are_shortest(box, [], 0)
  _ = only_other_boxes_are_refused([], Call { box, point: [0.0; n] })
  _ = nearest_links(box, [], [])
  _ = find_links(box, [], 0.0, 0)
  _ = find_links_by_radii(box, [], [], 0)
  _ = link_displacement(box, [], Link { from: 0, to: 0, shift: [0; n] })
  _ = whole_groups_have_no_shifted_loop(box, [], [], [], 0)
}
