// Geometry in a slanted box that repeats forever, in one, two or three dimensions.
//
// A point is an array of its coordinates. A *shift* is a whole number for each of the box's edges,
// and moving a point by a shift gives a *copy* of it.

pub module

import ./src/cells
import ./src/directions
import ./src/displacement
import ./src/floats { are_finite, is_no_longer }
import ./src/forest
import ./src/groups
import ./src/links as walks
import ./src/neighbors
import ./src/periodic_box
import ./src/problem
import ./src/tracks

pub type PeriodicBox<n> = periodic_box.PeriodicBox<n>
pub type Displacement<n> = displacement.Displacement<n>
pub type Image<n> = periodic_box.Image<n>
pub type Tracker<n> = tracks.Tracker<n>
pub type Link<n> = walks.Link<n>
pub type Leg = walks.Leg
pub type Loop<n> = groups.Loop<n>
pub type Extent<n> = groups.Extent<n>
pub type Group<n> = groups.Group<n>
pub type Problem = problem.Problem

pub data Assembly<n> {
  images: List<Image<n>>,  // Where each point goes.
  group_of: List<Size>,    // The number of each point's group.
  groups: List<Group<n>>,  // They're in the order of their first points.
}

// Makes a box from the lengths a, b and c, and the angles alpha, beta and gamma in degrees. Each
// angle is between the other two edges, so alpha is between the second and the third. The first
// edge lies along x, the second in the xy plane with positive y, and the third has positive z.
pub fn box_from_cell(lengths: [F64; 3], angles: [F64; 3]) -> PeriodicBox<3> fails Problem {
  claim if succeeds {
    result.is_made_from_its_edges()
      and result.edges[0] == [lengths[0], 0.0, 0.0]
      and result.edges[1][2] == 0.0
  }

  claim if succeeds {
    every at, edge in result.edges { is_no_longer(edge, lengths[at]) }
  }

  claim if not (are_finite(lengths) and are_finite(angles)) {
    fails :not_finite
  } else {
    (fails :bad_cell) == not (cells.are_in_range(lengths, angles) and cells.make_a_corner(angles))
  }

  PeriodicBox(cells.edges_in_space(lengths, angles))
}

// Makes a box in two dimensions from the lengths a and b, and the angle between them in degrees.
// The first edge lies along x, and the second has positive y.
pub fn box_from_plane_cell(lengths: [F64; 2], gamma: F64) -> PeriodicBox<2> fails Problem {
  claim if succeeds {
    result.is_made_from_its_edges() and result.edges[0] == [lengths[0], 0.0]
  }

  claim if succeeds {
    every at, edge in result.edges { is_no_longer(edge, lengths[at]) }
  }

  claim if not (are_finite(lengths) and gamma.is_finite()) {
    fails :not_finite
  } else {
    (fails :bad_cell) == not cells.are_in_range(lengths, [gamma])
  }

  PeriodicBox(cells.edges_in_plane(lengths, gamma))
}

// Undoes a track's jumps across the walls. The first point stays where it is, and each later one
// becomes its copy nearest to the one before. For a track that's too long to hold, use a Tracker.
pub fn unwrap<n>(box: PeriodicBox<n>, track: [[F64; n]]) -> List<Image<n>> fails Problem {
  claim if succeeds {
    result.size == track.size and tracks.are_unwrapped(result, box, track)
  }

  claim never fails :box_changed

  var tracker = Tracker<n>.new(), images = List<Image<n>>()
  images.reserve(track.size)
  for at, point in track {
    invariant images.size == at and tracker.has_followed(box, track, images)

    images.push(tracker.follow(box, point))
  }

  images
}

// Makes a link for each pair of point numbers, from the first to the nearest copy of the second.
pub fn nearest_links<n>(
  box: PeriodicBox<n>,
  points: [[F64; n]],
  pairs: [(Int, Int)],
) -> List<Link<n>> fails Problem {
  claim if succeeds {
    result.size == pairs.size and walks.are_among(result, points.size)
  }

  claim if succeeds {
    every at, (from, to) in pairs {
      result[at].from == from
        and result[at].to == to
        and result[at].shift == box.displacement(points[from], points[to]).shift
    }
  }

  claim if fails :no_such_point(point) {
    not (0 <= point < points.size) and any (from, to) in pairs { point == from or point == to }
  }

  pairs.map(((from, to)) => {
    check_ends(from, to, points.size)
    Link { from, to, shift: box.displacement(points[from], points[to]).shift }
  })
}

// Links each point to every copy of every point that's at most `cutoff` away, its own included.
// Each link comes once, from the lower point number to the higher, and they're sorted. It fails
// with `:too_many` if there are more than `limit`, without finding the rest.
pub fn find_links<n>(
  box: PeriodicBox<n>,
  points: [[F64; n]],
  cutoff: F64,
  limit: Int,
) -> List<Link<n>> fails Problem {
  claim if succeeds {
    result.size <= limit
      and neighbors.are_all_in_reach(result, box, points, points.map(_ => 0.0), cutoff)
  }

  claim if not neighbors.are_all_finite(points, [cutoff]) {
    fails :not_finite
  } else if cutoff < 0.0 {
    fails :negative_reach
  } else {
    succeeds or fails :too_many or fails :too_far
  }

  neighbors.find(box, points, points.map(_ => 0.0), cutoff, limit)
}

// The same, where two points reach as far as the sum of their radii.
pub fn find_links_by_radii<n>(
  box: PeriodicBox<n>,
  points: [[F64; n]],
  radii: [F64],
  limit: Int,
) -> List<Link<n>> fails Problem {
  claim if succeeds {
    result.size <= limit and neighbors.are_all_in_reach(result, box, points, radii, 0.0)
  }

  claim if radii.size != points.size {
    fails :radii_mismatch
  } else if not neighbors.are_all_finite(points, radii) {
    fails :not_finite
  } else if (any radius in radii { radius < 0.0 }) {
    fails :negative_reach
  } else {
    succeeds or fails :too_many or fails :too_far
  }

  neighbors.find(box, points, radii, 0.0, limit)
}

// Returns the way from a link's first point to the copy that it names, nearest or not.
pub fn link_displacement<n>(
  box: PeriodicBox<n>,
  points: [[F64; n]],
  link: Link<n>,
) -> Displacement<n> fails Problem {
  claim if succeeds { result.shift == link.shift }
  claim if walks.are_among([link], points.size) {
    succeeds or fails :not_finite or fails :too_far
  } else {
    fails :no_such_point(point)
      and not (0 <= point < points.size)
      and (point == link.from or point == link.to)
  }

  check_ends(link.from, link.to, points.size)
  periodic_box.way_to_copy(box, points[link.from], points[link.to], link.shift)
}

// Sorts points into linked groups, and shifts them so that no link of a whole group crosses a wall.
// Each group's first point stays where it is. An endless group can't be made whole, so it's laid
// out as one connected piece, with some of its links still leading to other copies.
pub fn reassemble<n>(box: PeriodicBox<n>, points: [[F64; n]], links: [Link<n>]) -> Assembly<n>
    fails Problem {
  claim if succeeds {
    result.images.size == points.size and result.is_true_to(links)
  }

  claim if succeeds {
    result.lists_its_groups() and result.has_connected_groups(links)
  }

  claim if succeeds { result.counts_directions(links) }
  claim if succeeds {
    every at, image in result.images { box.is_copy(points[at], image) }
  }

  claim if not walks.are_among(links, points.size) {
    fails :no_such_point(point)
      and not (0 <= point < points.size)
      and any link in links { point == link.from or point == link.to }
  }

  for link in links { check_ends(link.from, link.to, points.size) }

  grown = forest.grow(points.size, links)
  var images = List<Image<n>>()
  for at, node in grown.nodes {
    invariant images.size == at and every i, image in images { image.shift == grown.nodes[i].shift }

    images.push(box.image(points[at], node.shift))
  }

  found = groups.classify(grown, links)
  prove every number, group in found {
    group.members.size > 0 and group.members[0] == grown.roots[number]
  }

  prove images.map(image => image.shift) == grown.shifts()
  prove every point, node in grown.nodes {
    walks.are_connected(grown.roots[node.group], point, grown.shifts(), links)
  } by {
    forest.hangs_from_root(grown, links, point)
  }

  Assembly { images, group_of: grown.nodes.map(node => node.group), groups: found }
}

// No link leaves a group, every link of a whole group is joined, and every endless group comes with
// a loop of its own whose total shift isn't zero.
pub spec fn Assembly.is_true_to(self, links: [Link<n>]) -> Bool {
  @group_of.size == @images.size
    and walks.are_among(links, @images.size)
    and (every number in @group_of { number < @groups.size })
    and (every link in links { @group_of[link.from] == @group_of[link.to] })
    and (every link in links {
      if @groups[@group_of[link.from]].extent is :whole {
        every edge in 0..n {
          @images[link.from].shift[edge] + link.shift[edge] == @images[link.to].shift[edge]
        }
      }
    })
    and every number, group in @groups {
      if group.extent is :endless(reason) {
        reason.is_endless(links)
          and @group_of.get(reason.start(links)) is some(own)
          and own == number
      }
    }
}

// Each group lists exactly its own points, in order, and the first of them stays where it is. The
// groups are in the order of those first points.
pub spec fn Assembly.lists_its_groups(self) -> Bool {
  @group_of.size == @images.size
    and (every point, number in @group_of {
      number < @groups.size and @groups[number].members.has(point)
    })
    and (every number, group in @groups {
      (every point in group.members { 0 <= point < @group_of.size and @group_of[point] == number })
        and groups.is_rising(group.members)
        and group.members.size > 0
        and @images[group.members[0]].shift == [0; n]
    })
    and every number in 1..@groups.size {
      @groups[number - 1].members[0] < @groups[number].members[0]
    }
}

// Each group, even an endless one, is laid out in one piece: links that are joined lead from its
// first point to each of the others. So points that aren't linked never share a group.
pub spec fn Assembly.has_connected_groups(self, links: [Link<n>]) -> Bool {
  every point, number in @group_of {
    @groups.get(number) is some(group)
      and group.members.first() is some(first)
      and walks.are_connected(first, point, @images.map(image => image.shift), links)
  }
}

// Each group's directions are the most loops it has whose totals are independent, and there are
// none exactly when it's whole.
pub spec fn Assembly.counts_directions(self, links: [Link<n>]) -> Bool {
  every number, group in @groups {
    directions.is_exact(group.directions, number, @group_of, links)
      and (group.directions == 0) == (group.extent is :whole)
  }
}

fn check_ends(from: Int, to: Int, point_count: Size) {
  claim succeeds == (0 <= from < point_count and 0 <= to < point_count)
  claim if fails {
    fails :no_such_point(point)
      and not (0 <= point < point_count)
      and (point == from or point == to)
  }

  for point in [from, to] {
    if not (0 <= point < point_count) { fail Problem.no_such_point(point) }
  }
}
