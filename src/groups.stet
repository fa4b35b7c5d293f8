// Decides which linked groups are whole and which are endless. It needs only the links' shifts.

import ./directions
import ./forest { Forest, Node }
import ./gaps { gap_of }
import ./links { Leg, Link, is_walk, total_along }
import ./problem { Problem }

// A walk that ends at the point where it began, and the total of its links' shifts.
pub data Loop<n> { legs: List<Leg>, shift: [Int; n] }

// An endless group comes with the reason: a loop whose shift isn't zero.
pub type Extent<n> = whole | endless(Loop<n>)

// The members are the numbers of its points, in order. It repeats in this many independent
// directions: 0 for a molecule, 1 for a chain, 2 for a sheet and 3 for a framework.
pub data Group<n> { members: List<Int>, extent: Extent<n>, directions: Int }

// Whether this really is a loop, and its shift is its true total and isn't zero.
pub spec fn Loop.is_endless(self, links: [Link<n>]) -> Bool {
  is_walk(@legs, @start(links), @start(links), links)
    and (every edge in 0..n { @shift[edge] == total_along(edge, @legs, links) })
    and any edge in 0..n { @shift[edge] != 0 }
}

pub spec fn Loop.start(self, links: [Link<n>]) -> Int {
  if @legs.size > 0 and @legs[0].link < links.size { @legs[0].start(links) } else { -1 }
}

// Whether these are exactly the points of a group, in order.
pub spec fn are_members<n>(points: [Int], group: Int, nodes: [Node<n>]) -> Bool {
  (every point in points { 0 <= point < nodes.size and nodes[point].group == group })
    and (every point, node in nodes { node.group != group or points.has(point) })
    and is_rising(points)
}

pub spec fn is_rising(numbers: [Int]) -> Bool {
  every later in 0..numbers.size {
    every earlier in 0..later { numbers[earlier] < numbers[later] }
  }
}

// Whether each endless group has its loop, and the links that were checked are joined in the
// others.
spec fn are_justified<n>(
  found: [Group<n>],
  checked: [Link<n>],
  grown: Forest<n>,
  links: [Link<n>],
) -> Bool {
  every number, group in found {
    match group.extent {
      :whole => every link in checked {
        if grown.is_in_group(link.from, number) { link.is_joined(grown.shifts()) }
      }
      :endless(reason) =>
        reason.is_endless(links) and grown.is_in_group(reason.start(links), number)
    }
  }
}

pub fn classify<n>(grown: Forest<n>, links: [Link<n>]) -> List<Group<n>> {
  proved require grown.spans(links)
  claim if succeeds {
    result.size == grown.roots.size and are_justified(result, links, grown, links)
  }

  claim if succeeds {
    every number, group in result { are_members(group.members, number, grown.nodes) }
  }

  claim if succeeds {
    every number, group in result {
      directions.is_exact(group.directions, number, grown.group_of(), links)
        and (group.directions == 0) == (group.extent is :whole)
    }
  }

  var members = List.filled(grown.roots.size, List<Int>())
  for point, node in grown.nodes {
    invariant every number, points in members { are_members(points, number, grown.nodes[..point]) }

    members[node.group].push(point)
  }

  counts = directions.count_by_group(grown, links)
  var found = List.filled_by(members.size, number => {
    Group<n> { members: members[number], extent: :whole, directions: counts[number] }
  })

  for at, link in links {
    invariant found.size == grown.roots.size and are_justified(found, links[..at], grown, links)
    invariant every number, group in found {
      group.members == members[number]
        and group.directions == counts[number]
        and (group.extent is :whole or group.directions != 0)
    }

    edit group = found[grown.nodes[link.from].group]
    if group.extent is :whole and loop_through(at, grown, links) is some(reason) {
      group.extent = :endless(reason)
    }
  }

  found
}

// Returns the loop that a link makes with its tree, or none if the tree has joined that link.
fn loop_through<n>(at: Size, grown: Forest<n>, links: [Link<n>]) -> Loop<n>? {
  proved require grown.spans(links)
  claim if succeeds {
    if result is some(reason) {
      reason.is_endless(links)
        and not links[at].is_joined(grown.shifts())
        and grown.is_in_group(reason.start(links), grown.nodes[links[at].from].group)
    } else {
      links[at].is_joined(grown.shifts())
    }
  }

  gap = gap_of(links[at], grown)
  if gap.is_zero() { return none }
  shift = gap.to_shift<n>() else fail Problem.too_far

  spec group = grown.nodes[links[at].from].group

  // Extends the walk toward the root, at whichever end is deeper, until its ends meet.
  var legs = Deque<Leg>(), start = links[at].from, end = links[at].to
  legs.push_back(Leg { link: at, is_forward: true })
  while start != end {
    invariant is_walk(legs.items(), start, end, links)
    invariant grown.is_in_group(start, group) and grown.is_in_group(end, group)
    invariant every edge in 0..n {
      total_along(edge, legs.items(), links)
        == shift[edge] + grown.nodes[end].shift[edge] - grown.nodes[start].shift[edge]
    }

    decreases grown.nodes[start].depth + grown.nodes[end].depth

    if grown.nodes[start].depth > grown.nodes[end].depth {
      leg = grown.nodes[start].arrival else panic("the deeper end isn't the root")
      legs.push_front(leg)
      start = leg.start(links)
    } else {
      leg = grown.nodes[end].arrival else panic("the ends meet by the time both are at the root")
      legs.push_back(leg.reversed())
      end = leg.start(links)
    }
  }

  Loop { legs: legs.map(leg => leg), shift }
}
