// Spreads out along the links from the first point of each group, and shifts each point that it
// reaches so as to join the link that it came by.

import ./exact { SpecVector, shift_of }
import ./links { Leg, Link, Route, are_among, are_connected, is_joined_walk }
import ./shifts

// `arrival` is the leg by which the point was reached, and `depth` counts the legs from its group's
// first point, which has no arrival.
pub data Node<n> { group: Size, shift: [Int; n], arrival: Leg?, depth: Size }

// There's a node for each point, and a root for each group, which is its first point.
pub data Forest<n> { nodes: List<Node<n>>, roots: List<Int> }

// Whether this node is what walking a leg from its parent gives.
pub spec fn Node.follows(self, parent: Node<n>, leg: Leg, links: [Link<n>]) -> Bool {
  @group == parent.group and @depth == parent.depth + 1 and every edge in 0..n {
    @shift[edge] == parent.shift[edge] + leg.shift_along(edge, links)
  }
}

// No link leaves a group, and each point is its group's root or was reached from a point nearer it.
pub spec fn Forest.spans(self, links: [Link<n>]) -> Bool {
  are_among(links, @nodes.size)
    and (every link in links { @nodes[link.from].group == @nodes[link.to].group })
    and every point, node in @nodes {
      node.group < @roots.size
        and if node.arrival is some(leg) {
          leg.link < links.size
            and leg.end(links) == point
            and node.follows(@nodes[leg.start(links)], leg, links)
        } else {
          @roots[node.group] == point and node.depth == 0
        }
    }
}

// Each group's root is its first point and stays where it is, and the roots are in order.
pub spec fn Forest.is_in_order(self) -> Bool {
  (every number, root in @roots {
    @nodes.get(root) is some(node) and node.group == number and node.shift == [0; n]
  })
    and (every number in 1..@roots.size { @roots[number - 1] < @roots[number] })
    and every point, node in @nodes { @roots.get(node.group) is some(root) and root <= point }
}

// The same is true of the points that have been placed so far.
spec fn are_rooted<n>(nodes: [Node<n>?], roots: [Int], links: [Link<n>]) -> Bool {
  are_among(links, nodes.size) and every point, slot in nodes {
    if slot is some(node) {
      node.group < roots.size
        and if node.arrival is some(leg) {
          leg.link < links.size
            and leg.end(links) == point
            and nodes[leg.start(links)] is some(parent)
            and node.follows(parent, leg, links)
        } else {
          roots[node.group] == point and node.depth == 0
        }
    }
  }
}

spec fn group_at<n>(nodes: [Node<n>?], point: Int) -> Int {
  if 0 <= point < nodes.size and nodes[point] is some(node) { node.group } else { unplaced }
}

const unplaced = -1

// Whether a link's ends are in the same group, or one of these points has yet to place the other.
spec fn is_covered<n>(link: Link<n>, nodes: [Node<n>?], waiting: [Int]) -> Bool {
  group_at(nodes, link.from) == group_at(nodes, link.to)
    or (group_at(nodes, link.to) == unplaced and waiting.has(link.from))
    or (group_at(nodes, link.from) == unplaced and waiting.has(link.to))
}

// Whether these are exactly the legs that start at a point.
spec fn are_exits<n>(legs: [Leg], point: Int, links: [Link<n>]) -> Bool {
  (every leg in legs { leg.link < links.size and leg.start(links) == point })
    and every at, link in links {
      (link.from != point or legs.has(Leg { link: at, is_forward: true }))
        and (link.to != point or legs.has(Leg { link: at, is_forward: false }))
    }
}

pub fn grow<n>(point_count: Size, links: [Link<n>]) -> Forest<n> {
  proved require are_among(links, point_count)
  claim if succeeds { result.nodes.size == point_count and result.spans(links) }
  claim if succeeds { result.is_in_order() }

  exits = exits_by_point(point_count, links)
  var nodes = List<Node<n>?>.filled(point_count, none), roots = List<Int>()
  for point in 0..point_count {
    invariant nodes.size == point_count and are_rooted(nodes, roots, links)
    invariant every link in links { group_at(nodes, link.from) == group_at(nodes, link.to) }
    invariant every earlier in 0..point { nodes[earlier] is not none }
    invariant every number, root in roots {
      0 <= root < point
        and nodes[root] is some(node)
        and node.group == number
        and node.shift == [0; n]
    }

    invariant every number in 1..roots.size { roots[number - 1] < roots[number] }
    invariant every other, slot in nodes {
      if slot is some(node) { roots[node.group] <= other }
    }

    if nodes[point] is not none { continue }
    nodes[point] = Node { group: roots.size, shift: [0; n], arrival: none, depth: 0 }
    roots.push(point)
    spread(edit nodes, point, links, exits, proof_only(roots))
  }

  Forest { nodes: nodes.map(node => node else panic("every point was visited")), roots }
}

fn exits_by_point<n>(point_count: Size, links: [Link<n>]) -> List<List<Leg>> {
  claim result.size == point_count
  claim every point, legs in result { are_exits(legs, point, links) }

  var exits = List.filled(point_count, List<Leg>())
  for at, link in links {
    invariant exits.size == point_count
    invariant every point, legs in exits { are_exits(legs, point, links[..at]) }

    exits[link.from].push(Leg { link: at, is_forward: true })
    exits[link.to].push(Leg { link: at, is_forward: false })
  }

  exits
}

// It goes breadth first, so that an endless group's piece is compact and its loop is short.
fn spread<n>(
  edit nodes: [Node<n>?],
  root: Int,
  links: [Link<n>],
  exits: [List<Leg>],
  roots: ProofOnly<List<Int>>,
) {
  proved require exits.size == nodes.size,
    every point, legs in exits { are_exits(legs, point, links) }
  proved require are_rooted(nodes, roots, links), group_at(nodes, root) != unplaced
  proved require every link in links { is_covered(link, nodes, [root]) }
  claim if succeeds {
    are_rooted(nodes, roots, links) and only_adds_to(group_at(old nodes, root), old nodes, nodes)
  }

  claim if succeeds {
    every link in links { group_at(nodes, link.from) == group_at(nodes, link.to) }
  }

  var waiting = Deque<Int>()
  waiting.push_back(root)
  while waiting.pop_front() is some(point) {
    invariant every other in waiting.items() { group_at(nodes, other) == group_at(old nodes, root) }

    // So once no point is waiting, no link leaves the group.
    invariant every link in links { is_covered(link, nodes, waiting.items()) }

    place_neighbors(edit nodes, edit waiting, point, exits[point], links, roots)
  }
}

// Whether the only change is that more points were placed in this group.
spec fn only_adds_to<n>(group: Int, before: [Node<n>?], after: [Node<n>?]) -> Bool {
  before.size == after.size and every point, slot in before {
    after[point] == slot or (slot is none and group_at(after, point) == group)
  }
}

fn place_neighbors<n>(
  edit nodes: [Node<n>?],
  edit waiting: Deque<Int>,
  point: Int,
  legs: [Leg],
  links: [Link<n>],
  roots: ProofOnly<List<Int>>,
) {
  proved require are_exits(legs, point, links), are_rooted(nodes, roots, links)
  proved require every other in waiting.items() { group_at(nodes, other) == group_at(nodes, point) }
  proved require every link in links { is_covered(link, nodes, [point] + waiting.items()) }
  claim if succeeds {
    are_rooted(nodes, roots, links) and only_adds_to(group_at(old nodes, point), old nodes, nodes)
  }

  claim if succeeds {
    every other in waiting.items() { group_at(nodes, other) == group_at(old nodes, point) }
  }

  claim if succeeds {
    every link in links { is_covered(link, nodes, waiting.items()) }
  }

  here = nodes[point] else panic("a point is placed before it waits")
  for at, leg in legs {
    invariant are_rooted(nodes, roots, links) and only_adds_to(here.group, old nodes, nodes)
    invariant every other in waiting.items() { group_at(nodes, other) == here.group }
    invariant every link in links { is_covered(link, nodes, [point] + waiting.items()) }
    invariant every done in legs[..at] { group_at(nodes, done.end(links)) != unplaced }

    next = leg.end(links)
    if nodes[next] is not none { continue }
    nodes[next] = here.after(leg, links)
    waiting.push_back(next)
  }
}

fn Node.after(self, leg: Leg, links: [Link<n>]) -> Node<n> {
  claim if succeeds { result.arrival == leg and result.follows(self, leg, links) }

  step = links[leg.link].shift
  shift = if leg.is_forward { shifts.plus(@shift, step) } else { shifts.minus(@shift, step) }
  Node { group: @group, shift, arrival: leg, depth: @depth + 1 }
}

pub spec fn Forest.shifts(self) -> [[Int; n]] { @nodes.map(node => node.shift) }
pub spec fn Forest.group_of(self) -> [Size] { @nodes.map(node => node.group) }

pub spec fn Forest.shift_at(self, point: Int) -> SpecVector {
  if @nodes.get(point) is some(node) { shift_of(node.shift) } else { shift_of([]) }
}

pub spec fn Forest.is_in_group(self, point: Int, group: Int) -> Bool {
  0 <= point < @nodes.size and @nodes[point].group == group
}

// Returns the legs by which a point was reached from its group's root.
spec fn route_to<n>(grown: Forest<n>, links: [Link<n>], point: Int) -> Route {
  require grown.spans(links), 0 <= point < grown.nodes.size
  claim is_joined_walk(
    result.legs,
    grown.roots[grown.nodes[point].group],
    point,
    grown.shifts(),
    links,
  )
  decreases grown.nodes[point].depth

  leg = grown.nodes[point].arrival else return Route { legs: [] }
  Route { legs: route_to(grown, links, leg.start(links)).legs + [leg] }
}

pub proof fn hangs_from_root<n>(grown: Forest<n>, links: [Link<n>], point: Int) {
  require grown.spans(links), 0 <= point < grown.nodes.size
  claim are_connected(grown.roots[grown.nodes[point].group], point, grown.shifts(), links)

  route = route_to(grown, links, point)
  prove is_joined_walk(
    route.legs,
    grown.roots[grown.nodes[point].group],
    point,
    grown.shifts(),
    links,
  )
}
