// Spreads out along the links from the first point of each group, and shifts each point that it
// reaches so as to join the link that it came by.

import ./links { Leg, Link }
import ./shifts

// `arrival` is the leg by which the point was reached, and `depth` counts the legs from its group's
// first point, which has no arrival.
pub data Node<n> { group: Size, shift: [Int; n], arrival: Leg?, depth: Size }

// There's a node for each point, and a root for each group, which is its first point.
pub data Forest<n> { nodes: List<Node<n>>, roots: List<Int> }

pub fn grow<n>(point_count: Size, links: [Link<n>]) -> Forest<n> {
  exits = exits_by_point(point_count, links)
  var nodes = List<Node<n>?>.filled(point_count, none), roots = List<Int>()
  for point in 0..point_count {
    if nodes[point] is none { add_tree(edit nodes, edit roots, point, links, exits) }
  }

  Forest { nodes: nodes.map(node => node else panic("every point was visited")), roots }
}

// Returns the legs that start at each point.
fn exits_by_point<n>(point_count: Size, links: [Link<n>]) -> List<List<Leg>> {
  var exits = List.filled(point_count, List<Leg>())
  for at, link in links {
    exits[link.from].push(Leg { link: at, is_forward: true })
    exits[link.to].push(Leg { link: at, is_forward: false })
  }

  exits
}

// It goes breadth first, so that an endless group's piece is compact and its loop is short.
fn add_tree<n>(
  edit nodes: [Node<n>?],
  edit roots: List<Int>,
  root: Int,
  links: [Link<n>],
  exits: [List<Leg>],
) {
  nodes[root] = Node { group: roots.size, shift: [0; n], arrival: none, depth: 0 }
  roots.push(root)

  var waiting = Deque<Int>()
  waiting.push_back(root)
  while waiting.pop_front() is some(point) {
    here = nodes[point] else panic("a point is placed before it waits")
    for leg in exits[point] {
      next = leg.end(links)
      if nodes[next] is not none { continue }
      nodes[next] = here.after(leg, links)
      waiting.push_back(next)
    }
  }
}

fn Node.after(self, leg: Leg, links: [Link<n>]) -> Node<n> {
  step = links[leg.link].shift
  shift = if leg.is_forward { shifts.plus(@shift, step) } else { shifts.minus(@shift, step) }
  Node { group: @group, shift, arrival: leg, depth: @depth + 1 }
}
