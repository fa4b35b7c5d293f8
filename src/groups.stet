// Decides which linked groups are whole and which are endless. It needs only the links' shifts.

import ./forest { Forest }
import ./links { Leg, Link }
import ./problem { Problem }

// A walk that ends at the point where it began, and the total of its links' shifts.
pub data Loop<n> { legs: List<Leg>, shift: [Int; n] }

// An endless group comes with the reason: a loop whose shift isn't zero.
pub type Extent<n> = whole | endless(Loop<n>)

// The members are the numbers of its points, in order.
pub data Group<n> { members: List<Int>, extent: Extent<n> }

pub fn of_forest<n>(grown: Forest<n>, links: [Link<n>]) -> List<Group<n>> {
  var found = List.filled(grown.roots.size, Group<n> { members: [], extent: :whole })
  for point, node in grown.nodes { found[node.group].members.push(point) }

  for at, link in links {
    edit group = found[grown.nodes[link.from].group]
    if group.extent is :whole and loop_through(at, grown, links) is some(reason) {
      group.extent = :endless(reason)
    }
  }

  found
}

// Returns the loop that a link makes with its tree, or none if the tree has joined that link.
fn loop_through<n>(at: Size, grown: Forest<n>, links: [Link<n>]) -> Loop<n>? {
  shift = gap(links[at], grown)
  if shift == [0; n] { return none }

  // Extends the walk toward the root, at whichever end is deeper, until its ends meet.
  var legs = Deque<Leg>(), start = links[at].from, end = links[at].to
  legs.push_back(Leg { link: at, is_forward: true })
  while start != end {
    if grown.nodes[start].depth > grown.nodes[end].depth {
      leg = grown.nodes[start].arrival else panic("the deeper end isn't the root")
      legs.push_front(leg)
      start = leg.start(links)
    } else {
      leg = grown.nodes[end].arrival else panic("the ends meet by the time both are at the root")
      legs.push_back(leg.reversed())
      end = leg.start(links)
    }
  }

  Loop { legs: legs.map(leg => leg), shift }
}

// How far the copy that a link reaches is from the one that the tree chose.
fn gap<n>(link: Link<n>, grown: Forest<n>) -> [Int; n] {
  var shift = [0; n]
  for edge in 0..n {
    reached = i128(grown.nodes[link.from].shift[edge]) + link.shift[edge]
    shift[edge] = Int.of(reached - grown.nodes[link.to].shift[edge]) else fail Problem.too_far
  }

  shift
}
