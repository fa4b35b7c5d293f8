// Counts the directions in which each group repeats.
//
// Each link makes a loop with its group's tree. Every other loop's total is a sum of theirs, so
// those are the only ones that have to be looked at.

import ./forest { Forest }
import ./links { Link }
import ./span { Span, Total }

pub fn spans_of<n>(grown: Forest<n>, links: [Link<n>]) -> List<Span> {
  var spans = List.filled(grown.roots.size, Span())
  for link in links {
    spans[grown.nodes[link.from].group].add(total_around(link, grown))
  }

  spans
}

fn total_around<n>(link: Link<n>, grown: Forest<n>) -> Total {
  var total = [i128(0); 3]
  for edge in 0..n {
    reached = i128(grown.nodes[link.from].shift[edge]) + link.shift[edge]
    total[edge] = reached - grown.nodes[link.to].shift[edge]
  }

  Total { x: total[0], y: total[1], z: total[2] }
}
