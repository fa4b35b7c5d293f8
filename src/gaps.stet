// A link's *gap* is how far the copy that it reaches is from the one that its group's tree chose.
// That's also the total shift of the loop that the link makes with the tree.

import ./exact { SpecVector, shift_of }
import ./forest { Forest }
import ./links { Link }
import ./span { Total }

pub spec fn spec_gap<n>(link: Link<n>, grown: Forest<n>) -> SpecVector {
  grown.shift_at(link.from).plus(shift_of(link.shift)).minus(grown.shift_at(link.to))
}

pub fn gap_of<n>(link: Link<n>, grown: Forest<n>) -> Total {
  claim result.value() == spec_gap(link, grown)

  var total = [i128(0); 3]
  for edge in 0..n {
    reached = i128(grown.nodes[link.from].shift[edge]) + link.shift[edge]
    total[edge] = reached - grown.nodes[link.to].shift[edge]
  }

  Total { x: total[0], y: total[1], z: total[2] }
}
