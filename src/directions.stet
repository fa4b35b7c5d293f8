// Counts the directions in which each group repeats.
//
// Each link makes a loop with its group's tree. Every other loop's total is a sum of theirs, so
// those are the only ones that have to be looked at.

import ./exact { SpecVector }
import ./forest { Forest }
import ./gaps { gap_of, spec_gap }
import ./links { Leg, Link, Route, is_walk, total_along }
import ./span { Span, Total, are_independent, is_spanned }

part proofs/directions

pub spec data Loops { routes: [Route] }

spec fn total_of<n>(legs: [Leg], links: [Link<n>]) -> SpecVector {
  SpecVector {
    x: total_along(0, legs, links),
    y: total_along(1, legs, links),
    z: total_along(2, legs, links),
  }
}

spec fn is_loop_in<n>(group: Int, legs: [Leg], group_of: [Size], links: [Link<n>]) -> Bool {
  opaque
  legs.size > 0
    and legs[0].link < links.size
    and is_walk(legs, legs[0].start(links), legs[0].start(links), links)
    and group_of.get(legs[0].start(links)) is some(own)
    and own == group
}

// Whether these are loops of the group, and their total shifts are linearly independent.
spec fn Loops.are_independent_in<n>(self, group: Int, group_of: [Size], links: [Link<n>]) -> Bool {
  opaque
  (every route in @routes { is_loop_in(group, route.legs, group_of, links) })
    and are_independent(@routes.map(route => total_of(route.legs, links)))
}

// Whether the group has this many such loops, and no more.
pub spec fn is_exact<n>(count: Int, group: Int, group_of: [Size], links: [Link<n>]) -> Bool {
  opaque
  (any loops: Loops {
    loops.are_independent_in(group, group_of, links) and loops.routes.size == count
  })
    and every loops: Loops {
      if loops.are_independent_in(group, group_of, links) { loops.routes.size <= count }
    }
}

pub fn count_by_group<n>(grown: Forest<n>, links: [Link<n>]) -> List<Int> {
  proved require grown.spans(links)
  claim result.size == grown.roots.size
  claim every group, count in result { is_exact(count, group, grown.group_of(), links) }
  claim every group, count in result {
    (count == 0) == every link in links {
      if grown.nodes[link.from].group == group { spec_gap(link, grown).is_zero() }
    }
  }

  spans = spans_of(grown, links)
  prove every group, found in spans {
    is_exact(found.basis().size, group, grown.group_of(), links)
  } by {
    basis_gives_count(found.basis(), group, grown, links)
  }

  spans.map(found => found.directions())
}

// Whether these are gaps of the group's links, to which no other adds a direction.
spec fn is_basis<n>(basis: [SpecVector], group: Int, grown: Forest<n>, links: [Link<n>]) -> Bool {
  (every gap in basis {
    any link in links {
      grown.is_in_group(link.from, group) and spec_gap(link, grown) == gap
    }
  })
    and every link in links {
      if grown.is_in_group(link.from, group) { is_spanned(spec_gap(link, grown), basis) }
    }
}

fn spans_of<n>(grown: Forest<n>, links: [Link<n>]) -> List<Span> {
  claim result.size == grown.roots.size
  claim every group, found in result { is_basis(found.basis(), group, grown, links) }

  var spans = List.filled(grown.roots.size, Span())
  for at, link in links {
    invariant every group, found in spans { is_basis(found.basis(), group, grown, links[..at]) }

    spans[grown.nodes[link.from].group].add(gap_of(link, grown))
  }

  spans
}
