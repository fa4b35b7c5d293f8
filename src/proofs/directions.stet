// Why the gaps of a group's links have as many directions as its loops do. Each gap is the total
// of some loop, and each loop's total is a sum of gaps.

part of directions

// How far the copy that a walk reaches is from the one that the tree chose.
spec fn gap_after<n>(
  legs: [Leg],
  from: Int,
  to: Int,
  grown: Forest<n>,
  links: [Link<n>],
) -> SpecVector {
  grown.shift_at(from).plus(total_of(legs, links)).minus(grown.shift_at(to))
}

// Extends a walk along the tree until both of its ends are at the root.
spec fn closed<n>(
  legs: [Leg],
  from: Int,
  to: Int,
  group: Int,
  grown: Forest<n>,
  links: [Link<n>],
) -> Route {
  require grown.spans(links), is_walk(legs, from, to, links)
  require grown.is_in_group(from, group), grown.is_in_group(to, group)
  claim is_loop_in(group, result.legs, grown.group_of(), links)
  claim total_of(result.legs, links) == gap_after(legs, from, to, grown, links)
  decreases grown.nodes[from].depth + grown.nodes[to].depth

  if grown.nodes[from].arrival is some(leg) {
    closed([leg] + legs, leg.start(links), to, group, grown, links)
  } else if grown.nodes[to].arrival is some(leg) {
    closed(legs + [leg.reversed()], from, leg.start(links), group, grown, links)
  } else {
    Route { legs }
  }
}

// Returns a loop for each of these gaps, whose total it is.
spec fn loops_for<n>(gaps: [SpecVector], group: Int, grown: Forest<n>, links: [Link<n>]) -> Loops {
  require grown.spans(links), links.size <= 1 << 48
  require every gap in gaps {
    any link in links {
      grown.is_in_group(link.from, group) and spec_gap(link, grown) == gap
    }
  }

  claim result.routes.size == gaps.size
  claim every at, route in result.routes {
    is_loop_in(group, route.legs, grown.group_of(), links)
      and total_of(route.legs, links) == gaps[at]
  }

  decreases gaps.size

  gap = gaps.last() else return Loops { routes: [] }
  at = links.find_where(
    link => grown.is_in_group(link.from, group) and spec_gap(link, grown) == gap
  ) else 0
  route =
    closed([Leg { link: at, is_forward: true }], links[at].from, links[at].to, group, grown, links)
  Loops { routes: loops_for(gaps[..gaps.size - 1], group, grown, links).routes + [route] }
}

proof fn walks_are_spanned<n>(
  legs: [Leg],
  from: Int,
  to: Int,
  basis: [SpecVector],
  group: Int,
  grown: Forest<n>,
  links: [Link<n>],
) {
  require grown.spans(links), is_basis(basis, group, grown, links)
  require is_walk(legs, from, to, links), grown.is_in_group(from, group)
  claim grown.is_in_group(to, group) and is_spanned(gap_after(legs, from, to, grown, links), basis)
  decreases legs.size

  (earlier, last) = (legs[..legs.size - 1], legs[legs.size - 1])
  before = gap_after(earlier, from, last.start(links), grown, links)
  if legs.size > 1 {
    walks_are_spanned(earlier, from, last.start(links), basis, group, grown, links)
  }

  (gap, sign) = (spec_gap(links[last.link], grown), if last.is_forward { 1 } else { -1 })
  prove gap_after(legs, from, to, grown, links) == before.plus(gap.times(sign))
  span.sums_are_spanned(before, gap, sign, basis)
}

proof fn loops_are_few<n>(
  loops: Loops,
  basis: [SpecVector],
  group: Int,
  grown: Forest<n>,
  links: [Link<n>],
) {
  require grown.spans(links), is_basis(basis, group, grown, links), are_independent(basis)
  require loops.are_independent_in(group, grown.group_of(), links)
  claim loops.routes.size <= basis.size

  prove every route in loops.routes { is_spanned(total_of(route.legs, links), basis) } by {
    start = route.legs[0].start(links)
    walks_are_spanned(route.legs, start, start, basis, group, grown, links)
  }

  span.spanned_vectors_are_few(loops.routes.map(route => total_of(route.legs, links)), basis)
}

proof fn basis_gives_count<n>(basis: [SpecVector], group: Int, grown: Forest<n>, links: [Link<n>]) {
  require grown.spans(links), links.size <= 1 << 48
  require is_basis(basis, group, grown, links), are_independent(basis)
  claim is_exact(basis.size, group, grown.group_of(), links)

  most = loops_for(basis, group, grown, links)
  prove most.routes.map(route => total_of(route.legs, links)) == basis
  prove most.are_independent_in(group, grown.group_of(), links)
  prove every loops: Loops {
    if loops.are_independent_in(group, grown.group_of(), links) { loops.routes.size <= basis.size }
  } by {
    loops_are_few(loops, basis, group, grown, links)
  }
}
