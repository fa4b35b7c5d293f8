// Links between points, and walks along them.

import ./exact { SpecVector, shift_of }

// Joins point number `from` to the copy of point number `to` that `shift` leads to. A link can be
// walked either way, and may join a point to its own copy.
pub data Link<n> { from: Int, to: Int, shift: [Int; n] }

// What a Link stands for, in claims. Its shift may be of any size.
pub spec data SpecLink { from: Int, to: Int, shift: SpecVector }

pub spec fn value_of<n>(link: Link<n>) -> SpecLink {
  SpecLink { from: link.from, to: link.to, shift: shift_of(link.shift) }
}

pub spec fn SpecLink.reversed(self) -> SpecLink {
  SpecLink { from: @to, to: @from, shift: @shift.times(-1) }
}

// Whether it runs to a higher point, or to its own with a shift whose first nonzero is positive.
pub spec fn SpecLink.is_forward(self) -> Bool {
  SpecVector { x, y, z } = @shift
  @from < @to or (@from == @to and (if x != 0 { x } else if y != 0 { y } else { z }) > 0)
}

pub spec fn SpecLink.is_among<n>(self, links: [Link<n>]) -> Bool {
  any link in links { value_of(link) == self }
}

// One link of a walk, by its number. Walking it backward subtracts its shift.
pub data Leg { link: Size, is_forward: Bool }

pub fn Leg.start<n>(self, links: [Link<n>]) -> Int {
  if @is_forward { links[@link].from } else { links[@link].to }
}

pub fn Leg.end<n>(self, links: [Link<n>]) -> Int {
  if @is_forward { links[@link].to } else { links[@link].from }
}

pub fn Leg.reversed(self) -> Leg { Leg { link: @link, is_forward: not @is_forward } }

pub spec fn are_among<n>(links: [Link<n>], point_count: Int) -> Bool {
  every link in links { 0 <= link.from < point_count and 0 <= link.to < point_count }
}

// What walking this leg adds to the shift along one edge.
pub spec fn Leg.shift_along<n>(self, edge: Int, links: [Link<n>]) -> Int {
  link = links.get(@link) else return 0
  count = link.shift.get(edge) else return 0
  if @is_forward { count } else { -count }
}

pub spec fn total_along<n>(edge: Int, legs: [Leg], links: [Link<n>]) -> Int {
  legs.sum(leg => leg.shift_along(edge, links))
}

// Whether these legs lead from one point to the other, each starting where the last one ended. If
// those points are the same, the legs are a loop.
pub spec fn is_walk<n>(legs: [Leg], from: Int, to: Int, links: [Link<n>]) -> Bool {
  legs.size > 0
    and (every leg in legs { leg.link < links.size })
    and legs[0].start(links) == from
    and legs[legs.size - 1].end(links) == to
    and every i in 1..legs.size { legs[i - 1].end(links) == legs[i].start(links) }
}

// Whether a link leads to the very copy that was chosen, given a shift for each point.
pub spec fn Link.is_joined(self, shifts: [[Int; n]]) -> Bool {
  shifts.get(@from) is some(from)
    and shifts.get(@to) is some(to)
    and every edge in 0..n { from[edge] + @shift[edge] == to[edge] }
}

// A walk of any length.
pub spec data Route { legs: [Leg] }

pub spec fn is_joined_walk<n>(
  legs: [Leg],
  from: Int,
  to: Int,
  shifts: [[Int; n]],
  links: [Link<n>],
) -> Bool {
  if legs.size == 0 { return from == to }
  is_walk(legs, from, to, links) and every leg in legs { links[leg.link].is_joined(shifts) }
}

// Whether the chosen copies of two points are in one piece, so that joined links lead between them.
pub spec fn are_connected<n>(from: Int, to: Int, shifts: [[Int; n]], links: [Link<n>]) -> Bool {
  opaque
  any route: Route { is_joined_walk(route.legs, from, to, shifts, links) }
}
