// Why the search misses no link.
//
// A link is due on the turn of whichever of its ends goes first. It leads from some copy of that
// site to the other's copy in the cell. So the first is among the copies that are counted, and the
// second is among the balls that the tree is asked for.

part of search

// Whether the link has been kept, in the direction that's given. Once one was too far, the search
// will fail, so nothing more is owed.
spec fn Tally.covers(self, link: SpecLink) -> Bool {
  opaque
  kept = if link.from > link.to { link.reversed() } else { link }
  @links.size < @count or not kept.is_forward() or kept.is_among(@links)
}

spec fn Tally.is_sound(self, scene: Scene) -> Bool {
  opaque
  @links.size <= @count <= @limit and every link in @links {
    value_of(link).is_forward() and scene.reaches(value_of(link))
  }
}

spec fn Tally.follows(self, before: Tally<n>) -> Bool {
  @limit == before.limit and every link: SpecLink {
    if before.covers(link) { @covers(link) }
  }
}

spec fn Site.touches(self, center: SpecVector, radius: Int) -> Bool {
  @inside.vector.value().minus(center).is_within(radius + @radius.value())
}

spec fn Scene.is_copy(self, start: Hop, number: Int) -> Bool {
  @sites.get(number) is some(site)
    and start.vector.value() == site.inside.vector.value()
      .plus(@cell.edges.travel(start.shift.value().minus(site.inside.shift.value())))
}

spec fn Site.ball(self) -> Ball {
  Ball { center: @inside.vector.value(), radius: @radius.value() }
}

spec fn Scene.is_indexed_by(self, items: [Item]) -> Bool {
  opaque
  every number, site in @sites {
    any item in items { item.number == number and item.bounds().holds(site.ball()) }
  }
}

spec fn Scene.digits(self, number: Int) -> Int {
  if @sites.get(number) is some(site) { big.bit_size(site.radius.magnitude.value()) } else { 0 }
}

// Whether this is the site's own reach, and allows for the radius of each site that's waiting.
spec fn Scene.is_enough(self, reach: Reach, number: Int, is_done: [Bool]) -> Bool {
  @sites.get(number) is some(own)
    and reach.own.value() == @cutoff.value() + own.radius.value()
    and is_done.size == @sites.size
    and every other, site in @sites { is_done[other] or site.radius.value() <= reach.widest() }
}

spec fn Scene.is_due(self, link: SpecLink, number: Int, is_done: [Bool]) -> Bool {
  @reaches(link) and link.from == number and 0 <= link.to < is_done.size and not is_done[link.to]
}

// The shift that takes a link's first site to the copy from which the link leads into the cell.
spec fn Scene.shift_to_start(self, link: SpecLink) -> SpecVector {
  from = @sites.get(link.from) else return link.shift
  to = @sites.get(link.to) else return link.shift
  to.inside.shift.value().minus(from.inside.shift.value()).minus(link.shift)
}

spec fn Scene.steps_to_start(self, link: SpecLink) -> SpecVector {
  opaque
  @cell.steps_for(@shift_to_start(link))
}

spec fn Scene.link_from(self, number: Int, start: Hop, other: Int) -> SpecLink {
  require 0 <= other < @sites.size

  SpecLink {
    from: number,
    to: other,
    shift: @sites[other].inside.shift.value().minus(start.shift.value()),
  }
}

proof fn copies_are_as_far_as_links(scene: Scene, link: SpecLink, start: SpecVector) {
  require scene.is_valid(), 0 <= link.from < scene.sites.size, 0 <= link.to < scene.sites.size

  spec from = scene.sites[link.from]
  spec to = scene.sites[link.to]
  spec reach = scene.cutoff.value() + from.radius.value() + to.radius.value()
  claim if start
      == from.inside.vector.value().plus(scene.cell.edges.travel(scene.shift_to_start(link))) {
    scene.reaches(link) == to.inside.vector.value().minus(start).is_within(reach)
  }

  edges = scene.cell.edges
  prove from.inside.vector.value() == from.given.plus(edges.travel(from.inside.shift.value()))
  prove to.inside.vector.value() == to.given.plus(edges.travel(to.inside.shift.value()))
  prove edges.travel(scene.shift_to_start(link))
    == edges.travel(to.inside.shift.value())
      .minus(edges.travel(from.inside.shift.value()))
      .minus(edges.travel(link.shift))
}

proof fn reach_is_mutual(scene: Scene, link: SpecLink) {
  require scene.reaches(link)
  claim scene.reaches(link.reversed())
}

proof fn due_links_are_near(scene: Scene, link: SpecLink, reach: Int) {
  require scene.is_valid(), scene.reaches(link)

  spec from = scene.sites[link.from]

  require scene.cutoff.value() + from.radius.value() + scene.sites[link.to].radius.value() <= reach

  claim scene.cell.is_near(reach, from.inside.vector.value(), scene.steps_to_start(link))
  claim scene.cell.shift_for(scene.steps_to_start(link)) == scene.shift_to_start(link)

  to = scene.sites[link.to]
  start = from.inside.vector.value().plus(scene.cell.edges.travel(scene.shift_to_start(link)))
  copies_are_as_far_as_links(scene, link, start)
  cell.reaching_copies_are_near(
    scene.cell,
    reach,
    from.inside.vector.value(),
    scene.shift_to_start(link),
    to.inside.vector.value(),
  )
}

proof fn no_more_digits_is_at_most_twice(small: Int, large: Int) {
  require small >= 0, large >= 0, big.bit_size(small) <= big.bit_size(large)
  claim small <= 2 * large
}
