// Why the search misses no link.
//
// A link is due on the turn of whichever of its ends goes first. It leads from some copy of that
// site to the other's copy in the home box. So the first is among the copies that are counted, and
// the second is among the balls that the tree is asked for.

part of search

spec fn Search.is_copy(self, start: Hop, number: Int) -> Bool {
  @scene.sites.get(number) is some(site)
    and start.vector.value() == site.inside.vector.value()
      .plus(@scene.home.edges.travel(start.shift.value().minus(site.inside.shift.value())))
}

// Whether no site that's waiting has more digits in its radius than this one.
spec fn Search.may_go_next(self, number: Int) -> Bool {
  every other in 0..@scene.sites.size {
    @is_done[other] or radius_digits(@scene, other) <= radius_digits(@scene, number)
  }
}

// Whether this is the site's own reach, and allows for the radius of each site that's waiting.
spec fn Search.is_enough(self, reach: Reach, number: Int) -> Bool {
  @scene.sites.get(number) is some(own)
    and reach.own.value() == @scene.cutoff.value() + own.radius.value()
    and every other, site in @scene.sites {
      @is_done[other] or site.radius.value() <= reach.widest()
    }
}

spec fn Search.is_due(self, link: SpecLink, number: Int) -> Bool {
  @scene.reaches(link)
    and link.from == number
    and 0 <= link.to < @is_done.size
    and not @is_done[link.to]
}

// The shift that takes a link's first site to the copy from which it leads into the home box.
spec fn shift_to_start(scene: Scene, link: SpecLink) -> SpecVector {
  from = scene.sites.get(link.from) else return link.shift
  to = scene.sites.get(link.to) else return link.shift
  to.inside.shift.value().minus(from.inside.shift.value()).minus(link.shift)
}

spec fn steps_to_start(scene: Scene, link: SpecLink) -> SpecVector {
  opaque
  scene.home.steps_for(shift_to_start(scene, link))
}

spec fn Search.link_from(self, number: Int, start: Hop, other: Int) -> SpecLink {
  require 0 <= other < @scene.sites.size

  SpecLink {
    from: number,
    to: other,
    shift: @scene.sites[other].inside.shift.value().minus(start.shift.value()),
  }
}

proof fn copies_are_as_far_as_links(scene: Scene, link: SpecLink, start: SpecVector) {
  require scene.is_valid(), 0 <= link.from < scene.sites.size, 0 <= link.to < scene.sites.size

  spec from = scene.sites[link.from]
  spec to = scene.sites[link.to]
  spec reach = scene.cutoff.value() + from.radius.value() + to.radius.value()
  claim if start
      == from.inside.vector.value().plus(scene.home.edges.travel(shift_to_start(scene, link))) {
    scene.reaches(link) == to.inside.vector.value().minus(start).is_within(reach)
  }

  edges = scene.home.edges
  prove from.inside.vector.value() == from.given.plus(edges.travel(from.inside.shift.value()))
  prove to.inside.vector.value() == to.given.plus(edges.travel(to.inside.shift.value()))
  prove edges.travel(shift_to_start(scene, link))
    == edges.travel(to.inside.shift.value())
      .minus(edges.travel(from.inside.shift.value()))
      .minus(edges.travel(link.shift))
}

proof fn due_links_are_near(scene: Scene, link: SpecLink, reach: Int) {
  require scene.is_valid(), scene.reaches(link)

  spec from = scene.sites[link.from]

  require scene.cutoff.value() + from.radius.value() + scene.sites[link.to].radius.value() <= reach

  claim scene.home.is_near(reach, from.inside.vector.value(), steps_to_start(scene, link))
  claim scene.home.shift_for(steps_to_start(scene, link)) == shift_to_start(scene, link)

  to = scene.sites[link.to]
  start = from.inside.vector.value().plus(scene.home.edges.travel(shift_to_start(scene, link)))
  copies_are_as_far_as_links(scene, link, start)
  home_box.reaching_copies_are_near(
    scene.home,
    reach,
    from.inside.vector.value(),
    shift_to_start(scene, link),
    to.inside.vector.value(),
  )
}
