// Finds every link among some points, in whole numbers.
//
// Each point is brought into the home box, and put in a tree. Then the points take turns. Each copy
// of a point that's near that box asks the tree who may be within reach, and tests them exactly.

import ./home_box
import ./early_refusals { surely_has_too_many }
import ./exact { SpecVector, Vector }
import ./hop { Hop }
import ./links { Link, SpecLink, value_of }
import ./probe { Probe, Reach }
import ./problem { Problem }
import ./scene { Scene, reach_is_mutual }
import ./tally { Tally }
import ./tree { Tree }
import ./turns { is_indexed_by, radius_digits }

part proofs/search

// `is_done` says which sites have had their turns.
type Search { scene: read Scene, index: Tree, is_done: List<Bool> }
  claim @scene.is_valid() and is_indexed_by(@scene, @index.items())
  claim @is_done.size == @scene.sites.size

// The links come in no particular order.
pub fn links_in<n>(scene: Scene, limit: Int) -> List<Link<n>> {
  proved require scene.is_valid(), scene.has_dimensions(n)
  claim succeeds or fails :too_many or fails :too_far
  claim if succeeds {
    result.size <= limit and every link in result {
      value_of(link).is_forward() and scene.reaches(value_of(link))
    }
  }

  claim if succeeds {
    every link: SpecLink {
      if link.is_forward() and scene.reaches(link) { link.is_among(result) }
    }
  }

  if limit < 0 { fail Problem.too_many }
  if scene.sites.is_empty() { return [] }
  if surely_has_too_many(scene, n, limit) { fail Problem.too_many }

  (index, order) = turns.plan(scene)
  var tally = Tally<n>.new(limit)
  var search = Search { scene, index, is_done: List.filled(scene.sites.size, false) }
  prove every link: SpecLink {
    if scene.reaches(link) {
      scene.reaches(link.reversed())
        and 0 <= link.from < scene.sites.size
        and 0 <= link.to < scene.sites.size
    }
  } by {
    reach_is_mutual(scene, link)
  }

  for at, number in order {
    invariant every other in 0..scene.sites.size { search.is_done[other] or order[at..].has(other) }
    invariant every link: SpecLink {
      if link.is_forward()
          and scene.reaches(link)
          and (search.is_done[link.from] or search.is_done[link.to]) {
        tally.covers(link)
      }
    }

    search.take_turn(number, edit tally)
    prove every link: SpecLink {
      if link.from < link.to and scene.reaches(link) and search.is_due(link.reversed(), number) {
        tally.covers(link)
      }
    } by {
      prove tally.covers(link.reversed())
    }

    search.is_done[number] = true
  }

  tally.into_links()
}

// Adds a site's links to itself, and to the sites that haven't had their turn.
fn Search.take_turn<n>(self, number: Size, edit tally: Tally<n>) {
  proved require @scene.has_dimensions(n), tally.is_sound(@scene), @may_go_next(number)
  claim succeeds or fails :too_many
  claim if succeeds { tally.is_sound(@scene) and tally.follows(old tally) }
  claim if succeeds {
    every link: SpecLink {
      if @is_due(link, number) { tally.covers(link) }
    }
  }

  (site, reach) = (@scene.sites[number], turns.reach_of(@scene, number))
  var sweep = @scene.home.sweep_within(reach.farthest, site.inside.vector)
  prove every link: SpecLink {
    if @is_due(link, number) {
      sweep.will_give(steps_to_start(@scene, link))
        and @scene.home.shift_for(steps_to_start(@scene, link)) == shift_to_start(@scene, link)
    }
  } by {
    due_links_are_near(@scene, link, reach.farthest.value())
  }

  while sweep.next() is some(steps) {
    invariant every link: SpecLink {
      if @is_due(link, number) {
        tally.covers(link) or sweep.will_give(steps_to_start(@scene, link))
      }
    }

    start = @scene.home.moved(site.inside, steps)
    @look_around(number, start, reach, edit tally)
  }
}

// Adds those of the links that lead from one copy of the site into the home box.
fn Search.look_around<n>(self, number: Size, start: Hop, reach: Reach, edit tally: Tally<n>) {
  proved require @scene.has_dimensions(n), tally.is_sound(@scene)
  proved require @is_copy(start, number), @is_enough(reach, number)
  claim succeeds or fails :too_many
  claim if succeeds { tally.is_sound(@scene) and tally.follows(old tally) }
  claim if succeeds {
    every link: SpecLink {
      if @is_due(link, number) and link == @link_from(number, start, link.to) { tally.covers(link) }
    }
  }

  prove every other, site in @scene.sites {
    @scene.reaches(@link_from(number, start, other))
      == site.touches(start.vector.value(), reach.own.value())
  } by {
    copies_are_as_far_as_links(@scene, @link_from(number, start, other), start.vector.value())
  }

  nearby = @sites_near(start.vector, reach)
  for at, other in nearby {
    invariant every seen in nearby[..at] {
      seen < @scene.sites.size
        and if @is_due(@link_from(number, start, seen), number) {
          tally.covers(@link_from(number, start, seen))
        }
    }

    site = @scene.sites[other]
    if site.is_touching(start.vector, reach.own) {
      prove @scene.reaches(@link_from(number, start, other))
      tally.add(number, other, site.inside.shift.minus(start.shift), proof_only(@scene))
    }
  }
}

// The numbers of the waiting sites that are within reach of a place, and of few others.
fn Search.sites_near(self, center: Vector, reach: Reach) -> List<Size> {
  claim every number, site in @scene.sites {
    if not @is_done[number]
        and site.radius.value() <= reach.widest()
        and site.touches(center.value(), reach.own.value()) {
      result.has(number)
    }
  }

  var numbers = List<Size>()
  @index.collect(Probe(center, reach), @is_done, edit numbers)
  numbers
}
