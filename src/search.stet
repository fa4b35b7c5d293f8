// Finds every link among some points, in whole numbers.
//
// Each point is brought into one cell, and put in a tree. Then the points take turns. Each copy of
// a point that's near the cell asks the tree who may be within its reach, and tests them exactly.

import ./cell
import ./early_refusals { surely_has_too_many }
import ./exact { SpecVector, Vector }
import ./hop { Hop }
import ./links { Link, SpecLink, value_of }
import ./probe { Probe, Reach }
import ./problem { Problem }
import ./scene { Scene, reach_is_mutual }
import ./tally { Tally }
import ./tree { Tree }
import ./turns { is_indexed_by, radius_digits }

part proofs/search

// The links come in no particular order.
pub fn links_in<n>(scene: Scene, limit: Int) -> List<Link<n>> {
  proved require scene.is_valid(), scene.has_dimensions(n)
  claim succeeds or fails :too_many or fails :too_far
  claim if succeeds {
    result.size <= limit and every link in result {
      value_of(link).is_forward() and scene.reaches(value_of(link))
    }
  }

  claim if succeeds {
    every link: SpecLink {
      if link.is_forward() and scene.reaches(link) { link.is_among(result) }
    }
  }

  if limit < 0 { fail Problem.too_many }
  if scene.sites.is_empty() { return [] }
  if surely_has_too_many(scene, n, limit) { fail Problem.too_many }

  (index, order) = turns.plan(scene)
  var tally = Tally<n>.new(limit)
  var is_done = List.filled(scene.sites.size, false)
  prove every link: SpecLink {
    if scene.reaches(link) {
      scene.reaches(link.reversed())
        and 0 <= link.from < scene.sites.size
        and 0 <= link.to < scene.sites.size
    }
  } by {
    reach_is_mutual(scene, link)
  }

  for at, number in order {
    invariant every other in 0..scene.sites.size { is_done[other] or order[at..].has(other) }
    invariant every link: SpecLink {
      if link.is_forward() and scene.reaches(link) and (is_done[link.from] or is_done[link.to]) {
        tally.covers(link)
      }
    }

    take_turn(scene, number, index, is_done, edit tally)
    prove every link: SpecLink {
      if link.from < link.to
          and scene.reaches(link)
          and is_due(scene, link.reversed(), number, is_done) {
        tally.covers(link)
      }
    } by {
      prove tally.covers(link.reversed())
    }

    is_done[number] = true
  }

  tally.into_links()
}

// Adds a site's links to itself, and to the sites that haven't had their turn.
fn take_turn<n>(scene: Scene, number: Size, index: Tree, is_done: [Bool], edit tally: Tally<n>) {
  proved require scene.is_valid(), scene.has_dimensions(n), is_indexed_by(scene, index.items())
  proved require tally.is_sound(scene), is_done.size == scene.sites.size
  proved require every other in 0..scene.sites.size {
    is_done[other] or radius_digits(scene, other) <= radius_digits(scene, number)
  }

  claim succeeds or fails :too_many
  claim if succeeds { tally.is_sound(scene) and tally.follows(old tally) }
  claim if succeeds {
    every link: SpecLink {
      if is_due(scene, link, number, is_done) { tally.covers(link) }
    }
  }

  (site, reach) = (scene.sites[number], turns.reach_of(scene, number))
  var sweep = scene.cell.sweep_within(reach.farthest, site.inside.vector)
  prove every link: SpecLink {
    if is_due(scene, link, number, is_done) {
      sweep.will_give(steps_to_start(scene, link))
        and scene.cell.shift_for(steps_to_start(scene, link)) == shift_to_start(scene, link)
    }
  } by {
    due_links_are_near(scene, link, reach.farthest.value())
  }

  while sweep.next() is some(steps) {
    invariant every link: SpecLink {
      if is_due(scene, link, number, is_done) {
        tally.covers(link) or sweep.will_give(steps_to_start(scene, link))
      }
    }

    look_around(
      scene,
      number,
      scene.cell.moved(site.inside, steps),
      reach,
      index,
      is_done,
      edit tally,
    )
  }
}

// Adds those of the links that lead from one copy of the site into the cell.
fn look_around<n>(
  scene: Scene,
  number: Size,
  start: Hop,
  reach: Reach,
  index: Tree,
  is_done: [Bool],
  edit tally: Tally<n>,
) {
  proved require scene.is_valid(), scene.has_dimensions(n), is_indexed_by(scene, index.items())
  proved require tally.is_sound(scene),
    is_done.size == scene.sites.size,
    is_copy(scene, start, number)
  proved require is_enough(scene, reach, number, is_done)
  claim succeeds or fails :too_many
  claim if succeeds { tally.is_sound(scene) and tally.follows(old tally) }
  claim if succeeds {
    every link: SpecLink {
      if is_due(scene, link, number, is_done) and link == link_from(scene, number, start, link.to) {
        tally.covers(link)
      }
    }
  }

  prove every other, site in scene.sites {
    scene.reaches(link_from(scene, number, start, other))
      == site.touches(start.vector.value(), reach.own.value())
  } by {
    copies_are_as_far_as_links(scene, link_from(scene, number, start, other), start.vector.value())
  }

  nearby = sites_near(scene, start.vector, reach, index, is_done)
  for at, other in nearby {
    invariant every seen in nearby[..at] {
      seen < scene.sites.size
        and if is_due(scene, link_from(scene, number, start, seen), number, is_done) {
          tally.covers(link_from(scene, number, start, seen))
        }
    }

    if scene.sites[other].is_touching(start.vector, reach.own) {
      prove scene.reaches(link_from(scene, number, start, other))
      tally.add(
        number,
        other,
        scene.sites[other].inside.shift.minus(start.shift),
        proof_only(scene),
      )
    }
  }
}

// The numbers of the waiting sites that are within reach of a place, and of few others.
fn sites_near(
  scene: Scene,
  center: Vector,
  reach: Reach,
  index: Tree,
  is_done: [Bool],
) -> List<Size> {
  proved require is_indexed_by(scene, index.items()), is_done.size == scene.sites.size
  claim every number, site in scene.sites {
    if not is_done[number]
        and site.radius.value() <= reach.widest()
        and site.touches(center.value(), reach.own.value()) {
      result.has(number)
    }
  }

  var numbers = List<Size>()
  index.collect(Probe(center, reach), is_done, edit numbers)
  numbers
}
