// Finds every link among some points, in whole numbers.
//
// Each point is brought into one cell, and put in a tree. Then the points take turns. Each copy of
// a point that's near the cell asks the tree who may be within its reach, and tests them exactly.

import big { Integer }
import ./cell { Cell }
import ./coarse { key_of }
import ./exact { SpecVector, Vector, shift_of }
import ./hop { Hop }
import ./links { Link, SpecLink, value_of }
import ./padding { is_own, leading }
import ./probe { Ball, Probe, Reach, keys_of }
import ./problem { Problem }
import ./tree { Item, Tree }

part proofs/search

// A point's copy that's inside the cell, and its radius.
pub data Site { inside: Hop, radius: Integer, given: ProofOnly<SpecVector> }

pub fn Site.new(home: Cell, point: Vector, radius: Integer) -> Site {
  Site { inside: home.copy_inside(point), radius, given: proof_only(point.value()) }
}

// Two sites reach as far as the cutoff plus both of their radii.
pub data Scene { cell: Cell, sites: List<Site>, cutoff: Integer, largest_radius: Integer }

pub spec fn Scene.is_valid(self) -> Bool {
  opaque
  @cutoff.value() >= 0 and every site in @sites {
    0 <= site.radius.value() <= @largest_radius.value()
      and site.inside.is_copy_of(site.given, @cell.edges)
      and @cell.holds(site.inside.vector.value())
  }
}

// Whether the copy that a link names is within reach.
pub spec fn Scene.reaches(self, link: SpecLink) -> Bool {
  opaque
  from = @sites.get(link.from) else return false
  to = @sites.get(link.to) else return false
  way = to.given.minus(from.given).plus(@cell.edges.travel(link.shift))
  way.is_within(@cutoff.value() + from.radius.value() + to.radius.value())
}

// Whether no link crosses an edge that was added to a line or a plane.
pub spec fn Scene.has_dimensions(self, n: Int) -> Bool {
  opaque
  1 <= n <= 3 and every link: SpecLink {
    if @reaches(link) { is_own(link.shift, n) }
  }
}

// `count` includes the links whose shifts don't fit in an Int, since `:too_many` comes first.
type Tally<n> { links: List<Link<n>>, count: Int, limit: Int }

// The links come in no particular order.
pub fn Scene.links<n>(self, limit: Int) -> List<Link<n>> {
  proved require @is_valid(), @has_dimensions(n)
  claim succeeds or fails :too_many or fails :too_far
  claim if succeeds {
    result.size <= limit
      and every link in result { value_of(link).is_forward() and @reaches(value_of(link)) }
  }

  claim if succeeds {
    every link: SpecLink {
      if link.is_forward() and @reaches(link) { link.is_among(result) }
    }
  }

  if limit < 0 { fail Problem.too_many }
  if @sites.is_empty() { return [] }
  if @has_too_many_copies(n, limit) or @is_too_crowded(limit) { fail Problem.too_many }

  (index, turns) = @indexed()
  var tally = Tally<n> { links: [], count: 0, limit }
  var is_done = List.filled(@sites.size, false)
  prove every link: SpecLink {
    if @reaches(link) {
      @reaches(link.reversed()) and 0 <= link.from < @sites.size and 0 <= link.to < @sites.size
    }
  } by {
    reach_is_mutual(self, link)
  }

  for at, number in turns {
    invariant every other in 0..@sites.size { is_done[other] or turns[at..].has(other) }
    invariant every link: SpecLink {
      if link.is_forward() and @reaches(link) and (is_done[link.from] or is_done[link.to]) {
        tally.covers(link)
      }
    }

    @take_turn(number, index, is_done, edit tally)
    prove every link: SpecLink {
      if link.from < link.to and @reaches(link) and @is_due(link.reversed(), number, is_done) {
        tally.covers(link)
      }
    } by {
      prove tally.covers(link.reversed())
    }

    is_done[number] = true
  }

  if tally.links.size < tally.count { fail Problem.too_far }
  tally.links
}

// Whether one site surely has too many links to its own copies, which might be too many to count.
fn Scene.has_too_many_copies(self, dimensions: Int, limit: Int) -> Bool {
  fewest = @cell.fewest_own_links(@cutoff.add(@largest_radius.mul_int(2)), dimensions)
  fewest.compare(Integer.from_int(limit)) > 0
}

// Whether there are too many pairs of sites that share a small cube. Its side is at most half of
// either's reach, or else it holds just one position, so they're all linked. Without this, each
// site that's just out of a crowd's reach could test all of it before the crowd's turn came.
fn Scene.is_too_crowded(self, limit: Int) -> Bool {
  var crowds = Map<(Int, Vector), Int>(), spare = limit
  for site in @sites {
    zeros = max(@cutoff.add(site.radius.mul_int(2)).magnitude.bit_length() - 2, 0)
    Vector { x, y, z } = site.inside.vector
    cube = Vector { x: x.shr(zeros), y: y.shr(zeros), z: z.shr(zeros) }
    edit crowd = crowds.get_or_insert((zeros, cube), 0)
    if crowd > spare { return true }
    spare -= crowd
    crowd += 1
  }

  false
}

// Returns a tree of the sites, and the order of their turns. Those with the most digits in their
// radii go first, so that one large site doesn't make all the others look far. Otherwise they keep
// the tree's order, in which each turn reads much the same memory as the last.
fn Scene.indexed(self) -> (Tree, List<Size>) {
  claim @is_indexed_by(result.0.items())
  claim every number in 0..@sites.size { result.1.has(number) }
  claim every later, number in result.1 {
    every earlier in 0..later { @digits(number) <= @digits(result.1[earlier]) }
  }

  var items = List.filled_by(@sites.size, number => {
    Site { inside, radius, given: _ } = @sites[number]
    Item { number, center: keys_of(inside.vector), radius: key_of(radius) }
  })

  index = Tree.of(edit items)

  var turns = items.map(item => item.number)
  digits = @sites.map(site => site.radius.magnitude.bit_length())
  turns.sort_by_int(number => -digits[number])
  (index, turns)
}

// Adds a site's links to itself, and to the sites that haven't had their turn.
fn Scene.take_turn<n>(self, number: Size, index: Tree, is_done: [Bool], edit tally: Tally<n>) {
  proved require @is_valid(), @has_dimensions(n), @is_indexed_by(index.items())
  proved require tally.is_sound(self), is_done.size == @sites.size
  proved require every other in 0..@sites.size {
    is_done[other] or @digits(other) <= @digits(number)
  }

  claim succeeds or fails :too_many
  claim if succeeds { tally.is_sound(self) and tally.follows(old tally) }
  claim if succeeds {
    every link: SpecLink {
      if @is_due(link, number, is_done) { tally.covers(link) }
    }
  }

  (site, reach) = (@sites[number], @reach_of(number))
  var sweep = @cell.sweep_within(reach.farthest, site.inside.vector)
  prove every link: SpecLink {
    if @is_due(link, number, is_done) {
      sweep.will_give(@steps_to_start(link))
        and @cell.shift_for(@steps_to_start(link)) == @shift_to_start(link)
    }
  } by {
    due_links_are_near(self, link, reach.farthest.value())
  }

  while sweep.next() is some(steps) {
    invariant every link: SpecLink {
      if @is_due(link, number, is_done) {
        tally.covers(link) or sweep.will_give(@steps_to_start(link))
      }
    }

    @look_around(number, @cell.moved(site.inside, steps), reach, index, is_done, edit tally)
  }
}

// How far a site has to look on its turn. No site that's still waiting has more than twice its
// radius, so a giant that has had its turn costs the small ones nothing.
fn Scene.reach_of(self, number: Size) -> Reach {
  proved require @is_valid()
  claim result.own.value() == @cutoff.value() + @sites[number].radius.value()
  claim every other, site in @sites {
    if @digits(other) <= @digits(number) { site.radius.value() <= result.widest() }
  } by {
    if @digits(other) <= @digits(number) {
      no_more_digits_is_at_most_twice(site.radius.value(), @sites[number].radius.value())
    }
  }

  radius = @sites[number].radius
  twice = radius.mul_int(2)
  widest = if twice.compare(@largest_radius) < 0 { twice } else { @largest_radius }
  Reach(@cutoff.add(radius), widest)
}

// Adds those of the links that lead from one copy of the site into the cell.
fn Scene.look_around<n>(
  self,
  number: Size,
  start: Hop,
  reach: Reach,
  index: Tree,
  is_done: [Bool],
  edit tally: Tally<n>,
) {
  proved require @is_valid(), @has_dimensions(n), @is_indexed_by(index.items())
  proved require tally.is_sound(self), is_done.size == @sites.size, @is_copy(start, number)
  proved require @is_enough(reach, number, is_done)
  claim succeeds or fails :too_many
  claim if succeeds { tally.is_sound(self) and tally.follows(old tally) }
  claim if succeeds {
    every link: SpecLink {
      if @is_due(link, number, is_done) and link == @link_from(number, start, link.to) {
        tally.covers(link)
      }
    }
  }

  prove every other, site in @sites {
    @reaches(@link_from(number, start, other))
      == site.touches(start.vector.value(), reach.own.value())
  } by {
    copies_are_as_far_as_links(self, @link_from(number, start, other), start.vector.value())
  }

  nearby = @sites_near(start.vector, reach, index, is_done)
  for at, other in nearby {
    invariant every seen in nearby[..at] {
      seen < @sites.size
        and if @is_due(@link_from(number, start, seen), number, is_done) {
          tally.covers(@link_from(number, start, seen))
        }
    }

    if @sites[other].is_touching(start.vector, reach.own) {
      prove @reaches(@link_from(number, start, other))
      tally.add(number, other, @sites[other].inside.shift.minus(start.shift), proof_only(self))
    }
  }
}

// The numbers of the waiting sites that are within reach of a place, and of few others.
fn Scene.sites_near(
  self,
  center: Vector,
  reach: Reach,
  index: Tree,
  is_done: [Bool],
) -> List<Size> {
  proved require @is_indexed_by(index.items()), is_done.size == @sites.size
  claim every number, site in @sites {
    if not is_done[number]
        and site.radius.value() <= reach.widest()
        and site.touches(center.value(), reach.own.value()) {
      result.has(number)
    }
  }

  var numbers = List<Size>()
  index.collect(Probe(center, reach), is_done, edit numbers)
  numbers
}

fn Site.is_touching(self, center: Vector, radius: Integer) -> Bool {
  claim if radius.value() + @radius.value() >= 0 {
    result == @touches(center.value(), radius.value())
  }

  reach = radius.add(@radius)
  @inside.vector.minus(center).length_squared().compare(reach.mul(reach)) <= 0
}

// A site meets each of its own links from both ends, and any other link just once.
fn Tally.add(edit self, from: Int, to: Int, shift: Vector, scene: ProofOnly<Scene>) {
  spec link = SpecLink { from, to, shift: shift.value() }
  proved require @is_sound(scene), scene.has_dimensions(n), scene.reaches(link)
  claim succeeds or fails :too_many
  claim if succeeds { @is_sound(scene) and @follows(old self) and @covers(link) }

  proof reach_is_mutual(scene, link)
  if from > to {
    @push(to, from, shift.negated())
  } else if from < to or starts_positive(shift) {
    @push(from, to, shift)
  }
}

fn Tally.push(edit self, from: Int, to: Int, shift: Vector) {
  if @count >= @limit { fail Problem.too_many }
  @count += 1
  if narrowed<n>(shift) is some(narrow) { @links.push(Link { from, to, shift: narrow }) }
}

fn starts_positive(shift: Vector) -> Bool {
  (shift.x.sign(), shift.y.sign(), shift.z.sign()) > (0, 0, 0)
}

fn narrowed<n>(shift: Vector) -> [Int; n]? {
  claim if n >= 1 and is_own(shift.value(), n) and result is some(narrow) {
    shift_of(narrow) == shift.value()
  }

  leading<Int, n>([try shift.x.to_int(), try shift.y.to_int(), try shift.z.to_int()])
}
