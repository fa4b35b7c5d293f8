// Finds every link among some points, in whole numbers.
//
// Each point is brought into one cell, and put in a tree. Then the points take turns. Each copy of
// a point that's near the cell asks the tree who may be within its reach, and tests them exactly.

import big { Integer }
import ./cell { Cell }
import ./coarse { key_of }
import ./exact { Basis, Vector }
import ./hop { Hop }
import ./links { Link }
import ./padding { leading }
import ./problem { Problem }
import ./tree { Bounds, Item, Tree }

// A point's copy that's inside the cell, and its radius.
pub data Site { inside: Hop, radius: Integer }

// Two sites reach as far as the cutoff plus both of their radii.
pub data Scene { cell: Cell, sites: List<Site>, cutoff: Integer }

// `count` includes the links whose shifts don't fit in an Int, since `:too_many` comes first.
type Tally<n> { links: List<Link<n>>, count: Int, limit: Int }

// The links come in no particular order.
pub fn Scene.links<n>(self, limit: Int) -> List<Link<n>> {
  if limit < 0 { fail Problem.too_many }
  if @sites.is_empty() { return [] }
  if @has_too_many_copies(n, limit) or @is_too_crowded(limit) { fail Problem.too_many }

  (index, turns) = @indexed()
  var tally = Tally<n> { links: [], count: 0, limit }
  var is_done = List.filled(@sites.size, false)
  for number in turns {
    @take_turn(number, index, is_done, edit tally)
    is_done[number] = true
  }

  if tally.links.size < tally.count { fail Problem.too_far }
  tally.links
}

// Whether one site surely has too many links to its own copies, which might be too many to count.
fn Scene.has_too_many_copies(self, dimensions: Int, limit: Int) -> Bool {
  var largest = Integer.from_int(0)
  for site in @sites {
    if site.radius.compare(largest) > 0 { largest = site.radius }
  }

  fewest = @cell.fewest_own_links(@cutoff.add(largest.mul_int(2)), dimensions)
  fewest.compare(Integer.from_int(limit)) > 0
}

// Whether there are too many pairs of sites that share a small cube. Its side is at most half of
// either's reach, or else it holds just one position, so they're all linked. Without this, each
// site that's just out of a crowd's reach could test all of it before the crowd's turn came.
fn Scene.is_too_crowded(self, limit: Int) -> Bool {
  var crowds = Map<(Int, Vector), Int>(), spare = limit
  for site in @sites {
    zeros = max(@cutoff.add(site.radius.mul_int(2)).magnitude.bit_length() - 2, 0)
    Vector { x, y, z } = site.inside.vector
    cube = Vector { x: x.shr(zeros), y: y.shr(zeros), z: z.shr(zeros) }
    edit crowd = crowds.get_or_insert((zeros, cube), 0)
    if crowd > spare { return true }
    spare -= crowd
    crowd += 1
  }

  false
}

// Returns a tree of the sites, and the order of their turns. Those with the most digits in their
// radii go first, so that one large site doesn't make all the others look far. Otherwise they keep
// the tree's order, in which each turn reads much the same memory as the last.
fn Scene.indexed(self) -> (Tree, List<Size>) {
  var items = List.filled_by(@sites.size, number => {
    Site { inside, radius } = @sites[number]
    Item { number, center: keys_of(inside.vector), bounds: bounds_around(inside.vector, radius) }
  })

  index = Tree.of(edit items)
  var turns = items.map(item => item.number)
  digits = @sites.map(site => site.radius.magnitude.bit_length())
  turns.sort_by_int(number => -digits[number])
  (index, turns)
}

// Adds a site's links to itself, and to the sites that haven't had their turn.
fn Scene.take_turn<n>(self, number: Size, index: Tree, is_done: [Bool], edit tally: Tally<n>) {
  site = @sites[number]

  // None of those has more than twice its radius.
  counts = @cell.counts_within(@cutoff.add(site.radius.mul_int(3)), site.inside.vector)
  for c in counts.c {
    for b in counts.b {
      for a in counts.a {
        @look_around(number, @cell.moved(site.inside, a, b, c), index, is_done, edit tally)
      }
    }
  }
}

// Adds those of the links that lead from one copy of the site into the cell.
fn Scene.look_around<n>(
  self,
  number: Size,
  start: Hop,
  index: Tree,
  is_done: [Bool],
  edit tally: Tally<n>,
) {
  own_reach = @cutoff.add(@sites[number].radius)
  var nearby = List<Size>()
  index.collect(bounds_around(start.vector, own_reach), edit nearby)
  for other in nearby {
    Site { inside, radius } = @sites[other]
    if not is_done[other] and is_within(inside.vector.minus(start.vector), own_reach.add(radius)) {
      tally.add(number, other, inside.shift.minus(start.shift))
    }
  }
}

fn is_within(way: Vector, reach: Integer) -> Bool {
  way.length_squared().compare(reach.mul(reach)) <= 0
}

// A site meets each of its own links from both ends, and any other link just once.
fn Tally.add(edit self, from: Int, to: Int, shift: Vector) {
  if from > to {
    @push(to, from, shift.negated())
  } else if from < to or starts_positive(shift) {
    @push(from, to, shift)
  }
}

fn Tally.push(edit self, from: Int, to: Int, shift: Vector) {
  if @count >= @limit { fail Problem.too_many }
  @count += 1
  if narrowed<n>(shift) is some(narrow) { @links.push(Link { from, to, shift: narrow }) }
}

fn starts_positive(shift: Vector) -> Bool {
  (shift.x.sign(), shift.y.sign(), shift.z.sign()) > (0, 0, 0)
}

fn narrowed<n>(shift: Vector) -> [Int; n]? {
  leading<Int, n>([try shift.x.to_int(), try shift.y.to_int(), try shift.z.to_int()])
}

fn keys_of(point: Vector) -> [Int; 3] { [key_of(point.x), key_of(point.y), key_of(point.z)] }

fn bounds_around(center: Vector, radius: Integer) -> Bounds {
  Vector { x, y, z } = center
  Bounds {
    low: [key_of(x.sub(radius)), key_of(y.sub(radius)), key_of(z.sub(radius))],
    high: [key_of(x.add(radius)), key_of(y.add(radius)), key_of(z.add(radius))],
  }
}
