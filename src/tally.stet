// Keeps the links that a search finds, each in its forward direction, up to a limit.

import ./exact { Vector, shift_of }
import ./links { Link, SpecLink, value_of }
import ./padding { is_own, leading }
import ./problem { Problem }
import ./scene { Scene, reach_is_mutual }

// `count` includes the links whose shifts don't fit in an Int, since `:too_many` comes first.
pub type Tally<n> { links: List<Link<n>>, count: Int, limit: Int }

pub fn Tally.new(limit: Int) -> Tally<n> { Tally { links: [], count: 0, limit } }

// Whether the link has been kept, in the direction that's given. Once one was too far, the search
// will fail, so nothing more is owed.
pub spec fn Tally.covers(self, link: SpecLink) -> Bool {
  opaque
  kept = if link.from > link.to { link.reversed() } else { link }
  @links.size < @count or not kept.is_forward() or kept.is_among(@links)
}

// Whether it's within its limit, and has kept only forward links that are within reach.
pub spec fn Tally.is_sound(self, scene: Scene) -> Bool {
  opaque
  @links.size <= @count <= @limit and every link in @links {
    value_of(link).is_forward() and scene.reaches(value_of(link))
  }
}

// Whether it has lost nothing since it was `before`.
pub spec fn Tally.follows(self, before: Tally<n>) -> Bool {
  @limit == before.limit and every link: SpecLink {
    if before.covers(link) { @covers(link) }
  }
}

// A site meets each of its own links from both ends, and any other link just once.
pub fn Tally.add(edit self, from: Int, to: Int, shift: Vector, scene: ProofOnly<Scene>) {
  spec link = SpecLink { from, to, shift: shift.value() }
  proved require @is_sound(scene), scene.has_dimensions(n), scene.reaches(link)
  claim succeeds or fails :too_many
  claim if succeeds { @is_sound(scene) and @follows(old self) and @covers(link) }

  proof reach_is_mutual(scene, link)
  if from > to {
    @push(to, from, shift.negated())
  } else if from < to or starts_positive(shift) {
    @push(from, to, shift)
  }
}

pub fn Tally.into_links(take self) -> List<Link<n>> {
  if @links.size < @count { fail Problem.too_far }
  @links
}

fn Tally.push(edit self, from: Int, to: Int, shift: Vector) {
  if @count >= @limit { fail Problem.too_many }
  @count += 1
  if narrowed<n>(shift) is some(narrow) { @links.push(Link { from, to, shift: narrow }) }
}

fn starts_positive(shift: Vector) -> Bool {
  (shift.x.sign(), shift.y.sign(), shift.z.sign()) > (0, 0, 0)
}

fn narrowed<n>(shift: Vector) -> [Int; n]? {
  claim if n >= 1 and is_own(shift.value(), n) and result is some(narrow) {
    shift_of(narrow) == shift.value()
  }

  leading<Int, n>([try shift.x.to_int(), try shift.y.to_int(), try shift.z.to_int()])
}
