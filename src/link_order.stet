// Sorts found links in place: by first point, then second point, then shift.

import random { Rng }
import ./links { Link, SpecLink }

pub fn put_in_order<n>(edit found: [Link<n>]) {
  claim every link: SpecLink { link.is_among(found) == link.is_among(old found) }
  claim never allocates

  var rng = random.new(0)
  quicksort(edit found, edit rng)
  for at in 1..found.size {
    if not comes_before(found[at - 1], found[at]) { panic("the search finds each link once") }
  }
}

fn comes_before<n>(first: Link<n>, second: Link<n>) -> Bool {
  if first.from != second.from { return first.from < second.from }
  (first.to, first.shift) < (second.to, second.shift)
}

// std's sorts take a second copy of the links, and the prover can't show that `sort_unstable` loses
// none. The pivots are drawn, since a crystal's links come in regular patterns.
fn quicksort<n>(edit found: [Link<n>], edit rng: Rng) {
  claim is_permutation(found, old found)
  decreases found.size

  if found.size < 2 { return }
  last = found.size - 1
  found.swap(rng.below(found.size), last)

  // Swapping every link saves a branch that can't be predicted.
  var lower = 0
  for at in 0..last {
    is_lower = comes_before(found[at], found[last])
    found.swap(lower, at)
    lower += Int(is_lower)
  }

  found.swap(lower, last)

  // allow(deep-input): with drawn pivots and no two links alike, a billion go about 80 deep.
  quicksort(edit found[..lower], edit rng)
  quicksort(edit found[lower + 1..], edit rng)
}
