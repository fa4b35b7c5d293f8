// Goes through every way of taking some steps along each of three edges, starting with the fewest.
// In this order, a search with too many links meets them before it meets the empty corners. The
// ways can outnumber the links, so they're never held in a list.

import ./exact { SpecNumber, SpecVector, shift_of }

// The first few of 0, 1, -1, 2, -2 and so on, or of their opposites.
pub type Outward { size: Int, is_up_first: Bool }

// A position in that order.
type Place = Int where it >= 0

pub spec fn Outward.has(self, count: Int) -> Bool { @place_of(count) < @size }

spec fn Outward.place_of(self, count: Int) -> Int {
  claim result >= 0

  2 * count.abs() - if count != 0 and (count > 0) == @is_up_first { 1 } else { 0 }
}

pub fn Outward.covering(low: Int, high: Int) -> Outward {
  claim every count: SpecNumber {
    if low <= count.value <= high { result.has(count.value) }
  }

  Outward { size: 2 * max(-low, high) + Int(-low == high), is_up_first: high > -low }
}

fn Outward.at(self, place: Place) -> Int {
  claim every count: SpecNumber { (@place_of(count.value) == place) == (count.value == result) }

  distance = place - place / 2
  if (place % 2 == 1) == @is_up_first { distance } else { -distance }
}

// `places` says how far it has got in each of the three. They turn like an odometer, a's fastest.
pub type Sweep { a: Outward, b: Outward, c: Outward, places: (Place, Place, Place) }

pub fn Sweep.new(a: Outward, b: Outward, c: Outward) -> Sweep {
  claim every steps: SpecVector {
    result.will_give(steps) == (a.has(steps.x) and b.has(steps.y) and c.has(steps.z))
  }

  Sweep { a, b, c, places: (0, 0, 0) }
}

// Whether these steps are still to come.
pub spec fn Sweep.will_give(self, steps: SpecVector) -> Bool {
  opaque
  (x, y, z) = (@a.place_of(steps.x), @b.place_of(steps.y), @c.place_of(steps.z))
  (i, j, k) = @places
  x < @a.size
    and y < @b.size
    and z < @c.size
    and if z != k { z > k } else if y != j { y > j } else { x >= i }
}

pub fn Sweep.next(edit self) -> [Int; 3]? {
  claim every steps: SpecVector {
    if (old self).will_give(steps) {
      result is some(given) and (shift_of(given) == steps or @will_give(steps))
    }
  }

  (i, j, k) = @places
  if k >= @c.size { return none }
  @places = if i + 1 < @a.size {
    (i + 1, j, k)
  } else if j + 1 < @b.size {
    (0, j + 1, k)
  } else {
    (0, 0, k + 1)
  }

  [@a.at(i), @b.at(j), @c.at(k)]
}
