// Follows a moving point across the walls.

import ./periodic_box { Image, PeriodicBox }
import ./problem { Problem }
import ./shifts

// Unwraps one track, a point at a time. It adds up shifts and not positions, so rounding errors
// don't build up. It's small, so a simulation can keep one for each particle.
pub type Tracker<n> { last: Stop<n>? }

// A point that was accepted. Its shift counts these edges, and means nothing along any others.
type Stop<n> { edges: [[F64; n]; n], point: [F64; n], shift: [Int; n] }

pub fn Tracker.new() -> Tracker<n> { Tracker { last: none } }

// Takes the track's next point, and returns its copy nearest to the last one returned. Once a point
// has been accepted, a box with other edges fails with `:box_changed`, whatever the point. After
// any failure, the tracker is as it was.
pub fn Tracker.follow(edit self, box: PeriodicBox<n>, point: [F64; n]) -> Image<n> fails Problem {
  claim (fails :box_changed) == (old @last is some(last) and last.edges != box.edges)
  claim if fails { identical(self, old self) }
  claim if succeeds { @is_at(box, point, result) and box.is_copy(point, result) }
  claim if succeeds {
    if old @last is some(last) {
      box.is_step(last.point, point, last.shift, result.shift)
    } else {
      result.shift == [0; n]
    }
  }

  shift = if @last is some(last) {
    if last.edges != box.edges { fail Problem.box_changed }
    shifts.plus(last.shift, box.displacement(last.point, point).shift)
  } else {
    [0; n]
  }

  image = box.image(point, shift)
  @last = Stop { edges: box.edges, point, shift }
  image
}

// Whether the tracker has accepted no point yet.
pub spec fn Tracker.is_new(self) -> Bool { @last is none }

// Whether the last point that the tracker accepted was this one, in this box and with this image.
pub spec fn Tracker.is_at(self, box: PeriodicBox<n>, point: [F64; n], image: Image<n>) -> Bool {
  identical(@last, some(Stop { edges: box.edges, point, shift: image.shift }))
}

// Whether the tracker is ready for the point that comes after those that became these images.
pub spec fn Tracker.has_followed(
  self,
  box: PeriodicBox<n>,
  track: [[F64; n]],
  images: [Image<n>],
) -> Bool {
  if images.size == 0 { return @is_new() }
  images.size <= track.size and @is_at(box, track[images.size - 1], images[images.size - 1])
}

// Whether these are copies of a track's first few points. The first stays where it is, and each
// later one is where `displacement` leads from the one before.
pub spec fn are_unwrapped<n>(images: [Image<n>], box: PeriodicBox<n>, track: [[F64; n]]) -> Bool {
  images.size <= track.size
    and (every at, image in images { box.is_copy(track[at], image) })
    and (images.size == 0 or images[0].shift == [0; n])
    and every at in 1..images.size {
      box.is_step(track[at - 1], track[at], images[at - 1].shift, images[at].shift)
    }
}
