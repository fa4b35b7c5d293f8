// Follows a moving point across the walls.

import ./periodic_box { Image, PeriodicBox }
import ./problem { Problem }
import ./shifts

// Unwraps one track, a point at a time. It adds up shifts and not positions, so rounding errors
// don't build up. It's small, so a simulation can keep one for each particle.
pub type Tracker<n> { previous: [F64; n]?, shift: [Int; n] }

pub fn Tracker.new() -> Tracker<n> { Tracker { previous: none, shift: [0; n] } }

// Takes the track's next point, and returns its copy nearest to the last one returned. Pass the
// same box each time. After a failure, the tracker is as it was.
pub fn Tracker.follow(edit self, box: PeriodicBox<n>, point: [F64; n]) -> Image<n> fails Problem {
  claim if fails { identical(self, old self) }
  claim if succeeds { identical(@previous, some(point)) and @shift == result.shift }
  claim if succeeds { box.is_copy(point, result) }
  claim if succeeds {
    if old @previous is some(last_point) {
      box.is_step(last_point, point, old @shift, result.shift)
    } else {
      result.shift == old @shift
    }
  }

  step = if @previous is some(last_point) {
    box.displacement(last_point, point).shift
  } else {
    [0; n]
  }

  image = box.image(point, shifts.plus(@shift, step))
  @previous = point
  @shift = image.shift
  image
}

// Whether the tracker is ready for the point that comes after those that became these images.
pub spec fn Tracker.has_followed(self, track: [[F64; n]], images: [Image<n>]) -> Bool {
  if images.size == 0 { return @previous is none and @shift == [0; n] }
  images.size <= track.size
    and identical(@previous, some(track[images.size - 1]))
    and @shift == images[images.size - 1].shift
}

// Whether these are copies of a track's first few points. The first stays where it is, and each
// later one is where `displacement` leads from the one before.
pub spec fn are_unwrapped<n>(images: [Image<n>], box: PeriodicBox<n>, track: [[F64; n]]) -> Bool {
  images.size <= track.size
    and (every at, image in images { box.is_copy(track[at], image) })
    and (images.size == 0 or images[0].shift == [0; n])
    and every at in 1..images.size {
      box.is_step(track[at - 1], track[at], images[at - 1].shift, images[at].shift)
    }
}
