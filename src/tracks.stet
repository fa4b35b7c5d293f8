// Follows a moving point across the walls.

import ./periodic_box { Image, PeriodicBox }
import ./problem { Problem }
import ./shifts

// Unwraps one track, a point at a time. It adds up shifts and not positions, so rounding errors
// don't build up. It's small, so a simulation can keep one for each particle.
pub type Tracker<n> { previous: [F64; n]?, shift: [Int; n] }

pub fn Tracker.new() -> Tracker<n> { Tracker { previous: none, shift: [0; n] } }

// Takes the track's next point, and returns its copy nearest to the last one returned. Pass the
// same box each time. After a failure, the tracker is as it was.
pub fn Tracker.follow(edit self, box: PeriodicBox<n>, point: [F64; n]) -> Image<n> fails Problem {
  claim if fails { identical(self, old self) }
  claim if succeeds { identical(@previous, some(point)) and @shift == result.shift }
  claim if succeeds and box.displacement((old @previous) else point, point) returns last_step {
    every edge in 0..n {
      result.shift[edge] == (old @shift)[edge] + last_step.shift[edge]
    }
  }

  step = box.displacement(@previous else point, point)
  image = box.image(point, shifts.plus(@shift, step.shift))
  @previous = point
  @shift = image.shift
  image
}
