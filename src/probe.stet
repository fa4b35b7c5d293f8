// Tells, in Ints, whether a ball may touch any of a group of others. It never says no wrongly. Of a
// single ball, it says yes wrongly only if the two are within about 15 digits of touching.

import big { Integer, power }
import ./coarse { is_rough_value, key_of, rough_value, slack, spec_key }
import ./exact { SpecVector, Vector }

part proofs/probe

pub spec data Ball { center: SpecVector, radius: Int }

// An upright box around some balls' centers, and the largest of their radii, all as keys.
pub data Bounds { low_keys: [Int; 3], high_keys: [Int; 3], radius_key: Int }

pub spec fn Bounds.holds(self, ball: Ball) -> Bool {
  spec_key(ball.radius) <= @radius_key and every axis in 0..3 {
    @low_keys[axis] <= spec_key(along(axis, ball.center)) <= @high_keys[axis]
  }
}

pub spec fn Bounds.contains(self, other: Bounds) -> Bool {
  other.radius_key <= @radius_key and every axis in 0..3 {
    @low_keys[axis] <= other.low_keys[axis] and other.high_keys[axis] <= @high_keys[axis]
  }
}

pub fn Bounds.union(self, other: Bounds) -> Bounds {
  claim result.contains(self) and result.contains(other)

  var both = Bounds { ..self, radius_key: max(@radius_key, other.radius_key) }
  for axis in 0..3 {
    both.low_keys[axis] = min(@low_keys[axis], other.low_keys[axis])
    both.high_keys[axis] = max(@high_keys[axis], other.high_keys[axis])
  }

  both
}

// Boxes that only touch overlap too.
fn Bounds.overlaps(self, other: Bounds) -> Bool {
  (@low_keys[0] <= other.high_keys[0])
    & (other.low_keys[0] <= @high_keys[0])
    & (@low_keys[1] <= other.high_keys[1])
    & (other.low_keys[1] <= @high_keys[1])
    & (@low_keys[2] <= other.high_keys[2])
    & (other.low_keys[2] <= @high_keys[2])
}

pub fn keys_of(point: Vector) -> [Int; 3] {
  claim every axis in 0..3 { result[axis] == spec_key(along(axis, point.value())) }

  [key_of(point.x), key_of(point.y), key_of(point.z)]
}

// A ball of radius `own` looks for others whose radii are at most some widest one. So their centers
// are at most `farthest` away, which is the two together.
pub type Reach {
  pub readonly own: Integer,
  pub readonly farthest: Integer,
  own_key: Int,
  widest_key: Int,
}
  claim @own_key == spec_key(@own.value()) and @widest_key == spec_key(@widest())

pub spec fn Reach.widest(self) -> Int { @farthest.value() - @own.value() }

pub fn Reach.new(take own: Integer, widest: Integer) -> Reach {
  claim result.own.value() == own.value() and result.widest() == widest.value()

  Reach { farthest: own.add(widest), own_key: key_of(own), widest_key: key_of(widest), own }
}

// The balls that touch one, and whose radii are at most `widest`.
pub spec data Wanted { ball: Ball, widest: Int }

pub spec fn Reach.wanted_from(self, center: SpecVector) -> Wanted {
  Wanted { ball: Ball { center, radius: @own.value() }, widest: @widest() }
}

pub spec fn Wanted.has(self, other: Ball) -> Bool {
  opaque
  other.radius <= @widest
    and other.center.minus(@ball.center).is_within(@ball.radius + other.radius)
}

// The rough values count units of 2^halvings, which are as fine as the region's coarsest key.
pub type Probe {
  region: Bounds,
  center_keys: [Int; 3],
  halvings: Size,
  rough_center: [Int; 3],
  rough_radius: Int,
  pub readonly wanted: ProofOnly<Wanted>,
}
  claim is_around(@region, @wanted)
  claim is_rough_value(@rough_radius, spec_key(@wanted.ball.radius), @halvings)
  claim every axis in 0..3 {
    @center_keys[axis] == spec_key(along(axis, @wanted.ball.center))
      and is_rough_value(@rough_center[axis], @center_keys[axis], @halvings)
  }

pub fn Probe.new(point: Vector, reach: Reach) -> Probe {
  claim result.wanted == reach.wanted_from(point.value())

  (Vector { x, y, z }, far) = (point, reach.farthest)
  region = Bounds {
    low_keys: [key_of(x.sub(far)), key_of(y.sub(far)), key_of(z.sub(far))],
    high_keys: [key_of(x.add(far)), key_of(y.add(far)), key_of(z.add(far))],
    radius_key: reach.widest_key,
  }

  var largest_key = 0
  for axis in 0..3 {
    largest_key = max(largest_key, max(-region.low_keys[axis], region.high_keys[axis]))
  }

  (center_keys, halvings) = (keys_of(point), coarse.dropped_count(largest_key))
  rough_center = [
    rough_value(center_keys[0], halvings),
    rough_value(center_keys[1], halvings),
    rough_value(center_keys[2], halvings),
  ]

  rough_radius = rough_value(reach.own_key, halvings)
  Probe {
    region,
    center_keys,
    halvings,
    rough_center,
    rough_radius,
    wanted: proof_only(reach.wanted_from(point.value())),
  }
}

// The first test is the cheaper. It also keeps the second's keys within the region, and tells
// small coordinates apart where another axis has made the rough values coarse.
pub inline fn Probe.may_find(self, bounds: Bounds) -> Bool {
  claim every ball: Ball {
    if @wanted.has(ball) and bounds.holds(ball) { result }
  } by {
    if @wanted.has(ball) { wanted_balls_are_held(@region, @wanted, ball) }
  }

  @region.overlaps(bounds) and @may_reach(bounds)
}

// Whether a ball of the largest radius would be within reach, at the nearest place in the box.
fn Probe.may_reach(self, bounds: Bounds) -> Bool {
  claim every ball: Ball {
    if @wanted.has(ball) and bounds.holds(ball) and @region.holds(ball) { result }
  }

  (x, y, z) = (i128(@gap(0, bounds)), i128(@gap(1, bounds)), i128(@gap(2, bounds)))
  if x + y + z == 0 { return true }
  widest_key = min(bounds.radius_key, @region.radius_key)
  widest = rough_value(widest_key, @halvings)
  reach = i128(@rough_radius + widest + 2 * slack(@halvings))

  spec gaps = SpecVector { x, y, z }
  prove every ball: Ball {
    if @wanted.has(ball) and bounds.holds(ball) and @region.holds(ball) { gaps.is_within(reach) }
  } by {
    if @wanted.has(ball) and bounds.holds(ball) and @region.holds(ball) {
      // Neither radius is more than its rough value and the slack.
      coarse.is_at_most(ball.radius, widest, widest_key, @halvings)
      coarse.is_at_most(
        @wanted.ball.radius,
        @rough_radius,
        spec_key(@wanted.ball.radius),
        @halvings,
      )
      gaps_are_within(gaps, reach, power(2, @halvings), @wanted, ball)
    }
  }

  x * x + y * y + z * z <= reach * reach
}

// The box is at least this many units away along one axis.
inline fn Probe.gap(self, axis: Int, bounds: Bounds) -> Int {
  require 0 <= axis < 3
  claim result >= 0
  claim every ball: Ball {
    if bounds.holds(ball) {
      result * power(2, @halvings)
        <= (along(axis, ball.center) - along(axis, @wanted.ball.center)).abs()
    }
  }

  nearest_key = min(max(@center_keys[axis], bounds.low_keys[axis]), bounds.high_keys[axis])
  if nearest_key == @center_keys[axis] { return 0 }
  rough = rough_value(nearest_key, @halvings)
  apart = max((rough - @rough_center[axis]).abs() - 2 * slack(@halvings), 0)

  spec from = along(axis, @wanted.ball.center)
  prove every ball: Ball {
    if bounds.holds(ball) {
      apart * power(2, @halvings) <= (along(axis, ball.center) - from).abs()
    }
  } by {
    if bounds.holds(ball) {
      keys_between_are_nearer(
        from,
        @rough_center[axis],
        along(axis, ball.center),
        nearest_key,
        rough,
        @halvings,
      )
    }
  }

  apart
}
