// Why a probe rules out no ball that's wanted.

part of probe

spec fn along(axis: Int, point: SpecVector) -> Int {
  if axis == 0 { point.x } else if axis == 1 { point.y } else { point.z }
}

spec fn is_around(region: Bounds, wanted: Wanted) -> Bool {
  opaque
  far = wanted.ball.radius + wanted.widest
  region.radius_key == spec_key(wanted.widest) and every axis in 0..3 {
    region.low_keys[axis] == spec_key(along(axis, wanted.ball.center) - far)
      and region.high_keys[axis] == spec_key(along(axis, wanted.ball.center) + far)
  }
}

proof fn wanted_balls_are_held(region: Bounds, wanted: Wanted, ball: Ball) {
  require is_around(region, wanted), wanted.has(ball)
  claim region.holds(ball)

  (from, far) = (wanted.ball.center, wanted.ball.radius + wanted.widest)
  exact.coordinates_are_within_length(ball.center.minus(from), wanted.ball.radius + ball.radius)
  coarse.keys_keep_order(ball.radius, wanted.widest)
  prove every axis in 0..3 {
    region.low_keys[axis] <= spec_key(along(axis, ball.center)) <= region.high_keys[axis]
  } by {
    coarse.keys_keep_order(along(axis, from) - far, along(axis, ball.center))
    coarse.keys_keep_order(along(axis, ball.center), along(axis, from) + far)
  }
}

proof fn keys_between_are_nearer(
  from: Int,
  rough_from: Int,
  to: Int,
  between_key: Int,
  rough: Int,
  halvings: Size,
) {
  require is_rough_value(rough_from, spec_key(from), halvings),
    is_rough_value(rough, between_key, halvings)
  require spec_key(from) <= between_key <= spec_key(to)
    or spec_key(to) <= between_key <= spec_key(from)
  claim max((rough - rough_from).abs() - 2 * slack(halvings), 0) * power(2, halvings)
    <= (to - from).abs()

  coarse.is_at_most(from, rough_from, spec_key(from), halvings)
}

proof fn gaps_are_within(gaps: SpecVector, reach: Int, unit: Int, wanted: Wanted, ball: Ball) {
  spec way = ball.center.minus(wanted.ball.center)

  require unit > 0, wanted.has(ball), wanted.ball.radius + ball.radius <= reach * unit
  require 0 <= gaps.x * unit <= way.x.abs(), 0 <= gaps.y * unit <= way.y.abs()
  require 0 <= gaps.z * unit <= way.z.abs()

  claim gaps.is_within(reach)

  shorter_is_within(gaps.times(unit), reach * unit, way, wanted.ball.radius + ball.radius)
  exact.scaling_keeps_within(gaps, reach, unit)
}

proof fn shorter_is_within(short: SpecVector, most: Int, long: SpecVector, length: Int) {
  require long.is_within(length), length <= most
  require 0 <= short.x <= long.x.abs(), 0 <= short.y <= long.y.abs(), 0 <= short.z <= long.z.abs()
  claim short.is_within(most)
}
