// The search of nearest.stet in floats, which is far faster. It keeps a bound on its rounding
// errors, and answers only if one copy is the nearest by more than that. So it never has to break a
// tie, and its shift is the one that the exact search would give.

import vectors { Vec3, vec3 }
import ./displacement { Displacement }
import ./floats { are_finite }

// Shifts are added up in floats. With both factors this small, the sums stay under 2^53, and so are
// exact.
const max_count = 1 << 24

// In this range, a product of three lengths neither overflows nor underflows.
const min_span = 1e-90
const max_span = 1e90

const max_sweeps = 4

// A comparison rests on under 50 roundings, given max_sweeps. Each is at most 2^-53 of the distance
// covered, times the step's span. This is over a hundred times their total.
const rounding_margin = 1e-12

// A vector is off by under 1e-13 of the distance between the points as they were given. So it keeps
// ten digits if it's at least this much of that distance.
const min_remainder = 1e-3

// The limits above fit together as their comments say.
claim 3 * max_count * max_count + 7 * max_sweeps * max_count < 1 << 53
claim min_span * min_span * min_span >= 1e-290 and max_span * max_span * max_span <= 1e290
claim rounding_margin >= 100.0 * F64(22 + 7 * max_sweeps) * F64.epsilon() / 2.0

// A span is the sum of a vector's coordinates, without their signs, so it's at least its length.
type Step { vector: Vec3<F64>, shift: Vec3<F64>, span: F64, half_squared: F64 }

// A vector's dot product with `duals[i]` is about how many of `edges[i]` it covers.
pub type Shortcut { edges: [Step; 3], duals: [Vec3<F64>; 3], steps: [Step; 7] }

// Returns none for a box that's too slanted, small or large for floats to be trusted.
pub fn Shortcut.of_box(
  short_edges: [Displacement<3>; 3],
  steps: [Displacement<3>; 7],
) -> Shortcut? {
  edges = try as_steps(short_edges)
  (a, b, c) = (edges[0].vector, edges[1].vector, edges[2].vector)
  volume = a.dot(b.cross(c))
  duals = [b.cross(c) / volume, c.cross(a) / volume, a.cross(b) / volume]
  Shortcut { edges, duals, steps: try as_steps(steps) }
}

// Returns none if it can't be sure. Every test here fails for a NaN, so that includes a point that
// isn't finite.
pub fn Shortcut.displacement(self, from: [F64; 3], to: [F64; 3]) -> Displacement<3>? {
  claim result is none or (are_finite(from) and are_finite(to))

  offset = as_vector(to) - as_vector(from)

  // Nothing beats a point that's less than half the shortest edge away, which 0.5 here would mean.
  if offset.length_squared() < 0.499 * @edges[0].half_squared { return answer(offset, Vec3.zero()) }

  var vector = offset, shift = Vec3<F64>.zero(), covered = span_of(offset)
  for at, edge in @edges {
    count = offset.dot(@duals[at]).round_half_even()
    if not (count.abs() <= F64(max_count)) { return none }
    vector -= edge.vector * count
    shift -= edge.shift * count
    covered += edge.span * count.abs()
  }

  for _ in 0..max_sweeps {
    var is_sure = true
    for step in @steps {
      overlap = vector.dot(step.vector)
      if overlap.abs() + rounding_margin * covered * step.span < step.half_squared { continue }
      is_sure = false
      vector -= step.vector * overlap.sign()
      shift -= step.shift * overlap.sign()
      covered += step.span
    }

    if is_sure { return answer(vector, shift) }
  }

  none
}

// Whether the shifts cancelled so much of the way that the shortcut's vector may be mostly
// rounding. Its shift is right even so.
pub fn has_lost_digits(vector: [F64; 3], from: [F64; 3], to: [F64; 3]) -> Bool {
  offset = as_vector(to) - as_vector(from)
  as_vector(vector).length_squared() < min_remainder * min_remainder * offset.length_squared()
}

fn as_steps<n>(repeats: [Displacement<3>; n]) -> [Step; n]? {
  var steps = [try as_step(repeats[0]); n]
  for at in 1..n { steps[at] = try as_step(repeats[at]) }
  steps
}

fn as_step(repeat: Displacement<3>) -> Step? {
  vector = as_vector(repeat.vector)
  span = span_of(vector)
  if not (min_span <= span <= max_span) { return none }
  if not repeat.shift.all(count => -max_count <= count <= max_count) { return none }

  shift = vec3(F64(repeat.shift[0]), F64(repeat.shift[1]), F64(repeat.shift[2]))
  Step { vector, shift, span, half_squared: vector.length_squared() / 2.0 }
}

fn as_vector(point: [F64; 3]) -> Vec3<F64> { vec3(point[0], point[1], point[2]) }

fn span_of(vector: Vec3<F64>) -> F64 { vector.x.abs() + vector.y.abs() + vector.z.abs() }

fn answer(vector: Vec3<F64>, shift: Vec3<F64>) -> Displacement<3> {
  Displacement {
    vector: [vector.x, vector.y, vector.z],
    shift: [whole(shift.x), whole(shift.y), whole(shift.z)],
  }
}

fn whole(count: F64) -> Int {
  count.to_int() else panic("max_count keeps a shift in range")
}
