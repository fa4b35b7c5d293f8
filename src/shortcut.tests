// Compares the shortcut with the exact search, on floats that use all of their digits.

import random { Rng }
import ./lattice { Lattice }

fn any_vector(edit rng: Rng, size: F64) -> Vec3<F64> {
  vec3(rng.normal(), rng.normal(), rng.normal()) * size
}

fn power_of_ten(edit rng: Rng, low: F64, high: F64) -> F64 {
  F64(10.0).pow(low + (high - low) * rng.float())
}

fn as_point(vector: Vec3<F64>) -> [F64; 3] { [vector.x, vector.y, vector.z] }

// A slanted box, whose proportions vary by up to `decades` powers of ten.
fn any_lattice(edit rng: Rng, decades: F64) -> Lattice {
  size = power_of_ten(edit rng, -80.0, 70.0)
  [a, b, c] = List
      .filled_by(3, _ => {
        length = size * power_of_ten(edit rng, 0.0, decades)
        any_vector(edit rng, length)
      })
      .sorted_by(edge => edge.length())
    else panic("there are three")

  slant = any_vector(edit rng, 10.0).map(F64.round)
  Lattice([as_point(a), as_point(b + a * slant.x), as_point(c + a * slant.y + b * slant.z)])
}

// Returns whether the shortcut answered, having checked any answer that it gave.
fn answers(exact: Lattice, quick: Shortcut, from: Vec3<F64>, to: Vec3<F64>) -> Bool {
  found = quick.displacement(as_point(from), as_point(to)) else return false
  expected = exact.displacement(as_point(from), as_point(to))
  expect found.shift == expected.shift
  error = as_vector(found.vector) - as_vector(expected.vector)
  noise = 1e-13 * (to - from).length()
  expect error.length() <= noise

  // Rounding seldom does its worst, so a right answer isn't enough. The copy has to be so far from
  // every tie that it would be right even then.
  for step in exact.steps() {
    along = as_vector(step.vector)
    reach = as_vector(expected.vector).dot(along).abs() / along.length()
    expect reach + noise < along.length() / 2.0
  }

  true
}

test "it answers for ordinary points, near and far, as the exact search does" {
  var rng = random.new(each(0..100))
  exact = any_lattice(edit rng, 2.0)
  quick = Shortcut.of_box(exact.short_edges(), exact.steps()) else panic("the box is ordinary")
  for _ in 0..50 {
    distance = quick.edges[0].span * power_of_ten(edit rng, -2.0, 5.0)
    expect answers(exact, quick, any_vector(edit rng, distance), any_vector(edit rng, distance))
  }
}

test "it's never wrong about a point that's almost halfway between two copies" {
  var rng = random.new(each(0..100)), answered = 0
  exact = any_lattice(edit rng, 5.0)
  quick = Shortcut.of_box(exact.short_edges(), exact.steps()) else panic("the box is ordinary")
  for step in quick.steps {
    for _ in 0..20 {
      from = any_vector(edit rng, step.span)
      boxes_away = quick.edges[rng.below(3)].vector * power_of_ten(edit rng, -2.0, 6.0).round()
      nudge = rng.normal() * power_of_ten(edit rng, -18.0, -2.0)
      answered += Int(answers(exact, quick, from, from + boxes_away + step.vector * (0.5 + nudge)))
    }
  }

  // The points fall on both sides of the margin.
  expect 0 < answered < 140
}

// Cubic, face-centered, body-centered and hexagonal boxes, in which many steps are equally long.
const crystals = [
  [[1.0, 0.0, 0.0], [0.0, 1.0, 0.0], [0.0, 0.0, 1.0]],
  [[0.0, 0.5, 0.5], [0.5, 0.0, 0.5], [0.5, 0.5, 0.0]],
  [[-0.5, 0.5, 0.5], [0.5, -0.5, 0.5], [0.5, 0.5, -0.5]],
  [[1.0, 0.0, 0.0], [-0.5, 0.8660254037844386, 0.0], [0.0, 0.0, 1.632993161855452]],
]

// Scales a crystal and mirrors it in some plane, so that rounding decides which step is shortest.
fn tilted(edit rng: Rng, crystal: [[F64; 3]; 3]) -> Lattice {
  size = power_of_ten(edit rng, -89.0, 89.0)
  normal = any_vector(edit rng, 1.0)
  var edges = crystal
  for edit edge in edges {
    given = as_vector(edge)
    edge = as_point((given - normal * (2.0 * given.dot(normal) / normal.length_squared())) * size)
  }

  Lattice(edges)
}

test "it's never wrong in a crystal, where a point can tie with several copies at once" {
  var rng = random.new(each(0..25)), answered = 0
  exact = tilted(edit rng, crystals[each(0..4)])
  quick = Shortcut.of_box(exact.short_edges(), exact.steps()) else panic("the box is ordinary")
  for step in quick.steps {
    for other in quick.steps {
      from = any_vector(edit rng, step.span / 10.0)
      site = (step.vector + other.vector) / F64(rng.between(2, 4))
      nudge = any_vector(edit rng, step.span) * power_of_ten(edit rng, -20.0, -8.0)
      answered += Int(answers(exact, quick, from, from + site + nudge))
    }
  }

  expect 0 < answered < 49
}

test "a box that floats can't be trusted with has no shortcut" {
  (size, slant): (F64, F64) = each((1e-100, 0.0), (1e100, 0.0), (1.0, 1e8), (1.0, -1e8))
  exact = Lattice([[size, 0.0, 0.0], [slant, size, 0.0], [0.0, 0.0, size]])
  expect Shortcut.of_box(exact.short_edges(), exact.steps()) is none
}

test "shifts are exact at the largest slant and distance that it accepts" {
  slant = F64(max_count - 3)
  exact = Lattice([[1.0, 0.0, 0.0], [slant, 1.0, 0.0], [0.0, 0.0, 1.0]])
  quick = Shortcut.of_box(exact.short_edges(), exact.steps()) else panic("the slant is in range")
  expect answers(exact, quick, Vec3.zero(), vec3(0.25, F64(max_count) - 0.75, 0.0))
  expect not answers(exact, quick, Vec3.zero(), vec3(0.25, F64(max_count) + 0.75, 0.0))
}
