// Sums of shifts, which are exact or else refused.

import ./problem { Problem }

pub fn plus<n>(first: [Int; n], second: [Int; n]) -> [Int; n] {
  claim if succeeds {
    every edge in 0..n { result[edge] == first[edge] + second[edge] }
  }

  var sum = first
  for edge in 0..n {
    sum[edge] = first[edge].checked_add(second[edge]) else fail Problem.too_far
  }

  sum
}

pub fn minus<n>(first: [Int; n], second: [Int; n]) -> [Int; n] {
  claim if succeeds {
    every edge in 0..n { result[edge] == first[edge] - second[edge] }
  }

  var rest = first
  for edge in 0..n {
    rest[edge] = first[edge].checked_sub(second[edge]) else fail Problem.too_far
  }

  rest
}
