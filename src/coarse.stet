// Ints that stand in for whole numbers of any size, and keep their order. Like a float's bits, a
// *key* has a number's leading digits and a count of the rest. Close numbers may share one.

import big { Integer, Nat }

// This leaves room to count 4,000 dropped digits, and a float has at most 2,098 in any units.
const kept_digits = 52
const keys_per_doubling = 1 << (kept_digits - 1)

pub fn key_of(number: Integer) -> Int {
  key = key_of_size(number.magnitude)
  if number.negative { -key } else { key }
}

fn key_of_size(size: Nat) -> Int {
  dropped = max(size.bit_length() - kept_digits, 0)
  leading = size.shr(dropped).to_u64() else panic("the other digits were dropped")
  dropped * keys_per_doubling + Int(leading)
}

// About how far apart two keys' numbers are. That may be beyond a float, so this is its logarithm.
pub fn log2_distance(low: Int, high: Int) -> F64 {
  halvings = max(dropped_from(low), dropped_from(high))
  (scaled(high, halvings) - scaled(low, halvings)).log2() + F64(halvings)
}

fn scaled(key: Int, halvings: Int) -> F64 {
  dropped = dropped_from(key)
  F64(key - key.sign() * dropped * keys_per_doubling).ldexp(dropped - halvings)
}

fn dropped_from(key: Int) -> Int { max(key.abs() / keys_per_doubling - 1, 0) }
