// Ints that stand in for whole numbers of any size, and keep their order. Like a float's bits, a
// *key* has a number's leading digits and a count of the rest. Close numbers may share one.

import big { Integer, Nat, bit_size, power }
import ./exact { SpecNumber }

part proofs/coarse

// This leaves room to count 4,000 dropped digits, and a float has at most 2,098 in any units.
const kept_digits = 52
const keys_per_doubling = 1 << (kept_digits - 1)

pub spec fn spec_key(number: Int) -> Int {
  opaque
  if number < 0 { -size_key(-number) } else { size_key(number) }
}

spec fn size_key(size: Int) -> Int {
  excess(size) * keys_per_doubling + size / power(2, excess(size))
}

spec fn excess(size: Int) -> Int { max(bit_size(size) - kept_digits, 0) }

pub fn key_of(number: Integer) -> Int {
  claim result == spec_key(number.value())

  if number.negative { -key_of_size(number) } else { key_of_size(number) }
}

fn key_of_size(number: Integer) -> Int {
  claim result == size_key(number.magnitude.value())

  dropped = max(number.magnitude.bit_length() - kept_digits, 0)

  // Most numbers are small enough to shift without allocating.
  leading = if dropped < 64 and number.to_i128() is some(small) {
    prove small.abs() == number.magnitude.value()
    proof big.power_of_two_is_shift(dropped)
    Int(small.abs() >> dropped)
  } else {
    Int(number.magnitude.shr(dropped).to_u64() else panic("the other digits were dropped"))
  }

  dropped * keys_per_doubling + leading
}

// How many of its number's digits a key leaves out.
pub fn dropped_count(key: Int) -> Int { max((key.abs() >> (kept_digits - 1)) - 1, 0) }

// Takes a key apart into its leading digits, without their sign, and its count of the rest.
inline fn split(key: Int) -> (Int, Int) {
  (size, dropped) = (key.abs(), dropped_count(key))
  (size - dropped * keys_per_doubling, dropped)
}

// About how far apart two keys' numbers are. That may be beyond a float, so this is its logarithm.
pub fn log2_distance(low_key: Int, high_key: Int) -> F64 {
  halvings = max(dropped_count(low_key), dropped_count(high_key))
  (float_value(high_key, halvings) - float_value(low_key, halvings)).log2() + F64(halvings)
}

// A key's number as a float, in units of 2^halvings.
fn float_value(key: Int, halvings: Int) -> F64 {
  (leading, dropped) = split(key)
  F64(key.sign() * leading).ldexp(dropped - halvings)
}

// A key's number, in units of 2^halvings, which can't be finer than the key is. It's off by at most
// `slack(halvings)` of them.
pub inline fn rough_value(key: Int, halvings: Size) -> Int {
  claim is_rough_value(result, key, halvings)

  (leading, dropped) = split(key)
  extra = Size(halvings - dropped)
  rough = leading >> min(extra, kept_digits)
  prove rough == leading / power(2, extra) by {
    big.power_of_two_is_monotonic(min(extra, kept_digits), extra)
  }

  proof leading_digits_are_rough(leading, dropped, halvings)
  if key < 0 { -rough } else { rough }
}

pub fn slack(halvings: Size) -> Int { min(halvings, 1) }

pub proof fn keys_keep_order(low: Int, high: Int) {
  require low <= high
  claim spec_key(low) <= spec_key(high)

  if low >= 0 { size_keys_keep_order(low, high) }
  if high < 0 { size_keys_keep_order(-high, -low) }
}

proof fn size_keys_keep_order(low: Int, high: Int) {
  require 0 <= low <= high
  claim size_key(low) <= size_key(high)

  big.bit_size_upper_bound(high)
  big.bit_size_at_most(low, bit_size(high))
  leading_digits_fit(low)
  leading_digits_fit(high)
}

proof fn leading_digits_fit(size: Int) {
  require size >= 0
  claim size / power(2, excess(size)) < 2 * keys_per_doubling
  claim excess(size) == 0 or size / power(2, excess(size)) >= keys_per_doubling

  big.bit_size_upper_bound(size)
  big.power_of_two_is_monotonic(bit_size(size), excess(size) + kept_digits)
  if excess(size) > 0 { big.bit_size_lower_bound(size) }
}
