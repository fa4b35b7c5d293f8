// Why a key's rough value bounds the numbers on either side of it.

part of coarse

// Whether this, give or take the slack, is above all numbers with lower keys and below all those
// with higher ones. Both include the numbers that have this very key.
pub spec fn is_rough_value(rough: Int, key: Int, halvings: Size) -> Bool {
  opaque
  every number: SpecNumber { is_in_order(number.value, rough, key, halvings) }
}

spec fn is_in_order(number: Int, rough: Int, key: Int, halvings: Size) -> Bool {
  (spec_key(number) > key or number <= (rough + slack(halvings)) * power(2, halvings))
    and (spec_key(number) < key or number >= (rough - slack(halvings)) * power(2, halvings))
}

pub proof fn is_at_most(number: Int, rough: Int, key: Int, halvings: Size) {
  require is_rough_value(rough, key, halvings), spec_key(number) <= key
  claim number <= (rough + slack(halvings)) * power(2, halvings)
}

proof fn leading_digits_are_rough(leading: Int, dropped: Int, halvings: Size) {
  require 0 <= dropped <= halvings, 0 <= leading < 2 * keys_per_doubling
  require dropped == 0 or leading >= keys_per_doubling

  spec key = dropped * keys_per_doubling + leading
  spec rough = leading / power(2, halvings - dropped)
  claim is_rough_value(rough, key, halvings) and is_rough_value(-rough, -key, halvings)

  (least, most) = (leading * power(2, dropped), (leading + 1) * power(2, dropped) - 1)
  prove rough * power(2, halvings) <= least
      and most <= (rough + slack(halvings)) * power(2, halvings) by {
    big.exponents_add(2, halvings - dropped, dropped)
  }

  prove every number: SpecNumber {
    is_in_order(number.value, rough, key, halvings)
      and is_in_order(number.value, -rough, -key, halvings)
  } by {
    keys_bound_sizes(number.value.abs(), leading, dropped)
  }
}

proof fn keys_bound_sizes(size: Int, leading: Int, dropped: Int) {
  require size >= 0, dropped >= 0, 0 <= leading < 2 * keys_per_doubling
  require dropped == 0 or leading >= keys_per_doubling

  spec key = dropped * keys_per_doubling + leading
  claim size_key(size) >= 0 and (size_key(size) == 0) == (size == 0)
  claim if size_key(size) <= key { size < (leading + 1) * power(2, dropped) }
  claim if size_key(size) >= key { size >= leading * power(2, dropped) }

  leading_digits_fit(size)
}
