test "keys keep their order on both sides of each power of two" {
  round = Integer.from_int(each(1, -1)).shl(each(0, 1, 50, 51, 52, 53, 54, 63, 64, 65, 2_200))
  expect List.filled_by(19, at => key_of(round.add_int(at - 9))).is_sorted()
  expect key_of(round.abs().sub_int(1)) < key_of(round.abs())
}

test "keys tell how far apart their numbers are, at any size" {
  zeros: Size = each(0, 49, 50, 51, 52, 2_200)
  [a, b, c] =
    [-3, 1, 13].map(x => key_of(Integer.from_int(x).shl(zeros))) else panic("there are three")
  expect log2_distance(a, b) == F64(zeros + 2) and log2_distance(a, c) == F64(zeros + 4)
}

test "a key's rough value is its number with the last digits dropped, at any size" {
  zeros: Size = each(0, 1, 60, 63, 64, 75, 76, 2_200)
  leading = each(1, -1) * each(1 << 51, (1 << 52) - 1)
  key = key_of(Integer.from_int(leading).shl(zeros))
  expect rough_value(key, zeros) == leading and rough_value(key, zeros + 3) == leading / 8
  expect rough_value(key, zeros + each(52, 64, 500)) == 0
}
