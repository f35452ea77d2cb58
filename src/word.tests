fn two_words(width: Width, high: u64, low: u64) -> Nat {
  Nat.from_u64(high).shl(width).add(Nat.from_u64(low))
}

fn check_operations(width: Width, a: u64, b: u64) {
  (sum, carried) = add(width, a, b)
  expect sum <= all_ones(width)
  expect i128(sum) + base(width) * Int(carried) == i128(a) + b

  (difference, borrowed) = subtract(width, a, b)
  expect difference <= all_ones(width)
  expect i128(difference) - base(width) * Int(borrowed) == i128(a) - b

  (high, low) = multiply(width, a, b)
  expect low <= all_ones(width)
  expect two_words(width, high, low) == Nat.from_u64(a).mul(Nat.from_u64(b))

  if a < b {
    (quotient, remainder) = divide(width, a, low, b)
    expect remainder < b
    expect Nat.from_u64(quotient).mul(Nat.from_u64(b)).add(Nat.from_u64(remainder))
      == two_words(width, a, low)
  }
}

test "each operation agrees with big integers" (width: Width, a: u64, b: u64) {
  check_operations(width, a & all_ones(width), b & all_ones(width))
}

test "each operation is right on the extreme words of every width" {
  for width in 1..=64 {
    extremes = [0, 1, top_bit(width) - 1, top_bit(width), all_ones(width) - 1, all_ones(width)]
    for a in extremes {
      for b in extremes { check_operations(width, a, b) }
    }
  }
}

test "words convert to a number and back" (width: Width, bits: List<u64>) {
  words = bits.map(word => word & all_ones(width))
  var expected = Nat.zero()
  for word in reverse words { expected = expected.shl(width).add(Nat.from_u64(word)) }

  expect to_number(width, words) == expected
  expect from_number(width, expected, words.size) == words
}

expect hex(9, 10) == "00a"
