import ./helpers { words }

test "the step gives U over d, but at most B - 1, for all small operands" {
  (width, k) = each((1, 1), (2, 1), (5, 1), (7, 1), (1, 2), (2, 2), (3, 2), (4, 2))
  b = 1 << width
  for d in b.pow(k) / 2..b.pow(k) {
    v = u64((b.pow(k + 1) - 1) / d - b)
    for u in 0..b * (d + k - 1) {
      found = estimate_heads(width, v, words(width, u, k + 1), words(width, d, k))
      expect (u, d, found?.adjusted()) == (u, d, if u / d < b { i128(u / d) } else { none })
    }
  }
}

test "a lowering, worked by hand" {
  // P is 0x24 * 1 + 0x160, and r is 0x160 - 2 * 0xe0, modulo B.
  expect estimate_heads(8, 0x24, [0x60, 1], [0xe0]) == ReciprocalEstimate {
    whole: 1,
    fraction: 0x84,
    lowering_tied: false,
    lowered: true,
    rest: (0, 0x80),
    raising_tied: false,
    nearly_raised: false,
    raised: false,
  }
}

test "an estimate of B is lowered, even with 64 bits" {
  ones = u64.max_value()
  found =
    estimate_heads(64, 0, [ones, ones - 1, ones], [ones, ones]) else panic("step 1 doesn't apply")
  expect found.first() == word.base(64) and found.adjusted() == ones
  expect found.fraction == ones - 1 and not found.lowering_tied and found.rest == (ones, ones - 1)
}
