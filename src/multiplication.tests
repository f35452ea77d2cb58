test "the answer is that of big integers" (width: Width, a_bits: List<u64>, b_bits: List<u64>) {
  a = a_bits.map(bits => bits & word.all_ones(width))
  b = b_bits.map(bits => bits & word.all_ones(width))
  product = multiply(width, a, b).product
  expect word.to_number(width, product) == word.to_number(width, a).mul(word.to_number(width, b))
}

test "a carry that ripples, worked by hand" {
  // 0x556 times 3 is 0x1002.
  trace = multiply(4, [6, 5, 5], [3, 0])
  expect trace.product == [2, 0, 0, 1, 0]
  expect trace.rows == [Row { position: 0, zeros: 2, carry: 1 }, Row { position: 1, skipped: true }]
}

test "all ones fill both words of a step, even with 64 bits" {
  ones = u64.max_value()
  trace = multiply(64, [ones, ones, ones], [ones, ones])
  expect trace.product == [1, 0, ones, ones - 1, ones]
  expect trace.rows[1].first_largest_step == 1 and trace.rows[1].carry == ones
}
