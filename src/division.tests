// Generated words are mostly extreme ones, since others hardly ever need a correction.
type Pick = near_zero(Bool) | near_half(Bool) | near_base(Bool) | other(u64)

fn Pick.word(self, width: Width) -> u64 {
  match self {
    :near_zero(is_off) => u64(is_off)
    :near_half(is_off) => word.top_bit(width) - u64(is_off)
    :near_base(is_off) => word.all_ones(width) - u64(is_off)
    :other(bits) => bits & word.all_ones(width)
  }
}

test "the answer is that of big integers" (
  algorithm: Algorithm,
  width: Width,
  a: List<Pick>,
  b: List<Pick>,
  top: Pick,
) {
  divisor = b.map(pick => pick.word(width)) + [max(top.word(width), 1)]
  var dividend = a.map(pick => pick.word(width))
  if dividend.size < divisor.size { dividend.grow_to(divisor.size, top.word(width)) }

  trace = divide(algorithm, width, dividend, divisor)
  some(expected) = word.to_number(width, dividend).div_rem(word.to_number(width, divisor))
    else panic("the divisor isn't zero")
  expect word.to_number(width, trace.quotient) == expected.quotient
  expect word.to_number(width, trace.remainder) == expected.remainder
}

test "an add-back, worked by hand" {
  // 0x4000 over 0x801: 0x40 over 8 suggests 8, and the second word, 0, raises no objection.
  trace = divide(:knuth, 4, [0, 0, 0, 4], [1, 0, 8])
  expect trace.quotient == [7, 0] and trace.remainder == [9, 15, 7]
  expect trace.steps[0].add_back is none

  step = trace.steps[1]
  expect step.choice
    == :knuth(KnuthEstimate { first: 8, corrected: 8, tied: true, rest_misleads: false })
  expect step.subtraction == Chain { ripple: 2, escapes: true }
  expect step.add_back == Chain { ripple: 0, escapes: true }  // 0xfff8 + 0x801

  // In 0xffff + 0x801, the lowest word carries too.
  expect divide(:knuth, 4, [7, 0, 0, 4], [1, 0, 8]).steps[1].add_back
    == Chain { ripple: 1, escapes: true }
}

test "an estimate of B + 1 is corrected twice, even with 64 bits" {
  ones = u64.max_value()
  trace = divide(:knuth, 64, [0, ones - 1, 1 << 63], [ones, 1 << 63])
  :knuth(estimate) = trace.steps[1].choice else panic("it isn't Knuth's D3")
  expect estimate.first == word.base(64) + 1 and estimate.corrected == ones
}

test "the reciprocal is that of the divisor's top two words, after the shift" {
  expect divide(:reciprocal, 8, [0, 0, 1], [0x80, 0xe8, 0x40]).reciprocal
    == Reciprocal { v: 0xf8, of_top_word: 0xfc }
  expect divide(:reciprocal, 64, [1], [1]).reciprocal?.v == u64.max_value()
  expect divide(:reciprocal, 64, [1], [u64.max_value()]).reciprocal?.v == 1
  expect divide(:knuth, 64, [1], [1]).reciprocal is none
}

test "both operands are shifted, and the remainder is shifted back" {
  trace = divide(:knuth, 4, [15, 15], [3])
  expect trace.shift == 2 and trace.spill == 3 and trace.divisor == [12]
  expect divide(:knuth, 4, [14, 15], [3]).remainder == [2]
}
