// Why Algorithm D works.
part of division

proof fn bit_width_is_bit_size(x: u64) { claim x.bit_width() == big.bit_size(x) }

// D1 sets the divisor's top bit, and doesn't make it longer.
pub proof fn shift_normalizes(run: Run) {
  require run.is_valid()
  claim 0 <= run.shift() < run.width
  claim has_length(run.width, run.divisor * run.scale(), run.n)
  claim 2 * (run.divisor * run.scale() / place(run.width, run.n - 1)) >= radix(run.width)

  (unit, base) = (place(run.width, run.n - 1), radix(run.width))
  top = run.divisor / unit
  quotient_bound(run.divisor, unit, 1)
  bits = big.bit_size(top)
  big.bit_size_at_most(top, run.width)
  big.bit_size_lower_bound(top)
  big.bit_size_upper_bound(top)
  big.exponents_add(2, bits, run.shift())
  prove (top + 1) * run.scale() <= base <= 2 * top * run.scale()

  mul_monotonic(top * unit, run.divisor, run.scale())
  big.at_most_quotient(top * run.scale(), run.divisor * run.scale(), unit)
}

// Shifting both operands keeps the quotient, and shifts the remainder.
pub proof fn scaling_keeps_quotient(dividend: Int, divisor: Int, scale: Int) {
  require dividend >= 0, divisor > 0, scale > 0
  claim divisor * scale > 0 and dividend * scale / (divisor * scale) == dividend / divisor
  claim dividend * scale % (divisor * scale) == dividend % divisor * scale
  claim dividend % divisor * scale / scale == dividend % divisor
}

// The quotient has room in m - n + 1 words, so nothing is taken out above the first window.
pub proof fn quotient_fits(run: Run) {
  require run.is_valid()

  spec above = place(run.width, run.m - run.n + 1)
  claim run.dividend / run.divisor < above
  claim 0 <= run.dividend * run.scale() / above < run.divisor * run.scale()

  numbers.places_multiply(run.width, run.m - run.n + 1, run.n - 1)
  prove run.dividend < above * run.divisor
}

// A window is the last pass's remainder with one more word, and it gives a word of the quotient.
pub proof fn window_follows(run: Run, position: Int) {
  require run.is_valid(), position >= 0

  spec pass = run.pass(position)
  spec shifted = run.dividend * run.scale()
  claim pass.is_valid()
  claim pass.window
    == word_at(run.width, shifted, position)
      + radix(run.width) * (shifted / place(run.width, position + 1) % pass.divisor)
  claim pass.window % pass.divisor == shifted / place(run.width, position) % pass.divisor
  claim pass.digit() == word_at(run.width, run.dividend / run.divisor, position)

  shift_normalizes(run)
  (unit, base) = (place(run.width, position), radix(run.width))
  head = shifted / unit
  big.division_by_product(shifted, unit, base)
  numbers.low_of_low(head, base, pass.divisor)
  numbers.low_of_low(head, pass.divisor, base)
  scaling_keeps_quotient(run.dividend, run.divisor, run.scale())
  big.division_by_product(shifted, unit, pass.divisor)
  big.division_by_product(shifted, pass.divisor, unit)
}

// Shifting a word left leaves room at the bottom for the bits that left the word below.
proof fn shifted_word_has_room(
  width: Width,
  shift: Int,
  next: u64,
  high: u64,
  low: u64,
  carry: u64,
) {
  require 0 <= shift < width, next < radix(width), carry < power(2, shift), low < radix(width)
  require high * radix(width) + low == next * power(2, shift)
  claim high < power(2, shift) and low | carry == low + carry and low + carry < radix(width)

  big.exponents_add(2, shift, width - shift)
  word.or_adds(carry, low, shift)
}

// A word carries if its own sum does, or if it passes on the carry that came in.
pub proof fn carry_follows(sum: Sum, index: Int) {
  require sum.left >= 0, sum.right >= 0, index >= 0

  spec left = word_at(sum.width, sum.left, index)
  spec right = word_at(sum.width, sum.right, index)
  spec starts = if sum.subtracts { left < right } else { left + right >= radix(sum.width) }
  claim sum.carries_into(index + 1) == (starts or sum.passes_on(index))

  unit = place(sum.width, index)
  numbers.remainder_grows(sum.width, sum.left, index)
  numbers.remainder_grows(sum.width, sum.right, index)
  excess = if sum.subtracts { right - left } else { left + right + 1 - radix(sum.width) }
  if excess < 0 { mul_monotonic(excess, -1, unit) }
}

// D4 works out the product a word at a time. The carry is what the lower words add to the rest.
proof fn product_word(
  width: Width,
  divisor: [u64],
  digit: Int,
  index: Int,
  carry_in: Int,
  carry: Int,
  low: Int,
) {
  spec whole = value(width, divisor)

  require are_words(width, divisor), digit >= 0, 0 <= index < divisor.size
  require digit * whole / place(width, index) == carry_in + digit * (whole / place(width, index))
  require 0 <= low < radix(width), carry * radix(width) + low == digit * divisor[index] + carry_in

  claim word_at(width, digit * whole, index) == low
  claim digit * whole / place(width, index + 1) == carry + digit * (whole / place(width, index + 1))

  above = whole / place(width, index + 1)
  numbers.word_of_value(width, divisor, index)
  numbers.head_splits(width, whole, index)
  division_is_unique(digit * whole / place(width, index), radix(width), carry + digit * above, low)
  big.division_by_product(digit * whole, place(width, index), radix(width))
}
