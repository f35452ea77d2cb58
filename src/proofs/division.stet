// Why Algorithm D works.
part of division

proof fn bit_width_is_bit_size(x: u64) { claim x.bit_width() == big.bit_size(x) }

// D1 sets the divisor's top bit, and doesn't make it longer.
pub proof fn shift_normalizes(run: Run) {
  require run.is_valid()
  claim 0 <= run.shift() < run.width
  claim has_length(run.width, run.divisor * run.scale(), run.n)
  claim 2 * (run.divisor * run.scale() / place(run.width, run.n - 1)) >= radix(run.width)

  (unit, base) = (place(run.width, run.n - 1), radix(run.width))
  top = run.divisor / unit
  quotient_bound(run.divisor, unit, 1)
  bits = big.bit_size(top)
  big.bit_size_at_most(top, run.width)
  big.bit_size_lower_bound(top)
  big.bit_size_upper_bound(top)
  big.exponents_add(2, bits, run.shift())
  prove (top + 1) * run.scale() <= base <= 2 * top * run.scale()

  mul_monotonic(top * unit, run.divisor, run.scale())
  big.at_most_quotient(top * run.scale(), run.divisor * run.scale(), unit)
}

// Shifting both operands keeps the quotient, and shifts the remainder.
pub proof fn scaling_keeps_quotient(dividend: Int, divisor: Int, scale: Int) {
  require dividend >= 0, divisor > 0, scale > 0
  claim divisor * scale > 0 and dividend * scale / (divisor * scale) == dividend / divisor
  claim dividend * scale % (divisor * scale) == dividend % divisor * scale
  claim dividend % divisor * scale / scale == dividend % divisor
}

// The quotient has room in m - n + 1 words, so nothing is taken out above the first window.
pub proof fn quotient_fits(run: Run) {
  require run.is_valid()

  spec above = place(run.width, run.m - run.n + 1)
  claim run.dividend / run.divisor < above
  claim 0 <= run.dividend * run.scale() / above < run.divisor * run.scale()

  numbers.places_multiply(run.width, run.m - run.n + 1, run.n - 1)
  prove run.dividend < above * run.divisor
}

// A window is the last pass's remainder with one more word, and it gives a word of the quotient.
pub proof fn window_follows(run: Run, position: Int) {
  require run.is_valid(), position >= 0

  spec pass = run.pass(position)
  spec shifted = run.dividend * run.scale()
  claim pass.is_valid()
  claim pass.window
    == word_at(run.width, shifted, position)
      + radix(run.width) * (shifted / place(run.width, position + 1) % pass.divisor)
  claim pass.window % pass.divisor == shifted / place(run.width, position) % pass.divisor
  claim pass.digit() == word_at(run.width, run.dividend / run.divisor, position)

  shift_normalizes(run)
  (unit, base) = (place(run.width, position), radix(run.width))
  head = shifted / unit
  big.division_by_product(shifted, unit, base)
  numbers.low_of_low(head, base, pass.divisor)
  numbers.low_of_low(head, pass.divisor, base)
  scaling_keeps_quotient(run.dividend, run.divisor, run.scale())
  big.division_by_product(shifted, unit, pass.divisor)
  big.division_by_product(shifted, pass.divisor, unit)
}

// Leaving out both numbers' low words never makes an estimate too low.
pub proof fn heads_overestimate(pass: Pass, count: Int) {
  require pass.is_valid(), 1 <= count <= pass.n
  claim pass.divisor_head(count) > 0 and pass.window_head(count) >= 0
  claim 0 <= pass.digit() <= pass.window_head(count) / pass.divisor_head(count)
  claim pass.window_head(count) < radix(pass.width) * (pass.divisor_head(count) + 1)

  unit = place(pass.width, pass.n - count)
  numbers.place_grows(pass.width, pass.n - count, pass.n - 1)
  mul_monotonic(pass.divisor_head(count) * unit, pass.divisor, pass.digit())
  mul_monotonic(pass.divisor, (pass.divisor_head(count) + 1) * unit, radix(pass.width))
}

// D3 leaves the right digit or one more, so one add-back is always enough.
pub proof fn estimate_is_close(pass: Pass) {
  require pass.is_valid()
  claim 0 <= pass.digit() <= pass.tried() <= pass.digit() + 1
  claim pass.tried() < radix(pass.width)
  claim if pass.n <= 2 { pass.tried() == pass.digit() }

  quotient_bound(pass.window, pass.divisor, radix(pass.width))
  if pass.n > 1 {
    heads_overestimate(pass, 2)
    (unit, tried) = (place(pass.width, pass.n - 2), pass.tried())
    (top, head) = (pass.divisor_head(2), pass.window_head(2))
    big.at_most_quotient(radix(pass.width), pass.divisor, unit)
    if tried > 0 {
      mul_monotonic(pass.divisor, (top + 1) * unit, tried - 1)
      mul_monotonic((tried - 1) * (top + 1), head, unit)
      big.at_most_quotient(tried - 1, pass.window, pass.divisor)
    }
  }
}

// The words that D3 reads.
proof fn heads_are_top_words(width: Width, window: [u64], divisor: [u64]) {
  require is_window(width, window, divisor)

  spec pass = pass_of(width, window, divisor)
  spec size = divisor.size
  claim pass.divisor_head(1) == divisor[size - 1]
  claim pass.window_head(1) == window[size] * radix(width) + window[size - 1]
  claim window[size] <= divisor[size - 1]
  claim if size > 1 {
    word_at(width, pass.divisor, size - 2) == divisor[size - 2]
      and word_at(width, pass.window, size - 2) == window[size - 2]
  }

  claim if size > 1 {
    pass.divisor_head(2) == pass.divisor_head(1) * radix(width) + divisor[size - 2]
      and pass.window_head(2) == pass.window_head(1) * radix(width) + window[size - 2]
  }

  numbers.top_word(width, divisor)
  numbers.top_word(width, window)
  numbers.head_splits(width, pass.window, size - 1)
  numbers.word_of_value(width, window, size - 1)
  heads_overestimate(pass, 1)
  if size > 1 {
    numbers.head_splits(width, pass.window, size - 2)
    numbers.word_of_value(width, window, size - 2)
    numbers.head_splits(width, pass.divisor, size - 2)
    numbers.word_of_value(width, divisor, size - 2)
  }
}

// D3's test only needs r-hat and two more words, and can't fail once r-hat has outgrown a word.
proof fn test_in_words(width: Width, window: [u64], divisor: [u64], guess: Int) {
  require is_window(width, window, divisor), divisor.size > 1, guess >= 0

  spec pass = pass_of(width, window, divisor)
  spec second = divisor[divisor.size - 2]
  claim pass.margin(guess)
    == pass.rest(guess) * radix(width) + window[divisor.size - 2] - guess * second
  claim if pass.rest(guess) < 0 { pass.margin(guess) < 0 }
  claim if pass.rest(guess) >= radix(width) { guess < radix(width) and pass.margin(guess) > 0 }

  (base, top) = (radix(width), pass.divisor_head(1))
  heads_are_top_words(width, window, divisor)
  big.multiply_both_sides(guess, pass.divisor_head(2), top * base + second)
  if pass.rest(guess) < 0 { mul_monotonic(pass.rest(guess), -1, base) }
  if pass.rest(guess) >= base {
    mul_monotonic(min(base, guess), guess, top)
    prove guess < base
    mul_monotonic(guess, base, second)
  }
}

// D3 ends at the highest guess below B that passes its test.
proof fn guess_is_tried(pass: Pass, guess: Int) {
  require pass.is_valid(), pass.n > 1, 0 <= guess < radix(pass.width)
  require pass.margin(guess) >= 0, guess + 1 == radix(pass.width) or pass.margin(guess + 1) < 0
  claim guess == pass.tried()

  heads_overestimate(pass, 2)
}

// Comparing two pairs of words is comparing the numbers that they stand for.
proof fn pairs_compare(base: Int, a: (u64, u64), b: (u64, u64)) {
  require a.1 < base, b.1 < base
  claim (a <= b) == (a.0 * base + a.1 <= b.0 * base + b.1)
  claim (a == b) == (a.0 * base + a.1 == b.0 * base + b.1)
}

// Shifting a word left leaves room at the bottom for the bits that left the word below.
proof fn shifted_word_has_room(
  width: Width,
  shift: Int,
  next: u64,
  high: u64,
  low: u64,
  carry: u64,
) {
  require 0 <= shift < width, next < radix(width), carry < power(2, shift), low < radix(width)
  require high * radix(width) + low == next * power(2, shift)
  claim high < power(2, shift) and low | carry == low + carry and low + carry < radix(width)

  big.exponents_add(2, shift, width - shift)
  word.or_adds(carry, low, shift)
}

// A word carries if its own sum does, or if it passes on the carry that came in.
pub proof fn carry_follows(sum: Sum, index: Int) {
  require sum.left >= 0, sum.right >= 0, index >= 0

  spec left = word_at(sum.width, sum.left, index)
  spec right = word_at(sum.width, sum.right, index)
  spec starts = if sum.subtracts { left < right } else { left + right >= radix(sum.width) }
  claim sum.carries_into(index + 1) == (starts or sum.passes_on(index))

  unit = place(sum.width, index)
  numbers.remainder_grows(sum.width, sum.left, index)
  numbers.remainder_grows(sum.width, sum.right, index)
  excess = if sum.subtracts { right - left } else { left + right + 1 - radix(sum.width) }
  if excess < 0 { mul_monotonic(excess, -1, unit) }
}

// D4 works out the product a word at a time. The carry is what the lower words add to the rest.
proof fn product_word(
  width: Width,
  divisor: [u64],
  digit: Int,
  index: Int,
  carry_in: Int,
  carry: Int,
  low: Int,
) {
  spec whole = value(width, divisor)

  require are_words(width, divisor), digit >= 0, 0 <= index < divisor.size
  require digit * whole / place(width, index) == carry_in + digit * (whole / place(width, index))
  require 0 <= low < radix(width), carry * radix(width) + low == digit * divisor[index] + carry_in

  claim word_at(width, digit * whole, index) == low
  claim digit * whole / place(width, index + 1) == carry + digit * (whole / place(width, index + 1))

  above = whole / place(width, index + 1)
  numbers.word_of_value(width, divisor, index)
  numbers.head_splits(width, whole, index)
  division_is_unique(digit * whole / place(width, index), radix(width), carry + digit * above, low)
  big.division_by_product(digit * whole, place(width, index), radix(width))
}

// The first estimate is at most B + 1, and D3 never raises it.
pub proof fn first_is_bounded(pass: Pass) {
  require pass.is_valid()
  claim pass.tried() <= pass.first() <= radix(pass.width) + 1

  (base, top) = (radix(pass.width), pass.divisor_head(1))
  heads_overestimate(pass, 1)
  if pass.n > 1 {
    heads_overestimate(pass, 2)
    numbers.head_splits(pass.width, pass.window, pass.n - 2)
    numbers.head_splits(pass.width, pass.divisor, pass.n - 2)
    mul_monotonic(base * top, pass.divisor_head(2), pass.tried())
    prove pass.tried() * top * base < (pass.window_head(1) + 1) * base
    big.at_most_quotient(pass.tried(), pass.window_head(1), top)
  }
}

// The reciprocal step leaves just what Knuth's D3 does.
pub proof fn reciprocal_gives_tried(pass: Pass) {
  require pass.is_valid()
  claim pass.heads().is_valid() and pass.heads().digit() == pass.tried()

  (width, base, k) = (pass.width, radix(pass.width), min(pass.n, 2))
  reciprocal.small_places(width)
  heads_overestimate(pass, k)
  numbers.places_multiply(width, k, pass.n - k)
  quotient_bound(pass.divisor, place(width, pass.n - k), place(width, k))
  if k == 2 {
    numbers.head_splits(width, pass.divisor, pass.n - 2)
    mul_monotonic(base, 2 * pass.divisor_head(1), base)
  }

  reciprocal.step_is_exact(pass.heads())
}

proof fn heads_are_slices(width: Width, window: [u64], divisor: [u64], low: Int, v: u64) {
  require is_window(width, window, divisor), low == max(divisor.size - 2, 0)

  spec heads = pass_of(width, window, divisor).heads()
  claim reciprocal.heads_of(width, v, window[low..], divisor[low..]) == Heads { ..heads, v }

  numbers.parts_of_value(width, window, low)
  numbers.parts_of_value(width, divisor, low)
}

proof fn window_gives_reciprocal(width: Width, window: [u64], d: [u64]) {
  spec base = radix(width)

  require are_words(width, d), 1 <= d.size <= 2, 2 * d[d.size - 1] >= base
  require window.size == d.size + 1, window[0] == base - 1
  require every i in 1..window.size { window[i] == base - 1 - d[i - 1] }

  claim is_window(width, window, d)
  claim pass_of(width, window, d).tried() == reciprocal_of(width, d.size, value(width, d))

  (size, divisor) = (place(width, d.size), value(width, d))
  reciprocal.small_places(width)
  numbers.top_word(width, d)
  prove divisor == d[0] + if d.size == 2 { base * d[1] } else { 0 }
  prove value(width, window)
    == window[0] + base * window[1] + if d.size == 2 { base * base * window[2] } else { 0 }
  prove value(width, window) == base * size - 1 - base * divisor
  mul_monotonic(size, 2 * divisor, base)
  pass = pass_of(width, window, d)
  estimate_is_close(pass)
  division_is_unique(base * size - 1, divisor, base + pass.digit(), pass.window % divisor)
}
