// What a division needs for each of its events.
import big { power }
import ../division
import ../division_meanings { Pass, Run }
import ../events { Event }
import ../knuth
import ../reciprocal
import ../word { place, radix, word_at }
import ./numbers
import ./reciprocal_limits

pub proof fn needs(run: Run, event: Event) {
  require run.is_valid(), run.triggers(event)

  spec (width, m, n) = (run.width, run.m, run.n)
  claim match event {
    :shift_spills => width >= 2
    :largest_remainder => width >= 2 or n >= 2
    :zero_digit => m > n
    :add_back_first | :add_back_last => n >= 3
    :add_back_twice => n >= 3 and m > n and m >= 5 and width >= 2
    else => has_room(run, event)
  }

  // Most events are those of a single pass.
  prove every j in 0..m - n + 1 {
    if run.pass(j).triggers(event) { has_room(run, event) }
  } by {
    pass_needs(run, j, event)
  }

  prove every j in 0..m - n + 1 {
    if run.pass(j).adds_back() { n >= 3 }
  } by {
    pass_needs(run, j, :add_back)
  }

  prove every j in 0..m - n {
    if run.pass(j + 1).adds_back() and run.pass(j).adds_back() { m >= 5 and width >= 2 }
  } by {
    twice_needs(run, j)
  }
}

// This is for the events that can happen at any digit.
spec fn has_room(run: Run, event: Event) -> Bool {
  (width, m, n) = (run.width, run.m, run.n)
  match event {
    :one_correction | :rest_overflows | :test_ties | :borrow_ripples => n >= 2
    :estimate_base | :estimate_above_base => n >= 2 and m > n
    :base_corrected_twice => n >= 2 and m > n and width >= 2
    :two_corrections => n >= 2 and m >= 3 and width >= 3
    :largest_product => m > n or n >= 4 or width == 1
    :add_back | :add_back_to_zero | :add_back_ripples | :addend_wraps | :subtrahend_wraps => n >= 3
    :add_back_corrected => n >= 3 and width >= 3
    :add_back_from_base => n >= 3 and m > n and width >= 2
    :reciprocal_zero | :lowering_ties | :raising_nearly => n >= 2
    :reciprocal_drops_four => n >= 2 and width >= 5
    :reciprocal_ties => n >= 2 and width >= 4
    :top_words_equal => n >= 3 and m > n
    :estimate_wraps => m > n and (width >= 2 or n >= 2)
    :raised => m >= 2 and (n >= 2 or width >= 5) and width >= 4
    :lowered_and_raised | :raising_ties => m >= 2 and (n >= 2 or width >= 5) and width >= 3
    :add_back_raised => n >= 3 and width >= 3
    else => true
  }
}

proof fn pass_needs(run: Run, position: Int, event: Event) {
  require run.is_valid(), 0 <= position <= run.m - run.n, run.pass(position).triggers(event)
  claim has_room(run, event)

  if event.only_in == :reciprocal {
    reciprocal_needs(run, position, event)
  } else {
    knuth_needs(run, position, event)
  }
}

proof fn knuth_needs(run: Run, position: Int, event: Event) {
  require run.is_valid(), 0 <= position <= run.m - run.n, run.pass(position).triggers(event)
  require event.only_in != :reciprocal
  claim has_room(run, event)

  pass = run.pass(position)
  division.window_follows(run, position)
  knuth.estimate_is_close(pass)
  small_estimate_is_close(pass)
  prove if run.width <= 2 { radix(run.width) == 2 * run.width }
  prove not pass.subtraction().wraps(0)
  if run.m == run.n { first_digit_is_small(run) }
  if run.m == 2 and run.n == 2 { short_estimate_is_close(run) }
  if run.m == run.n and run.n < 4 and run.width > 1 and pass.tried() == radix(run.width) - 1 {
    no_word_is_largest(run)
  }
}

// Once an estimate has been lowered, r-hat is at least B / 2. So it can only still be too high if
// it's above B / 2 itself.
proof fn small_estimate_is_close(pass: Pass) {
  require pass.is_valid()
  claim if 2 * (pass.first() - 1) <= radix(pass.width) { pass.first() - 1 <= pass.digit() }

  (unit, top, guess) = (place(pass.width, pass.n - 1), pass.divisor_head(1), pass.first() - 1)
  if 0 <= guess <= top {
    mul_monotonic(pass.divisor, (top + 1) * unit, guess)
    mul_monotonic(guess * (top + 1), pass.window_head(1), unit)
  }
}

// After a shift of s bits, the first digit's estimate is below 2^(s + 1), and the divisor's lowest
// word is at most B - 2^s. So the two can't both be large.
proof fn first_digit_is_small(run: Run) {
  require run.is_valid()

  spec (pass, base, scale) = (run.pass(run.m - run.n), radix(run.width), run.scale())
  claim pass.is_valid() and pass.window < place(run.width, run.n) * scale
  claim 0 <= pass.tried() <= pass.first() < 2 * scale <= base
  claim 0 <= pass.divisor % base <= base - scale
  claim 2 * pass.first() * (pass.divisor % base) <= base * base - 2 * (pass.divisor % base)

  division.shift_normalizes(run)
  knuth.first_is_bounded(pass)

  below = place(run.width, run.m - run.n)
  numbers.places_multiply(run.width, run.m - run.n, run.n)
  mul_monotonic(run.dividend + 1, place(run.width, run.m), scale)
  quotient_bound(run.dividend * scale, below, place(run.width, run.n) * scale)
  quotient_bound(pass.window, place(run.width, run.n - 1), base * scale)
  mul_monotonic(base, 2 * pass.divisor_head(1), scale)
  quotient_bound(pass.window_head(1), pass.divisor_head(1), 2 * scale)

  room = power(2, run.width - run.shift())
  big.exponents_add(2, run.width - run.shift(), run.shift())
  division.scaling_keeps_quotient(run.divisor, room, scale)
  mul_monotonic(run.divisor % room, room - 1, scale)

  mul_monotonic(pass.first() + 1, 2 * scale, pass.divisor % base)

  // The product 2^s * (B - 2^s) is at most B^2 / 4, since a square is never negative.
  mul_nonnegative(base - 2 * scale, base - 2 * scale)
}

// When two words are divided by two, the estimate is at most one too high.
proof fn short_estimate_is_close(run: Run) {
  require run.is_valid(), run.m == 2, run.n == 2

  spec pass = run.pass(0)
  claim pass.first() - 1 <= pass.digit()

  first_digit_is_small(run)
  (base, top, guess) = (radix(run.width), pass.divisor_head(1), pass.first() - 1)
  big.multiply_both_sides(guess, pass.divisor, top * base + pass.divisor % base)
  mul_monotonic(pass.first() * top, pass.window_head(1), base)
  mul_monotonic(base, 2 * top, base)
  big.at_most_quotient(guess, pass.window, pass.divisor)
}

// A lone digit of B - 1 takes the largest shift, and a divisor that's barely above B / 2 at the
// top.
proof fn no_word_is_largest(run: Run) {
  spec (pass, base) = (run.pass(0), radix(run.width))

  require run.is_valid(), run.m == run.n, run.n < 4, run.width > 1, pass.tried() == base - 1

  claim every i in 0..run.n { word_at(run.width, pass.divisor, i) != base - 1 }

  first_digit_is_small(run)
  big.power_of_two_is_monotonic(2, run.width)
  prove base >= 4 and 2 * run.scale() == base
  prove word_at(run.width, pass.divisor, 0) < base - 1

  (width, n, top) = (run.width, run.n, pass.divisor_head(1))
  mul_monotonic(4, base, base)
  quotient_bound(pass.divisor, place(width, n - 1), base)
  quotient_bound(pass.window, place(width, n - 1), base * run.scale())
  big.at_most_quotient(base - 1, pass.window_head(1), top)
  prove word_at(width, pass.divisor, n - 1) == top
  prove top != base - 1
  if n == 3 {
    numbers.head_splits(width, pass.divisor, 1)
    quotient_bound(pass.window, place(width, 1), base * base * run.scale())
    big.at_most_quotient(base - 1, pass.window_head(2), pass.divisor_head(2))
    mul_monotonic(run.scale(), top, base)
    if word_at(width, pass.divisor, 1) == base - 1 {
      mul_monotonic(run.scale() * base + base - 1, pass.divisor_head(2), base - 1)
      prove base * base == 2 * run.scale() * base
    }
  }
}

// An add-back leaves a remainder just short of the divisor, so the next digit is B - 1 and needs no
// add-back, unless the first digit times the divisor's low words is large.
proof fn twice_needs(run: Run, position: Int) {
  spec (higher, lower) = (run.pass(position + 1), run.pass(position))

  require run.is_valid(), 0 <= position < run.m - run.n, higher.adds_back(), lower.adds_back()

  claim run.m >= 5 and run.width >= 2

  division.window_follows(run, position + 1)
  division.window_follows(run, position)
  knuth.estimate_is_close(higher)
  knuth.estimate_is_close(lower)
  (base, unit, divisor) = (radix(run.width), place(run.width, run.n - 2), higher.divisor)
  low = divisor % unit
  deficit = higher.tried() * divisor - higher.window

  prove deficit <= higher.tried() * low by {
    knuth.heads_overestimate(higher, 2)
    mul_monotonic(higher.tried() * higher.divisor_head(2), higher.window_head(2), unit)
    big.multiply_both_sides(higher.tried(), divisor, higher.divisor_head(2) * unit + low)
  }

  prove divisor < base * deficit by {
    prove higher.window % divisor == divisor - deficit
    prove lower.window >= base * (divisor - deficit)
    big.at_most_quotient(lower.tried(), lower.window, divisor)
    mul_monotonic(lower.tried(), base - 1, divisor)
  }

  mul_monotonic(deficit, higher.tried() * low, base)
  if run.width == 1 {
    prove base == 2 and higher.tried() == 1 and 2 * unit <= divisor
  }

  if run.m == 4 {
    first_digit_is_small(run)
    prove unit == base and place(run.width, 2) == base * base
    mul_monotonic(higher.tried(), higher.first(), low)
    mul_monotonic(2 * higher.tried() * low, base * base, base)
    mul_monotonic(base, 2 * higher.divisor_head(1), base * base)
  }
}

proof fn reciprocal_needs(run: Run, position: Int, event: Event) {
  require run.is_valid(), 0 <= position <= run.m - run.n, run.pass(position).triggers(event)
  require event.only_in == :reciprocal
  claim has_room(run, event)

  (pass, base) = (run.pass(position), radix(run.width))
  heads = pass.heads()
  prove heads.triggers(event, pass.adds_back())
  division.window_follows(run, position)
  reciprocal.agrees_with_knuth(pass)
  reciprocal_limits.least_reciprocal(heads)
  reciprocal_limits.drop_needs_width(heads)
  reciprocal_limits.tie_needs_width(heads)
  reciprocal_limits.raise_needs_width(heads)
  reciprocal_limits.small_top_word(heads)
  prove if run.n <= 2 { not heads.are_equal() }
  if run.m == run.n { first_top_word_is_small(run) }
  if run.m == 1 { one_word_is_not_raised(run) }
}

proof fn first_top_word_is_small(run: Run) {
  require run.is_valid(), run.m == run.n

  spec heads = run.pass(0).heads()
  claim 2 * (heads.u / place(run.width, heads.k) + 1) <= radix(run.width)

  first_digit_is_small(run)
  (window, k) = (run.pass(0).window, heads.k)
  numbers.places_multiply(run.width, run.n - k, k)
  big.division_by_product(window, place(run.width, run.n - k), place(run.width, k))
  quotient_bound(window, place(run.width, run.n), run.scale())
}

// The shift splits the dividend's bits between U's two words, so they add up to less than B.
proof fn one_word_is_not_raised(run: Run) {
  require run.is_valid(), run.m == 1
  claim not run.pass(0).heads().raises()

  (pass, base, scale) = (run.pass(0), radix(run.width), run.scale())
  first_digit_is_small(run)
  division.quotient_fits(run)
  reciprocal.agrees_with_knuth(pass)
  reciprocal.small_places(run.width)
  quotient_bound(run.dividend * scale, base, pass.divisor)
  prove pass.heads().u == run.dividend * scale

  division.shift_normalizes(run)
  room = power(2, run.width - run.shift())
  big.exponents_add(2, run.width - run.shift(), run.shift())
  division.scaling_keeps_quotient(run.dividend, room, scale)
  mul_monotonic(run.dividend % room, room - 1, scale)
  quotient_bound(run.dividend * scale, base, scale)
  reciprocal.step_is_exact(pass.heads())
}
