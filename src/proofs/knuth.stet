// Why Knuth's D3 works.
part of knuth

// Leaving out both numbers' low words never makes an estimate too low.
pub proof fn heads_overestimate(pass: Pass, count: Int) {
  require pass.is_valid(), 1 <= count <= pass.n
  claim pass.divisor_head(count) > 0 and pass.window_head(count) >= 0
  claim 0 <= pass.digit() <= pass.window_head(count) / pass.divisor_head(count)
  claim pass.window_head(count) < radix(pass.width) * (pass.divisor_head(count) + 1)

  unit = place(pass.width, pass.n - count)
  numbers.place_grows(pass.width, pass.n - count, pass.n - 1)
  mul_monotonic(pass.divisor_head(count) * unit, pass.divisor, pass.digit())
  mul_monotonic(pass.divisor, (pass.divisor_head(count) + 1) * unit, radix(pass.width))
}

// D3 leaves the right digit or one more, so one add-back is always enough.
pub proof fn estimate_is_close(pass: Pass) {
  require pass.is_valid()
  claim 0 <= pass.digit() <= pass.tried() <= pass.digit() + 1
  claim pass.tried() < radix(pass.width)
  claim if pass.n <= 2 { pass.tried() == pass.digit() }

  quotient_bound(pass.window, pass.divisor, radix(pass.width))
  if pass.n > 1 {
    heads_overestimate(pass, 2)
    (unit, tried) = (place(pass.width, pass.n - 2), pass.tried())
    (top, head) = (pass.divisor_head(2), pass.window_head(2))
    big.at_most_quotient(radix(pass.width), pass.divisor, unit)
    if tried > 0 {
      mul_monotonic(pass.divisor, (top + 1) * unit, tried - 1)
      mul_monotonic((tried - 1) * (top + 1), head, unit)
      big.at_most_quotient(tried - 1, pass.window, pass.divisor)
    }
  }
}

// The words that D3 reads.
proof fn heads_are_top_words(width: Width, window: [u64], divisor: [u64]) {
  require is_window(width, window, divisor)

  spec pass = pass_of(width, window, divisor)
  spec size = divisor.size
  claim pass.divisor_head(1) == divisor[size - 1]
  claim pass.window_head(1) == window[size] * radix(width) + window[size - 1]
  claim window[size] <= divisor[size - 1]
  claim if size > 1 {
    word_at(width, pass.divisor, size - 2) == divisor[size - 2]
      and word_at(width, pass.window, size - 2) == window[size - 2]
  }

  claim if size > 1 {
    pass.divisor_head(2) == pass.divisor_head(1) * radix(width) + divisor[size - 2]
      and pass.window_head(2) == pass.window_head(1) * radix(width) + window[size - 2]
  }

  numbers.top_word(width, divisor)
  numbers.top_word(width, window)
  numbers.head_splits(width, pass.window, size - 1)
  numbers.word_of_value(width, window, size - 1)
  heads_overestimate(pass, 1)
  if size > 1 {
    numbers.head_splits(width, pass.window, size - 2)
    numbers.word_of_value(width, window, size - 2)
    numbers.head_splits(width, pass.divisor, size - 2)
    numbers.word_of_value(width, divisor, size - 2)
  }
}

// D3's test only needs r-hat and two more words, and can't fail once r-hat has outgrown a word.
proof fn test_in_words(width: Width, window: [u64], divisor: [u64], guess: Int) {
  require is_window(width, window, divisor), divisor.size > 1, guess >= 0

  spec pass = pass_of(width, window, divisor)
  spec second = divisor[divisor.size - 2]
  claim pass.margin(guess)
    == pass.rest(guess) * radix(width) + window[divisor.size - 2] - guess * second
  claim if pass.rest(guess) < 0 { pass.margin(guess) < 0 }
  claim if pass.rest(guess) >= radix(width) { guess < radix(width) and pass.margin(guess) > 0 }

  (base, top) = (radix(width), pass.divisor_head(1))
  heads_are_top_words(width, window, divisor)
  big.multiply_both_sides(guess, pass.divisor_head(2), top * base + second)
  if pass.rest(guess) < 0 { mul_monotonic(pass.rest(guess), -1, base) }
  if pass.rest(guess) >= base {
    mul_monotonic(min(base, guess), guess, top)
    prove guess < base
    mul_monotonic(guess, base, second)
  }
}

// D3 ends at the highest guess below B that passes its test.
proof fn guess_is_tried(pass: Pass, guess: Int) {
  require pass.is_valid(), pass.n > 1, 0 <= guess < radix(pass.width)
  require pass.margin(guess) >= 0, guess + 1 == radix(pass.width) or pass.margin(guess + 1) < 0
  claim guess == pass.tried()

  heads_overestimate(pass, 2)
}

// The first estimate is at most B + 1, and D3 never raises it.
pub proof fn first_is_bounded(pass: Pass) {
  require pass.is_valid()
  claim pass.tried() <= pass.first() <= radix(pass.width) + 1

  (base, top) = (radix(pass.width), pass.divisor_head(1))
  heads_overestimate(pass, 1)
  if pass.n > 1 {
    heads_overestimate(pass, 2)
    numbers.head_splits(pass.width, pass.window, pass.n - 2)
    numbers.head_splits(pass.width, pass.divisor, pass.n - 2)
    mul_monotonic(base * top, pass.divisor_head(2), pass.tried())
    prove pass.tried() * top * base < (pass.window_head(1) + 1) * base
    big.at_most_quotient(pass.tried(), pass.window_head(1), top)
  }
}
