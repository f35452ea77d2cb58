// Why the reciprocal step works. This follows theorems 2 and 3 of Möller and Granlund's paper.
part of reciprocal

pub proof fn small_places(width: Width) {
  spec b = radix(width)
  claim place(width, 0) == 1 and place(width, 1) == b
  claim place(width, 2) == b * b and place(width, 3) == b * b * b
}

// The reciprocal fits in a word, and (B + v) * d is at most d short of B^(k + 1).
pub proof fn reciprocal_fits(heads: Heads) {
  require heads.is_valid()

  spec (b, d, v) = (radix(heads.width), heads.d, heads.v)
  claim 0 <= v < b and d > 0
  claim 1 <= b * place(heads.width, heads.k) - (b + v) * d <= d
}

// The four steps give U over d, but at most B - 1.
pub proof fn step_is_exact(heads: Heads) {
  require heads.is_valid()

  spec b = radix(heads.width)
  claim heads.digit() == min(heads.u / heads.d, b - 1)
  claim if not heads.are_equal() { 0 <= heads.p() < b * b and heads.u / heads.d < b }
  claim if not heads.are_equal() {
    (heads.estimate() * heads.d > heads.u) == (heads.lowers() and not heads.raises())
  }

  // With one word, step 4 needs U's two words to add up to more than B.
  claim if heads.k == 1 and heads.u / b + heads.u % b <= b { not heads.raises() }

  (u, d, size) = (heads.u, heads.d, place(heads.width, heads.k))
  quotient_bound(u, b, d)
  quotient_bound(u, d, b)
  if not heads.are_equal() {
    error_is_small(heads)
    (estimate, unit) = (heads.estimate(), place(heads.width, heads.k - 1))
    error = u - estimate * d
    if error < 0 {
      wraps_to(error, size, -1, error + size)
      division_is_unique(heads.r() + d, size, 1, error + d)
      big.at_most_quotient(heads.f(), heads.r(), b)
      prove heads.lowers() and not heads.raises()
      division_is_unique(u, d, estimate - 1, error + d)
    } else {
      wraps_to(error, size, 0, error)
      big.at_most_quotient(heads.f(), heads.r(), b)
      if heads.lowers() {
        prove heads.f() * unit <= error
        division_is_unique(u, d, estimate, error)
      } else if heads.raises() {
        division_is_unique(u, d, estimate + 1, error - d)
      } else {
        division_is_unique(u, d, estimate, error)
      }
    }
  }
}

pub proof fn fits_in_words(heads: Heads) {
  require heads.is_valid()
  claim heads.fit_in_words()

  reciprocal_fits(heads)
  step_is_exact(heads)
}

// B + v' times d1 is B^2 - d0, and U's top two words are below d. So P is still below B^2.
proof fn fits_in_words_with_wrong_v(heads: Heads) {
  require heads.is_valid(), has_tie(heads.width, heads.k, heads.d)
  claim heads.with_wrong_v().fit_in_words()

  (b, wrong) = (radix(heads.width), heads.with_wrong_v())
  (d1, d0) = (heads.d / b, heads.d % b)
  small_places(heads.width)
  fits_in_words(heads)
  prove b <= 2 * d1 and (b + wrong.v) * d1 + d0 == b * b
  if not heads.are_equal() {
    big.division_by_product(heads.u, b, b)
    (u2, u1) = (heads.u / b / b, heads.u / b % b)
    prove u2 < d1 or (u2 == d1 and u1 < d0)
    if u2 < d1 { mul_monotonic(u2, d1 - 1, b + wrong.v) }
  }
}

proof fn wraps_to(number: Int, size: Int, count: Int, rest: Int) {
  require 0 <= rest < size, number == count * size + rest
  claim number.floor_mod(size) == rest
}

// U - estimate * d is in a range that's so narrow that r and f tell its sign.
proof fn error_is_small(heads: Heads) {
  require heads.is_valid(), heads.u / radix(heads.width) < heads.d

  spec (size, unit) = (place(heads.width, heads.k), place(heads.width, heads.k - 1))
  spec error = heads.u - heads.estimate() * heads.d
  claim heads.p() >= 0 and 0 <= heads.f() * unit < size
  claim -heads.d <= error and heads.f() * unit - size < error
  claim error < max(size - heads.d, heads.f() * unit)
  claim if heads.k == 1 and heads.u / size + heads.u % size <= size {
    error < heads.d and error <= heads.f()
  }

  (b, u, d, v, f) = (radix(heads.width), heads.u, heads.d, heads.v, heads.f())
  small_places(heads.width)
  reciprocal_fits(heads)
  if heads.k == 1 {
    two_by_one_error(b, d, v, u / b, u % b, heads.estimate(), f)
  } else {
    big.division_by_product(u, b, b)
    (u2, u1) = (u / b / b, u / b % b)
    three_by_two_error(b, d, v, u2, u1, u % b, heads.estimate(), f)
  }
}

proof fn two_by_one_error(b: Int, d: Int, v: Int, u1: Int, u0: Int, estimate: Int, f: Int) {
  spec slack = b * b - (b + v) * d
  spec error = u1 * b + u0 - estimate * d

  require 0 <= u1 < d < b, 0 <= u0 < b, 0 <= f < b, 1 <= slack <= d
  require (estimate - 1) * b + f == (b + v) * u1 + u0

  claim -d <= error and f - b < error < max(b - d, f)
  claim if b <= 2 * d and u1 + u0 <= b { error < d and error <= f }

  shortfall = u1 * slack + u0 * (b - d)

  // The shortfall is B * d times how far P / B is below U / d.
  prove b * error == shortfall + f * d - b * d
  error_is_between(b, 1, d, f, shortfall, error)
  if b <= 2 * d and u1 + u0 <= b { prove b * error <= f * d }
}

proof fn three_by_two_error(
  b: Int,
  d: Int,
  v: Int,
  u2: Int,
  u1: Int,
  u0: Int,
  estimate: Int,
  f: Int,
) {
  spec slack = b * b * b - (b + v) * d
  spec error = (u2 * b + u1) * b + u0 - estimate * d

  require u2 >= 0, 0 <= u1 < b, 0 <= u0 < b, 0 <= f < b, u2 * b + u1 < d < b * b
  require v >= 0, 1 <= slack <= d, (estimate - 1) * b + f == (b + v) * u2 + u1

  claim -d <= error and f * b - b * b < error < max(b * b - d, f * b)

  big.multiply_both_sides(d, (estimate - 1) * b + f, (b + v) * u2 + u1)
  gap = b * b - d
  shortfall = u2 * slack + u1 * gap + u0 * b

  // As with one word.
  prove b * error == shortfall + f * d - b * d
  if gap < b and u2 == b - 1 {
    // Here v is 0 and the estimate is B, which is too high.
    mul_monotonic(b * b - b + 1, d, b + 1)
  } else {
    shortfall_is_small(b, d, slack, u2, u1, u0)
  }

  error_is_between(b, b, d, f, shortfall, error)
}

proof fn shortfall_is_small(b: Int, d: Int, slack: Int, u2: Int, u1: Int, u0: Int) {
  spec gap = b * b - d

  require u2 >= 0, 0 <= u1 < b, 0 <= u0 < b, u2 * b + u1 < d < b * b, 1 <= slack <= d
  require gap >= b or u2 != b - 1

  claim b * (u2 * slack + u1 * gap + u0 * b - b * d) < gap * gap

  (d1, d0) = (d / b, d % b)
  mul_monotonic(slack, d, u2)
  mul_monotonic(u0, b - 1, b)
  big.at_most_quotient(u2, d, b)
  big.multiply_both_sides(d, d, d1 * b + d0)
  mul_nonnegative(d0, d)
  if u2 < d1 { mul_monotonic(u1, b - 1, gap) } else { mul_monotonic(b, gap, b) }
}

// The error is below a weighted mean of B^k - d and of f * B^(k - 1).
proof fn error_is_between(b: Int, unit: Int, d: Int, f: Int, shortfall: Int, error: Int) {
  spec gap = b * unit - d

  require unit > 0, d > 0, gap > 0, 0 <= f < b, shortfall >= 0
  require b * error == shortfall + f * d - b * d

  claim -d <= error and f * unit - b * unit < error
  claim if unit * (shortfall - b * d) < gap * gap { error < max(gap, f * unit) }

  if error >= max(gap, f * unit) { mul_monotonic(gap, error, gap) }
}

proof fn pair_splits(width: Width, pair: Pair) {
  require is_pair(width, pair)

  spec whole = number(width, pair)
  claim whole / radix(width) == pair.0 and whole % radix(width) == pair.1
  claim 0 <= whole < place(width, 2)
}

proof fn heads_in_words(width: Width, v: u64, u: [u64], d: [u64]) {
  require 1 <= d.size <= 2, u.size == d.size + 1, are_words(width, u), are_words(width, d)

  spec (heads, b) = (heads_of(width, v, u, d), radix(width))
  claim heads.are_equal() == (u[1..] == d)
  claim if d.size == 1 {
    heads.d == d[0] and heads.u == u[1] * b + u[0] and heads.u / b == u[1]
  } else {
    heads.d == d[1] * b + d[0] and heads.u == u[2] * b * b + u[1] * b + u[0]
  }

  numbers.parts_of_value(width, u, 1)
  if d.size == 2 {
    numbers.pairs_compare(radix(width), (u[2], u[1]), (d[1], d[0]))
  }
}

proof fn p_in_words(heads: Heads, top: Int, second: Int) {
  spec (b, unit) = (radix(heads.width), place(heads.width, heads.k - 1))

  require heads.fit_in_words(), not heads.are_equal(), top >= 0, 0 <= second < b
  require 0 <= heads.u - (top * b + second) * unit < unit

  claim heads.p() == heads.v * top + top * b + second and heads.p() < b * b and 0 <= heads.v < b

  division_is_unique(heads.u, unit, top * b + second, heads.u - (top * b + second) * unit)
  division_is_unique(top * b + second, b, top, second)
  big.division_by_product(heads.u, unit, b)
}

// Only the low k words of U and of the product matter to r.
proof fn r_in_words(heads: Heads, top: Int, low: Int, product: Int, partial: Int, r: Int) {
  spec (size, whole) = (place(heads.width, heads.k), heads.estimate() - 1)

  require heads.fit_in_words(), whole >= 0, heads.u == top * size + low, 0 <= low < size
  require product == whole * heads.d % size
  require partial == (low - product).floor_mod(size), r == (partial - heads.d).floor_mod(size)

  claim r == heads.r()

  (first, second) = (Int(low < product), Int(partial < heads.d))
  wraps_to(low - product, size, -first, low - product + first * size)
  wraps_to(partial - heads.d, size, -second, partial - heads.d + second * size)
  count = top - whole * heads.d / size - first - second
  wraps_to(heads.u - heads.estimate() * heads.d, size, count, r)
}

proof fn product_wraps(width: Width, factor: u64, pair: Pair, lost: u64, middle: u64, lower: Pair) {
  spec (b, size) = (radix(width), place(width, 2))

  require factor < b, is_pair(width, pair), lower.1 < b
  require lost * b + middle == factor * pair.0, number(width, lower) == factor * pair.1

  claim lower.0 < b
  claim factor * number(width, pair) % size == (number(width, lower) + middle * b) % size

  small_places(width)
}

// The reciprocal step leaves just what Knuth's D3 does.
pub proof fn agrees_with_knuth(pass: Pass) {
  require pass.is_valid()
  claim pass.heads().is_valid() and pass.heads().digit() == pass.tried()

  (width, base, k) = (pass.width, radix(pass.width), min(pass.n, 2))
  small_places(width)
  knuth.heads_overestimate(pass, k)
  numbers.places_multiply(width, k, pass.n - k)
  quotient_bound(pass.divisor, place(width, pass.n - k), place(width, k))
  if k == 2 {
    numbers.head_splits(width, pass.divisor, pass.n - 2)
    mul_monotonic(base, 2 * pass.divisor_head(1), base)
  }

  step_is_exact(pass.heads())
}

proof fn heads_are_slices(width: Width, window: [u64], divisor: [u64], low: Int, v: u64) {
  require is_window(width, window, divisor), low == max(divisor.size - 2, 0)

  spec heads = pass_of(width, window, divisor).heads()
  claim heads_of(width, v, window[low..], divisor[low..]) == Heads { ..heads, v }

  numbers.parts_of_value(width, window, low)
  numbers.parts_of_value(width, divisor, low)
}

proof fn window_gives_reciprocal(width: Width, window: [u64], d: [u64]) {
  spec base = radix(width)

  require are_words(width, d), 1 <= d.size <= 2, 2 * d[d.size - 1] >= base
  require window.size == d.size + 1, window[0] == base - 1
  require every i in 1..window.size { window[i] == base - 1 - d[i - 1] }

  claim is_window(width, window, d)
  claim pass_of(width, window, d).tried() == reciprocal_of(width, d.size, value(width, d))

  (size, divisor) = (place(width, d.size), value(width, d))
  small_places(width)
  numbers.top_word(width, d)
  prove divisor == d[0] + if d.size == 2 { base * d[1] } else { 0 }
  prove value(width, window)
    == window[0] + base * window[1] + if d.size == 2 { base * base * window[2] } else { 0 }
  prove value(width, window) == base * size - 1 - base * divisor
  mul_monotonic(size, 2 * divisor, base)
  pass = pass_of(width, window, d)
  knuth.estimate_is_close(pass)
  division_is_unique(base * size - 1, divisor, base + pass.digit(), pass.window % divisor)
}
