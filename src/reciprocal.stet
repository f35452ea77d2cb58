// The reference reciprocal step, which can take the place of D3: Möller and Granlund's division of
// two words by one, or of three by two (Improved division by invariant integers, 2011).
// NOTES.md spells out its four steps, and defines k, d, v, U, P, f and r.
part proofs/reciprocal

import big
import ./division_meanings { Heads, Pass, has_tie, reciprocal_of, wrong_reciprocal }
import ./knuth
import ./proofs/numbers
import ./windows { is_window, pass_of }
import ./word { Width, are_words, place, radix, value }

// A high word and a low word. With a divisor of one word, the high words of d and r are 0.
pub type Pair = (u64, u64)

// What's worked out once for a divisor.
pub data Reciprocal {
  v: u64,
  of_top_word: u64,      // what v would be for the divisor's top word alone
  wrong_v: u64? = none,  // if working out v meets a tie, what a library that misses it gets
}

// What steps 2 to 4 did.
pub data ReciprocalEstimate {
  whole: u64,           // P's high word. The estimate is 1 more, and so can be B
  fraction: u64,        // P's low word, f
  lowering_tied: Bool,  // r has two words, and step 3 found the top one equal to f
  lowered: Bool,
  rest: Pair,           // r, as step 4 found it
  raising_tied: Bool,   // step 4 found r equal to d
  nearly_raised: Bool,  // r has two words, and step 4 found it below d with the same top word
  raised: Bool,
}

pub fn ReciprocalEstimate.first(self) -> i128 { i128(@whole) + 1 }
pub fn ReciprocalEstimate.adjusted(self) -> i128 { @first() - Int(@lowered) + Int(@raised) }

pub spec fn Reciprocal.records(self, width: Width, divisor: Int, n: Int) -> Bool {
  k = min(n, 2)
  d = divisor / place(width, n - k)
  @v == reciprocal_of(width, k, d)
    and @of_top_word == reciprocal_of(width, 1, divisor / place(width, n - 1))
    and (@wrong_v is not none) == has_tie(width, k, d)
    and if @wrong_v is some(v) { v == wrong_reciprocal(width, d) }
}

spec fn records(estimate: ReciprocalEstimate?, heads: Heads) -> Bool {
  if estimate is some(found) { found.records(heads) } else { heads.are_equal() }
}

pub spec fn ReciprocalEstimate.records(self, heads: Heads) -> Bool {
  not heads.are_equal()
    and @whole + 1 == heads.estimate()
    and @fraction == heads.f()
    and @lowering_tied == (heads.k == 2 and heads.r() / radix(heads.width) == heads.f())
    and @lowered == heads.lowers()
    and holds(heads.width, @rest, heads.later_r())
    and @raising_tied == (heads.later_r() == heads.d)
    and @nearly_raised
      == (heads.k == 2
        and heads.later_r() < heads.d
        and heads.later_r() / radix(heads.width) == heads.d / radix(heads.width))
    and @raised == heads.raises()
}

spec fn is_pair(width: Width, pair: Pair) -> Bool {
  pair.0 < radix(width) and pair.1 < radix(width)
}

spec fn number(width: Width, pair: Pair) -> Int { pair.0 * radix(width) + pair.1 }

spec fn holds(width: Width, pair: Pair, whole: Int) -> Bool {
  is_pair(width, pair) and number(width, pair) == whole
}

spec fn heads_of(width: Width, v: u64, u: [u64], d: [u64]) -> Heads {
  Heads { width, k: d.size, d: value(width, d), u: value(width, u), v }
}

// Returns d: the normalized divisor's top two words, or its only one.
pub fn head(divisor: [u64]) -> [u64] { divisor.last_items(2) }

pub fn Reciprocal.new(width: Width, divisor: [u64]) -> Reciprocal {
  proved require are_words(width, divisor), divisor.size >= 1
  proved require 2 * divisor[divisor.size - 1] >= radix(width)
  claim result.records(width, value(width, divisor), divisor.size)

  proof numbers.parts_of_value(width, divisor, max(divisor.size - 2, 0))
  proof numbers.parts_of_value(width, divisor, divisor.size - 1)
  Reciprocal {
    v: find_v(width, head(divisor)),
    of_top_word: find_v(width, divisor.last_items(1)),
    wrong_v: find_wrong_v(width, head(divisor)),
  }
}

// The reciprocal is B^(k + 1) - 1 - B * d over d. That's one digit, and with a divisor this short,
// Knuth's D3 finds it exactly.
fn find_v(width: Width, d: [u64]) -> u64 {
  proved require are_words(width, d), 1 <= d.size <= 2, 2 * d[d.size - 1] >= radix(width)
  claim result == reciprocal_of(width, d.size, value(width, d))

  ones = word.all_ones(width)
  window = List.filled_by(d.size + 1, index => if index == 0 { ones } else { ones - d[index - 1] })
  proof window_gives_reciprocal(width, window, d)
  knuth.estimate(width, window, d).corrected
}

// Returns the v of a library that misses the tie in p >= d1, or none if d has no such tie.
fn find_wrong_v(width: Width, d: [u64]) -> u64? {
  spec whole = value(width, d)
  proved require are_words(width, d), 1 <= d.size <= 2, 2 * d[d.size - 1] >= radix(width)
  claim (result is not none) == has_tie(width, d.size, whole)
  claim if result is some(v) { v == wrong_reciprocal(width, whole) }

  [d0, d1] = d else return none
  prove whole == number(width, (d1, d0))
  proof pair_splits(width, (d1, d0))
  if d0 <= d1 { return none }

  // These two words are B^2 - d0 - B * d1, which leaves the B out of the quotient.
  ones = word.all_ones(width)
  (v, rest) = word.divide(width, ones - d1, ones - d0 + 1, d1)
  proof division_is_unique(radix(width) * radix(width) - d0, d1, radix(width) + v, rest)
  if rest == 0 { v } else { none }
}

// D3. Returns none if step 1 applies.
pub fn Reciprocal.estimate(
  self,
  width: Width,
  window: [u64],
  divisor: [u64],
) -> ReciprocalEstimate? {
  spec heads = Heads { ..pass_of(width, window, divisor).heads(), v: @v }
  proved require is_window(width, window, divisor), heads.fit_in_words()
  claim records(result, heads)

  low = max(divisor.size - 2, 0)
  proof heads_are_slices(width, window, divisor, low, @v)
  estimate_heads(width, @v, window[low..], divisor[low..])
}

// Returns whether a library that misses the tie in working out v would give D4 another digit.
pub fn Reciprocal.tie_misleads(
  self,
  width: Width,
  window: [u64],
  divisor: [u64],
  tried: u64,
) -> Bool {
  spec heads = pass_of(width, window, divisor).heads()
  proved require is_window(width, window, divisor), heads.is_valid(), tried == heads.digit()
  proved require @records(width, value(width, divisor), divisor.size)
  claim result == heads.tie_misleads()

  wrong = Reciprocal { ..self, v: @wrong_v else return false }
  proof fits_in_words_with_wrong_v(heads)
  estimate = wrong.estimate(width, window, divisor) else return false  // Step 1 doesn't use v.
  estimate.adjusted() != tried
}

// Steps 1 to 4.
fn estimate_heads(width: Width, v: u64, u: [u64], d: [u64]) -> ReciprocalEstimate? {
  spec heads = heads_of(width, v, u, d)
  proved require u.size == d.size + 1, are_words(width, u), are_words(width, d)
  proved require heads.fit_in_words()
  claim records(result, heads)

  proof heads_in_words(width, v, u, d)
  if u[1..] == d { return none }
  if d.size == 1 { return two_by_one(width, v, u[1], u[0], d[0]) }
  three_by_two(width, v, u[2], (u[1], u[0]), (d[1], d[0]))
}

fn two_by_one(width: Width, v: u64, top: u64, low: u64, d: u64) -> ReciprocalEstimate {
  spec heads = Heads { width, k: 1, d, u: top * radix(width) + low, v }
  proved require heads.fit_in_words(), top < d, low < radix(width)
  claim result.records(heads)

  proof p_in_words(heads, top, low)
  (whole, fraction) = scale(width, v, top, low)
  (partial, _) = word.subtract(width, low, word.multiply(width, whole, d).1)
  (r, _) = word.subtract(width, partial, d)
  proof r_in_words(heads, top, low, word.multiply(width, whole, d).1, partial, r)

  lowered = r > fraction
  rest = if lowered { word.add(width, r, d).0 } else { r }
  ReciprocalEstimate {
    whole,
    fraction,
    lowering_tied: false,
    lowered,
    rest: (0, rest),
    raising_tied: rest == d,
    nearly_raised: false,
    raised: rest >= d,
  }
}

fn three_by_two(width: Width, v: u64, top: u64, low: Pair, d: Pair) -> ReciprocalEstimate {
  spec b = radix(width)
  spec heads = Heads { width, k: 2, d: number(width, d), u: top * b * b + number(width, low), v }
  proved require is_pair(width, low), is_pair(width, d), top < b
  proved require heads.fit_in_words(), not heads.are_equal()
  claim result.records(heads)

  proof p_in_words(heads, top, low.0)
  (whole, fraction) = scale(width, v, top, low.0)
  product = multiply(width, whole, d)
  partial = subtract(width, low, product)
  r = subtract(width, partial, d)
  proof r_in_words(
    heads,
    top,
    number(width, low),
    number(width, product),
    number(width, partial),
    number(width, r),
  )
  proof pair_splits(width, r)

  lowered = r.0 >= fraction
  rest = if lowered { add(width, r, d) } else { r }

  // These steps make the proof much quicker.
  prove lowered == heads.lowers()
  prove holds(width, rest, heads.later_r())
  proof numbers.pairs_compare(b, d, rest)
  proof pair_splits(width, rest)
  proof pair_splits(width, d)
  ReciprocalEstimate {
    whole,
    fraction,
    lowering_tied: r.0 == fraction,
    lowered,
    rest,
    raising_tied: rest == d,
    nearly_raised: rest.0 == d.0 and rest.1 < d.1,
    raised: rest >= d,
  }
}

// Returns P, which always fits in two words.
fn scale(width: Width, v: u64, top: u64, second: u64) -> Pair {
  spec p = v * top + top * radix(width) + second
  proved require v < radix(width),
    top < radix(width),
    second < radix(width),
    p < radix(width) * radix(width)
  claim result.0 == p / radix(width) and result.1 == p % radix(width) and result.0 < radix(width)

  product = word.multiply(width, v, top)
  proof small_places(width)
  add(width, product, (top, second))
}

// Returns the product modulo B^2.
fn multiply(width: Width, factor: u64, pair: Pair) -> Pair {
  proved require factor < radix(width), is_pair(width, pair)
  claim holds(width, result, factor * number(width, pair) % place(width, 2))

  (lost, middle) = word.multiply(width, factor, pair.0)
  lower = word.multiply(width, factor, pair.1)
  proof product_wraps(width, factor, pair, lost, middle, lower)
  add(width, lower, (middle, 0))
}

// Returns the sum modulo B^2.
fn add(width: Width, a: Pair, b: Pair) -> Pair {
  proved require is_pair(width, a), is_pair(width, b)
  claim holds(width, result, (number(width, a) + number(width, b)) % place(width, 2))

  (low, carried) = word.add(width, a.1, b.1)
  (high, _) = word.add(width, a.0, b.0)
  (word.add(width, high, u64(carried)).0, low)
}

// Returns the difference modulo B^2.
fn subtract(width: Width, a: Pair, b: Pair) -> Pair {
  proved require is_pair(width, a), is_pair(width, b)
  claim holds(width, result, (number(width, a) - number(width, b)).floor_mod(place(width, 2)))

  (low, borrowed) = word.subtract(width, a.1, b.1)
  (high, _) = word.subtract(width, a.0, b.0)
  (word.subtract(width, high, u64(borrowed)).0, low)
}
