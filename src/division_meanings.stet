// What Algorithm D does, and what each of its events means, in whole numbers. It has no lists of
// words, and shares no code with the reference division, which is proved to agree with it.
part proofs/division_meanings

import big { bit_size, power }
import ./events { Algorithm, Event }
import ./word { Width, has_length, place, radix, word_at }

// The dividend has m words, and the divisor has n.
pub spec data Run {
  algorithm: Algorithm,
  width: Width,
  dividend: Int,
  m: Int,
  divisor: Int,
  n: Int,
}

// The work for one digit. The window and the divisor are as they are after D1.
pub spec data Pass { width: Width, window: Int, divisor: Int, n: Int }

// What the reciprocal step works on: the divisor's top k words, the window's top k + 1, and the
// reciprocal that it's given.
pub spec data Heads { width: Width, k: Int, d: Int, u: Int, v: Int }

// D4's subtraction, or D6's addition.
pub spec data Sum { width: Width, left: Int, right: Int, subtracts: Bool }

pub spec fn Run.triggers(self, event: Event) -> Bool {
  opaque

  claim if result { event.belongs_to(:divide, @algorithm) }

  if not event.belongs_to(:divide, @algorithm) { return false }
  (top, remainder) = (@m - @n, rest_of(@dividend, @divisor))
  match event {
    :no_shift => @shift() == 0
    :full_shift => @shift() == @width - 1
    :shift_spills => @dividend * @scale() >= place(@width, @m)
    :add_back_first => @pass(top).adds_back()
    :add_back_last => @pass(0).adds_back()
    :add_back_twice => any j in 0..top { @pass(j + 1).adds_back() and @pass(j).adds_back() }
    :zero_digit => any j in 0..top {
      @pass(j).digit() == 0 and any k in j + 1..top + 1 { @pass(k).digit() != 0 }
    }
    :zero_remainder => remainder == 0
    :largest_remainder => remainder == @divisor - 1 and remainder != 0
    else => any j in 0..top + 1 { @pass(j).triggers(event) }
  }
}

// The events that can happen at any digit, of both algorithms.
pub spec fn Pass.triggers(self, event: Event) -> Bool {
  (base, first, tried) = (radix(@width), @first(), @tried())
  match event {
    :estimate_base => first == base
    :estimate_above_base => first == base + 1
    :one_correction => first < base and tried == first - 1
    :two_corrections => first < base and tried == first - 2
    :base_corrected_twice => first == base and tried == base - 2
    :rest_overflows => @rest_misleads()
    :test_ties => @ties() and tried == @digit() and tried != 0

    :largest_product => tried == base - 1
      and any i in 0..@n { word_at(@width, @divisor, i) == base - 1 }
    :borrow_ripples => @n >= 2 and every i in 1..@n { @subtraction().passes_on(i) }
    :subtrahend_wraps => any i in 0..@n - 1 { @subtraction().wraps(i) }

    :add_back => @adds_back()
    :add_back_to_zero => @adds_back() and @digit() == 0
    :add_back_corrected => @adds_back() and tried < first < base
    :add_back_from_base => @adds_back() and first == base
    :add_back_ripples => @adds_back()
      and @n >= 3
      and every i in 1..@n - 1 { @addition().passes_on(i) }
    :addend_wraps => @adds_back() and any i in 0..@n - 1 { @addition().wraps(i) }
    else => @heads().triggers(event, @adds_back())
  }
}

// The reciprocal step's events. An add-back can hide a slip, so most only count without one.
pub spec fn Heads.triggers(self, event: Event, adds_back: Bool) -> Bool {
  (base, runs) = (radix(@width), not @are_equal())
  counts = runs and not adds_back
  match event {
    :reciprocal_largest => @v == base - 1
    :reciprocal_zero => @v == 0
    :reciprocal_drops_four => @k == 2 and @v == reciprocal_of(@width, 1, @d / base) - 4
    :top_words_equal => @are_equal()
    :estimate_wraps => runs and @estimate() == base
    :add_back_raised => runs and @raises() and adds_back

    :reciprocal_ties => counts and @tie_misleads()
    :unadjusted => counts and not @lowers() and not @raises()
    :lowered => counts and @lowers() and not @raises()
    :raised => counts and not @lowers() and @raises()
    :lowered_and_raised => counts and @lowers() and @raises()
    :lowering_ties => counts and @k == 2 and @r() / base == @f() and @estimate() * @d > @u
    :raising_ties => counts and @later_r() == @d
    :raising_nearly => counts and @k == 2 and @later_r() < @d and @later_r() / base == @d / base
    else => false
  }
}

pub spec fn Run.is_valid(self) -> Bool {
  @m >= @n and 0 <= @dividend < place(@width, @m) and has_length(@width, @divisor, @n)
}

// How many zero bits are at the top of the divisor's top word.
pub spec fn Run.shift(self) -> Int { @width - bit_size(@divisor / place(@width, @n - 1)) }

pub spec fn Run.scale(self) -> Int { power(2, @shift()) }

// A window is what's left of the dividend's top words once the higher digits have been taken out.
pub spec fn Run.pass(self, position: Int) -> Pass {
  divisor = @divisor * @scale()
  window = rest_of(@dividend * @scale() / place(@width, position), radix(@width) * divisor)
  Pass { width: @width, window, divisor, n: @n }
}

pub spec fn Pass.is_valid(self) -> Bool {
  has_length(@width, @divisor, @n)
    and 2 * @divisor_head(1) >= radix(@width)
    and 0 <= @window < radix(@width) * @divisor
}

// The divisor's top `count` words, and the window's words from the same place up.
pub spec fn Pass.divisor_head(self, count: Int) -> Int { @divisor / place(@width, @n - count) }
pub spec fn Pass.window_head(self, count: Int) -> Int { @window / place(@width, @n - count) }

// The right digit.
pub spec fn Pass.digit(self) -> Int { ratio(@window, @divisor) }

// D3's first estimate: two words over one.
pub spec fn Pass.first(self) -> Int { ratio(@window_head(1), @divisor_head(1)) }

// Knuth's r-hat, for any guess.
pub spec fn Pass.rest(self, guess: Int) -> Int { @window_head(1) - guess * @divisor_head(1) }

// A guess fails D3's test if this is negative.
pub spec fn Pass.margin(self, guess: Int) -> Int { @window_head(2) - guess * @divisor_head(2) }

// What D3's test leaves: three words over two, but at most B - 1. The reciprocal step is proved to
// leave the same, so D4 to D8 don't depend on the algorithm.
pub spec fn Pass.tried(self) -> Int {
  if @n == 1 { return @first() }
  min(ratio(@window_head(2), @divisor_head(2)), radix(@width) - 1)
}

pub spec fn Pass.adds_back(self) -> Bool { @tried() > @digit() }

// D3's test compares two equal numbers.
pub spec fn Pass.ties(self) -> Bool { @n >= 2 and @margin(@tried()) == 0 }

// R-hat has outgrown a word, and the test would fail if only its low word were kept.
pub spec fn Pass.rest_misleads(self) -> Bool {
  (base, rest) = (radix(@width), @rest(@tried()))
  @n >= 2
    and rest >= base
    and @tried() * word_at(@width, @divisor, @n - 2)
      > rest % base * base + word_at(@width, @window, @n - 2)
}

pub spec fn Pass.heads(self) -> Heads {
  k = min(@n, 2)
  d = @divisor_head(k)
  Heads { width: @width, k, d, u: @window_head(k), v: reciprocal_of(@width, k, d) }
}

// With one word, d is the whole divisor, so the window's top word is below it.
pub spec fn Heads.is_valid(self) -> Bool {
  1 <= @k <= 2
    and @d < place(@width, @k) <= 2 * @d
    and 0 <= @u < radix(@width) * (@d + @k - 1)
    and @v == reciprocal_of(@width, @k, @d)
}

// The steps can be done in words, even if v is wrong.
pub spec fn Heads.fit_in_words(self) -> Bool {
  1 <= @k <= 2
    and 0 < @d < place(@width, @k)
    and 0 <= @v < radix(@width)
    and (@are_equal() or (@u / radix(@width) < @d and @p() < radix(@width) * radix(@width)))
}

// The reciprocal of a number of k words.
pub spec fn reciprocal_of(width: Width, k: Int, d: Int) -> Int {
  ratio(place(width, k + 1) - 1, d) - radix(width)
}

// Möller and Granlund work out the v of two words with the test p >= d1. Here its sides are equal.
pub spec fn has_tie(width: Width, k: Int, d: Int) -> Bool {
  (base, d1, d0) = (radix(width), d / radix(width), d % radix(width))
  k == 2 and d0 > d1 and rest_of(base * base - d0, d1) == 0
}

// What a library that misses that tie gets in place of v. NOTES.md calls it v'.
pub spec fn wrong_reciprocal(width: Width, d: Int) -> Int {
  (base, d1, d0) = (radix(width), d / radix(width), d % radix(width))
  ratio(base * base - d0, d1) - base
}

pub spec fn Heads.with_wrong_v(self) -> Heads { Heads { ..self, v: wrong_reciprocal(@width, @d) } }

pub spec fn Heads.tie_misleads(self) -> Bool {
  has_tie(@width, @k, @d) and @with_wrong_v().digit() != @digit()
}

// Step 1. If it applies, the digit is B - 1, and the other steps are skipped.
pub spec fn Heads.are_equal(self) -> Bool { @u / radix(@width) == @d }

// Step 2.
pub spec fn Heads.p(self) -> Int { @v * (@u / place(@width, @k)) + @u / place(@width, @k - 1) }
pub spec fn Heads.estimate(self) -> Int { @p() / radix(@width) + 1 }
pub spec fn Heads.f(self) -> Int { @p() % radix(@width) }
pub spec fn Heads.r(self) -> Int { (@u - @estimate() * @d).floor_mod(place(@width, @k)) }

// Step 3, and what it leaves in r.
pub spec fn Heads.lowers(self) -> Bool {
  if @k == 1 { @r() > @f() } else { @r() / radix(@width) >= @f() }
}

pub spec fn Heads.later_r(self) -> Int {
  if @lowers() { (@r() + @d) % place(@width, @k) } else { @r() }
}

// Step 4.
pub spec fn Heads.raises(self) -> Bool { @later_r() >= @d }

// What the four steps give to D4.
pub spec fn Heads.digit(self) -> Int {
  if @are_equal() { radix(@width) - 1 } else { @estimate() - Int(@lowers()) + Int(@raises()) }
}

pub spec fn Pass.subtraction(self) -> Sum {
  Sum { width: @width, left: @window, right: @tried() * @divisor, subtracts: true }
}

// It starts from the negative difference, as n + 1 words hold it.
pub spec fn Pass.addition(self) -> Sum {
  left = @window - @tried() * @divisor + place(@width, @n + 1)
  Sum { width: @width, left, right: @divisor, subtracts: false }
}

// A carry or a borrow comes into the word.
pub spec fn Sum.carries_into(self, index: Int) -> Bool {
  unit = place(@width, index)
  if @subtracts { @left % unit < @right % unit } else { @left % unit + @right % unit >= unit }
}

// The word carries or borrows, but only because one came in.
pub spec fn Sum.passes_on(self, index: Int) -> Bool {
  (left, right) = (word_at(@width, @left, index), word_at(@width, @right, index))
  @carries_into(index)
    and if @subtracts { left == right } else { left + right == radix(@width) - 1 }
}

// The right operand's word and the carry or borrow already make B.
pub spec fn Sum.wraps(self, index: Int) -> Bool {
  @carries_into(index) and word_at(@width, @right, index) == radix(@width) - 1
}

// A spec function needs a value for every input. No valid run divides by 0.
pub spec fn ratio(a: Int, b: Int) -> Int {
  if b > 0 { a / b } else { 0 }
}

pub spec fn rest_of(a: Int, b: Int) -> Int {
  if b > 0 { a % b } else { 0 }
}
