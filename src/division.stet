// The reference division: Knuth's Algorithm D (The Art of Computer Programming, 4.3.1), with a
// record of what each quotient digit took. D1 to D8 are the names of Knuth's steps. D3 is either
// Knuth's own, or the reciprocal step.
part proofs/division

import big { power }
import ./division_meanings { Pass, Run, Sum }
import ./events { Algorithm }
import ./knuth { KnuthEstimate }
import ./proofs/numbers
import ./reciprocal as reciprocal_step { Reciprocal, ReciprocalEstimate }
import ./windows { is_window, pass_of }
import ./word { Width, are_words, has_length, place, radix, value, word_at }

pub type Trace {
  pub readonly run: ProofOnly<Run>,
  pub readonly shift: Int,               // how many bits D1 shifted both operands by
  pub readonly spill: u64,               // the word that the shift added on top of the dividend
  pub readonly divisor: List<u64>,       // after the shift
  pub readonly reciprocal: Reciprocal?,  // none with Knuth's D3
  pub readonly steps: List<Step>,        // in the order they ran, so the top digit is first
  pub readonly quotient: List<u64>,
  pub readonly remainder: List<u64>,
}
  // The answer is exact.
  claim @run.is_valid() and are_words(@run.width, @quotient) and are_words(@run.width, @remainder)
  claim value(@run.width, @quotient) == @run.dividend / @run.divisor
  claim value(@run.width, @remainder) == @run.dividend % @run.divisor

  // The rest is a true record of the run.
  claim @shift == @run.shift()
    and @spill == @run.dividend * @run.scale() / place(@run.width, @run.m)
  claim @divisor.size == @run.n and are_words(@run.width, @divisor)
  claim value(@run.width, @divisor) == @run.divisor * @run.scale()
  claim if @reciprocal is some(reciprocal) {
    @run.algorithm is :reciprocal
      and reciprocal.records(@run.width, @run.divisor * @run.scale(), @run.n)
  } else {
    @run.algorithm is :knuth
  }

  claim @steps.size == @run.m - @run.n + 1
  claim every i, step in @steps {
    step.position == @run.m - @run.n - i and step.records(@run.algorithm, @run.pass(step.position))
  }

// The work for one quotient digit.
pub data Step {
  position: Size,
  choice: Choice,
  tie_misleads: Bool,  // with the reciprocal's wrong v, D3 would have chosen another digit
  subtraction: Chain,
  add_back: Chain?,
  digit: u64,
}

// How D3 chose what D4 multiplies by. The searches of a trace are quicker with one level of cases.
pub type Choice =
  | knuth(KnuthEstimate)
  | reciprocal(ReciprocalEstimate)
  | top_words_equal  // the reciprocal step ended at step 1

// How the carries or borrows moved in one pass over the divisor.
pub data Chain {
  ripple: Int = 0,           // how many words in a row only passed on the lowest word's carry
  first_wrap: Size? = none,  // the first word where the operand plus the carry was already B
  escapes: Bool = false,     // a carry left the top of the window
}

pub fn Trace.algorithm(self) -> Algorithm {
  claim result == @run.algorithm

  if @reciprocal is none { :knuth } else { :reciprocal }
}

// Returns what D4 multiplies by.
pub fn Choice.tried(self, width: Width) -> i128 {
  match self {
    :knuth(estimate) => estimate.corrected
    :reciprocal(estimate) => estimate.adjusted()
    :top_words_equal => word.all_ones(width)
  }
}

pub spec fn Choice.records(self, algorithm: Algorithm, pass: Pass) -> Bool {
  match self {
    :knuth(estimate) => algorithm is :knuth and estimate.records(pass)
    :reciprocal(estimate) => algorithm is :reciprocal and estimate.records(pass.heads())
    :top_words_equal => algorithm is :reciprocal and pass.heads().are_equal()
  }
}

pub spec fn Step.records(self, algorithm: Algorithm, pass: Pass) -> Bool {
  @choice.records(algorithm, pass)
    and @tie_misleads == (algorithm is :reciprocal and pass.heads().tie_misleads())
    and @subtraction.records(pass.subtraction(), pass.n)
    and (if @add_back is some(chain) {
      pass.adds_back() and chain.records(pass.addition(), pass.n)
    } else {
      pass.tried() == pass.digit()
    })
    and @digit == pass.digit()
}

// The chain is right about the sum's lowest `size` words.
pub spec fn Chain.records(self, sum: Sum, size: Int) -> Bool {
  0 <= @ripple < max(size, 1)
    and (every i in 1..@ripple + 1 { sum.passes_on(i) })
    and (@ripple + 1 >= size or not sum.passes_on(@ripple + 1))
    and (every i in 0..(@first_wrap else size) { not sum.wraps(i) })
    and if @first_wrap is some(index) { index < size and sum.wraps(index) }
}

pub spec fn run_of(algorithm: Algorithm, width: Width, dividend: [u64], divisor: [u64]) -> Run {
  Run {
    algorithm,
    width,
    dividend: value(width, dividend),
    m: dividend.size,
    divisor: value(width, divisor),
    n: divisor.size,
  }
}

pub fn divide(algorithm: Algorithm, width: Width, dividend: [u64], divisor: [u64]) -> Trace {
  require 1 <= divisor.size <= dividend.size, divisor[divisor.size - 1] != 0
  proved require are_words(width, dividend), are_words(width, divisor)
  spec run = run_of(algorithm, width, dividend, divisor)
  claim result.run == run
  claim never panics
  claim terminates

  size = divisor.size
  shift = width - divisor[size - 1].bit_width()
  prove run.is_valid() and shift == run.shift() by {
    numbers.value_is_below(width, dividend)
    numbers.top_word(width, divisor)
    bit_width_is_bit_size(divisor[size - 1])
  }

  proof shift_normalizes(run)
  var normalized = shift_left(width, divisor, shift)
  proof numbers.parts_of_value(width, normalized, size)
  normalized.truncate(size)
  prove value(width, normalized) == run.divisor * run.scale()
  var rest = shift_left(width, dividend, shift)
  spill = rest[dividend.size]
  proof numbers.top_word(width, normalized)
  reciprocal: Reciprocal? = if algorithm is :reciprocal {
    Reciprocal(width, normalized)
  } else {
    none
  }

  spec start = rest
  spec shifted = run.dividend * run.scale()
  spec count = dividend.size - size + 1
  proof quotient_fits(run)
  proof numbers.parts_of_value(width, rest, count)
  var steps = List<Step>()
  steps.reserve(dividend.size - size + 1)
  for position in reverse 0..dividend.size - size + 1 {
    invariant are_words(width, rest) and rest[..position] == start[..position]
    invariant value(width, rest[position..position + size])
      == shifted / place(width, position) % (run.divisor * run.scale())
    invariant steps.size == count - position
    invariant every i, step in steps {
      step.position == count - 1 - i and step.records(algorithm, run.pass(step.position))
    }

    proof window_follows(run, position)
    proof numbers.word_of_value(width, start, position)
    proof numbers.lowest_word_splits(width, rest[position..position + size + 1])
    prove pass_of(width, rest[position..position + size + 1], normalized) == run.pass(position)
    edit window = rest[position..position + size + 1]
    steps.push(find_digit(width, edit window, normalized, reciprocal, position))
  }

  quotient = List.filled_by(steps.size, index => steps[steps.size - 1 - index].digit)
  prove every i in 0..count { quotient[i] == word_at(width, run.dividend / run.divisor, i) } by {
    window_follows(run, i)
  }

  proof numbers.words_make_number(width, quotient, run.dividend / run.divisor)
  proof scaling_keeps_quotient(run.dividend, run.divisor, run.scale())
  remainder = shift_right(width, rest[..size], shift)
  proof numbers.top_word(width, start)
  Trace {
    run: proof_only(run),
    shift,
    spill,
    divisor: normalized,
    reciprocal,
    steps,
    quotient,
    remainder,
  }
}

// D3 to D6. The window is one word longer than the divisor, and is left holding the remainder.
fn find_digit(
  width: Width,
  edit window: [u64],
  divisor: [u64],
  reciprocal: Reciprocal?,
  position: Size,
) -> Step {
  proved require is_window(width, window, divisor)
  proved require if reciprocal is some(known) {
    known.records(width, value(width, divisor), divisor.size)
  }

  spec pass = pass_of(width, old window, divisor)
  claim are_words(width, window)
  claim value(width, window[..divisor.size]) == pass.window % pass.divisor
  claim result.position == position
    and result.records(if reciprocal is none { :knuth } else { :reciprocal }, pass)

  proof knuth.estimate_is_close(pass)
  proof reciprocal_step.agrees_with_knuth(pass)
  proof reciprocal_step.fits_in_words(pass.heads())
  choice: Choice = if reciprocal is some(known) {
    match known.estimate(width, window, divisor) {
      some(estimate) => :reciprocal(estimate)
      none => :top_words_equal
    }
  } else {
    :knuth(knuth.estimate(width, window, divisor))
  }

  prove choice.tried(width) == pass.tried()
  tried = u64(choice.tried(width))
  tie_misleads = reciprocal is some(known) and known.tie_misleads(width, window, divisor, tried)
  subtraction = subtract_multiple(width, edit window, divisor, tried)
  proof numbers.value_is_below(width, window)
  prove subtraction.escapes == (pass.tried() > pass.digit()) by {
    big.at_most_quotient(pass.tried(), pass.window, pass.divisor)
  }

  if not subtraction.escapes {
    proof numbers.parts_of_value(width, window, divisor.size)
    return Step { position, choice, tie_misleads, subtraction, add_back: none, digit: tried }
  }

  add_back = add_divisor(width, edit window, divisor)
  prove value(width, window) == pass.window % pass.divisor
  Step { position, choice, tie_misleads, subtraction, add_back, digit: tried - 1 }
}

// D4. The product's carry and the subtraction's borrow are kept apart.
fn subtract_multiple(width: Width, edit window: [u64], divisor: [u64], digit: u64) -> Chain {
  require window.size == divisor.size + 1
  proved require are_words(width, window), are_words(width, divisor), digit < radix(width)
  spec minuend = value(width, old window)
  spec product = digit * value(width, divisor)
  spec sum = Sum { width, left: minuend, right: product, subtracts: true }
  claim result.records(sum, divisor.size)
  claim are_words(width, window)
  claim value(width, window)
    == minuend - product + if result.escapes { place(width, window.size) } else { 0 }

  var chain = Chain {}, carry = u64(0), borrow = false
  for index, factor in divisor {
    invariant are_words(width, window) and carry < radix(width)
    invariant window[index..] == (old window)[index..]
    invariant value(width, window[..index]) - place(width, index) * (carry + Int(borrow))
      == value(width, (old window)[..index]) - digit * value(width, divisor[..index])
    invariant product / place(width, index)
      == carry + digit * (value(width, divisor) / place(width, index))
    invariant borrow == sum.carries_into(index) and chain.records(sum, index)

    spec before = window
    spec carry_in = carry
    spec borrow_in = borrow
    (high, low) = word.multiply(width, digit, factor)
    (subtrahend, carried) = word.add(width, low, carry)
    carry = high + u64(carried)
    proof product_word(width, divisor, digit, index, carry_in, carry, subtrahend)
    proof numbers.word_of_value(width, old window, index)
    proof carry_follows(sum, index)

    (partial, starts) = word.subtract(width, window[index], subtrahend)
    (difference, passes) = word.subtract(width, partial, u64(borrow))
    prove passes == sum.passes_on(index)
    chain.note(index, passes, wraps: (subtrahend == word.all_ones(width)) & borrow)
    window[index] = difference
    borrow = starts | passes

    proof numbers.high_word_fits(radix(width), digit, factor, 0, carry_in, carry, subtrahend)
    prove difference - radix(width) * Int(borrow) == before[index] - subtrahend - Int(borrow_in)
    proof numbers.prefix_grows(width, window, index)
    proof numbers.prefix_grows(width, old window, index)
    proof numbers.prefix_grows(width, divisor, index)
    prove window[..index] == before[..index]
  }

  spec lower = window[..divisor.size]

  (partial, starts) = word.subtract(width, window[divisor.size], carry)
  (difference, passes) = word.subtract(width, partial, u64(borrow))
  window[divisor.size] = difference
  spec top = (old window)[divisor.size] - carry - Int(borrow)
  prove difference == top + if starts or passes { radix(width) } else { 0 }
  proof big.multiply_both_sides(
    place(width, divisor.size),
    difference,
    top + if starts or passes { radix(width) } else { 0 },
  )
  proof numbers.prefix_grows(width, window, divisor.size)
  proof numbers.prefix_grows(width, old window, divisor.size)
  prove window[..divisor.size] == lower
  Chain { ..chain, escapes: starts or passes }
}

// D6. The carry that escapes cancels the borrow that escaped in D4.
fn add_divisor(width: Width, edit window: [u64], divisor: [u64]) -> Chain {
  require window.size == divisor.size + 1
  proved require are_words(width, window), are_words(width, divisor)
  spec augend = value(width, old window)
  spec addition = Sum { width, left: augend, right: value(width, divisor), subtracts: false }
  claim result.records(addition, divisor.size)
  claim are_words(width, window)
  claim value(width, window)
    == augend + value(width, divisor) - if result.escapes { place(width, window.size) } else { 0 }

  var chain = Chain {}, carry = false
  for index, addend in divisor {
    invariant are_words(width, window) and window[index..] == (old window)[index..]
    invariant value(width, window[..index]) + place(width, index) * Int(carry)
      == value(width, (old window)[..index]) + value(width, divisor[..index])
    invariant carry == addition.carries_into(index) and chain.records(addition, index)

    proof numbers.word_of_value(width, old window, index)
    proof numbers.word_of_value(width, divisor, index)
    proof carry_follows(addition, index)
    spec before = window
    spec carry_in = carry
    (partial, starts) = word.add(width, window[index], addend)
    (sum, passes) = word.add(width, partial, u64(carry))
    prove passes == addition.passes_on(index)
    chain.note(index, passes, wraps: (addend == word.all_ones(width)) & carry)
    window[index] = sum
    carry = starts | passes

    prove sum + radix(width) * Int(carry) == before[index] + addend + Int(carry_in)
    proof numbers.prefix_grows(width, window, index)
    proof numbers.prefix_grows(width, old window, index)
    proof numbers.prefix_grows(width, divisor, index)
    prove window[..index] == before[..index]
  }

  spec lower = window[..divisor.size]

  (sum, escapes) = word.add(width, window[divisor.size], u64(carry))
  window[divisor.size] = sum
  proof numbers.prefix_grows(width, window, divisor.size)
  proof numbers.prefix_grows(width, old window, divisor.size)
  prove window[..divisor.size] == lower
  Chain { ..chain, escapes }
}

// A word passes a carry on if it only carries because one came in.
fn Chain.note(edit self, index: Size, passes: Bool, wraps: Bool) {
  if passes and @ripple == index - 1 { @ripple = index }
  if wraps and @first_wrap is none { @first_wrap = index }
}

// D1. The result has one more word, for the bits that leave the top.
fn shift_left(width: Width, words: [u64], shift: Int) -> List<u64> {
  proved require are_words(width, words), 0 <= shift < width
  claim result.size == words.size + 1 and are_words(width, result)
  claim value(width, result) == value(width, words) * power(2, shift)

  proof big.power_of_two_is_monotonic(shift, width)
  var shifted = List<u64>(), carry = u64(0)
  shifted.reserve(words.size + 1)
  for index, next in words {
    invariant shifted.size == index and are_words(width, shifted) and carry < power(2, shift)
    invariant value(width, shifted) + place(width, index) * carry
      == value(width, words[..index]) * power(2, shift)

    (high, low) = word.multiply(width, next, u64(1) << shift)
    proof shifted_word_has_room(width, shift, next, high, low, carry)
    shifted.push(low | carry)
    proof numbers.prefix_grows(width, shifted, index)
    proof numbers.prefix_grows(width, words, index)
    carry = high
  }

  shifted.push(carry)
  shifted
}

// D8.
fn shift_right(width: Width, words: [u64], shift: Int) -> List<u64> {
  proved require are_words(width, words)
  claim are_words(width, result) and value(width, result) == value(width, words) / power(2, shift)

  shifted = word.to_number(width, words).shr(shift)
  spec needed = word.count(width, shifted)
  prove needed <= words.size by {
    numbers.value_is_below(width, words)
    if needed > words.size { numbers.place_grows(width, words.size, needed - 1) }
  }

  word.from_number(width, shifted, words.size)
}
