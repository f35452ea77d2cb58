// The reference division: Knuth's Algorithm D (The Art of Computer Programming, 4.3.1), with a
// record of what each quotient digit took. D1 to D8 are the names of Knuth's steps.
import ./word { Width }

pub data Trace {
  shift: Int,          // how many bits D1 shifted both operands by
  spill: u64,          // the word that the shift added on top of the dividend
  divisor: List<u64>,  // after the shift
  steps: List<Step>,   // in the order they ran, so the top digit is first
  quotient: List<u64>,
  remainder: List<u64>,
}

// The work for one quotient digit.
pub data Step {
  position: Size,
  estimate: Estimate,
  subtraction: Chain,
  add_back: Chain?,
  digit: u64,
}

// What D3 did.
pub data Estimate {
  first: i128,          // the top two words over the divisor's top word, which can be B or B + 1
  corrected: u64,       // what D4 multiplies by
  tied: Bool,           // the test compared two equal numbers
  rest_misleads: Bool,  // the rest outgrew a word, and its low word alone would fail the test
}

// How the carries or borrows moved in one pass over the divisor.
pub data Chain {
  ripple: Int = 0,           // how many words in a row only passed on the lowest word's carry
  first_wrap: Size? = none,  // the first word where the operand plus the carry was already B
  escapes: Bool = false,     // a carry left the top of the window
}

pub fn Estimate.corrections(self) -> i128 { @first - @corrected }

pub fn divide(width: Width, dividend: [u64], divisor: [u64]) -> Trace {
  require 1 <= divisor.size <= dividend.size, divisor[divisor.size - 1] != 0

  size = divisor.size
  shift = width - divisor[size - 1].bit_width()
  var normalized = shift_left(width, divisor, shift)
  normalized.truncate(size)
  var rest = shift_left(width, dividend, shift)
  spill = rest[dividend.size]

  var steps = List<Step>()
  for position in reverse 0..dividend.size - size + 1 {
    steps.push(find_digit(width, edit rest[position..position + size + 1], normalized, position))
  }

  quotient = steps.map(step => step.digit).reversed()
  remainder = shift_right(width, rest[..size], shift)
  Trace { shift, spill, divisor: normalized, steps, quotient, remainder }
}

// D3 to D6. The window is one word longer than the divisor, and is left holding the remainder.
fn find_digit(width: Width, edit window: [u64], divisor: [u64], position: Size) -> Step {
  estimate = estimate_digit(width, window, divisor)
  subtraction = subtract_multiple(width, edit window, divisor, estimate.corrected)
  if not subtraction.escapes {
    return Step { position, estimate, subtraction, add_back: none, digit: estimate.corrected }
  }

  add_back = add_divisor(width, edit window, divisor)
  Step { position, estimate, subtraction, add_back, digit: estimate.corrected - 1 }
}

// D3. Knuth calls the guess q-hat, and the rest r-hat.
fn estimate_digit(width: Width, window: [u64], divisor: [u64]) -> Estimate {
  size = divisor.size
  (high, low, top) = (window[size], window[size - 1], divisor[size - 1])
  base = word.base(width)
  (first, first_rest) = if high < top {
    (quotient, remainder) = word.divide(width, high, low, top)
    (i128(quotient), remainder)
  } else {
    (base + low / top, low % top)  // The window is below B times the divisor, so high equals top.
  }

  // With one word, the guess is exact and there's nothing to test it against.
  if size == 1 {
    return Estimate { first, corrected: u64(first), tied: false, rest_misleads: false }
  }

  (third, second) = (window[size - 2], divisor[size - 2])
  var guess = first, rest = first_rest
  loop {
    if guess < base {
      product = word.multiply(width, u64(guess), second)
      if product <= (rest, third) {
        tied = product == (rest, third)
        return Estimate { first, corrected: u64(guess), tied, rest_misleads: false }
      }
    }

    guess -= 1
    (low_rest, overflowed) = word.add(width, rest, top)
    if overflowed {
      rest_misleads = word.multiply(width, u64(guess), second) > (low_rest, third)
      return Estimate { first, corrected: u64(guess), tied: false, rest_misleads }
    }

    rest = low_rest
  }
}

// D4. The product's carry and the subtraction's borrow are kept apart.
fn subtract_multiple(width: Width, edit window: [u64], divisor: [u64], digit: u64) -> Chain {
  require window.size == divisor.size + 1

  var chain = Chain {}, carry = u64(0), borrow = false
  for index, factor in divisor {
    (high, low) = word.multiply(width, digit, factor)
    (subtrahend, carried) = word.add(width, low, carry)
    carry = high + u64(carried)

    (partial, starts) = word.subtract(width, window[index], subtrahend)
    (difference, passes) = word.subtract(width, partial, u64(borrow))
    chain.note(index, passes, wraps: (subtrahend == word.all_ones(width)) & borrow)
    window[index] = difference
    borrow = starts | passes
  }

  (partial, starts) = word.subtract(width, window[divisor.size], carry)
  (difference, passes) = word.subtract(width, partial, u64(borrow))
  window[divisor.size] = difference
  Chain { ..chain, escapes: starts or passes }
}

// D6. The carry that escapes cancels the borrow that escaped in D4.
fn add_divisor(width: Width, edit window: [u64], divisor: [u64]) -> Chain {
  require window.size == divisor.size + 1

  var chain = Chain {}, carry = false
  for index, addend in divisor {
    (partial, starts) = word.add(width, window[index], addend)
    (sum, passes) = word.add(width, partial, u64(carry))
    chain.note(index, passes, wraps: (addend == word.all_ones(width)) & carry)
    window[index] = sum
    carry = starts | passes
  }

  (sum, escapes) = word.add(width, window[divisor.size], u64(carry))
  window[divisor.size] = sum
  Chain { ..chain, escapes }
}

// A word passes a carry on if it only carries because one came in.
fn Chain.note(edit self, index: Size, passes: Bool, wraps: Bool) {
  if passes and @ripple == index - 1 { @ripple = index }
  if wraps and @first_wrap is none { @first_wrap = index }
}

// D1. The result has one more word, for the bits that leave the top.
fn shift_left(width: Width, words: [u64], shift: Int) -> List<u64> {
  var shifted = List<u64>(), carry = u64(0)
  for next in words {
    (high, low) = word.multiply(width, next, u64(1) << shift)
    shifted.push(low | carry)
    carry = high
  }

  shifted.push(carry)
  shifted
}

// D8.
fn shift_right(width: Width, words: [u64], shift: Int) -> List<u64> {
  word.from_number(width, word.to_number(width, words).shr(shift), words.size)
}
