// Knuth's own D3, which estimates a digit from the top words, and then tests it with one more.
part proofs/knuth

import big
import ./division_meanings { Pass }
import ./proofs/numbers
import ./windows { is_window, pass_of }
import ./word { Width, place, radix, word_at }

// What Knuth's D3 did.
pub data KnuthEstimate {
  first: i128,          // the top two words over the divisor's top word, which can be B or B + 1
  corrected: u64,       // what D4 multiplies by
  tied: Bool,           // the test compared two equal numbers
  rest_misleads: Bool,  // the rest outgrew a word, and its low word alone would fail the test
}

pub fn KnuthEstimate.corrections(self) -> i128 { @first - @corrected }

pub spec fn KnuthEstimate.records(self, pass: Pass) -> Bool {
  @first == pass.first()
    and @corrected == pass.tried()
    and @tied == pass.ties()
    and @rest_misleads == pass.rest_misleads()
}

// Knuth calls the guess q-hat, and the rest r-hat.
pub fn estimate(width: Width, window: [u64], divisor: [u64]) -> KnuthEstimate {
  proved require is_window(width, window, divisor)
  spec pass = pass_of(width, window, divisor)
  claim result.records(pass)

  proof heads_are_top_words(width, window, divisor)
  size = divisor.size
  (high, low, top) = (window[size], window[size - 1], divisor[size - 1])
  base = word.base(width)
  (first, first_rest) = if high < top {
    (quotient, remainder) = word.divide(width, high, low, top)
    (i128(quotient), remainder)
  } else {
    (base + low / top, low % top)  // The window is below B times the divisor, so high equals top.
  }

  prove first >= 0 and first * top + first_rest == pass.window_head(1) and first_rest < top
  proof division_is_unique(pass.window_head(1), top, first, first_rest)

  // With one word, the guess is exact and there's nothing to test it against.
  if size == 1 {
    return KnuthEstimate { first, corrected: u64(first), tied: false, rest_misleads: false }
  }

  (third, second) = (window[size - 2], divisor[size - 2])
  var guess = first, rest = first_rest
  proof test_in_words(width, window, divisor, first + 1)
  loop {
    invariant 0 <= guess <= first and rest < base and rest == pass.rest(guess)
    invariant guess + 1 >= base or pass.margin(guess + 1) < 0

    proof test_in_words(width, window, divisor, guess)
    if guess < base {
      product = word.multiply(width, u64(guess), second)
      proof numbers.pairs_compare(base, product, (rest, third))
      if product <= (rest, third) {
        proof guess_is_tried(pass, guess)
        tied = product == (rest, third)
        return KnuthEstimate { first, corrected: u64(guess), tied, rest_misleads: false }
      }
    }

    guess -= 1
    (low_rest, overflowed) = word.add(width, rest, top)
    if overflowed {
      proof test_in_words(width, window, divisor, guess)
      proof guess_is_tried(pass, guess)
      proof division_is_unique(pass.rest(guess), base, 1, low_rest)
      proof numbers.pairs_compare(base, word.multiply(width, u64(guess), second), (low_rest, third))
      rest_misleads = word.multiply(width, u64(guess), second) > (low_rest, third)
      return KnuthEstimate { first, corrected: u64(guess), tied: false, rest_misleads }
    }

    rest = low_rest
  }
}
