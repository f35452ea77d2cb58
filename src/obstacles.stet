// Why some events can't happen with some shapes. With words that are both narrow and few, some more
// are impossible than this module knows of, and the report only calls those not found.
import big { Nat }
import ./cases
import ./events { Event }
import ./proofs/division_limits
import ./proofs/multiplication_limits
import ./shape { Shape }
import ./word { Width }

// No operands of this shape trigger the event.
pub spec fn is_impossible(event: Event, shape: Shape) -> Bool {
  every first: Nat, second: Nat {
    not (cases.fits(shape, first, second) and cases.happens(event, shape, first, second))
  }
}

// Returns what the event needs that the shape lacks, or none if there's no known obstacle.
pub fn lacking(event: Event, shape: Shape) -> Str? {
  claim if result is not none { is_impossible(event, shape) }

  prove every first: Nat, second: Nat {
    if cases.fits(shape, first, second) and cases.happens(event, shape, first, second) {
      lacking_length(event, shape) is none and lacking_width(event, shape.width) is none
    }
  } by {
    has_what_it_needs(event, shape, first, second)
  }

  lacking_length(event, shape) else lacking_width(event, shape.width)
}

fn lacking_width(event: Event, width: Width) -> Str? {
  wider = when(width < 2, "words of 2 or more bits")
  match event {
    :full_shift | :shift_spills => wider

    // Once an estimate has been lowered, r-hat is at least B / 2. So it can only still be too high
    // if it's above B / 2 itself, and by then it's at most B - 2, or B - 1 if it began as B.
    :two_corrections | :add_back_corrected => when(width < 3, "words of 3 or more bits")
    :base_corrected_twice | :add_back_from_base => wider

    // The digit after an add-back is at least B / 2, and an add-back leaves at most B - 2.
    :add_back_twice => wider

    // In base 2 a product has no high word, and a step's sum is at most 3. A row that nearly
    // rippled would need a running total as large as the multiplicand.
    :double_carry | :first_row_ripples | :row_nearly_ripples => wider

    else => none
  }
}

fn lacking_length(event: Event, shape: Shape) -> Str? {
  (m, n) = (shape.first, shape.second)
  two_words = "a divisor of 2 or more words"
  three_words = "a divisor of 3 or more words"
  longer = "a dividend that's longer than the divisor"
  long_rows = "a multiplicand of 2 or more words"
  two_rows = "a multiplier of 2 or more words"

  match event {
    :no_shift | :full_shift | :shift_spills | :zero_remainder => none
    :largest_remainder => when(shape.width == 1 and n == 1, "a divisor that's more than 1")
    :zero_digit => when(m == n, longer)

    // With a divisor of one word, every estimate is exact.
    :one_correction | :rest_overflows | :test_ties | :borrow_ripples => when(n < 2, two_words)

    // The first window's top word came out of the shift, so it's below the divisor's.
    :estimate_base | :estimate_above_base | :base_corrected_twice =>
      when(n < 2, two_words) else when(m == n, longer)

    // With a divisor of two words, D3's test looks at all of it, and so leaves an exact digit.
    :add_back | :add_back_first | :add_back_last | :add_back_to_zero | :add_back_corrected =>
      when(n < 3, three_words)
    :add_back_ripples | :addend_wraps | :subtrahend_wraps => when(n < 3, three_words)
    :add_back_from_base => when(n < 3, three_words) else when(m == n, longer)

    // The next three need a large digit and a large low word in the divisor. After a shift of s
    // bits, the first digit is below 2^(s + 1), and the divisor's lowest word is at most B - 2^s.
    // So a short division can't have both.
    :two_corrections => when(n < 2, two_words) else when(m < 3, "a dividend of 3 or more words")
    :add_back_twice => when(n < 3, three_words)
      else when(m == n, longer)
      else when(m < 5, "a dividend of 5 or more words")
    :largest_product => when(
      m == n and n < 4 and shape.width > 1,
      "a longer dividend, or operands of 4 or more words",
    )

    :short_product => none
    :zero_word => when(n < 2, two_rows)
    :first_row_ripples | :row_nearly_ripples => when(m < 2, long_rows)

    // The first row has no running total to add, and a row's lowest word takes no carry.
    :double_carry | :last_row_ripples | :largest_carry =>
      when(m < 2, long_rows) else when(n < 2, two_rows)

    // Two words of the running total have to be B - 1. Its top two can't be, since they're less
    // than the multiplicand.
    :largest_step => when(m < 3, "a multiplicand of 3 or more words") else when(n < 2, two_rows)
  }
}

fn when(is_lacking: Bool, need: Str) -> Str? {
  if is_lacking { need } else { none }
}

proof fn has_what_it_needs(event: Event, shape: Shape, first: Nat, second: Nat) {
  require cases.fits(shape, first, second), cases.happens(event, shape, first, second)
  claim lacking_length(event, shape) is none and lacking_width(event, shape.width) is none

  match shape.operation {
    :divide => division_limits.needs(cases.division_run(shape, first, second), event)
    :multiply => multiplication_limits.needs(cases.multiplication_run(shape, first, second), event)
  }
}
