// Why some events can't happen with some shapes. At the narrowest widths a few more events are
// impossible than this module knows of, and the report only calls those not found.
import ./events { Event }
import ./shape { Shape }

// Returns what the event needs that the shape lacks, or none if there's no known obstacle.
pub fn lacking(event: Event, shape: Shape) -> Str? {
  (m, n) = (shape.first, shape.second)
  wider = "words of 2 or more bits"
  two_words = "a divisor of 2 or more words"
  three_words = "a divisor of 3 or more words"
  longer = "a dividend that's longer than the divisor"
  long_rows = "a multiplicand of 2 or more words"
  two_rows = "a multiplier of 2 or more words"

  match event {
    :no_shift | :zero_remainder => none
    :full_shift | :shift_spills => when(shape.width == 1, wider)
    :largest_remainder => when(shape.width == 1 and n == 1, wider)
    :zero_digit => when(m == n, longer)

    // With a divisor of one word, every estimate is exact.
    :one_correction | :rest_overflows | :test_ties | :borrow_ripples => when(n < 2, two_words)

    // The first window's top word came out of the shift, so it's below the divisor's.
    :estimate_base | :estimate_above_base | :base_corrected_twice =>
      when(n < 2, two_words) else when(m == n, longer)

    // With a divisor of two words, D3's test looks at all of it, and so leaves an exact digit.
    :add_back | :add_back_first | :add_back_last | :add_back_to_zero | :add_back_corrected =>
      when(n < 3, three_words)
    :add_back_ripples | :addend_wraps | :subtrahend_wraps => when(n < 3, three_words)
    :add_back_from_base => when(n < 3, three_words) else when(m == n, longer)

    // The next three need a large digit and a large low word in the divisor. After a shift of s
    // bits, the first digit is below 2^(s + 1), and the divisor's lowest word is at most B - 2^s.
    // So a short division can't have both.
    :two_corrections => when(n < 2, two_words) else when(m < 3, "a dividend of 3 or more words")
    :add_back_twice => when(n < 3, three_words)
      else when(m == n, longer)
      else when(m < 5, "a dividend of 5 or more words")
    :largest_product => when(
      m == n and n < 4 and shape.width > 1,
      "a longer dividend, or operands of 4 or more words",
    )

    :short_product => none
    :zero_word => when(n < 2, two_rows)
    :first_row_ripples | :row_nearly_ripples => when(m < 2, long_rows)

    // The first row has no running total to add, and a row's lowest word takes no carry.
    :double_carry | :last_row_ripples | :largest_carry =>
      when(m < 2, long_rows) else when(n < 2, two_rows)

    // Two words of the running total have to be B - 1. Its top two can't be, since they're less
    // than the multiplicand.
    :largest_step => when(m < 3, "a multiplicand of 3 or more words") else when(n < 2, two_rows)
  }
}

fn when(is_lacking: Bool, need: Str) -> Str? {
  if is_lacking { need } else { none }
}
