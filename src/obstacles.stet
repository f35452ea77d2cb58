// Why some events can't happen with some shapes. With words that are both narrow and few, some more
// are impossible than this module knows of, and the report only calls those not found.
import big { Nat }
import ./cases
import ./events { Event }
import ./proofs/division_limits
import ./proofs/multiplication_limits
import ./shape { Shape }

// No operands of this shape trigger the event.
pub spec fn is_impossible(event: Event, shape: Shape) -> Bool {
  every first: Nat, second: Nat {
    not (cases.fits(shape, first, second) and cases.happens(event, shape, first, second))
  }
}

pub table Need        | description: Str {
  two_bits            | "words of 2 or more bits"
  three_bits          | "words of 3 or more bits"
  four_bits           | "words of 4 or more bits"
  five_bits           | "words of 5 or more bits"
  divisor_above_one   | "a divisor that's more than 1"
  two_word_divisor    | "a divisor of 2 or more words"
  three_word_divisor  | "a divisor of 3 or more words"
  two_word_dividend   | "a dividend of 2 or more words"
  three_word_dividend | "a dividend of 3 or more words"
  five_word_dividend  | "a dividend of 5 or more words"
  longer_dividend     | "a dividend that's longer than the divisor"
  room_for_product    | "a longer dividend, operands of 4 or more words, or words of 1 bit"
  room_for_raise      | "a divisor of 2 or more words, or words of 5 or more bits"
  two_word_rows       | "a multiplicand of 2 or more words"
  three_word_rows     | "a multiplicand of 3 or more words"
  two_rows            | "a multiplier of 2 or more words"
}

pub fn Need.is_met(self, shape: Shape) -> Bool {
  (width, m, n) = (shape.width, shape.first, shape.second)
  match self {
    :two_bits => width >= 2
    :three_bits => width >= 3
    :four_bits => width >= 4
    :five_bits => width >= 5
    :divisor_above_one => width >= 2 or n >= 2
    :two_word_divisor | :two_rows => n >= 2
    :three_word_divisor => n >= 3
    :two_word_dividend | :two_word_rows => m >= 2
    :three_word_dividend | :three_word_rows => m >= 3
    :five_word_dividend => m >= 5
    :longer_dividend => m > n
    :room_for_product => m > n or n >= 4 or width == 1
    :room_for_raise => n >= 2 or width >= 5
  }
}

// Wherever the event happens, at any width and any lengths, the need is met.
pub spec fn is_needed(need: Need, event: Event) -> Bool {
  every shape: Shape, first: Nat, second: Nat {
    if cases.fits(shape, first, second) and cases.happens(event, shape, first, second) {
      need.is_met(shape)
    }
  }
}

// Returns what the event needs that the shape lacks, or none if there's no known obstacle.
pub fn lacking(event: Event, shape: Shape) -> Need? {
  claim if result is not none { is_impossible(event, shape) }
  claim if result is some(need) { is_needed(need, event) and not need.is_met(shape) }

  prove every other: Shape, first: Nat, second: Nat {
    if cases.fits(other, first, second) and cases.happens(event, other, first, second) {
      every need in needs(event) { need.is_met(other) }
    }
  } by {
    has_what_it_needs(event, other, first, second)
  }

  needs(event).first_where(need => not need.is_met(shape))
}

fn needs(event: Event) -> List<Need> {
  match event {
    :no_shift | :full_shift | :zero_remainder | :short_product => []
    :shift_spills => [:two_bits]
    :largest_remainder => [:divisor_above_one]
    :zero_digit => [:longer_dividend]

    // With a divisor of one word, every estimate is exact.
    :one_correction | :rest_overflows | :test_ties | :borrow_ripples => [:two_word_divisor]

    // The first window's top word came out of the shift, so it's below the divisor's.
    :estimate_base | :estimate_above_base => [:two_word_divisor, :longer_dividend]

    // With a divisor of two words, D3's test looks at all of it, and so leaves an exact digit.
    :add_back | :add_back_first | :add_back_last | :add_back_to_zero => [:three_word_divisor]
    :add_back_ripples | :addend_wraps | :subtrahend_wraps => [:three_word_divisor]

    // Once an estimate has been lowered, r-hat is at least B / 2. So it can only still be too high
    // if it's above B / 2 itself, and by then it's at most B - 2, or B - 1 if it began as B.
    :base_corrected_twice => [:two_word_divisor, :longer_dividend, :two_bits]
    :add_back_from_base => [:three_word_divisor, :longer_dividend, :two_bits]
    :add_back_corrected => [:three_word_divisor, :three_bits]

    // The next three need a large digit and a large low word in the divisor. After a shift of s
    // bits, the first digit is below 2^(s + 1), and the divisor's lowest word is at most B - 2^s.
    // So a short division can't have both, unless B - 1 is just 1.
    :two_corrections => [:two_word_divisor, :three_word_dividend, :three_bits]
    :largest_product => [:room_for_product]
    // The digit after an add-back is also at least B / 2, and an add-back leaves at most B - 2.
    :add_back_twice => [:three_word_divisor, :longer_dividend, :five_word_dividend, :two_bits]

    // With a divisor of one word, v is at least 1.
    :reciprocal_largest | :unadjusted | :lowered => []
    :reciprocal_zero | :lowering_ties | :raising_nearly => [:two_word_divisor]
    :reciprocal_drops_four => [:two_word_divisor, :five_bits]

    // No divisor with words of 3 bits or fewer has a tie.
    :reciprocal_ties => [:two_word_divisor, :four_bits]

    // A window is below B times the divisor, and the first one's top word is below B / 2.
    :top_words_equal => [:three_word_divisor, :longer_dividend]
    :estimate_wraps => [:longer_dividend, :divisor_above_one]

    // Step 4 needs P / B to be more than 1 short of U / d, which the smallest operands can't do.
    :raised => [:two_word_dividend, :room_for_raise, :four_bits]
    :lowered_and_raised | :raising_ties => [:two_word_dividend, :room_for_raise, :three_bits]
    :add_back_raised => [:three_word_divisor, :three_bits]

    :zero_word => [:two_rows]

    // In base 2 a product has no high word, and a step's sum is at most 3. A row that nearly
    // rippled would need a running total as large as the multiplicand.
    :first_row_ripples | :row_nearly_ripples => [:two_word_rows, :two_bits]

    // The first row has no running total to add, and a row's lowest word takes no carry.
    :last_row_ripples | :largest_carry => [:two_word_rows, :two_rows]
    :double_carry => [:two_word_rows, :two_rows, :two_bits]

    // Two words of the running total have to be B - 1. Its top two can't be, since they're less
    // than the multiplicand.
    :largest_step => [:three_word_rows, :two_rows]
  }
}

proof fn has_what_it_needs(event: Event, shape: Shape, first: Nat, second: Nat) {
  require cases.fits(shape, first, second), cases.happens(event, shape, first, second)
  claim every need in needs(event) { need.is_met(shape) }

  match shape.operation {
    :divide => division_limits.needs(cases.division_run(shape, first, second), event)
    :multiply => multiplication_limits.needs(cases.multiplication_run(shape, first, second), event)
  }
}
