// Builds divisions backward: it chooses a divisor, a quotient and a remainder, and works out the
// dividend from them.
import big { Nat }
import random { Rng }
import ./cases { Case }
import ./events { Event }
import ./patterns { Amount, Pattern, Shift, pick }
import ./proofs/numbers
import ./shape { Shape }
import ./word { Width }

pub data Plan {
  divisor: Pattern = :mixed,  // as it is after D1
  shift: Shift = :least,
  top_digit: Amount = :random,
  lower_digits: Digits = :mixed,
  remainder: Amount = :random,
}

pub table Digits | description: Str {
  mixed          | "random digits"
  extreme        | "digits near 0, B/2 and B"
  zeros          | "zeros"
  ones           | "digits of B - 1"
  almost_ones    | "digits of B - 2"
}

// Returns a plan that's likely to trigger the event.
//
// An estimate ignores the divisor's low words, so it's too high when the window is just short of
// the next multiple of the divisor. The largest remainder arranges that for the last digit, and
// digits of B - 1 below any other digit arrange it for that one.
pub fn aim(event: Event, shape: Shape) -> Plan {
  // The top digit is 0 or 1 unless there's a shift, so a lone digit needs one to be large.
  shift: Shift = if shape.first == shape.second { :most } else { :least }
  just_short = Plan { shift, remainder: :most }
  steep = Plan { divisor: :steep, shift, top_digit: :most, lower_digits: :almost_ones }
  notched = Plan { divisor: :notched, shift: :most, top_digit: :most, lower_digits: :ones }

  // An estimate from the reciprocal is lowest when the digit is large, and d is a little over half
  // of what it can be. With the narrowest words, a digit of B - 2 may not do, so any is tried.
  large: Digits = if shape.width < 5 { :mixed } else { :almost_ones }
  falls_short = Plan { ..steep, divisor: :low_mixed, lower_digits: large }

  match event {
    :no_shift => Plan {}
    :full_shift | :shift_spills => Plan { shift: :most }

    // With a digit of B - 1, the window's top two words are about those of the divisor. So the
    // estimate is B + 1 if the divisor's second word is at least its first, and otherwise B.
    :estimate_base | :estimate_above_base => Plan { ..just_short, lower_digits: :ones }

    // The smallest top word and the largest second word make an estimate as high as it can be.
    :one_correction | :two_corrections => Plan { divisor: :steep, shift }
    :base_corrected_twice => steep
    :add_back_from_base => Plan { ..steep, remainder: :most }
    :add_back_corrected => Plan { ..just_short, divisor: :steep }
    :rest_overflows => Plan { divisor: :ones, shift }
    :test_ties => Plan { divisor: :tailless, shift, remainder: :least }

    :reciprocal_largest => Plan { divisor: :notched }
    :reciprocal_zero => Plan { divisor: :ones }
    :reciprocal_drops_four => Plan { divisor: :low_steep }

    // A v that's too high shows when a large digit has the largest remainder. With two words by
    // two, the shift that makes the digit large also has to leave a few bits of d for the tie.
    :reciprocal_ties => if shape.first == 2 {
      Plan { divisor: :tied, shift: :large, remainder: :most }
    } else {
      Plan { ..just_short, divisor: :tied, lower_digits: :almost_ones }
    }

    :top_words_equal => Plan { ..just_short, lower_digits: :ones }
    :estimate_wraps => Plan { ..just_short, divisor: :tailless, lower_digits: :ones }
    :unadjusted | :lowered => Plan { shift }
    :raised => Plan { ..falls_short, remainder: :least }
    :lowered_and_raised => falls_short
    :add_back_raised => Plan { ..falls_short, remainder: :most }

    // If U's top word is 0, f is its second. So is r's top word, if d is nearly B^2.
    :lowering_ties => Plan { divisor: :ones, top_digit: :least }

    // With zeros below d, r ends as the top of the remainder.
    :raising_ties => Plan { ..falls_short, divisor: :low_tailless, remainder: :least }
    :raising_nearly => Plan { ..just_short, divisor: :tailless }

    :largest_product => if shift is :most {
      notched
    } else {
      Plan { divisor: :ones, lower_digits: :ones }
    }
    :borrow_ripples => Plan { divisor: :ones, shift: :random, remainder: :most }
    :subtrahend_wraps | :addend_wraps => Plan { divisor: :ones, remainder: :most }

    :add_back | :add_back_last => just_short
    :add_back_first => Plan { shift: :random, lower_digits: :ones, remainder: :most }
    :add_back_to_zero => Plan { top_digit: :least, lower_digits: :zeros, remainder: :most }
    :add_back_twice => Plan {
      ..notched,
      shift: if shape.first == shape.second + 1 { :most } else { :least },
      lower_digits: :almost_ones,
      remainder: :most,
    }
    :add_back_ripples => Plan { ..just_short, divisor: :hollow }

    :zero_digit => Plan { top_digit: :most, lower_digits: :zeros }
    :zero_remainder => Plan { shift, remainder: :least }
    :largest_remainder => Plan { remainder: :most }

    else => panic("{event.name} isn't an event of division")
  }
}

pub fn any_plan(edit rng: Rng) -> Plan {
  Plan {
    divisor: patterns.any_pattern(edit rng),
    shift: patterns.any_shift(edit rng),
    top_digit: pick(Amount.all, edit rng),
    lower_digits: pick(Digits.all, edit rng),
    remainder: pick(Amount.all, edit rng),
  }
}

// Returns none if no top digit gives the dividend its length.
pub fn Plan.build(self, shape: Shape, edit rng: Rng) -> Case? {
  require shape.operation is :divide
  claim if result is some(case) { case.shape == shape }

  width = shape.width
  shift = @shift.draw(width, edit rng)
  divisor = @divisor.operand(width, shape.second, shift, edit rng)
  remainder = @remainder.between(Nat.zero(), less_one(divisor), edit rng)
  lower_count = shape.first - shape.second
  lower_digits = List.filled_by(lower_count, _ => @lower_digits.draw(width, edit rng))

  // The dividend is `top_digit * unit + tail`. The tail is less than the unit, so it always fits.
  tail = word.to_number(width, lower_digits).mul(divisor).add(remainder)
  unit = divisor.shl(lower_count * width)
  limit = less_one(Nat.from_u64(1).shl(shape.first * width))
  room = limit.checked_sub(tail) else panic("the tail is longer than the dividend")
  most = (room.div_rem(unit) else panic("the divisor is zero")).quotient
  least = Nat.from_u64(if word.count(width, tail) == shape.first { 0 } else { 1 })
  if least.compare(most) > 0 { return none }

  top_digit = @top_digit.between(least, most, edit rng)
  dividend = top_digit.mul(unit).add(tail)
  prove word.has_length(width, dividend.value(), shape.first) by {
    numbers.place_is_power(width, lower_count)
    numbers.places_multiply(width, shape.second - 1, lower_count)
    mul_monotonic(
      word.place(width, shape.second - 1),
      divisor.value(),
      word.place(width, lower_count),
    )
    big.at_most_quotient(top_digit.value(), room.value(), unit.value())
    mul_monotonic(least.value(), top_digit.value(), unit.value())
  }

  cases.divide(shape, dividend, divisor, @describe(shape, shift))
}

fn Plan.describe(self, shape: Shape, shift: Size) -> Text {
  top_digit = match @top_digit {
    :least => "the smallest top digit that fits"
    :random => "a random top digit"
    :most => "the largest top digit that fits"
  }

  remainder = match @remainder {
    :least => "no remainder"
    :random => "a random remainder"
    :most => "the largest remainder"
  }

  lower = if shape.first > shape.second { ", then {@lower_digits.description}" } else { "" }
  "The divisor has {@divisor.describe(shape.second, shift)}.\n"
    + "The quotient has {top_digit}{lower}.\n"
    + "The dividend was worked out from those, with {remainder}."
}

fn Digits.draw(self, width: Width, edit rng: Rng) -> u64 {
  match self {
    :mixed => patterns.any_word(width, edit rng)
    :extreme => patterns.extreme_word(width, edit rng)
    :zeros => 0
    :ones => word.all_ones(width)
    :almost_ones => word.all_ones(width) - 1
  }
}

fn less_one(number: Nat) -> Nat { number.checked_sub(Nat.from_u64(1)) else panic("it's zero") }
