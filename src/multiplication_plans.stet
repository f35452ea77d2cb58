// Builds multiplications. For a carry that ripples, it chooses a round product, and divides to find
// the multiplicand that comes closest to it.
import big { Nat }
import random { Rng }
import ./cases { Case }
import ./events { Event }
import ./patterns { Pattern, Shift, pick }
import ./shape { Shape }
import ./word { Width }

pub data Plan {
  multiplicand: Pattern = :mixed,  // with a target, this only suggests how large the target is
  multiplier: Pattern = :mixed,
  shift: Shift = :least,
  target: Target? = none,
}

// A round number is one word followed by zeros.
pub table Target  | description: Str {
  first_row_above | "the first row just reaches a round number"
  product_above   | "the product just reaches a round number"
  product_below   | "the product falls just short of a round number"
}

// Returns a plan that's likely to trigger the event.
pub fn aim(event: Event) -> Plan {
  match event {
    :zero_word => Plan { multiplier: :round }
    :largest_step | :largest_carry => Plan { multiplicand: :ones, multiplier: :ones }
    :first_row_ripples => Plan { target: :first_row_above }
    // A word that's left as 0 had a sum of B or 2B, so a ripple is a good place for a double carry.
    :last_row_ripples | :double_carry => Plan { target: :product_above }
    // Below a round product, a long row of narrow words nearly always has one that takes no carry.
    :row_nearly_ripples => Plan { multiplicand: :ones }
    :short_product => Plan { shift: :most }

    else => panic("{event.name} isn't an event of multiplication")
  }
}

pub fn any_plan(edit rng: Rng) -> Plan {
  Plan {
    multiplicand: patterns.any_pattern(edit rng),
    multiplier: patterns.any_pattern(edit rng),
    shift: patterns.any_shift(edit rng),
    target: if rng.chance(0.5) { pick(Target.all, edit rng) } else { none },
  }
}

// Returns none if the target needs a multiplicand of another length.
pub fn Plan.build(self, shape: Shape, edit rng: Rng) -> Case? {
  require shape.operation is :multiply
  claim if result is some(case) { case.shape == shape }

  width = shape.width
  (first_shift, second_shift) = (@shift.draw(width, edit rng), @shift.draw(width, edit rng))
  drawn = @multiplicand.operand(width, shape.first, first_shift, edit rng)
  multiplier = @multiplier.operand(width, shape.second, second_shift, edit rng)
  opening = "The multiplier has {@multiplier.describe(shape.second, second_shift)}.\n"

  some(target) = @target else {
    pattern = "The multiplicand has {@multiplicand.describe(shape.first, first_shift)}."
    return cases.multiply(shape, drawn, multiplier, opening + pattern)
  }

  multiplicand = try target.solve(width, drawn, multiplier)
  if word.count(width, multiplicand) != shape.first { return none }
  reason = "The multiplicand was worked out so that {target.description}."
  cases.multiply(shape, multiplicand, multiplier, opening + reason)
}

// Returns the multiplicand, at or below `rough`, that meets the target.
fn Target.solve(self, width: Width, rough: Nat, multiplier: Nat) -> Nat? {
  factor = if self is :first_row_above { multiplier.low_bits(width) } else { multiplier }
  if factor.is_zero() { return none }

  zero_bits = (word.count(width, rough) + word.count(width, factor) - 1) * width
  round = rough.mul(factor).shr(zero_bits).shl(zero_bits)
  just_short = try round.checked_sub(Nat.from_u64(1))
  below = (just_short.div_rem(factor) else panic("the factor is zero")).quotient
  if self is :product_below { below } else { below.add(Nat.from_u64(1)) }
}
