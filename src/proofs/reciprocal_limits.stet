// What the reciprocal step can't do with small operands.
import big
import ../division_meanings { Heads, has_tie }
import ../reciprocal
import ../word { place, radix }

pub proof fn least_reciprocal(heads: Heads) {
  require heads.is_valid()
  claim if heads.k == 1 { heads.v >= 1 }

  reciprocal.small_places(heads.width)
}

// If U's top word is below B / 2, it's below d's, and the estimate is below B.
pub proof fn small_top_word(heads: Heads) {
  require heads.is_valid()

  spec (base, top) = (radix(heads.width), heads.u / place(heads.width, heads.k))
  claim if 2 * (top + 1) <= base { not heads.are_equal() and heads.estimate() < base }

  unit = place(heads.width, heads.k - 1)
  reciprocal.reciprocal_fits(heads)
  if 2 * (top + 1) <= base {
    prove not heads.are_equal()

    big.division_by_product(heads.u, unit, base)
    mul_nonnegative(heads.v, top)
    mul_monotonic(2 * (top + 1), base, base)
  }
}

// The next three hold because there are few divisors of so few bits, and none of them will do.
pub proof fn drop_needs_width(heads: Heads) {
  require heads.is_valid()
  claim if heads.triggers(:reciprocal_drops_four, false) { heads.width >= 5 }

  if heads.k == 2 and heads.width < 5 {
    reciprocal.reciprocal_fits(heads)
    (base, top) = (radix(heads.width), heads.d / radix(heads.width))
    prove base == 2 or base == 4 or base == 8 or base == 16
    prove 1 <= top < 16
    prove not heads.triggers(:reciprocal_drops_four, false)
  }
}

pub proof fn tie_needs_width(heads: Heads) {
  require heads.is_valid()
  claim if has_tie(heads.width, heads.k, heads.d) { heads.width >= 4 }

  if heads.k == 2 and heads.width < 4 { prove not has_tie(heads.width, heads.k, heads.d) }
}

pub proof fn raise_needs_width(heads: Heads) {
  require heads.is_valid()
  claim if not heads.are_equal() and heads.raises() {
    heads.width >= if heads.k == 1 { 5 } else if heads.lowers() { 3 } else { 4 }
  }

  reciprocal.small_places(heads.width)
  if not heads.are_equal() and heads.k == 1 and heads.width < 5 {
    prove 1 <= heads.d < 16
    prove not heads.raises()
  }

  if not heads.are_equal() and heads.k == 2 and heads.width < 4 {
    prove 1 <= heads.d < 64
    prove not heads.raises() or (heads.width == 3 and heads.lowers())
  }
}
