// Lemmas about the bits of one or two words.
part of word

proof fn mask_is_remainder(width: Width, x: u64) {
  claim x & all_ones(width) == x % radix(width) by { cases width }
}

proof fn product_splits(width: Width, a: u64, b: u64) {
  claim if a < radix(width) { (a << (64 - width)) < 1 << 64 }
  claim if a < radix(width) { (a << (64 - width)) * b / pow256(8) == a * b / radix(width) }
  claim (a *% b) & all_ones(width) == a * b % radix(width)

  big.word_product_splits(a, b)
  mask_is_remainder(width, a *% b)
  product = a * b
  scale = power(2, 64 - width)
  big.power_of_two_is_shift(64 - width)
  big.exponents_add(2, width, 64 - width)
  big.power_of_two_is_shift(64)
  prove scale * radix(width) == pow256(8)
  prove a << (64 - width) == a * scale
  big.division_by_product(product * scale, scale, radix(width))
  division_is_unique(product * scale, scale, product, 0)
  prove (a *% b) == product % pow256(8)
  low_of_low(product, radix(width), scale)
}

// The low digits of a number's low digits are its own.
pub proof fn low_of_low(x: Int, small: Int, factor: Int) {
  require x >= 0, small > 0, factor > 0
  claim small * factor > 0 and x % (small * factor) % small == x % small
  claim x % (small * factor) / small == x / small % factor

  big.division_by_product(x, small, factor)
  (high, middle, low) = (x / small / factor, x / small % factor, x % small)
  mul_monotonic(middle, factor - 1, small)
  big.multiply_both_sides(small, x / small, high * factor + middle)
  division_is_unique(x, small * factor, high, middle * small + low)
  division_is_unique(middle * small + low, small, middle, low)
}
