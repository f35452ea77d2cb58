// Lemmas about the bits of words, and how they're packed into a Nat's 64-bit limbs.
part of word

proof fn mask_is_remainder(width: Width, x: u64) { claim x & all_ones(width) == x % radix(width) }

proof fn product_splits(width: Width, a: u64, b: u64) {
  claim if a < radix(width) { (a << (64 - width)) < 1 << 64 }
  claim if a < radix(width) { (a << (64 - width)) * b / pow256(8) == a * b / radix(width) }
  claim (a *% b) & all_ones(width) == a * b % radix(width)

  big.word_product_splits(a, b)
  mask_is_remainder(width, a *% b)
  product = a * b
  scale = power(2, 64 - width)
  big.exponents_add(2, width, 64 - width)
  prove a << (64 - width) == a * scale
  big.division_by_product(product * scale, scale, radix(width))
  division_is_unique(product * scale, scale, product, 0)
}

proof fn shifts_divide(x: u64, count: Int) {
  require 0 <= count < 64
  claim x >> count == x / power(2, count)
  claim x <<% count == x % power(2, 64 - count) * power(2, count)

  big.power_of_two_is_shift(count)
  prove x <<% count == x % (1 << (64 - count)) * (1 << count)
}

pub proof fn or_adds(low: u64, high: u64, count: Int) {
  require 0 <= count <= 64, low < power(2, count), high % power(2, count) == 0
  claim low | high == low + high, high | low == low + high

  big.power_of_two_is_shift(count)
  prove low | high == low + high by { cases count }
}

proof fn two_words_pack(width: Width, high: u64, low: u64) {
  require width < 64
  claim if low < radix(width) {
    (high >> (64 - width)) * (1 << 64) + ((high <<% width) | low) == high * radix(width) + low
  }

  shifts_divide(high, width)
  shifts_divide(high, 64 - width)
  big.exponents_add(2, width, 64 - width)
  if low < radix(width) { or_adds(low, high <<% width, width) }
}

proof fn bits_to_words(width: Width, number: Int, bits: Int, size: Int) {
  require bits >= 0, 0 <= number < power(2, bits), bits == 0 or power(2, bits - 1) <= number
  require size >= 0, (size - 1) * width < bits <= size * width
  claim number < place(width, size), size == 0 or place(width, size - 1) <= number

  numbers.place_is_power(width, size)
  big.power_of_two_is_monotonic(bits, size * width)
  if size > 0 { big.power_of_two_is_monotonic((size - 1) * width, bits - 1) }
}

proof fn fits_limbs(width: Width, number: Int, size: Int, limb_count: Int) {
  require size >= 0, 0 <= number < place(width, size), size * width <= limb_count * 64
  claim number % pow256(8 * limb_count) == number

  numbers.place_is_power(width, size)
  big.limb_place_value(limb_count)
  big.power_of_two_is_monotonic(size * width, 64 * limb_count)
}

// A word's place is that of its limb, times that of its offset in the limb.
proof fn place_in_limbs(width: Width, index: Int) {
  require index >= 0
  claim place(width, index)
    == big.place_value(2 * (index * width / 64)) * power(2, index * width % 64)

  numbers.place_is_power(width, index)
  big.limb_place_value(index * width / 64)
  big.exponents_add(2, 64 * (index * width / 64), index * width % 64)
}

proof fn word_is_added(width: Width, before: [u64], after: [u64], index: Int, word: u64) {
  spec limb = index * width / 64
  spec offset = index * width % 64
  spec spills = offset + width > 64

  require index >= 0, limb + Int(spills) < before.size, word < radix(width)
  require limbs_value(before) < place(width, index)

  spec half = before.with_item_at(limb, before[limb] | (word <<% offset))

  require if spills {
    after == half.with_item_at(limb + 1, before[limb + 1] | (word >> (64 - offset)))
  } else {
    after == half
  }

  claim limbs_value(after) == limbs_value(before) + place(width, index) * word

  (unit, scale, room) = (big.place_value(2 * limb), power(2, offset), power(2, 64 - offset))
  place_in_limbs(width, index)
  big.value_split_at_limb(before, limb)
  prove limbs_value(before[limb..]) < scale

  big.exponents_add(2, offset, 64 - offset)
  big.power_of_two_is_shift(64)
  prove scale * room == 1 << 64

  shifts_divide(word, offset)
  or_adds(before[limb], word <<% offset, offset)
  big.value_after_store(before, limb, before[limb] | (word <<% offset))
  if spills {
    big.power_of_two_is_monotonic(offset, 64)
    big.value_split_at_limb(before, limb + 1)
    prove before[limb + 1] == 0
    shifts_divide(word, 64 - offset)
    big.value_after_store(half, limb + 1, word >> (64 - offset))
    big.limb_place_value(limb)
    prove limbs_value(after) == limbs_value(half) + unit * (scale * room) * (word / room)
  } else {
    prove word % room == word
  }
}

proof fn word_is_read(width: Width, limbs: [u64], index: Int, bits: u64) {
  spec limb = index * width / 64
  spec offset = index * width % 64
  spec spills = offset + width > 64

  require index >= 0, limb + Int(spills) < limbs.size
  require bits
    == if spills {
      (limbs[limb] >> offset) | (limbs[limb + 1] <<% (64 - offset))
    } else {
      limbs[limb] >> offset
    }

  claim bits & all_ones(width) == word_at(width, limbs_value(limbs), index)

  (unit, scale, room) = (big.place_value(2 * limb), power(2, offset), power(2, 64 - offset))
  (number, upper, above) =
    (limbs_value(limbs), limbs_value(limbs[limb..]), limbs_value(limbs[limb + 1..]))
  low = limbs[limb]
  place_in_limbs(width, index)
  big.value_split_at_limb(limbs, limb)
  division_is_unique(number, unit, upper, limbs_value(limbs[..limb]))
  big.division_by_product(number, unit, scale)
  big.exponents_add(2, offset, 64 - offset)
  big.power_of_two_is_shift(64)
  big.multiply_both_sides(above, scale * room, 1 << 64)
  prove number / place(width, index) == low / scale + room * above

  shifts_divide(low, offset)
  mask_is_remainder(width, bits)
  if spills {
    next = limbs[limb + 1]
    shifts_divide(next, 64 - offset)
    quotient_bound(low, scale, room)
    or_adds(low >> offset, next <<% (64 - offset), 64 - offset)
    rest = next / scale + room * limbs_value(limbs[limb + 2..])
    prove low / scale + room * above == bits + (1 << 64) * rest
    high_bits_are_masked(width, bits, 64, rest)
  } else {
    high_bits_are_masked(width, bits, 64 - offset, above)
  }
}

proof fn high_bits_are_masked(width: Width, low: Int, count: Int, high: Int) {
  require low >= 0, count >= width, high >= 0
  claim (low + power(2, count) * high) % radix(width) == low % radix(width)
}
