// Arithmetic on words of any width up to 64 bits. A word is kept in the low bits of a u64, and a
// number is a list of words with the lowest first. B, the base, is 2 to the power of the width.
part proofs/word

import big { Nat, limbs_value, power }
import ./proofs/numbers

pub type Width = Int where 1 <= it <= 64, "must be 1 to 64"

// B, for claims.
pub spec fn radix(width: Width) -> Int {
  opaque

  claim 2 <= result <= 1 << 64
  claim result == power(2, width) by { big.power_of_two_is_shift(width) }

  1 << width
}

// B to the power `index`, which is what a 1 in that word is worth.
pub spec fn place(width: Width, index: Int) -> Int {
  claim result >= 1

  if index <= 0 { 1 } else { radix(width) * place(width, index - 1) }
}

pub spec fn are_words(width: Width, words: [u64]) -> Bool {
  every word in words { word < radix(width) }
}

// The number that the words stand for.
pub spec fn value(width: Width, words: [u64]) -> Int {
  claim result >= 0

  top = words.size - 1
  if top < 0 { 0 } else { value(width, words[..top]) + place(width, top) * words[top] }
}

// One word of a whole number.
pub spec fn word_at(width: Width, number: Int, index: Int) -> Int {
  number / place(width, index) % radix(width)
}

// The number takes exactly `size` words, so the top one isn't zero.
pub spec fn has_length(width: Width, number: Int, size: Int) -> Bool {
  size >= 1 and place(width, size - 1) <= number < place(width, size)
}

// Returns B.
pub fn base(width: Width) -> i128 {
  claim result == radix(width)

  i128(all_ones(width)) + 1
}

// Returns B - 1.
pub fn all_ones(width: Width) -> u64 {
  claim result == radix(width) - 1

  u64.max_value() >> (64 - width)
}

// Returns B / 2.
pub fn top_bit(width: Width) -> u64 {
  claim 2 * result == radix(width)

  u64(1) << (width - 1)
}

pub fn with_top_bit(width: Width, word: u64) -> u64 {
  claim if word < radix(width) { radix(width) <= 2 * result and result < radix(width) }

  word | top_bit(width)
}

// Returns the low word of the sum, and whether it carried.
pub fn add(width: Width, a: u64, b: u64) -> (u64, Bool) {
  claim result.0 < radix(width)
  claim if a < radix(width) and b < radix(width) {
    result.0 + Int(result.1) * radix(width) == a + b
  }

  sum = (a +% b) & all_ones(width)
  (sum, sum < a)
}

// Returns the difference modulo B, and whether it borrowed.
pub fn subtract(width: Width, a: u64, b: u64) -> (u64, Bool) {
  claim result.0 < radix(width)
  claim if a < radix(width) and b < radix(width) {
    result.0 - Int(result.1) * radix(width) == a - b
  }

  ((a -% b) & all_ones(width), a < b)
}

// Returns the high and low words of the product.
pub fn multiply(width: Width, a: u64, b: u64) -> (u64, u64) {
  claim if a < radix(width) { result.0 * radix(width) + result.1 == a * b }
  claim result.1 < radix(width)

  proof product_splits(width, a, b)

  // With one factor at the top of its u64, the machine splits the product in the right place.
  ((a << (64 - width)).mul_high(b), (a *% b) & all_ones(width))
}

// Divides a number of two words by one word, and returns the quotient and the remainder.
pub fn divide(width: Width, high: u64, low: u64, divisor: u64) -> (u64, u64) {
  require high < divisor
  claim if low < radix(width) { result.0 * divisor + result.1 == high * radix(width) + low }
  claim result.1 < divisor

  if width == 64 { return high.div_wide(low, divisor) }
  proof two_words_pack(width, high, low)
  (high >> (64 - width)).div_wide((high <<% width) | low, divisor)
}

pub fn to_number(width: Width, words: [u64]) -> Nat {
  claim if are_words(width, words) { result.value() == value(width, words) }

  var limbs = List.filled((words.size * width).ceil_div(64), u64(0))
  proof big.value_of_zeros(limbs)
  for index, word in words {
    (limb, offset) = (index * width / 64, index * width % 64)
    spec before = limbs
    limbs[limb] |= word <<% offset
    if offset + width > 64 { limbs[limb + 1] |= word >> (64 - offset) }

    prove if are_words(width, words) { limbs_value(limbs) == value(width, words[..index + 1]) } by {
      word_is_added(width, before, limbs, index, word)
    }
  }

  Nat.from_limbs(limbs)
}

// Returns how many words the number takes, which is 0 for zero.
pub fn count(width: Width, number: Nat) -> Size {
  claim number.value() < place(width, result)
  claim result == 0 or has_length(width, number.value(), result)

  size = number.bit_length().ceil_div(width)
  proof bits_to_words(width, number.value(), number.bit_length(), size)
  size
}

// Returns the number's words, with zeros at the top to make `size` of them.
pub fn from_number(width: Width, number: Nat, size: Size) -> List<u64> {
  require count(width, number) <= size <= Size.max_items()
  claim result.size == size and are_words(width, result)
  claim value(width, result) == number.value()

  limbs = number.low_limbs((size * width).ceil_div(64))

  prove limbs_value(limbs) == number.value() by {
    fits_limbs(width, number.value(), size, limbs.size)
  }

  words = List.filled_by(size, index => read_word(width, limbs, index))
  proof numbers.words_make_number(width, words, number.value())
  words
}

inline fn read_word(width: Width, limbs: [u64], index: Int) -> u64 {
  require index >= 0
  claim result == word_at(width, limbs_value(limbs), index)

  (limb, offset) = (index * width / 64, index * width % 64)
  var bits = limbs[limb] >> offset
  if offset + width > 64 { bits |= limbs[limb + 1] <<% (64 - offset) }
  proof word_is_read(width, limbs, index, bits)
  bits & all_ones(width)
}

// Writes a word in hexadecimal, with as many digits as the largest word has.
pub fn hex(width: Width, word: u64) -> Text { word.hex(width.ceil_div(4)) }
