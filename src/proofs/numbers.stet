// Lemmas about whole numbers, and the lists of words that stand for them.
import big { power }
import ../word { Width, are_words, place, radix, value, word_at }

// The low digits of a number's low digits are its own.
pub proof fn low_of_low(x: Int, small: Int, factor: Int) {
  require x >= 0, small > 0, factor > 0
  claim small * factor > 0 and x % (small * factor) % small == x % small
  claim x % (small * factor) / small == x / small % factor

  big.division_by_product(x, small, factor)
  (high, middle, low) = (x / small / factor, x / small % factor, x % small)
  mul_monotonic(middle, factor - 1, small)
  big.multiply_both_sides(small, x / small, high * factor + middle)
  division_is_unique(x, small * factor, high, middle * small + low)
  division_is_unique(middle * small + low, small, middle, low)
}

pub proof fn place_is_power(width: Width, index: Int) {
  require index >= 0
  claim place(width, index) == power(2, index * width)

  if index > 0 {
    place_is_power(width, index - 1)
    big.exponents_add(2, width, (index - 1) * width)
  }
}

pub proof fn places_multiply(width: Width, a: Int, b: Int) {
  require a >= 0, b >= 0
  claim place(width, a + b) == place(width, a) * place(width, b)

  if a > 0 { places_multiply(width, a - 1, b) }
}

pub proof fn place_grows(width: Width, low: Int, high: Int) {
  require 0 <= low <= high
  claim place(width, low) <= place(width, high)

  places_multiply(width, low, high - low)
}

pub proof fn prefix_grows(width: Width, words: [u64], index: Int) {
  require 0 <= index < words.size
  claim value(width, words[..index + 1])
    == value(width, words[..index]) + place(width, index) * words[index]
  claim place(width, index + 1) == radix(width) * place(width, index)
}

pub proof fn value_is_below(width: Width, words: [u64]) {
  require are_words(width, words)
  claim value(width, words) < place(width, words.size)

  if words.size > 0 {
    top = words.size - 1
    value_is_below(width, words[..top])
    mul_monotonic(words[top], radix(width) - 1, place(width, top))
  }
}

pub proof fn remainder_grows(width: Width, number: Int, index: Int) {
  require number >= 0, index >= 0
  claim number % place(width, index + 1)
    == number % place(width, index) + place(width, index) * word_at(width, number, index)

  low_of_low(number, place(width, index), radix(width))
}

pub proof fn words_make_number(width: Width, words: [u64], number: Int) {
  require number >= 0, every i in 0..words.size { words[i] == word_at(width, number, i) }
  claim are_words(width, words) and value(width, words) == number % place(width, words.size)

  if words.size > 0 {
    words_make_number(width, words[..words.size - 1], number)
    remainder_grows(width, number, words.size - 1)
  }
}

pub proof fn value_splits(width: Width, words: [u64], index: Int) {
  require 0 <= index <= words.size
  claim value(width, words)
    == value(width, words[..index]) + place(width, index) * value(width, words[index..])

  if index < words.size {
    top = words.size - 1
    value_splits(width, words[..top], index)
    places_multiply(width, index, top - index)
    prove words[index..][..top - index] == words[..top][index..]
  }
}

pub proof fn zeros_are_zero(width: Width, words: [u64]) {
  claim (value(width, words) == 0) == every word in words { word == 0 }

  if words.size > 0 { zeros_are_zero(width, words[..words.size - 1]) }
}
