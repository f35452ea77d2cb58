// Lemmas about whole numbers, and the lists of words that stand for them.
import big { power }
import ../word { Width, are_words, has_length, place, radix, value, word_at }

// The low digits of a number's low digits are its own.
pub proof fn low_of_low(x: Int, small: Int, factor: Int) {
  require x >= 0, small > 0, factor > 0
  claim small * factor > 0 and x % (small * factor) % small == x % small
  claim x % (small * factor) / small == x / small % factor
}

pub proof fn place_is_power(width: Width, index: Int) {
  require index >= 0
  claim place(width, index) == power(2, index * width)

  if index > 0 {
    place_is_power(width, index - 1)
    big.exponents_add(2, width, (index - 1) * width)
  }
}

pub proof fn places_multiply(width: Width, a: Int, b: Int) {
  require a >= 0, b >= 0
  claim place(width, a + b) == place(width, a) * place(width, b)

  if a > 0 { places_multiply(width, a - 1, b) }
}

pub proof fn place_grows(width: Width, low: Int, high: Int) {
  require 0 <= low <= high
  claim place(width, low) <= place(width, high)
}

pub proof fn prefix_grows(width: Width, words: [u64], index: Int) {
  require 0 <= index < words.size
  claim value(width, words[..index + 1])
    == value(width, words[..index]) + place(width, index) * words[index]
  claim place(width, index + 1) == radix(width) * place(width, index)
}

pub proof fn value_is_below(width: Width, words: [u64]) {
  require are_words(width, words)
  claim value(width, words) < place(width, words.size)

  if words.size > 0 {
    top = words.size - 1
    value_is_below(width, words[..top])
  }
}

pub proof fn remainder_grows(width: Width, number: Int, index: Int) {
  require number >= 0, index >= 0
  claim number % place(width, index + 1)
    == number % place(width, index) + place(width, index) * word_at(width, number, index)
}

pub proof fn words_make_number(width: Width, words: [u64], number: Int) {
  require number >= 0, every i in 0..words.size { words[i] == word_at(width, number, i) }
  claim are_words(width, words) and value(width, words) == number % place(width, words.size)

  if words.size > 0 {
    words_make_number(width, words[..words.size - 1], number)
    remainder_grows(width, number, words.size - 1)
  }
}

pub proof fn value_splits(width: Width, words: [u64], index: Int) {
  require 0 <= index <= words.size
  claim value(width, words)
    == value(width, words[..index]) + place(width, index) * value(width, words[index..])

  if index < words.size {
    top = words.size - 1
    value_splits(width, words[..top], index)
    places_multiply(width, index, top - index)
  }
}

pub proof fn zeros_are_zero(width: Width, words: [u64]) {
  claim (value(width, words) == 0) == every word in words { word == 0 }

  if words.size > 0 { zeros_are_zero(width, words[..words.size - 1]) }
}

// A number's words from `index` up are that word, and B times the words above it.
pub proof fn head_splits(width: Width, number: Int, index: Int) {
  require number >= 0, index >= 0
  claim number / place(width, index)
    == word_at(width, number, index) + radix(width) * (number / place(width, index + 1))
  claim 0 <= word_at(width, number, index) < radix(width) and number / place(width, index + 1) >= 0

  big.division_by_product(number, place(width, index), radix(width))
}

pub proof fn parts_of_value(width: Width, words: [u64], index: Int) {
  require are_words(width, words), 0 <= index <= words.size
  claim value(width, words) / place(width, index) == value(width, words[index..])
  claim value(width, words) % place(width, index) == value(width, words[..index])

  value_splits(width, words, index)
}

pub proof fn lowest_word_splits(width: Width, words: [u64]) {
  require words.size > 0
  claim value(width, words) == words[0] + radix(width) * value(width, words[1..])
}

pub proof fn word_of_value(width: Width, words: [u64], index: Int) {
  require are_words(width, words), 0 <= index < words.size
  claim word_at(width, value(width, words), index) == words[index]

  parts_of_value(width, words, index)
  lowest_word_splits(width, words[index..])
}

pub proof fn top_word(width: Width, words: [u64]) {
  require are_words(width, words), words.size > 0
  claim value(width, words) / place(width, words.size - 1) == words[words.size - 1]
  claim has_length(width, value(width, words), words.size) == (words[words.size - 1] != 0)
}

// Comparing two pairs of words is comparing the numbers that they stand for.
pub proof fn pairs_compare(base: Int, a: (u64, u64), b: (u64, u64)) {
  require a.1 < base, b.1 < base
  claim (a <= b) == (a.0 * base + a.1 <= b.0 * base + b.1)
  claim (a == b) == (a.0 * base + a.1 == b.0 * base + b.1)
}

// A product of two words, plus two more words, fits in two words.
pub proof fn high_word_fits(base: Int, a: Int, b: Int, c: Int, d: Int, high: Int, low: Int) {
  require 0 <= a < base, 0 <= b < base, c < base, d < base, low >= 0
  require high * base + low == a * b + c + d
  claim high < base
}

// A number whose top bit is set keeps its length in a shift of less than a word.
pub proof fn shift_keeps_length(width: Width, number: Int, size: Int, shift: Int) {
  require size >= 1, 0 <= shift < width
  require place(width, size) <= 2 * number, number < place(width, size)
  claim has_length(width, number / power(2, shift), size)
}
