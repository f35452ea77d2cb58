// The patterns of words that operands are built from.
import big { Nat }
import random { Rng }
import ./proofs/numbers
import ./word { Width, are_words, place, radix }

pub type Pattern =
  | mixed
  | extreme
  | ones
  | hollow
  | round
  | tailless
  | steep
  | notched
  | low_mixed
  | low_tailless
  | low_steep
  | tied

// The other patterns are only for aiming. Any change to this list changes every seed's cases.
const general_patterns: List<Pattern> = [
  :mixed,
  :extreme,
  :ones,
  :hollow,
  :round,
  :tailless,
  :steep,
  :notched,
]

pub fn any_pattern(edit rng: Rng) -> Pattern { pick(general_patterns, edit rng) }

// Describes an operand of `size` words from its top word down. A short one has only what fits.
table description(pattern: Pattern, size: Size) -> Str {
  :mixed or :hollow or :round or :tailless  | 1 => "one random word"
  :steep or :notched                        | 1 => "the one word B/2"
  :low_mixed or :low_tailless or :low_steep | 1 => "one word from B/2 to 5B/8"
  :tied                                     | 1 => "one word"
  :tied                                     | 2 => "a word t, then the low word of t + (B^2 mod t)"
  :low_mixed or :low_tailless               | 2 => "a word from B/2 to 5B/8, then a random word"
  :hollow or :tailless                      | 2 => "two random words"
  :notched                                  | 2 => "B/2, then 0"
  :mixed                                    | _ => "random words"
  :extreme                                  | _ => "words near 0, B/2 and B"
  :ones                                     | _ => "all ones"
  :hollow                                   | _ => "zeros between two random words"
  :round                                    | _ => "one random word, then zeros"
  :tailless                                 | _ => "two random words, then zeros"
  :steep                                    | _ => "B/2, then all ones"
  :notched                                  | _ => "B/2, 0, then all ones"
  :low_mixed                                | _ => "a word from B/2 to 5B/8, then random words"
  :low_steep                                | _ => "a word from B/2 to 5B/8, then all ones"
  :low_tailless                             | _ => "a word from B/2 to 5B/8, a random word, then zeros"
  :tied                                     | _ => "a word t, the low word of t + (B^2 mod t), then zeros"
}

// Describes what `operand` returns.
pub fn Pattern.describe(self, size: Size, shift: Size) -> Text {
  shifted = if shift > 0 { ", shifted right by {shift.with_noun("bit", "bits")}" } else { "" }
  "{description(self, size)}{shifted}"
}

// Returns a number of `size` words that follows the pattern, with its top bit set, and then shifted
// right. Words are drawn lowest first, and another order would change every seed's cases.
pub fn Pattern.operand(self, width: Width, size: Size, shift: Size, edit rng: Rng) -> Nat {
  require size >= 1
  proved require shift < width
  claim word.has_length(width, result.value(), size)

  (ones, two) = (word.all_ones(width), min(size, 2))
  words = match self {
    :mixed => random_words(width, size, edit rng)
    :extreme => List.filled_by(size, _ => extreme_word(width, edit rng))
    :ones => List.filled(size, ones)
    :hollow => hollow_words(width, size, edit rng)
    :round => with_head(size, [any_word(width, edit rng)], below: 0)
    :tailless => with_head(size, random_words(width, two, edit rng), below: 0)
    :steep => with_head(size, [0], below: ones)
    :notched => with_head(size, [0, 0], below: ones)
    :low_mixed => low_words(width, size, edit rng)
    :low_tailless => with_head(size, low_words(width, two, edit rng), below: 0)
    :low_steep => with_head(size, low_words(width, 1, edit rng), below: ones)
    :tied => with_head(size, tied_head(width, size, shift, edit rng), below: 0)
  }

  unshifted = normalized(width, words)
  proof numbers.shift_keeps_length(width, unshifted.value(), size, shift)
  unshifted.shr(shift)
}

// Returns the number that the words stand for, once its top bit is set.
fn normalized(width: Width, take words: List<u64>) -> Nat {
  spec size = (old words).size
  proved require words.size >= 1, are_words(width, words)
  claim place(width, size) <= 2 * result.value() and result.value() < place(width, size)

  top = words.size - 1
  words[top] = word.with_top_bit(width, words[top])
  proof numbers.value_is_below(width, words)
  word.to_number(width, words)
}

// Returns `size` words that end with the head, or with as much of its top as fits.
fn with_head(size: Size, head: [u64], below: u64) -> List<u64> {
  claim result.size == size and every next in result { next == below or head.has(next) }

  start = size - head.size
  List.filled_by(size, index => if index < start { below } else { head[index - start] })
}

fn random_words(width: Width, size: Size, edit rng: Rng) -> List<u64> {
  claim result.size == size and are_words(width, result)

  List.filled_by(size, _ => any_word(width, edit rng))
}

// The lowest word's top bit keeps it from becoming zero in a shift.
fn hollow_words(width: Width, size: Size, edit rng: Rng) -> List<u64> {
  List.filled_by(size, index => {
    is_end = index == 0 or index == size - 1
    if is_end { word.with_top_bit(width, any_word(width, edit rng)) } else { 0 }
  })
}

// Returns random words whose top one is below B/8, and so is from B/2 to 5B/8 once its top bit is
// set. A divisor that's just over half of what it can be makes the reciprocal's estimate lowest.
fn low_words(width: Width, size: Size, edit rng: Rng) -> List<u64> {
  require size >= 1

  var words = random_words(width, size, edit rng)
  words[size - 1] /= 8
  words
}

// If there's a tie to find, about one try in 30 or better finds it, so this many seldom all miss.
// The narrowest words and the largest shifts have none, so there has to be a limit. Giving up only
// costs the search one of its own tries.
const max_tie_tries = 100

// Returns the low word of t + (B^2 mod t), and a top word t. The reciprocal of those two ties if
// that sum fits in a word. So this looks for a t where it does, and is left whole by the shift.
fn tied_head(width: Width, size: Size, shift: Size, edit rng: Rng) -> [u64; 2] {
  require shift < width
  claim result[0] < radix(width) and result[1] < radix(width)

  // A shift only drops bits of the sum if that's the lowest word. The sum ends in as many zeros as
  // t does, which leaves at most four to luck.
  lost = if size == 2 { shift } else { 0 }
  zeros = max(lost - 4, 0)
  ones = word.all_ones(width)
  var tries = 0
  loop {
    top = word.with_top_bit(width, any_word(width, edit rng) >> zeros << zeros)
    (_, below_square) = word.divide(width, ones - top, ones, top)
    (second, _) = word.add(width, top, (below_square + 1) % top)
    tries += 1
    ties = second > top and second.trailing_zeros() >= lost
    if ties or tries == max_tie_tries { return [second, top] }
  }
}

// A choice among the values that the operands' lengths allow.
pub type Amount = least | random | most

pub fn Amount.between(self, low: Nat, high: Nat, edit rng: Rng) -> Nat {
  claim if low.value() <= high.value() { low.value() <= result.value() <= high.value() }

  match self {
    :least => low
    :random => {
      span = high.checked_sub(low) else panic("the range is empty")
      low.add(below(span.add(Nat.from_u64(1)), edit rng))
    }
    :most => high
  }
}

// How far to shift an operand right. A large shift leaves 1 to 5 bits in its top word.
pub type Shift = least | random | large | most

// A large shift is only for aiming. As with the patterns, this list fixes every seed's cases.
pub fn any_shift(edit rng: Rng) -> Shift { pick([Shift.least, :random, :most], edit rng) }

// Returns a number of bits, which never makes the operand's top word zero.
pub fn Shift.draw(self, width: Width, edit rng: Rng) -> Size {
  claim result < width

  match self {
    :least => 0
    :random => rng.below(width)
    :large => {
      most_bits_left = min(5, width)
      width - most_bits_left + rng.below(most_bits_left)
    }
    :most => width - 1
  }
}

pub fn any_word(width: Width, edit rng: Rng) -> u64 {
  claim result < radix(width)

  rng.next() & word.all_ones(width)
}

pub fn extreme_word(width: Width, edit rng: Rng) -> u64 {
  claim result < radix(width)

  (ones, half) = (word.all_ones(width), word.top_bit(width))
  pick([0, 0, 1, half - 1, half, ones - 1, ones, ones], edit rng)
}

// Returns a number from 0 to `bound - 1`. The 64 extra bits make the bias too small to matter.
fn below(bound: Nat, edit rng: Rng) -> Nat {
  bits = Nat.from_bytes(rng.bytes(bound.bit_length() / 8 + 9))
  (bits.div_rem(bound) else panic("the bound is zero")).remainder
}

pub fn pick<T: Copy>(choices: [T], edit rng: Rng) -> T { choices[rng.below(choices.size)] }

test "a pattern fills its words, up to the top bit" (pattern: Pattern, width: Width, size: u8) {
  var rng = random.new(size)
  expect pattern.operand(width, Int(size) + 1, 0, edit rng).bit_length() == width * (Int(size) + 1)
}

test "the fixed patterns" {
  var rng = random.new(0)
  expect Pattern.steep.operand(4, 4, 0, edit rng) == Nat.from_u64(0x8fff)
  expect Pattern.notched.operand(4, 4, 0, edit rng) == Nat.from_u64(0x80ff)
  expect Pattern.ones.operand(4, 4, 0, edit rng) == Nat.from_u64(0xffff)
}

test "a tied pattern's second word is above its first, which divides B^2 less the second" {
  (width, size, shift) = each((4, 2, 0), (8, 2, 4), (16, 2, 0), (16, 2, 11), (16, 3, 15))
  var rng = random.new(each(0..20))
  divisor = Pattern.tied.operand(width, size, shift, edit rng).shl(shift)
  [top, second, ..] = word.from_number(width, divisor, size).reversed() else panic("it's too short")
  expect second > top and ((u64(1) << (2 * width)) - second) % top == 0
}
