// The patterns of words that operands are built from.
import big { Nat }
import random { Rng }
import ./proofs/numbers
import ./word { Width, are_words, place, radix }

pub type Pattern =
  | mixed
  | extreme
  | ones
  | hollow
  | round
  | tailless
  | steep
  | notched
  | low_mixed
  | low_tailless
  | low_steep
  | tied

// The last four patterns are only for aiming. Drawing them too would change every seed's cases.
pub fn any_pattern(edit rng: Rng) -> Pattern { pick(Pattern.all[..Pattern.all.size - 4], edit rng) }

// Describes an operand of `size` words from its top word down. A short one has only what fits.
table description(pattern: Pattern, size: Size) -> Str {
  :mixed or :hollow or :round or :tailless  | 1 => "one random word"
  :steep or :notched                        | 1 => "the one word B/2"
  :low_mixed or :low_tailless or :low_steep | 1 => "one word from B/2 to 5B/8"
  :tied                                     | 1 => "one word"
  :tied                                     | 2 => "a word t, then the low word of t + (B^2 mod t)"
  :low_mixed or :low_tailless               | 2 => "a word from B/2 to 5B/8, then a random word"
  :hollow or :tailless                      | 2 => "two random words"
  :notched                                  | 2 => "B/2, then 0"
  :mixed                                    | _ => "random words"
  :extreme                                  | _ => "words near 0, B/2 and B"
  :ones                                     | _ => "all ones"
  :hollow                                   | _ => "zeros between two random words"
  :round                                    | _ => "one random word, then zeros"
  :tailless                                 | _ => "two random words, then zeros"
  :steep                                    | _ => "B/2, then all ones"
  :notched                                  | _ => "B/2, 0, then all ones"
  :low_mixed                                | _ => "a word from B/2 to 5B/8, then random words"
  :low_steep                                | _ => "a word from B/2 to 5B/8, then all ones"
  :low_tailless                             | _ => "a word from B/2 to 5B/8, a random word, then zeros"
  :tied                                     | _ => "a word t, the low word of t + (B^2 mod t), then zeros"
}

// Describes what `operand` returns.
pub fn Pattern.describe(self, size: Size, shift: Size) -> Text {
  shifted = if shift > 0 { ", shifted right by {shift.with_noun("bit", "bits")}" } else { "" }
  "{description(self, size)}{shifted}"
}

// Returns a number that follows the pattern, shifted right.
pub fn Pattern.operand(self, width: Width, size: Size, shift: Size, edit rng: Rng) -> Nat {
  proved require shift < width
  claim word.has_length(width, result.value(), size)

  drawn = @draw(width, size, shift, edit rng)
  proof numbers.shift_keeps_length(width, drawn.value(), size, shift)
  drawn.shr(shift)
}

// Returns a number of `size` words that follows the pattern, and has its top bit set.
fn Pattern.draw(self, width: Width, size: Size, shift: Size, edit rng: Rng) -> Nat {
  require size >= 1, shift < width
  claim place(width, size) <= 2 * result.value() and result.value() < place(width, size)

  ones = word.all_ones(width)
  (top, second) = if self is :tied {
    tied_head(width, lost: if size == 2 { shift } else { 0 }, edit rng)
  } else {
    (0, 0)
  }

  var words = List<u64>()
  for index in 0..size {
    depth = size - 1 - index
    words.push(match self {
      :mixed => any_word(width, edit rng)
      :extreme => extreme_word(width, edit rng)
      :ones => ones
      // The lowest word's top bit keeps it from becoming zero in a shift.
      :hollow => if index == 0 or depth == 0 {
        word.with_top_bit(width, any_word(width, edit rng))
      } else {
        0
      }
      :round => if depth < 1 { any_word(width, edit rng) } else { 0 }
      :tailless => if depth < 2 { any_word(width, edit rng) } else { 0 }
      :steep => if depth < 1 { 0 } else { ones }
      :notched => if depth < 2 { 0 } else { ones }
      :low_mixed | :low_tailless | :low_steep if depth < 1 => any_word(width, edit rng) / 8
      :low_mixed => any_word(width, edit rng)
      :low_tailless => if depth < 2 { any_word(width, edit rng) } else { 0 }
      :low_steep => ones
      :tied => if depth == 0 { top } else if depth == 1 { second } else { 0 }
    })
  }

  words[size - 1] = word.with_top_bit(width, words[size - 1])
  proof numbers.value_is_below(width, words)
  proof mul_monotonic(radix(width), 2 * words[size - 1], place(width, size - 1))
  word.to_number(width, words)
}

// Returns a top word t, and the low word of t + (B^2 mod t). The reciprocal of those two ties if
// that sum fits in a word. So this looks for a t where it does, and where a shift that drops the
// lowest `lost` bits leaves it whole. The narrowest words and the largest shifts have none.
fn tied_head(width: Width, lost: Size, edit rng: Rng) -> (u64, u64) {
  require lost < width
  claim result.0 < radix(width) and result.1 < radix(width)

  // The sum ends in as many zeros as t does, which leaves at most four to luck.
  zeros = max(lost - 4, 0)
  ones = word.all_ones(width)
  var tries = 0
  loop {
    top = word.with_top_bit(width, any_word(width, edit rng) >> zeros << zeros)
    (_, below_square) = word.divide(width, ones - top, ones, top)
    (second, _) = word.add(width, top, (below_square + 1) % top)
    tries += 1
    if (second > top and second.trailing_zeros() >= lost) or tries == 100 { return (top, second) }
  }
}

// A choice among the values that the operands' lengths allow.
pub type Amount = least | random | most

pub fn Amount.between(self, low: Nat, high: Nat, edit rng: Rng) -> Nat {
  claim if low.value() <= high.value() { low.value() <= result.value() <= high.value() }

  match self {
    :least => low
    :random => {
      span = high.checked_sub(low) else panic("the range is empty")
      low.add(below(span.add(Nat.from_u64(1)), edit rng))
    }
    :most => high
  }
}

// Returns how far to shift an operand right. Its top word never becomes zero.
pub fn Amount.shift(self, width: Width, edit rng: Rng) -> Size {
  claim result < width

  match self {
    :least => 0
    :random => rng.below(width)
    :most => width - 1
  }
}

pub fn any_word(width: Width, edit rng: Rng) -> u64 {
  claim result < radix(width)

  rng.next() & word.all_ones(width)
}

pub fn extreme_word(width: Width, edit rng: Rng) -> u64 {
  claim result < radix(width)

  (ones, half) = (word.all_ones(width), word.top_bit(width))
  pick([0, 0, 1, half - 1, half, ones - 1, ones, ones], edit rng)
}

// Returns a number from 0 to `bound - 1`. The 64 extra bits make the bias too small to matter.
fn below(bound: Nat, edit rng: Rng) -> Nat {
  bits = Nat.from_bytes(rng.bytes(bound.bit_length() / 8 + 9))
  (bits.div_rem(bound) else panic("the bound is zero")).remainder
}

pub fn pick<T: Copy>(choices: [T], edit rng: Rng) -> T { choices[rng.below(choices.size)] }

test "a pattern fills its words, up to the top bit" (pattern: Pattern, width: Width, size: u8) {
  var rng = random.new(size)
  expect pattern.draw(width, Int(size) + 1, 0, edit rng).bit_length() == width * (Int(size) + 1)
}

test "the fixed patterns" {
  var rng = random.new(0)
  expect Pattern.steep.draw(4, 4, 0, edit rng) == Nat.from_u64(0x8fff)
  expect Pattern.notched.draw(4, 4, 0, edit rng) == Nat.from_u64(0x80ff)
  expect Pattern.ones.draw(4, 4, 0, edit rng) == Nat.from_u64(0xffff)
}

test "a tied pattern's second word is above its first, which divides B^2 less the second" {
  (width, size, shift) = each((4, 2, 0), (8, 2, 4), (16, 2, 0), (16, 2, 11), (16, 3, 15))
  var rng = random.new(each(0..20))
  divisor = Pattern.tied.operand(width, size, shift, edit rng).shl(shift)
  [top, second, ..] = word.from_number(width, divisor, size).reversed() else panic("it's too short")
  expect second > top and ((u64(1) << (2 * width)) - second) % top == 0
}
