// Helps tests to check a sentence on how an operand was built against the operand itself.
import big { Nat }
import ./word { Width }

pub fn between(start: Str, sentence: Str, end: Str) -> Text {
  sentence.strip_prefix(start)?.strip_suffix(end) else panic("unknown sentence")
}

// The phrase is one such as "B/2, then all ones, shifted right by 3 bits".
pub fn expect_operand(phrase: Str, width: Width, operand: Nat) {
  size = word.count(width, operand)
  shift = size * width - operand.bit_length()
  (pattern, bits) = phrase.cut_text(", shifted right by ")
  expect "{bits else "0 bits"}" == if shift == 1 { "1 bit" } else { "{shift} bits" }

  kinds = kinds_named(pattern, size)
  expect (phrase, kinds.size) == (phrase, size)

  (ones, half) = (word.all_ones(width), word.top_bit(width))
  words = word.from_number(width, operand.shl(shift), size).reversed()
  for depth, next in words {
    lost = if depth == size - 1 { shift } else { 0 }
    is_true = match kinds[depth] {
      :random => may_be_random(width, next, lost)
      :extreme => is_extreme(width, next, lost)
      :ones => next >> lost == ones >> lost
      :half => next == half
      :low => half <= next and 8 * i128(next) <= 5 * word.base(width)
      :zero => next == 0
      :free => true
      :tying => next >> lost == tying_word(width, words[0]) >> lost
    }

    expect (phrase, operand, is_true) == (phrase, operand, true)
  }
}

type Kind = random | extreme | ones | half | low | zero | free | tying

// Returns the low word of t + (B^2 mod t).
fn tying_word(width: Width, t: u64) -> u64 {
  square = Nat.from_u64(1).shl(2 * width)
  rest = (square.div_rem(Nat.from_u64(t)) else panic("t is zero")).remainder
  rest.add(Nat.from_u64(t)).low_bits(width).to_u64() else panic("it isn't a word")
}

// Returns the words that a reader expects, top word first. A part in the plural takes the rest of
// the `size` words, but it always stands for at least one.
fn kinds_named(pattern: Str, size: Size) -> List<Kind> {
  match pattern {
    "one random word" => [:random]
    "two random words" => [:random, :random]
    "the one word B/2" => [:half]
    "B/2, then 0" => [:half, :zero]
    "one word from B/2 to 5B/8" => [:low]
    "a word from B/2 to 5B/8, then a random word" => [:low, :random]
    "random words" => repeated(:random, size)
    "words near 0, B/2 and B" => repeated(:extreme, size)
    "all ones" => repeated(:ones, size)
    "zeros between two random words" => [Kind.random] + repeated(:zero, size - 2) + [Kind.random]
    "one random word, then zeros" => [Kind.random] + repeated(:zero, size - 1)
    "two random words, then zeros" => [Kind.random, :random] + repeated(:zero, size - 2)
    "B/2, then all ones" => [Kind.half] + repeated(:ones, size - 1)
    "B/2, 0, then all ones" => [Kind.half, :zero] + repeated(:ones, size - 2)
    "a word from B/2 to 5B/8, then random words" => [Kind.low] + repeated(:random, size - 1)
    "a word from B/2 to 5B/8, then all ones" => [Kind.low] + repeated(:ones, size - 1)
    "a word from B/2 to 5B/8, a random word, then zeros" =>
      [Kind.low, :random] + repeated(:zero, size - 2)
    "one word" => [:free]
    "a word t, then the low word of t + (B^2 mod t)" => [:free, :tying]
    "a word t, the low word of t + (B^2 mod t), then zeros" =>
      [Kind.free, :tying] + repeated(:zero, size - 2)
    else => panic("unknown pattern")
  }
}

fn repeated(kind: Kind, count: Int) -> List<Kind> { List.filled(max(count, 1), kind) }

// A shift has cleared the word's lowest `lost` bits.
pub fn is_extreme(width: Width, next: u64, lost: Int) -> Bool {
  base = word.base(width)
  [0, base / 2, base].any(near => {
    [near - 1, near, near + 1, near - 2].any(value => value >> lost == next >> lost)
  })
}

// A word of a few bits can be extreme by chance.
pub fn may_be_random(width: Width, next: u64, lost: Int) -> Bool {
  width - lost < 32 or not is_extreme(width, next, lost)
}
