// Helps tests to check a sentence on how an operand was built against the operand itself.
import big { Nat }
import ./word { Width }

pub fn between(start: Str, sentence: Str, end: Str) -> Text {
  sentence.strip_prefix(start)?.strip_suffix(end) else panic("unknown sentence")
}

// The phrase is one such as "B/2, then all ones, shifted right by 3 bits".
pub fn expect_operand(phrase: Str, width: Width, operand: Nat) {
  size = word.count(width, operand)
  shift = size * width - operand.bit_length()
  (pattern, bits) = phrase.cut_text(", shifted right by ")
  expect "{bits else "0 bits"}" == if shift == 1 { "1 bit" } else { "{shift} bits" }

  (ones, half) = (word.all_ones(width), word.top_bit(width))
  for depth, next in word.from_number(width, operand.shl(shift), size).reversed() {
    is_lowest = depth == size - 1
    lost = if is_lowest { shift } else { 0 }
    (is_random, is_ones) = (may_be_random(width, next, lost), next >> lost == ones >> lost)
    is_true = match pattern {
      "random words" => is_random
      "words near 0, B/2 and B" => is_extreme(width, next, lost)
      "all ones" => is_ones
      "zeros between two random words" => if depth == 0 or is_lowest {
        is_random
      } else {
        next == 0
      }
      "one random word, then zeros" => if depth < 1 { is_random } else { next == 0 }
      "two random words, then zeros" => if depth < 2 { is_random } else { next == 0 }
      "B/2, then all ones" => if depth == 0 { next == half } else { is_ones }
      "B/2, 0, then all ones" => if depth < 2 { next == [half, 0][depth] } else { is_ones }
      else => panic("unknown pattern")
    }

    expect (phrase, operand, is_true) == (phrase, operand, true)
  }
}

// A shift has cleared the word's lowest `lost` bits.
pub fn is_extreme(width: Width, next: u64, lost: Int) -> Bool {
  base = word.base(width)
  [0, base / 2, base].any(near => {
    [near - 1, near, near + 1, near - 2].any(value => value >> lost == next >> lost)
  })
}

// A word of a few bits can be extreme by chance.
pub fn may_be_random(width: Width, next: u64, lost: Int) -> Bool {
  width - lost < 32 or not is_extreme(width, next, lost)
}
