// A window is the part of the dividend that D3 to D6 work on for one digit. These relate its words
// to the whole numbers that the meanings use.
import ./division_meanings { Pass }
import ./word { Width, are_words, value }

pub spec fn pass_of(width: Width, window: [u64], divisor: [u64]) -> Pass {
  Pass { width, window: value(width, window), divisor: value(width, divisor), n: divisor.size }
}

pub spec fn is_window(width: Width, window: [u64], divisor: [u64]) -> Bool {
  window.size == divisor.size + 1
    and are_words(width, window)
    and are_words(width, divisor)
    and pass_of(width, window, divisor).is_valid()
}
