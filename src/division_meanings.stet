// What Algorithm D does, in whole numbers. It has no lists of words, and shares no code with the
// reference division, which is proved to agree with it.
import big { bit_size, power }
import ./word { Width, has_length, place, radix }

// The dividend has m words, and the divisor has n.
pub spec data Run { width: Width, dividend: Int, m: Int, divisor: Int, n: Int }

// The work for one digit. The window and the divisor are as they are after D1.
pub spec data Pass { width: Width, window: Int, divisor: Int, n: Int }

pub spec fn Run.is_valid(self) -> Bool {
  @m >= @n and 0 <= @dividend < place(@width, @m) and has_length(@width, @divisor, @n)
}

// How many zero bits are at the top of the divisor's top word.
pub spec fn Run.shift(self) -> Int { @width - bit_size(@divisor / place(@width, @n - 1)) }

pub spec fn Run.scale(self) -> Int { power(2, @shift()) }

// A window is what's left of the dividend's top words once the higher digits have been taken out.
pub spec fn Run.pass(self, position: Int) -> Pass {
  divisor = @divisor * @scale()
  window = rest_of(@dividend * @scale() / place(@width, position), radix(@width) * divisor)
  Pass { width: @width, window, divisor, n: @n }
}

pub spec fn Pass.is_valid(self) -> Bool {
  has_length(@width, @divisor, @n)
    and 2 * @divisor_head(1) >= radix(@width)
    and 0 <= @window < radix(@width) * @divisor
}

// The divisor's top `count` words, and the window's words from the same place up.
pub spec fn Pass.divisor_head(self, count: Int) -> Int { @divisor / place(@width, @n - count) }
pub spec fn Pass.window_head(self, count: Int) -> Int { @window / place(@width, @n - count) }

// The right digit.
pub spec fn Pass.digit(self) -> Int { ratio(@window, @divisor) }

// D3's first estimate: two words over one.
pub spec fn Pass.first(self) -> Int { ratio(@window_head(1), @divisor_head(1)) }

// Knuth's r-hat, for any guess.
pub spec fn Pass.rest(self, guess: Int) -> Int { @window_head(1) - guess * @divisor_head(1) }

// A guess fails D3's test if this is negative.
pub spec fn Pass.margin(self, guess: Int) -> Int { @window_head(2) - guess * @divisor_head(2) }

// What D3's test leaves: three words over two, but at most B - 1.
pub spec fn Pass.tried(self) -> Int {
  if @n == 1 { return @first() }
  min(ratio(@window_head(2), @divisor_head(2)), radix(@width) - 1)
}

// A spec function needs a value for every input. No valid run divides by 0.
pub spec fn ratio(a: Int, b: Int) -> Int {
  if b > 0 { a / b } else { 0 }
}

pub spec fn rest_of(a: Int, b: Int) -> Int {
  if b > 0 { a % b } else { 0 }
}
