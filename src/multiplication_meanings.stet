// What Algorithm M does, and what each of its events means, in whole numbers. It has no lists of
// words, and shares no code with the reference multiplication, which is proved to agree with it.
import ./events { Event }
import ./word { Width, place, radix, word_at }

// The multiplicand has m words, and the multiplier has n.
pub spec data Run { width: Width, multiplicand: Int, m: Int, multiplier: Int, n: Int }

// The work for one row. The total starts at the row's lowest word.
pub spec data Pass { width: Width, total: Int, multiplicand: Int, m: Int, digit: Int }

pub spec fn Run.triggers(self, event: Event) -> Bool {
  opaque

  claim if result { event.belongs_to(:multiply, :knuth) }

  match event {
    :first_row_ripples => @n >= 1 and @pass(0).leaves_all(0)
    :last_row_ripples => @n >= 2 and @pass(@n - 1).leaves_all(0)
    :short_product => @multiplicand * @multiplier < place(@width, @m + @n - 1)
    else => any row in 0..@n { @pass(row).triggers(event) }
  }
}

// The events that can happen in any row.
pub spec fn Pass.triggers(self, event: Event) -> Bool {
  base = radix(@width)
  match event {
    :zero_word => @digit == 0
    :double_carry => @digit != 0 and any i in 0..@m { @carries_twice(i) }
    :largest_step => @digit != 0 and any i in 0..@m { @step(i) == base * base - 1 }
    :row_nearly_ripples => @leaves_all(base - 1)
    :largest_carry => @digit != 0 and @sum() / place(@width, @m) == base - 1
    else => false
  }
}

pub spec fn Run.pass(self, row: Int) -> Pass {
  unit = place(@width, row)
  total = @multiplicand * (@multiplier % unit) / unit
  Pass {
    width: @width,
    total,
    multiplicand: @multiplicand,
    m: @m,
    digit: word_at(@width, @multiplier, row),
  }
}

pub spec fn Pass.sum(self) -> Int { @total + @multiplicand * @digit }

pub spec fn Pass.carry_into(self, index: Int) -> Int {
  unit = place(@width, index)
  (@total % unit + @multiplicand % unit * @digit) / unit
}

pub spec fn Pass.product(self, index: Int) -> Int { word_at(@width, @multiplicand, index) * @digit }

// What M4 adds up for one word.
pub spec fn Pass.step(self, index: Int) -> Int {
  @product(index) + word_at(@width, @total, index) + @carry_into(index)
}

pub spec fn Pass.carries_twice(self, index: Int) -> Bool {
  @step(index) / radix(@width) == @product(index) / radix(@width) + 2
}

// The word takes a carry, and is left as `left`.
pub spec fn Pass.leaves(self, index: Int, left: Int) -> Bool {
  @carry_into(index) != 0 and word_at(@width, @sum(), index) == left
}

// So does each word above the lowest, and there's at least one.
pub spec fn Pass.leaves_all(self, left: Int) -> Bool {
  @digit != 0 and @m >= 2 and every i in 1..@m { @leaves(i, left) }
}
