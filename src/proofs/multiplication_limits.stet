// What a multiplication needs for each of its events.
import ../events { Event }
import ../multiplication
import ../multiplication_meanings { Pass, Run }
import ../word { has_length, place, radix, word_at }
import ./numbers

pub proof fn needs(run: Run, event: Event) {
  require has_length(run.width, run.multiplicand, run.m),
    has_length(run.width, run.multiplier, run.n)
  require run.triggers(event)
  claim match event {
    :zero_word => run.n >= 2
    :double_carry => run.m >= 2 and run.n >= 2 and run.width >= 2
    :largest_step => run.m >= 3 and run.n >= 2
    :first_row_ripples | :row_nearly_ripples => run.m >= 2 and run.width >= 2
    :last_row_ripples | :largest_carry => run.m >= 2 and run.n >= 2
    else => true
  } by {
    cases event
  }

  // The running total starts as 0, and is always less than the multiplicand.
  prove every row in 0..run.n {
    is_row(run.pass(row)) and (row > 0 or run.pass(row).total == 0)
  }

  prove every row in 0..run.n {
    if run.pass(row).triggers(event) { row_has_room(run.pass(row), event) }
  } by {
    row_needs(run.pass(row), event)
  }

  if run.n == 1 { prove run.pass(0).digit != 0 }
  if run.width == 1 { prove run.pass(0).carry_into(1) == 0 }
}

spec fn is_row(pass: Pass) -> Bool {
  has_length(pass.width, pass.multiplicand, pass.m)
    and 0 <= pass.total < pass.multiplicand
    and 0 <= pass.digit < radix(pass.width)
}

spec fn row_has_room(pass: Pass, event: Event) -> Bool {
  match event {
    :double_carry => pass.m >= 2 and pass.total > 0 and pass.width >= 2
    :largest_step => pass.m >= 3 and pass.total > 0
    :row_nearly_ripples => pass.m >= 2 and pass.width >= 2
    :largest_carry => pass.m >= 2 and pass.total > 0
    else => true
  }
}

proof fn row_needs(pass: Pass, event: Event) {
  require is_row(pass), pass.triggers(event)
  claim row_has_room(pass, event)

  (base, unit) = (radix(pass.width), place(pass.width, pass.m))
  prove every i in 0..pass.m {
    if pass.carries_twice(i) { i > 0 and pass.total > 0 and pass.width >= 2 }
  } by {
    step_needs(pass, i)
  }

  prove every i in 0..pass.m {
    if pass.step(i) == base * base - 1 { i > 0 and pass.m >= 3 and pass.total > 0 }
  } by {
    step_needs(pass, i)
    top_step_is_smaller(pass)
  }

  mul_monotonic(pass.digit, base - 1, pass.multiplicand)
  if event is :row_nearly_ripples and pass.width == 1 { total_equals_multiplicand(pass, pass.m) }
}

// A step can only fill two words, or carry twice, if it has both a carry and a total to add.
proof fn step_needs(pass: Pass, index: Int) {
  require is_row(pass), index >= 0

  spec base = radix(pass.width)
  claim if pass.carries_twice(index) { index > 0 and pass.total > 0 and pass.width >= 2 }
  claim if pass.step(index) == base * base - 1 { index > 0 and pass.total > 0 }

  unit = place(pass.width, index)
  quotient_bound(pass.total % unit + pass.multiplicand % unit * pass.digit, unit, pass.digit + 1)
  prove 0 <= pass.carry_into(index) < base
}

// The row's sum is less than B times the multiplicand, and the top step holds its top two words.
proof fn top_step_is_smaller(pass: Pass) {
  require is_row(pass)

  spec base = radix(pass.width)
  claim if pass.m == 2 { pass.step(1) < base * base - 1 }

  if pass.m == 2 {
    quotient_bound(pass.total, base, base)
    quotient_bound(pass.multiplicand, base, base)
    prove pass.step(1)
      == pass.multiplicand / base * pass.digit + pass.total / base + pass.carry_into(1)
    prove pass.step(1) * base <= pass.sum()
    mul_monotonic(pass.digit, base - 1, pass.multiplicand)
    mul_monotonic(pass.multiplicand, base * base - 1, base)
  }
}

// In base 2, a row that nearly rippled would have a total with the multiplicand's own bits.
proof fn total_equals_multiplicand(pass: Pass, size: Int) {
  require is_row(pass), pass.width == 1, pass.leaves_all(1), 1 <= size <= pass.m
  claim pass.total % place(1, size) == pass.multiplicand % place(1, size)

  prove radix(1) == 2 and pass.digit == 1
  prove pass.leaves(max(size - 1, 1), 1)

  multiplication.step_splits(pass, size - 1)
  numbers.remainder_grows(1, pass.total, size - 1)
  numbers.remainder_grows(1, pass.multiplicand, size - 1)
  if size > 1 {
    total_equals_multiplicand(pass, size - 1)
    quotient_bound(2 * (pass.total % place(1, size - 1)), place(1, size - 1), 2)
    prove pass.carry_into(size - 1) == 1
  }

  prove word_at(1, pass.total, size - 1) == word_at(1, pass.multiplicand, size - 1)
}
