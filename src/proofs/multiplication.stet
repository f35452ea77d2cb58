// Why a row's record is true.
part of multiplication

import big

// The running total holds the product so far, from the row's lowest word up.
proof fn row_follows(run: Run, multiplier: [u64], done: [u64], position: Int) {
  require are_words(run.width, multiplier), are_words(run.width, done)
  require run.multiplier == value(run.width, multiplier), 0 <= position < multiplier.size
  require position <= done.size
  require value(run.width, done) == run.multiplicand * value(run.width, multiplier[..position])
  claim run.pass(position).digit == multiplier[position]
  claim run.pass(position).total == value(run.width, done[position..])

  numbers.parts_of_value(run.width, multiplier, position)
  numbers.word_of_value(run.width, multiplier, position)
  numbers.parts_of_value(run.width, done, position)
}

// A step's sum splits into a word of the row's sum, and the next carry.
pub proof fn step_splits(pass: Pass, index: Int) {
  require pass.total >= 0, pass.multiplicand >= 0, pass.digit >= 0, index >= 0
  claim pass.carry_into(index) >= 0
  claim pass.carry_into(index + 1) == pass.step(index) / radix(pass.width)
  claim word_at(pass.width, pass.sum(), index) == pass.step(index) % radix(pass.width)

  (width, unit, base) = (pass.width, place(pass.width, index), radix(pass.width))
  lower = pass.total % unit + pass.multiplicand % unit * pass.digit
  upper = pass.total % (base * unit) + pass.multiplicand % (base * unit) * pass.digit
  numbers.remainder_grows(width, pass.multiplicand, index)
  division_is_unique(upper, unit, pass.step(index), lower % unit)
  big.division_by_product(upper, unit, base)

  above = pass.total / (base * unit) + pass.multiplicand / (base * unit) * pass.digit
  division_is_unique(pass.sum(), unit, above * base + pass.step(index), lower % unit)
}

// What one step of `add_row` works out, in the terms of its pass.
proof fn step_agrees(
  width: Width,
  total: [u64],
  multiplicand: [u64],
  digit: u64,
  index: Int,
  high: Int,
  low: Int,
  extra: Int,
  sum: Int,
) {
  spec pass = pass_of(width, total, multiplicand, digit)
  spec base = radix(width)

  require are_words(width, total), are_words(width, multiplicand)
  require total.size == multiplicand.size, 0 <= index < total.size
  require 0 <= low < base, high * base + low == digit * multiplicand[index]
  require 0 <= sum < base, extra * base + sum == low + total[index] + pass.carry_into(index)

  claim pass.carry_into(index + 1) == high + extra and word_at(width, pass.sum(), index) == sum
  claim pass.carries_twice(index) == (extra == 2)
  claim (pass.step(index) == base * base - 1) == (high + extra == base - 1 and sum == base - 1)

  step_splits(pass, index)
  numbers.word_of_value(width, total, index)
  numbers.word_of_value(width, multiplicand, index)
  division_is_unique(pass.product(index), base, high, low)
  division_is_unique(pass.step(index), base, high + extra, sum)
  division_is_unique(base * base - 1, base, base - 1, base - 1)
}
