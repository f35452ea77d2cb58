// The reference multiplication: Knuth's Algorithm M (The Art of Computer Programming, 4.3.1), with
// a record of how each row carried. M1 to M6 are the names of Knuth's steps.
part proofs/multiplication

import ./multiplication_meanings { Pass, Run }
import ./proofs/numbers
import ./word { Width, are_words, place, radix, value, word_at }

pub type Trace {
  pub readonly run: ProofOnly<Run>,
  pub readonly rows: List<Row>,
  pub readonly product: List<u64>,
}
  claim @rows.size == @run.n and @product.size == @run.m + @run.n
  claim every position, row in @rows { row.records(@run.pass(position)) }
  claim are_words(@run.width, @product)
    and value(@run.width, @product) == @run.multiplicand * @run.multiplier

// The pass that adds the multiplicand, times one word of the multiplier, to the running total. Its
// words are counted from the start of the row.
pub data Row {
  position: Size,
  skipped: Bool = false,
  first_double_carry: Size? = none,  // the first word where both additions carried
  first_largest_step: Size? = none,  // the first word whose sum was B^2 - 1
  zeros: Size = 0,                   // how many words took a carry, and were left as 0
  ones: Size = 0,                    // how many words took a carry, and were left as B - 1
  carry: u64 = 0,                    // what left the top word
}

pub spec fn Row.records(self, pass: Pass) -> Bool {
  @skipped == (pass.digit == 0)
    and (@first_double_carry is not none) == pass.triggers(:double_carry)
    and (@first_largest_step is not none) == pass.triggers(:largest_step)
    and (pass.m >= 2 and @zeros >= pass.m - 1) == pass.leaves_all(0)
    and (pass.m >= 2 and @ones == pass.m - 1) == pass.triggers(:row_nearly_ripples)
    and (@carry == radix(pass.width) - 1) == pass.triggers(:largest_carry)
}

pub spec fn run_of(width: Width, multiplicand: [u64], multiplier: [u64]) -> Run {
  Run {
    width,
    multiplicand: value(width, multiplicand),
    m: multiplicand.size,
    multiplier: value(width, multiplier),
    n: multiplier.size,
  }
}

spec fn pass_of(width: Width, total: [u64], multiplicand: [u64], digit: u64) -> Pass {
  Pass {
    width,
    total: value(width, total),
    multiplicand: value(width, multiplicand),
    m: multiplicand.size,
    digit,
  }
}

pub fn multiply(width: Width, multiplicand: [u64], multiplier: [u64]) -> Trace {
  proved require are_words(width, multiplicand), are_words(width, multiplier)
  spec run = run_of(width, multiplicand, multiplier)
  claim result.run == run
  claim never panics
  claim terminates

  size = multiplicand.size
  var product = List.filled(size + multiplier.size, u64(0)), rows = List<Row>()
  for position, digit in multiplier {
    invariant value(width, product[..position + size])
      == value(width, multiplicand) * value(width, multiplier[..position])

    spec before = product
    prove run.pass(position)
        == pass_of(width, product[position..position + size], multiplicand, digit) by {
      row_follows(run, multiplier, product[..position + size], position)
    }

    row = if digit == 0 {
      Row { position, skipped: true }  // M2
    } else {
      add_row(width, edit product[position..position + size], multiplicand, digit, position)
    }

    product[position + size] = row.carry
    rows.push(row)

    proof numbers.value_splits(width, before[..position + size], position)
    proof numbers.value_splits(width, product[..position + size + 1], position)
    proof numbers.prefix_grows(width, product[position..position + size + 1], size)
    prove product[..position] == before[..position]
    prove value(width, product[position..position + size + 1])
      == value(width, before[position..position + size]) + value(width, multiplicand) * digit
  }

  Trace { run: proof_only(run), rows, product }
}

// M4 and M5.
fn add_row(
  width: Width,
  edit total: [u64],
  multiplicand: [u64],
  digit: u64,
  position: Size,
) -> Row {
  require total.size == multiplicand.size
  proved require are_words(width, total), are_words(width, multiplicand), 0 < digit < radix(width)
  spec pass = pass_of(width, old total, multiplicand, digit)
  claim result.records(pass)
  claim are_words(width, total) and result.carry < radix(width)
  claim value(width, total) + place(width, total.size) * result.carry
    == value(width, old total) + value(width, multiplicand) * digit

  ones = word.all_ones(width)
  var row = Row { position }, carry = u64(0)
  for index, factor in multiplicand {
    invariant are_words(width, total) and carry < radix(width)
    invariant value(width, total[..index]) + place(width, index) * carry
      == value(width, (old total)[..index]) + value(width, multiplicand[..index]) * digit
    invariant carry == pass.carry_into(index) and not row.skipped
    invariant (row.first_double_carry is not none) == any i in 0..index { pass.carries_twice(i) }
    invariant (row.first_largest_step is not none)
      == any i in 0..index { pass.step(i) == radix(width) * radix(width) - 1 }
    invariant row.zeros <= max(index - 1, 0) and row.ones <= max(index - 1, 0)
    invariant (row.zeros == max(index - 1, 0)) == every i in 1..index { pass.leaves(i, 0) }
    invariant (row.ones == max(index - 1, 0)) == every i in 1..index { pass.leaves(i, ones) }

    spec before = total
    spec carry_in = carry
    (high, low) = word.multiply(width, digit, factor)
    (partial, first_carried) = word.add(width, low, total[index])
    (sum, second_carried) = word.add(width, partial, carry)
    if sum == 0 and carry != 0 { row.zeros += 1 }
    if sum == ones and carry != 0 { row.ones += 1 }
    total[index] = sum
    carry = high + u64(first_carried) + u64(second_carried)

    prove carry * radix(width) + sum == factor * digit + before[index] + carry_in
    proof step_agrees(width, old total, multiplicand, digit, index, high, low, carry - high, sum)
    proof numbers.high_word_fits(radix(width), factor, digit, before[index], carry_in, carry, sum)
    proof numbers.prefix_grows(width, total, index)
    proof numbers.prefix_grows(width, old total, index)
    proof numbers.prefix_grows(width, multiplicand, index)

    if row.first_double_carry is none and first_carried and second_carried {
      row.first_double_carry = index
    }

    if sum == ones and carry == ones and row.first_largest_step is none {
      row.first_largest_step = index
    }
  }

  proof numbers.value_is_below(width, total)
  proof division_is_unique(pass.sum(), place(width, total.size), carry, value(width, total))
  Row { ..row, carry }
}
