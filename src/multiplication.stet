// The reference multiplication: Knuth's Algorithm M (The Art of Computer Programming, 4.3.1), with
// a record of how each row carried. M1 to M6 are the names of Knuth's steps.
import ./proofs/numbers
import ./word { Width, are_words, place, radix, value }

pub data Trace { rows: List<Row>, product: List<u64> }

// The pass that adds the multiplicand, times one word of the multiplier, to the running total. Its
// words are counted from the start of the row.
pub data Row {
  position: Size,
  skipped: Bool = false,
  first_double_carry: Size? = none,  // the first word where both additions carried
  first_largest_step: Size? = none,  // the first word whose sum was B^2 - 1
  zeros: Size = 0,                   // how many words took a carry, and were left as 0
  ones: Size = 0,                    // how many words took a carry, and were left as B - 1
  carry: u64 = 0,                    // what left the top word
}

pub fn multiply(width: Width, multiplicand: [u64], multiplier: [u64]) -> Trace {
  proved require are_words(width, multiplicand), are_words(width, multiplier)
  claim result.product.size == multiplicand.size + multiplier.size
  claim are_words(width, result.product)
  claim value(width, result.product) == value(width, multiplicand) * value(width, multiplier)

  size = multiplicand.size
  var product = List.filled(size + multiplier.size, u64(0)), rows = List<Row>()
  proof numbers.zeros_are_zero(width, product[..size])
  for position, digit in multiplier {
    invariant are_words(width, product)
    invariant value(width, product[..position + size])
      == value(width, multiplicand) * value(width, multiplier[..position])

    spec before = product
    row = if digit == 0 {
      Row { position, skipped: true }  // M2
    } else {
      add_row(width, edit product[position..position + size], multiplicand, digit, position)
    }

    product[position + size] = row.carry
    rows.push(row)

    proof numbers.value_splits(width, before[..position + size], position)
    proof numbers.value_splits(width, product[..position + size + 1], position)
    proof numbers.prefix_grows(width, product[position..position + size + 1], size)
    proof numbers.prefix_grows(width, multiplier, position)
    prove product[..position] == before[..position]
    prove value(width, product[position..position + size + 1])
      == value(width, before[position..position + size]) + value(width, multiplicand) * digit
  }

  Trace { rows, product }
}

// M4 and M5.
fn add_row(
  width: Width,
  edit total: [u64],
  multiplicand: [u64],
  digit: u64,
  position: Size,
) -> Row {
  require total.size == multiplicand.size
  proved require are_words(width, total), are_words(width, multiplicand), digit < radix(width)
  claim are_words(width, total) and result.carry < radix(width)
  claim value(width, total) + place(width, total.size) * result.carry
    == value(width, old total) + value(width, multiplicand) * digit

  ones = word.all_ones(width)
  var row = Row { position }, carry = u64(0)
  for index, factor in multiplicand {
    invariant are_words(width, total) and carry < radix(width)
    invariant total[index..] == (old total)[index..]
    invariant value(width, total[..index]) + place(width, index) * carry
      == value(width, (old total)[..index]) + value(width, multiplicand[..index]) * digit

    spec before = total
    spec carry_in = carry
    (high, low) = word.multiply(width, digit, factor)
    (partial, first_carried) = word.add(width, low, total[index])
    (sum, second_carried) = word.add(width, partial, carry)
    if sum == 0 and carry != 0 { row.zeros += 1 }
    if sum == ones and carry != 0 { row.ones += 1 }
    total[index] = sum
    carry = high + u64(first_carried) + u64(second_carried)

    prove carry * radix(width) + sum == factor * digit + before[index] + carry_in
    proof numbers.step_fits(radix(width), factor, digit, before[index], carry_in, carry, sum)
    proof numbers.prefix_grows(width, total, index)
    proof numbers.prefix_grows(width, old total, index)
    proof numbers.prefix_grows(width, multiplicand, index)
    prove total[..index] == before[..index]

    if row.first_double_carry is none and first_carried and second_carried {
      row.first_double_carry = index
    }

    if sum == ones and carry == ones and row.first_largest_step is none {
      row.first_largest_step = index
    }
  }

  Row { ..row, carry }
}
