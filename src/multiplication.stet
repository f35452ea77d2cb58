// The reference multiplication: Knuth's Algorithm M (The Art of Computer Programming, 4.3.1), with
// a record of how each row carried. M1 to M6 are the names of Knuth's steps.
import ./word { Width }

pub data Trace { rows: List<Row>, product: List<u64> }

// The pass that adds the multiplicand, times one word of the multiplier, to the running total. Its
// words are counted from the start of the row.
pub data Row {
  position: Size,
  skipped: Bool = false,
  first_double_carry: Size? = none,  // the first word where both additions carried
  first_largest_step: Size? = none,  // the first word whose sum was B^2 - 1
  zeros: Size = 0,                   // how many words took a carry, and were left as 0
  ones: Size = 0,                    // how many words took a carry, and were left as B - 1
  carry: u64 = 0,                    // what left the top word
}

pub fn multiply(width: Width, multiplicand: [u64], multiplier: [u64]) -> Trace {
  size = multiplicand.size
  var product = List.filled(size + multiplier.size, u64(0)), rows = List<Row>()
  for position, digit in multiplier {
    row = if digit == 0 {
      Row { position, skipped: true }  // M2
    } else {
      add_row(width, edit product[position..position + size], multiplicand, digit, position)
    }

    product[position + size] = row.carry
    rows.push(row)
  }

  Trace { rows, product }
}

// M4 and M5.
fn add_row(
  width: Width,
  edit total: [u64],
  multiplicand: [u64],
  digit: u64,
  position: Size,
) -> Row {
  require total.size == multiplicand.size

  ones = word.all_ones(width)
  var row = Row { position }, carry = u64(0)
  for index, factor in multiplicand {
    (high, low) = word.multiply(width, digit, factor)
    (partial, first_carried) = word.add(width, low, total[index])
    (sum, second_carried) = word.add(width, partial, carry)
    if sum == 0 and carry != 0 { row.zeros += 1 }
    if sum == ones and carry != 0 { row.ones += 1 }
    total[index] = sum
    carry = high + u64(first_carried) + u64(second_carried)

    if row.first_double_carry is none and first_carried and second_carried {
      row.first_double_carry = index
    }

    if sum == ones and carry == ones and row.first_largest_step is none {
      row.first_largest_step = index
    }
  }

  Row { ..row, carry }
}
