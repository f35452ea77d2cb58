import ./helpers { Told, words }

// A plain version, written from the events' meanings. It works out each carry from whole numbers,
// so it only suits operands whose product fits in an Int, and words of one hexadecimal digit.
fn model(width: Width, multiplicand: Int, m: Int, multiplier: Int, n: Int) -> Map<Event, Text> {
  b = 1 << width
  var told = Told {}
  if multiplicand * multiplier < b.pow(m + n - 1) {
    told.add(:short_product, "the product is a word shorter than its room")
  }

  upper_words = if m == 2 { "word 1" } else { "words 1 to {m - 1}" }
  for j in 0..n {
    digit = multiplier / b.pow(j) % b
    if digit == 0 {
      told.add(
        :zero_word,
        "row {j}: there's nothing to add, but the total's new top word still has to be 0",
      )
      continue
    }

    total = multiplicand * (multiplier % b.pow(j)) / b.pow(j)
    after = total + multiplicand * digit
    top = "0x{(after / b.pow(m)).hex(1)}"
    if after / b.pow(m) == b - 1 {
      told.add(:largest_carry, "row {j}: the carry {top} becomes the total's top word")
    }

    var ripples = m >= 2, nearly_ripples = m >= 2
    for i in 1..m {
      place = b.pow(i)
      carry = (total % place + multiplicand % place * digit) / place
      (product, added) = (multiplicand / place % b * digit, total / place % b)
      if product % b + added + carry >= 2 * b {
        told.add(:double_carry, "row {j}: at word {i}, the product's high word gains 2")
      }

      if product + added + carry == b * b - 1 {
        told.add(
          :largest_step,
          "row {j}: at word {i}, both factors, the total and the carry are B - 1",
        )
      }

      if carry == 0 or after / place % b != 0 { ripples = false }
      if carry == 0 or after / place % b != b - 1 { nearly_ripples = false }
    }

    if ripples {
      detail = "word 0's carry ripples through {upper_words}, and {top} comes out of the top"
      if j == 0 { told.add(:first_row_ripples, "row {j}: {detail}") }
      if j == n - 1 and j > 0 { told.add(:last_row_ripples, "row {j}: {detail}") }
    }

    if nearly_ripples {
      told.add(
        :row_nearly_ripples,
        "row {j}: one more carry out of word 0 would ripple through {upper_words}",
      )
    }
  }

  told.details
}

test "the events and their explanations are the plain version's, for all small operands" {
  set_time_limit(120s)
  (width, m, n) = each((1, 6, 5), (2, 1, 3), (2, 4, 1), (2, 4, 3), (3, 2, 2), (3, 3, 2))
  for multiplier in 1 << (width * (n - 1))..1 << (width * n) {
    for multiplicand in 1 << (width * (m - 1))..1 << (width * m) {
      trace =
        multiplication.multiply(width, words(width, multiplicand, m), words(width, multiplier, n))
      found = Map.of(find(width, trace), finding => (finding.event, finding.detail))
      expect (multiplicand, multiplier, found)
        == (multiplicand, multiplier, model(width, multiplicand, m, multiplier, n))
    }
  }
}

test "an explanation has the run's own numbers" {
  findings = find(4, multiplication.multiply(4, [6, 5, 5], [3]))
  expect findings.map(finding => finding.detail)
    == ["row 0: word 0's carry ripples through words 1 to 2, and 0x1 comes out of the top"]
}
