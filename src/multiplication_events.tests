// A plain version, written from the events' meanings. It works out each carry from whole numbers,
// so it only suits operands whose product fits in an Int.
fn model(width: Width, u: Int, m: Int, v: Int, n: Int) -> Set<Event> {
  b = 1 << width
  var seen = Set<Event>()
  if u * v < b.pow(m + n - 1) { seen.add(:short_product) }

  for j in 0..n {
    digit = v / b.pow(j) % b
    if digit == 0 {
      seen.add(:zero_word)
      continue
    }

    total = u * (v % b.pow(j)) / b.pow(j)
    after = total + u * digit
    if after / b.pow(m) == b - 1 { seen.add(:largest_carry) }

    var ripples = m >= 2, nearly_ripples = m >= 2
    for i in 1..m {
      place = b.pow(i)
      carry = (total % place + u % place * digit) / place
      (product, added) = (u / place % b * digit, total / place % b)
      if product % b + added + carry >= 2 * b { seen.add(:double_carry) }
      if product + added + carry == b * b - 1 { seen.add(:largest_step) }
      if carry == 0 or after / place % b != 0 { ripples = false }
      if carry == 0 or after / place % b != b - 1 { nearly_ripples = false }
    }

    if ripples and j == 0 { seen.add(:first_row_ripples) }
    if ripples and j == n - 1 and j > 0 { seen.add(:last_row_ripples) }
    if nearly_ripples { seen.add(:row_nearly_ripples) }
  }

  seen
}

fn words(width: Width, number: Int, size: Size) -> List<u64> {
  List.filled_by(size, index => u64((number >> (index * width)) % (1 << width)))
}

test "the events are the plain version's, for all small operands" {
  (width, m, n) = each((1, 6, 5), (2, 1, 3), (2, 4, 1), (2, 4, 3), (3, 2, 2), (3, 3, 2))
  for v in 1 << (width * (n - 1))..1 << (width * n) {
    for u in 1 << (width * (m - 1))..1 << (width * m) {
      trace = multiplication.multiply(width, words(width, u, m), words(width, v, n))
      found = Set.of(find(width, trace).map(finding => finding.event))
      expect (u, v, found) == (u, v, model(width, u, m, v, n))
    }
  }
}

test "an explanation has the run's own numbers" {
  findings = find(4, multiplication.multiply(4, [6, 5, 5], [3]))
  expect findings.map(finding => finding.detail)
    == ["row 0: word 0's carry ripples through words 1 to 2, and 0x1 comes out of the top"]
}
