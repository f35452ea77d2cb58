// A plain version, written from the events' meanings. It works on whole numbers and has no carries
// of its own, so it only suits operands that fit in an Int.
fn model(width: Width, u: Int, m: Int, v: Int, n: Int) -> Set<Event> {
  b = 1 << width
  var seen = Set<Event>(), scale = 1
  while v * scale < b.pow(n) / 2 { scale *= 2 }
  (dividend, divisor) = (u * scale, v * scale)

  if scale == 1 { seen.add(:no_shift) }
  if scale > 1 and v / b.pow(n - 1) == 1 { seen.add(:full_shift) }
  if dividend >= b.pow(m) { seen.add(:shift_spills) }
  if u % v == 0 { seen.add(:zero_remainder) }
  if v > 1 and u % v == v - 1 { seen.add(:largest_remainder) }

  var previous_added_back = false
  for j in reverse 0..m - n + 1 {
    here = model_digit(b, dividend / b.pow(j) % (divisor * b), divisor, n)
    seen.add_all(here)
    added_back = here.has(:add_back)
    if added_back and j == m - n { seen.add(:add_back_first) }
    if added_back and j == 0 { seen.add(:add_back_last) }
    if added_back and previous_added_back { seen.add(:add_back_twice) }
    if u / v / b.pow(j) % b == 0 and u / v / b.pow(j) > 0 { seen.add(:zero_digit) }
    previous_added_back = added_back
  }

  seen
}

fn model_digit(b: Int, window: Int, v: Int, n: Int) -> Set<Event> {
  var seen = Set<Event>()
  (digit, v1) = (window / v, v / b.pow(n - 1))
  first = window / b.pow(n - 1) / v1
  var tried = digit
  if n >= 2 {
    (u3, v2) = (window / b.pow(n - 2), v / b.pow(n - 2))
    tried = min(u3 / v2, b - 1)
    rest = u3 / b - tried * v1
    if tried < first and rest >= b and tried * (v2 % b) > rest % b * b + u3 % b {
      seen.add(:rest_overflows)
    }

    if tried == digit and digit > 0 and digit * v2 == u3 { seen.add(:test_ties) }
  }

  if first == b { seen.add(:estimate_base) }
  if first == b + 1 { seen.add(:estimate_above_base) }
  if first < b and first - tried == 1 { seen.add(:one_correction) }
  if first < b and first - tried == 2 { seen.add(:two_corrections) }
  if first == b and tried == b - 2 { seen.add(:base_corrected_twice) }

  product = tried * v
  var borrow_ripples = n >= 2 and window % b < product % b
  for i in 0..n {
    place = b.pow(i)
    if tried == b - 1 and v / place % b == b - 1 { seen.add(:largest_product) }
    if i > 0 and window / place % b != product / place % b { borrow_ripples = false }
    if i < n - 1 and product / place % b == b - 1 and window % place < product % place {
      seen.add(:subtrahend_wraps)
    }
  }

  if borrow_ripples { seen.add(:borrow_ripples) }
  if tried == digit { return seen }

  seen.add(:add_back)
  if digit == 0 { seen.add(:add_back_to_zero) }
  if first > tried {
    seen.add(if first < b { :add_back_corrected } else { :add_back_from_base })
  }

  negative = window - product + b.pow(n + 1)
  var carry_ripples = negative % b + v % b >= b
  for i in 1..n - 1 {
    place = b.pow(i)
    if negative / place % b + v / place % b != b - 1 { carry_ripples = false }
    if v / place % b == b - 1 and negative % place + v % place >= place { seen.add(:addend_wraps) }
  }

  if carry_ripples { seen.add(:add_back_ripples) }
  seen
}

fn words(width: Width, number: Int, size: Size) -> List<u64> {
  List.filled_by(size, index => u64((number >> (index * width)) % (1 << width)))
}

test "the events are the plain version's, for all small operands" {
  (width, m, n) = each((1, 7, 5), (2, 3, 1), (2, 4, 2), (2, 3, 3), (2, 5, 3), (2, 4, 4), (3, 3, 2))
  for v in 1 << (width * (n - 1))..1 << (width * n) {
    for u in 1 << (width * (m - 1))..1 << (width * m) {
      trace = division.divide(width, words(width, u, m), words(width, v, n))
      found = Set.of(find(width, trace).map(finding => finding.event))
      expect (u, v, found) == (u, v, model(width, u, m, v, n))
    }
  }
}

test "an explanation has the run's own numbers" {
  findings = find(4, division.divide(4, [7, 0, 0, 4], [1, 0, 8]))
  expect findings.map(finding => "{finding.event.name}: {finding.detail}") == [
    "no_shift: the divisor is already normalized",
    "borrow_ripples: digit 0: word 0 borrows, and that ripples through words 1 to 2",
    "add_back: digit 0: estimated 0x8, added back to give 0x7",
    "add_back_last: digit 0: estimated 0x8, added back to give 0x7",
    "add_back_ripples: digit 0: in the add-back, word 0 carries, and that ripples through word 1",
    "largest_remainder: a dividend that's 1 larger would divide exactly",
  ]
}
