import ./events { Algorithm }
import ./helpers { Told, words }

// A plain version, written from the events' meanings. It works on whole numbers and has no carries
// of its own, so it only suits operands that fit in an Int, and words of one hexadecimal digit.
fn model(
  algorithm: Algorithm,
  width: Width,
  dividend: Int,
  m: Int,
  divisor: Int,
  n: Int,
) -> Map<Event, Text> {
  b = 1 << width
  var told = Told {}, shift = 0
  while divisor << shift < b.pow(n) / 2 { shift += 1 }
  (shifted, normalized) = (dividend << shift, divisor << shift)

  if shift == 0 { told.add(:no_shift, "the divisor is already normalized") }
  if divisor / b.pow(n - 1) == 1 {
    bits = if shift == 1 { "1 bit" } else { "{shift} bits" }
    told.add(:full_shift, "the divisor's top word is 1, so both operands shift by {bits}")
  }

  if shifted >= b.pow(m) {
    told.add(:shift_spills, "the dividend gains the top word {hex(shifted / b.pow(m))}")
  }

  if dividend % divisor == 0 { told.add(:zero_remainder, "nothing is left over") }
  if divisor > 1 and dividend % divisor == divisor - 1 {
    told.add(:largest_remainder, "a dividend that's 1 larger would divide exactly")
  }

  if algorithm is :reciprocal { model_v(edit told, b, normalized, n) }

  var previous_added_back = false
  for j in reverse 0..m - n + 1 {
    here = model_digit(algorithm, b, shifted / b.pow(j) % (normalized * b), normalized, n)
    for event, detail in here { told.add(event, "digit {j}: {detail}") }
    if here.get(:add_back) is some(story) {
      if j == m - n { told.add(:add_back_first, "digit {j}: {story}") }
      if j == 0 { told.add(:add_back_last, "digit 0: {story}") }
      if previous_added_back {
        told.add(:add_back_twice, "digits {j + 1} and {j} both need an add-back")
      }
    }

    if dividend / divisor / b.pow(j) % b == 0 and dividend / divisor / b.pow(j) > 0 {
      told.add(:zero_digit, "digit {j}: the digit is 0, and still has to be stored")
    }

    previous_added_back = here.has(:add_back)
  }

  told.details
}

// Both versions of D3 return what D4 multiplies by, and how the digit came about.
fn model_knuth(edit told: Told, b: Int, window: Int, divisor: Int, n: Int) -> (Int, Text) {
  (digit, top) = (window / divisor, divisor / b.pow(n - 1))
  first = window / b.pow(n - 1) / top
  var tried = digit
  if n >= 2 {
    (window_head, divisor_head) = (window / b.pow(n - 2), divisor / b.pow(n - 2))
    tried = min(window_head / divisor_head, b - 1)
    rest = window_head / b - tried * top
    if tried < first and rest >= b and tried * (divisor_head % b) > rest % b * b + window_head % b {
      told.add(:rest_overflows, "r-hat passes B - 1, so D3 has to stop at {hex(tried)}")
    }

    if tried == digit and digit > 0 and digit * divisor_head == window_head {
      told.add(:test_ties, "D3's test is a tie, and {hex(digit)} has to be kept")
    }
  }

  story = model_story(b, first, tried, digit)
  if first == b { told.add(:estimate_base, story) }
  if first == b + 1 { told.add(:estimate_above_base, story) }
  if first < b and first - tried == 1 { told.add(:one_correction, story) }
  if first < b and first - tried == 2 { told.add(:two_corrections, story) }
  if first == b and tried == b - 2 { told.add(:base_corrected_twice, story) }

  if tried > digit and first > tried {
    told.add(if first < b { :add_back_corrected } else { :add_back_from_base }, story)
  }

  (tried, story)
}

fn model_v(edit told: Told, b: Int, divisor: Int, n: Int) {
  k = min(n, 2)
  d = divisor / b.pow(n - k)
  v = (b.pow(k + 1) - 1) / d - b
  about_v = "the normalized divisor's head d is {hex_words(b, d, k)}, so v is {hex(v)}"
  if v == b - 1 { told.add(:reciprocal_largest, about_v) }
  if v == 0 { told.add(:reciprocal_zero, about_v) }
  if k == 2 and v == (b * b - 1) / (d / b) - b - 4 {
    told.add(:reciprocal_drops_four, "{about_v}, down from {hex(v + 4)}")
  }
}

data Worked { estimate: Int, f: Int, first_r: Int, lowers: Bool, r: Int, raises: Bool, tried: Int }

// Steps 2 to 4.
fn model_steps(b: Int, k: Int, u: Int, d: Int, v: Int) -> Worked {
  p = v * (u / b.pow(k)) + u / b.pow(k - 1)
  (estimate, f) = (p / b + 1, p % b)
  first_r = (u - estimate * d).floor_mod(b.pow(k))
  lowers = if k == 1 { first_r > f } else { first_r / b >= f }
  r = if lowers { (first_r + d) % b.pow(k) } else { first_r }
  raises = r >= d
  Worked { estimate, f, first_r, lowers, r, raises, tried: estimate - Int(lowers) + Int(raises) }
}

fn model_reciprocal(edit told: Told, b: Int, window: Int, divisor: Int, n: Int) -> (Int, Text) {
  k = min(n, 2)
  (u, d) = (window / b.pow(n - k), divisor / b.pow(n - k))
  head = hex_words(b, d, k)
  if u / b == d {
    told.add(
      :top_words_equal,
      "the top two words and d are both {head}, so the digit is {hex(b - 1)}",
    )
    return (b - 1, "")
  }

  v = (b.pow(k + 1) - 1) / d - b
  Worked { estimate, f, first_r, lowers, r, raises, tried } = model_steps(b, k, u, d, v)
  adds_back = tried * divisor > window

  var story = "estimated {if estimate == b { "B" } else { hex(estimate) }}"
  if lowers { story.add(", lowered to {hex(estimate - 1)}") }
  if raises { story.add(", raised to {hex(tried)}") }
  if adds_back { story.add(", added back to give {hex(tried - 1)}") }

  if estimate == b { told.add(:estimate_wraps, story) }
  if adds_back and raises { told.add(:add_back_raised, story) }
  if adds_back { return (tried, story) }

  match (lowers, raises) {
    (false, false) => told.add(:unadjusted, "{story}, which is right")
    (true, false) => told.add(:lowered, story)
    (false, true) => told.add(:raised, story)
    (true, true) => told.add(:lowered_and_raised, story)
  }

  (d1, d0) = (d / b, d % b)
  if k == 2 and d0 > d1 and (b * b - d0) % d1 == 0 {
    wrong_v = (b * b - d0) / d1 - b
    if model_steps(b, k, u, d, wrong_v).tried != tried {
      told.add(
        :reciprocal_ties,
        "v is {hex(v)}, but missing the tie makes it {hex(wrong_v)}, which gives another digit",
      )
    }
  }

  if k == 2 and first_r / b == f and estimate * d > u {
    told.add(:lowering_ties, "{story}, as r's top word and f are both {hex(f)}")
  }

  if r == d {
    told.add(:raising_ties, "r and d are both {head}, so the digit is raised to {hex(tried)}")
  }

  if k == 2 and r < d and r / b == d / b {
    told.add(:raising_nearly, "r is {hex_words(b, r, k)} and d is {head}, so {hex(tried)} is kept")
  }

  (tried, story)
}

fn model_digit(
  algorithm: Algorithm,
  b: Int,
  window: Int,
  divisor: Int,
  n: Int,
) -> Map<Event, Text> {
  var told = Told {}
  (tried, story) = match algorithm {
    :knuth => model_knuth(edit told, b, window, divisor, n)
    :reciprocal => model_reciprocal(edit told, b, window, divisor, n)
  }

  (digit, product) = (window / divisor, tried * divisor)
  var borrow_ripples = n >= 2 and window % b < product % b
  for i in 0..n {
    place = b.pow(i)
    if tried == b - 1 and divisor / place % b == b - 1 {
      told.add(
        :largest_product,
        "B - 1 is multiplied by word {i} of the normalized divisor, which is B - 1 too",
      )
    }

    if i > 0 and window / place % b != product / place % b { borrow_ripples = false }
    if i < n - 1 and product / place % b == b - 1 and window % place < product % place {
      told.add(
        :subtrahend_wraps,
        "word {i} of the product is B - 1, and with the borrow that makes B",
      )
    }
  }

  if borrow_ripples {
    told.add(:borrow_ripples, "word 0 borrows, and {ripples(n - 1)}")
  }

  if tried == digit { return told.details }

  told.add(:add_back, story)
  if digit == 0 { told.add(:add_back_to_zero, story) }

  negative = window - product + b.pow(n + 1)
  var carry_ripples = negative % b + divisor % b >= b
  for i in 1..n - 1 {
    place = b.pow(i)
    if negative / place % b + divisor / place % b != b - 1 { carry_ripples = false }
    if divisor / place % b == b - 1 and negative % place + divisor % place >= place {
      told.add(
        :addend_wraps,
        "word {i} of the normalized divisor is B - 1, and with the carry that makes B",
      )
    }
  }

  if carry_ripples {
    told.add(:add_back_ripples, "in the add-back, word 0 carries, and {ripples(n - 2)}")
  }

  told.details
}

fn model_story(b: Int, first: Int, tried: Int, digit: Int) -> Text {
  start = if first < b { hex(first) } else if first == b { "B" } else { "B + {first - b}" }
  lowered = if tried < first { ", lowered to {hex(tried)}" } else { "" }
  added_back = if digit < tried { ", added back to give {hex(digit)}" } else { "" }
  "estimated {start}{lowered}{added_back}"
}

fn ripples(last: Int) -> Text {
  if last == 1 { "that ripples through word 1" } else { "that ripples through words 1 to {last}" }
}

fn hex(number: Int) -> Text { "0x{number.hex(1)}" }

fn hex_words(b: Int, number: Int, size: Int) -> Text {
  if size == 1 { hex(number) } else { "{hex(number / b)} {hex(number % b)}" }
}

fn expect_as_model(width: Width, dividend: Int, m: Int, divisor: Int, n: Int) {
  for algorithm in Algorithm.all {
    trace = division.divide(algorithm, width, words(width, dividend, m), words(width, divisor, n))
    found = Map.of(find(width, trace), finding => (finding.event, finding.detail))
    expect (dividend, divisor, found)
      == (dividend, divisor, model(algorithm, width, dividend, m, divisor, n))
  }
}

test "the events and their explanations are the plain version's, for all small operands" {
  set_time_limit(120s)
  (width, m, n) = each((1, 7, 5), (2, 3, 1), (2, 4, 2), (2, 3, 3), (2, 5, 3), (2, 4, 4), (3, 3, 2))
  for divisor in 1 << (width * (n - 1))..1 << (width * n) {
    for dividend in 1 << (width * (m - 1))..1 << (width * m) {
      expect_as_model(width, dividend, m, divisor, n)
    }
  }
}

// Only words of three or more bits have every event, and there are too many of those to try all.
test "the plain version agrees just below each multiple of a longer divisor" {
  set_time_limit(120s)
  for divisor in 0x40..0x200 by 3 {
    for dividend in divisor - 1..0x8000 by divisor {
      if dividend >= 0x1000 { expect_as_model(3, dividend, 5, divisor, 3) }
    }
  }
}

// An estimate can only be raised without being lowered if words have four bits or more.
test "the plain version agrees around the largest multiples of a divisor near B/2" {
  set_time_limit(120s)
  n = each(2, 3)
  for divisor in 0x80 << (4 * (n - 2))..0xb0 << (4 * (n - 2)) {
    for digit in 12..=16 {
      for dividend in digit * divisor - 2..digit * divisor + 20 {
        expect_as_model(4, dividend, n + 1, divisor, n)
      }
    }
  }
}

// These are the only two heads whose reciprocal ties with words of four bits, and fewer have none.
test "the plain version agrees for divisors whose reciprocal ties" {
  set_time_limit(120s)
  d = each(0x9d, 0xbe)
  for dividend in 0x1000..0x10000 { expect_as_model(4, dividend, 4, d, 2) }

  // These have add-backs, and half of them have a shift.
  for divisor in [d * 16, d * 16 + 15, d * 8, d * 8 + 7] {
    for dividend in 0x1000..0x10000 by 3 { expect_as_model(4, dividend, 4, divisor, 3) }
  }
}

test "a missed tie is explained with its digit, v and v'" {
  trace = division.divide(:reciprocal, 16, [0x1e7f, 0x7e5b, 0xd3fc], [0xe5cf, 0xe29f])
  expect find(16, trace).first_where(finding => finding.event is :reciprocal_ties)?.detail
    == "digit 0: v is 0x212e, but missing the tie makes it 0x212f, which gives another digit"
}

test "an explanation has the run's own numbers" {
  findings = find(4, division.divide(:knuth, 4, [7, 0, 0, 4], [1, 0, 8]))
  expect findings.map(finding => "{finding.event.name}: {finding.detail}") == [
    "no_shift: the divisor is already normalized",
    "borrow_ripples: digit 0: word 0 borrows, and that ripples through words 1 to 2",
    "add_back: digit 0: estimated 0x8, added back to give 0x7",
    "add_back_last: digit 0: estimated 0x8, added back to give 0x7",
    "add_back_ripples: digit 0: in the add-back, word 0 carries, and that ripples through word 1",
    "largest_remainder: a dividend that's 1 larger would divide exactly",
  ]
}
