import ./helpers { count_hits }
import ./sentences { between, expect_operand, is_extreme, may_be_random }

type Few = Int where 0 <= it <= 5

test "a plan builds what it says, at the right lengths" (
  plan: Plan,
  width: Width,
  a: Few,
  b: Few,
  seed: Int,
) {
  shape = Shape { operation: :divide, width, first: a + b + 1, second: b + 1 }
  var rng = random.new(seed)
  case = plan.build(shape, edit rng) else return
  :division(problem) = case.problem else panic("it isn't a division")
  expect word.count(width, problem.dividend) == shape.first
  expect word.count(width, problem.divisor) == shape.second

  if plan.remainder is :least { expect problem.remainder.is_zero() }
  if plan.remainder is :most { expect problem.remainder == less_one(problem.divisor) }
  if plan.lower_digits is :ones {
    expect problem.quotient.low_bits(a * width).count_ones() == a * width
  }
}

// These read the sentences as a user would, and don't look at the plan that they came from.
fn expect_true_sentences(case: Case, shape: Shape) {
  :division(problem) = case.problem else panic("it isn't a division")
  [divisor, quotient, remainder] = case.construction.lines() else panic("it isn't three sentences")
  (width, lower_count) = (shape.width, shape.first - shape.second)
  expect_operand(between("The divisor has ", divisor, "."), width, problem.divisor)

  (top_digit, lower) = between("The quotient has ", quotient, ".").cut_text(", then ")
  digits = word.from_number(width, problem.quotient, lower_count + 1)
  expect (lower is none) == (lower_count == 0)
  if lower is some(phrase) {
    for digit in digits[..lower_count] { expect_digit(phrase, width, digit) }
  }

  // A top digit fits if it gives the dividend its length.
  unit = problem.divisor.shl(lower_count * width)
  is_largest = word.count(width, problem.dividend.add(unit)) > shape.first
  is_smallest = word.count(width, problem.dividend.checked_sub(unit) else Nat.zero()) < shape.first
  match top_digit {
    "the smallest top digit that fits" => expect is_smallest
    "the largest top digit that fits" => expect is_largest
    "a random top digit" => if digits[lower_count] > 1 << 32 { expect not is_largest }
    else => panic("unknown top digit")
  }

  is_exact = problem.remainder.is_zero()
  is_just_short = problem.remainder.add(Nat.from_u64(1)) == problem.divisor
  match between("The dividend was worked out from those, with ", remainder, ".") {
    "no remainder" => expect is_exact
    "the largest remainder" => expect is_just_short
    "a random remainder" => if problem.divisor.bit_length() > 32 {
      expect not is_exact and not is_just_short
    }
    else => panic("unknown remainder")
  }
}

fn expect_digit(phrase: Str, width: Width, digit: u64) {
  ones = word.all_ones(width)
  expect match phrase {
    "random digits" => may_be_random(width, digit, 0)
    "digits near 0, B/2 and B" => is_extreme(width, digit, 0)
    "zeros" => digit == 0
    "digits of B - 1" => digit == ones
    "digits of B - 2" => digit == ones - 1
    else => panic("unknown digits")
  }
}

test "the sentences on how a division was built are true of its numbers, for every plan" {
  set_time_limit(120s)
  (first, second) = each((1, 1), (3, 1), (2, 2), (4, 3), (7, 4))
  shape = Shape { operation: :divide, width: each(1, 3, 64), first, second }
  var rng = random.new(0), built = 0
  for divisor in Pattern.all {
    for lower_digits in Digits.all {
      for shift in Shift.all {
        for choice in 0..9 {
          (top_digit, remainder) = (Amount.all[choice % 3], Amount.all[choice / 3])
          plan = Plan { divisor, shift, top_digit, lower_digits, remainder }
          case = plan.build(shape, edit rng) else continue
          expect_true_sentences(case, shape)
          built += 1
        }
      }
    }
  }

  expect built > 500
}

// Long operands only get a few tries, so the aim has to be good.
test "each aimed plan triggers its event often" {
  shape = Shape { operation: :divide, width: each(16, 32, 64), first: 9, second: each(3, 4, 7) }
  var rng = random.new(1)
  for event in shape.events() {
    hits = count_hits(event, 100, () => aim(event, shape).build(shape, edit rng))
    expect (event, hits >= 15) == (event, true)
  }
}

test "with a reciprocal, each aimed plan triggers its event as often as the search counts on" {
  set_time_limit(120s)
  (width, second) = (each(8, 32, 64), each(3, 7))
  shape = Shape { operation: :divide, algorithm: :reciprocal, width, first: 9, second }
  var rng = random.new(1)
  for event in shape.events() {
    hits = count_hits(event, 1000, () => aim(event, shape).build(shape, edit rng))
    expect (event, hits >= if event is :lowered_and_raised { 10 } else { 100 }) == (event, true)
  }
}
