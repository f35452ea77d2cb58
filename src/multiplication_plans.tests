import ./helpers { count_hits }
import ./sentences { between, expect_operand }

type Few = Int where 1 <= it <= 6

test "a plan's operands have the right lengths" (
  plan: Plan,
  width: Width,
  first: Few,
  second: Few,
  seed: Int,
) {
  var rng = random.new(seed)
  case = plan.build(Shape { operation: :multiply, width, first, second }, edit rng) else return
  :multiplication(problem) = case.problem else panic("it isn't a multiplication")
  expect word.count(width, problem.multiplicand) == first
  expect word.count(width, problem.multiplier) == second
}

test "a target is met as closely as it can be" {
  (rough, multiplier) = (Nat.from_u64(0x9ab), Nat.from_u64(0x73))
  expect Target.first_row_above.solve(4, rough, multiplier) == Nat.from_u64(0x556)  // 0x1002
  expect Target.product_above.solve(4, rough, multiplier) == Nat.from_u64(0x8e8)    // 0x40038
  expect Target.product_below.solve(4, rough, multiplier) == Nat.from_u64(0x8e7)    // 0x3ffc5
  expect Target.first_row_above.solve(4, rough, Nat.from_u64(0x70)) is none
}

// These read the sentences as a user would, and don't look at the plan that they came from.
fn expect_true_sentences(case: Case, width: Width) {
  :multiplication(problem) = case.problem else panic("it isn't a multiplication")
  [multiplier, multiplicand] = case.construction.lines() else panic("it isn't two sentences")
  expect_operand(between("The multiplier has ", multiplier, "."), width, problem.multiplier)
  if multiplicand.starts_with("The multiplicand has ") {
    return expect_operand(
      between("The multiplicand has ", multiplicand, "."),
      width,
      problem.multiplicand,
    )
  }

  (product, factor) = (problem.product, problem.multiplier)
  match between("The multiplicand was worked out so that ", multiplicand, ".") {
    "the first row just reaches a round number" => {
      digit = factor.low_bits(width)
      expect just_reaches(width, problem.multiplicand.mul(digit), digit)
    }
    "the product just reaches a round number" => expect just_reaches(width, product, factor)
    "the product falls just short of a round number" =>
      expect just_reaches(width, product.add(factor), factor)
    else => panic("unknown target")
  }
}

// Returns true if a number that's one word followed by zeros is above `total - step`, and isn't
// above `total`.
fn just_reaches(width: Width, total: Nat, step: Nat) -> Bool {
  total.low_bits((word.count(width, total) - 1) * width).compare(step) < 0
}

test "the sentences on how a multiplication was built are true of its numbers, for every plan" {
  set_time_limit(120s)
  (first, second) = each((1, 1), (3, 1), (2, 2), (2, 5), (5, 4))
  shape = Shape { operation: :multiply, width: each(1, 3, 64), first, second }
  targets: List<Target?> = [none, :first_row_above, :product_above, :product_below]
  var rng = random.new(0)
  for target in targets {
    var built = 0
    for multiplicand in Pattern.all {
      for multiplier in Pattern.all {
        for shift in Shift.all {
          plan = Plan { multiplicand, multiplier, shift, target }
          case = plan.build(shape, edit rng) else continue
          expect_true_sentences(case, shape.width)
          built += 1
        }
      }
    }

    // Words of one bit may leave no room for a target.
    expect built > 0 or (target is not none and shape.width == 1)
  }
}

// Long operands only get a few tries, so the aim has to be good.
test "each aimed plan triggers its event often" {
  shape = Shape {
    operation: :multiply,
    width: each(16, 32, 64),
    first: each(3, 9),
    second: each(2, 7),
  }

  var rng = random.new(1)
  for event in shape.events() {
    hits = count_hits(event, 100, () => aim(event).build(shape, edit rng))
    expect (event, hits >= 15) == (event, true)
  }
}
