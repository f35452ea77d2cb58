type Few = Int where 0 <= it <= 5

test "a plan builds what it says, at the right lengths" (
  plan: Plan,
  width: Width,
  a: Few,
  b: Few,
  seed: Int,
) {
  shape = Shape { operation: :divide, width, first: a + b + 1, second: b + 1 }
  var rng = random.new(seed)
  case = plan.build(shape, edit rng) else return
  :division(problem) = case.problem else panic("it isn't a division")
  expect word.count(width, problem.dividend) == shape.first
  expect word.count(width, problem.divisor) == shape.second

  if plan.remainder is :least { expect problem.remainder.is_zero() }
  if plan.remainder is :most { expect problem.remainder == less_one(problem.divisor) }
  if plan.lower_digits is :ones {
    expect problem.quotient.low_bits(a * width).count_ones() == a * width
  }
}

// Long operands only get a few tries, so the aim has to be good.
test "each aimed plan triggers its event often" {
  shape = Shape { operation: :divide, width: each(16, 32, 64), first: 9, second: each(3, 4, 7) }
  var rng = random.new(1)
  for event in shape.operation.events() {
    var hits = 0
    for _ in 0..100 {
      if aim(event, shape).build(shape, edit rng) is some(case) and case.triggers(event) {
        hits += 1
      }
    }

    expect (event, hits >= 15) == (event, true)
  }
}
