type Few = Int where 1 <= it <= 6

test "a plan's operands have the right lengths" (
  plan: Plan,
  width: Width,
  first: Few,
  second: Few,
  seed: Int,
) {
  var rng = random.new(seed)
  case = plan.build(Shape { operation: :multiply, width, first, second }, edit rng) else return
  :multiplication(problem) = case.problem else panic("it isn't a multiplication")
  expect word.count(width, problem.multiplicand) == first
  expect word.count(width, problem.multiplier) == second
}

test "a target is met as closely as it can be" {
  (rough, multiplier) = (Nat.from_u64(0x9ab), Nat.from_u64(0x73))
  expect Target.first_row_above.solve(4, rough, multiplier) == Nat.from_u64(0x556)  // 0x1002
  expect Target.product_above.solve(4, rough, multiplier) == Nat.from_u64(0x8e8)    // 0x40038
  expect Target.product_below.solve(4, rough, multiplier) == Nat.from_u64(0x8e7)    // 0x3ffc5
  expect Target.first_row_above.solve(4, rough, Nat.from_u64(0x70)) is none
}

// Long operands only get a few tries, so the aim has to be good.
test "each aimed plan triggers its event often" {
  shape = Shape {
    operation: :multiply,
    width: each(16, 32, 64),
    first: each(3, 9),
    second: each(2, 7),
  }

  var rng = random.new(1)
  for event in shape.operation.events() {
    var hits = 0
    for _ in 0..100 {
      if aim(event).build(shape, edit rng) is some(case) and case.triggers(event) { hits += 1 }
    }

    expect (event, hits >= 15) == (event, true)
  }
}
