// A case is a problem, its answer and its events. Only this module can make one, and it does so by
// running the reference algorithm, so a case can't list an event that it was merely aimed at.
import big { Nat }
import ./division
import ./division_events
import ./division_meanings
import ./events { Event, Finding, lists }
import ./multiplication
import ./multiplication_events
import ./multiplication_meanings
import ./shape { Shape }
import ./word { has_length }

pub type Division {
  pub readonly dividend: Nat,
  pub readonly divisor: Nat,
  pub readonly quotient: Nat,
  pub readonly remainder: Nat,
}
  claim @quotient.value() * @divisor.value() + @remainder.value() == @dividend.value()
  claim @remainder.value() < @divisor.value()

pub type Multiplication {
  pub readonly multiplicand: Nat,
  pub readonly multiplier: Nat,
  pub readonly product: Nat,
}
  claim @multiplicand.value() * @multiplier.value() == @product.value()

pub type Problem = division(Division) | multiplication(Multiplication)

pub type Case {
  pub readonly shape: Shape,
  pub readonly problem: Problem,
  pub readonly findings: List<Finding>,
  pub readonly construction: Text,  // how the operands were built, with a sentence on each line
}
  // The operands have exactly the shape's lengths, with no zero word at the top.
  claim match @problem {
    :division(problem) =>
      @shape.operation is :divide and fits(@shape, problem.dividend, problem.divisor)
    :multiplication(problem) =>
      @shape.operation is :multiply and fits(@shape, problem.multiplicand, problem.multiplier)
  }

  // It lists every event that happens with those operands, and no other.
  claim every event: Event {
    lists(@findings, event) == match @problem {
      :division(problem) => happens(event, @shape, problem.dividend, problem.divisor)
      :multiplication(problem) => happens(event, @shape, problem.multiplicand, problem.multiplier)
    }
  }

pub spec fn happens(event: Event, shape: Shape, first: Nat, second: Nat) -> Bool {
  match shape.operation {
    :divide => division_run(shape, first, second).triggers(event)
    :multiply => multiplication_run(shape, first, second).triggers(event)
  }
}

pub spec fn division_run(shape: Shape, first: Nat, second: Nat) -> division_meanings.Run {
  (m, n) = (shape.first, shape.second)
  division_meanings.Run {
    algorithm: shape.algorithm,
    width: shape.width,
    dividend: first.value(),
    m,
    divisor: second.value(),
    n,
  }
}

pub spec fn multiplication_run(
  shape: Shape,
  first: Nat,
  second: Nat,
) -> multiplication_meanings.Run {
  (m, n) = (shape.first, shape.second)
  multiplication_meanings.Run {
    width: shape.width,
    multiplicand: first.value(),
    m,
    multiplier: second.value(),
    n,
  }
}

pub spec fn fits(shape: Shape, first: Nat, second: Nat) -> Bool {
  has_length(shape.width, first.value(), shape.first)
    and has_length(shape.width, second.value(), shape.second)
}

pub fn Case.triggers(self, event: Event) -> Bool {
  @findings.any(finding => finding.event == event)
}

pub fn divide(
  shape: Shape,
  take dividend: Nat,
  take divisor: Nat,
  take construction: Text,
) -> Case {
  proved require shape.operation is :divide, fits(shape, dividend, divisor)
  claim result.shape == shape

  width = shape.width
  trace = division.divide(
    shape.algorithm,
    width,
    word.from_number(width, dividend, shape.first),
    word.from_number(width, divisor, shape.second),
  )
  quotient = word.to_number(width, trace.quotient)
  remainder = word.to_number(width, trace.remainder)

  // The check below can't fail. It's cheap, and shares no code with the reference algorithm, so it
  // stays as a second line of defense.
  prove quotient.value() * divisor.value() + remainder.value() == dividend.value()
    and remainder.value() < divisor.value()
  if quotient.mul(divisor).add(remainder).compare(dividend) != 0
      or remainder.compare(divisor) >= 0 {
    panic("the reference division gave a wrong answer")
  }

  problem = Division { dividend, divisor, quotient, remainder }
  Case {
    shape,
    problem: :division(problem),
    findings: division_events.find(width, trace),
    construction,
  }
}

pub fn multiply(
  shape: Shape,
  take multiplicand: Nat,
  take multiplier: Nat,
  take construction: Text,
) -> Case {
  proved require shape.operation is :multiply, fits(shape, multiplicand, multiplier)
  claim result.shape == shape

  width = shape.width
  trace = multiplication.multiply(
    width,
    word.from_number(width, multiplicand, shape.first),
    word.from_number(width, multiplier, shape.second),
  )
  product = word.to_number(width, trace.product)

  // As in a division, the check can't fail.
  prove product.value() == multiplicand.value() * multiplier.value()
  if multiplicand.mul(multiplier).compare(product) != 0 {
    panic("the reference multiplication gave a wrong answer")
  }

  problem = Multiplication { multiplicand, multiplier, product }
  Case {
    shape,
    problem: :multiplication(problem),
    findings: multiplication_events.find(width, trace),
    construction,
  }
}

test "a division has its answer and its events" {
  shape = Shape { operation: :divide, width: 4, first: 4, second: 3 }
  case = divide(shape, Nat.from_u64(0x4007), Nat.from_u64(0x801), "by hand")
  :division(problem) = case.problem else panic("it isn't a division")
  expect problem.quotient == Nat.from_u64(7) and problem.remainder == Nat.from_u64(0x800)
  expect case.triggers(:add_back) and not case.triggers(:zero_remainder)
}

test "a multiplication has its answer and its events" {
  shape = Shape { operation: :multiply, width: 4, first: 3, second: 1 }
  case = multiply(shape, Nat.from_u64(0x556), Nat.from_u64(3), "by hand")
  :multiplication(problem) = case.problem else panic("it isn't a multiplication")
  expect problem.product == Nat.from_u64(0x1002)
  expect case.findings.map(finding => finding.event) == [:first_row_ripples]
}
