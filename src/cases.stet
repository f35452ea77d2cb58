// A case is a problem, its answer and its events. Only this module can make one, and it does so by
// running the reference algorithm, so a case can't list an event that it was merely aimed at.
import big { Nat }
import ./division
import ./division_events
import ./events { Event, Finding }
import ./multiplication
import ./multiplication_events
import ./word { Width }

pub type Division {
  pub readonly dividend: Nat,
  pub readonly divisor: Nat,
  pub readonly quotient: Nat,
  pub readonly remainder: Nat,
}
  claim @quotient.value() * @divisor.value() + @remainder.value() == @dividend.value()
  claim @remainder.value() < @divisor.value()

pub type Multiplication {
  pub readonly multiplicand: Nat,
  pub readonly multiplier: Nat,
  pub readonly product: Nat,
}
  claim @multiplicand.value() * @multiplier.value() == @product.value()

pub type Problem = division(Division) | multiplication(Multiplication)

pub type Case {
  pub readonly problem: Problem,
  pub readonly findings: List<Finding>,
  pub readonly origin: Text,  // how the operands were built, with a sentence on each line
}

pub fn Case.triggers(self, event: Event) -> Bool {
  @findings.any(finding => finding.event == event)
}

pub fn divide(width: Width, take dividend: Nat, take divisor: Nat, take origin: Text) -> Case {
  trace = division.divide(width, words_of(width, dividend), words_of(width, divisor))
  quotient = word.to_number(width, trace.quotient)
  remainder = word.to_number(width, trace.remainder)

  // The check below can't fail. It's cheap, and shares no code with the reference algorithm, so it
  // stays as a second line of defense.
  prove quotient.value() * divisor.value() + remainder.value() == dividend.value()
    and remainder.value() < divisor.value()
  if quotient.mul(divisor).add(remainder).compare(dividend) != 0
      or remainder.compare(divisor) >= 0 {
    panic("the reference division gave a wrong answer")
  }

  problem = Division { dividend, divisor, quotient, remainder }
  Case { problem: :division(problem), findings: division_events.find(width, trace), origin }
}

pub fn multiply(
  width: Width,
  take multiplicand: Nat,
  take multiplier: Nat,
  take origin: Text,
) -> Case {
  trace = multiplication.multiply(width, words_of(width, multiplicand), words_of(width, multiplier))
  product = word.to_number(width, trace.product)

  // As in a division, the check can't fail.
  prove product.value() == multiplicand.value() * multiplier.value()
  if multiplicand.mul(multiplier).compare(product) != 0 {
    panic("the reference multiplication gave a wrong answer")
  }

  problem = Multiplication { multiplicand, multiplier, product }
  Case {
    problem: :multiplication(problem),
    findings: multiplication_events.find(width, trace),
    origin,
  }
}

fn words_of(width: Width, number: Nat) -> List<u64> {
  word.from_number(width, number, word.count(width, number))
}

test "a division has its answer and its events" {
  case = divide(4, Nat.from_u64(0x4007), Nat.from_u64(0x801), "by hand")
  :division(problem) = case.problem else panic("it isn't a division")
  expect problem.quotient == Nat.from_u64(7) and problem.remainder == Nat.from_u64(0x800)
  expect case.triggers(:add_back) and not case.triggers(:zero_remainder)
}

test "a multiplication has its answer and its events" {
  case = multiply(4, Nat.from_u64(0x556), Nat.from_u64(3), "by hand")
  :multiplication(problem) = case.problem else panic("it isn't a multiplication")
  expect problem.product == Nat.from_u64(0x1002)
  expect case.findings.map(finding => finding.event) == [:first_row_ripples]
}
