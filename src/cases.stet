// A case is a problem, its answer and its events. Only this module can make one, and it does so by
// running the reference algorithm, so a case can't list an event that it was merely aimed at.
import big { Nat }
import ./division
import ./division_events
import ./events { Event, Finding }
import ./word { Width }

pub type Division {
  pub readonly dividend: Nat,
  pub readonly divisor: Nat,
  pub readonly quotient: Nat,
  pub readonly remainder: Nat,
}
  claim @quotient.value() * @divisor.value() + @remainder.value() == @dividend.value()
  claim @remainder.value() < @divisor.value()

pub type Problem = division(Division)

pub type Case {
  pub readonly problem: Problem,
  pub readonly findings: List<Finding>,
  pub readonly origin: Text,  // how the operands were built, with a sentence on each line
}

pub fn Case.triggers(self, event: Event) -> Bool {
  @findings.any(finding => finding.event == event)
}

pub fn divide(width: Width, take dividend: Nat, take divisor: Nat, take origin: Text) -> Case {
  trace = division.divide(width, words_of(width, dividend), words_of(width, divisor))
  quotient = word.to_number(width, trace.quotient)
  remainder = word.to_number(width, trace.remainder)

  // The big integers share no code with the reference algorithm.
  if quotient.mul(divisor).add(remainder).compare(dividend) != 0
      or remainder.compare(divisor) >= 0 {
    panic("the reference division gave a wrong answer")
  }

  problem = Division { dividend, divisor, quotient, remainder }
  Case { problem: :division(problem), findings: division_events.find(width, trace), origin }
}

fn words_of(width: Width, number: Nat) -> List<u64> {
  word.from_number(width, number, word.count(width, number))
}

test "a division has its answer and its events" {
  case = divide(4, Nat.from_u64(0x4007), Nat.from_u64(0x801), "by hand")
  :division(problem) = case.problem
  expect problem.quotient == Nat.from_u64(7) and problem.remainder == Nat.from_u64(0x800)
  expect case.triggers(:add_back) and not case.triggers(:zero_remainder)
}
