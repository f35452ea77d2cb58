// Runs a division whose operands the user gave, and writes its answer and its events.
import big { Nat }
import json { Json }
import ./cases { Case }
import ./events { Algorithm }
import ./report
import ./shape { Shape }
import ./word { Width }

pub table Refusal    | message: LogLine {
  malformed_dividend | "the dividend isn't a hexadecimal number"
  malformed_divisor  | "the divisor isn't a hexadecimal number"
  zero_dividend      | "the dividend can't be zero"
  zero_divisor       | "the divisor can't be zero"
  short_dividend     | "the dividend can't have fewer words than the divisor"
}

data Summary is Json { quotient: Text, remainder: Text, events: List<Text> }

// Each operand has the fewest words that hold it.
pub fn divide(algorithm: Algorithm, width: Width, dividend_hex: Str, divisor_hex: Str) -> Case {
  dividend = parse(dividend_hex) else fail Refusal.malformed_dividend
  divisor = parse(divisor_hex) else fail Refusal.malformed_divisor
  (first, second) = (word.count(width, dividend), word.count(width, divisor))
  if first == 0 { fail Refusal.zero_dividend }
  if second == 0 { fail Refusal.zero_divisor }
  if first < second { fail Refusal.short_dividend }

  shape = Shape { operation: :divide, algorithm, width, first, second }
  cases.divide(shape, dividend, divisor, "")
}

fn parse(hex: Str) -> Nat? {
  digits = hex.strip_prefix("0x") else hex.strip_prefix("0X") else hex
  Nat.parse_radix(digits, 16, digits.size)
}

pub fn text(case: Case) -> Text {
  summary = summarize(case)
  names = summary.events.map(name => " {name}").join("")
  "quotient {summary.quotient}\nremainder {summary.remainder}\nevents{names}\n"
}

pub fn json_text(case: Case) -> Text { json.encode(summarize(case)) + "\n" }

fn summarize(case: Case) -> Summary {
  :division(problem) = case.problem else panic("it isn't a division")
  Summary {
    quotient: report.hex(problem.quotient),
    remainder: report.hex(problem.remainder),
    events: report.event_names(case),
  }
}
