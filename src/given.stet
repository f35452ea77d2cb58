// Reads the operands that the user gave, and runs their division.
import big { Nat }
import ./cases { Case }
import ./events { Algorithm }
import ./shape { Shape }
import ./word { Width }

pub table Refusal    | message: LogLine {
  malformed_dividend | "the dividend isn't a hexadecimal number"
  malformed_divisor  | "the divisor isn't a hexadecimal number"
  zero_dividend      | "the dividend can't be zero"
  zero_divisor       | "the divisor can't be zero"
  short_dividend     | "the dividend can't have fewer words than the divisor"
}

// Each operand has the fewest words that hold it.
pub fn divide(algorithm: Algorithm, width: Width, dividend_hex: Str, divisor_hex: Str) -> Case {
  dividend = parse(dividend_hex) else fail Refusal.malformed_dividend
  divisor = parse(divisor_hex) else fail Refusal.malformed_divisor
  (first, second) = (word.count(width, dividend), word.count(width, divisor))
  if first == 0 { fail Refusal.zero_dividend }
  if second == 0 { fail Refusal.zero_divisor }
  if first < second { fail Refusal.short_dividend }

  shape = Shape { operation: :divide, algorithm, width, first, second }
  cases.divide(shape, dividend, divisor, "")
}

fn parse(hex: Str) -> Nat? {
  digits = hex.strip_prefix("0x") else hex.strip_prefix("0X") else hex
  Nat.parse_radix(digits, 16, digits.size)
}
