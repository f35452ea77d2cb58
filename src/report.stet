// What a command has to report, and the parts of it that the text, the JSON and the lines share.
import big { Nat }
import ./cases { Case }
import ./events { Event }
import ./obstacles
import ./search { Outcome }
import ./shape { Shape }

const not_found = "not found, though it may be possible"

// A search's cases, or the one division that the user gave.
pub type Report = search(Outcome) | given(Case)

// An operand or an answer, and how many words a library would keep it in.
pub data NamedNumber { name: Str, value: Nat, size: Size }

pub fn numbers(case: Case) -> List<NamedNumber> {
  shape = case.shape
  match case.problem {
    :division(problem) => [
      NamedNumber { name: "dividend", value: problem.dividend, size: shape.first },
      NamedNumber { name: "divisor", value: problem.divisor, size: shape.second },
      NamedNumber {
        name: "quotient",
        value: problem.quotient,
        size: shape.first - shape.second + 1,
      },
      NamedNumber { name: "remainder", value: problem.remainder, size: shape.second },
    ]
    :multiplication(problem) => [
      NamedNumber { name: "multiplicand", value: problem.multiplicand, size: shape.first },
      NamedNumber { name: "multiplier", value: problem.multiplier, size: shape.second },
      NamedNumber { name: "product", value: problem.product, size: shape.first + shape.second },
    ]
  }
}

pub fn hex(value: Nat) -> Text { "0x{value.to_radix(16)}" }

// Returns a division's quotient and remainder, in hexadecimal.
pub fn answer(case: Case) -> (Text, Text) {
  :division(problem) = case.problem else panic("it isn't a division")
  (hex(problem.quotient), hex(problem.remainder))
}

// Returns the names of the case's events, in alphabetical order.
pub fn event_names(case: Case) -> List<Text> {
  case.findings.map(finding => "{finding.event.name}").sorted()
}

pub fn why_unreached(event: Event, shape: Shape) -> Text {
  claim result == not_found or obstacles.is_impossible(event, shape)

  need = obstacles.lacking(event, shape) else return not_found
  "impossible, since it needs {need.description}"
}
