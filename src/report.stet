// Writes a search's outcome for a person to read.
import big { Nat }
import unicode
import ./cases { Case }
import ./events { Event }
import ./obstacles
import ./search { Outcome }
import ./shape { Shape }
import ./word

const not_found = "not found, though it may be possible"

// An operand or an answer, and how many words a library would keep it in.
pub data Number { name: Str, value: Nat, size: Size }

pub fn numbers(case: Case) -> List<Number> {
  shape = case.shape
  match case.problem {
    :division(problem) => [
      Number { name: "dividend", value: problem.dividend, size: shape.first },
      Number { name: "divisor", value: problem.divisor, size: shape.second },
      Number { name: "quotient", value: problem.quotient, size: shape.first - shape.second + 1 },
      Number { name: "remainder", value: problem.remainder, size: shape.second },
    ]
    :multiplication(problem) => [
      Number { name: "multiplicand", value: problem.multiplicand, size: shape.first },
      Number { name: "multiplier", value: problem.multiplier, size: shape.second },
      Number { name: "product", value: problem.product, size: shape.first + shape.second },
    ]
  }
}

pub fn hex(value: Nat) -> Text { "0x{value.to_radix(16)}" }

// Returns the names of the case's events, in alphabetical order.
pub fn event_names(case: Case) -> List<Text> {
  case.findings.map(finding => "{finding.event.name}").sorted()
}

pub fn why_unreached(event: Event, shape: Shape) -> Text {
  claim result == not_found or obstacles.is_impossible(event, shape)

  need = obstacles.lacking(event, shape) else return not_found
  "impossible, since it needs {need.description}"
}

pub fn text(outcome: Outcome) -> Text {
  shape = outcome.shape
  reached = shape.events().filter(event => not outcome.unreached.has(event))
  case_count = outcome.cases.size.with_noun("case", "cases")
  var out = """
    {title(shape)}, in base B = 2^{shape.width} (seed {outcome.seed})
    Reached {reached.size} of {reached.size + outcome.unreached.size} events with {case_count}.
    Numbers are in hexadecimal, top word first. Words, digits and rows count up from 0.

    """

  for index, case in outcome.cases {
    out.add("\nCase {index + 1}\n")
    add_table(edit out, numbers(case).map(number => [number.name, spaced(number, shape)]))
    for line in case.construction.lines() { out.add("  {line}\n") }
    add_table(edit out, case.findings.map(finding => ["* {finding.event.name}", finding.detail]))
  }

  out.add("\nReached\n")
  add_table(edit out, reached.map(event => [event.name, event.meaning]))

  if not outcome.unreached.is_empty() {
    out.add("\nNot reached\n")
    var rows = List<List<Text>>()
    for event in outcome.unreached {
      rows.push([event.name, event.meaning])
      rows.push(["", "({why_unreached(event, shape)})"])
    }

    add_table(edit out, rows)
  }

  out
}

fn title(shape: Shape) -> Text {
  lengths = "{shape.first.with_noun("word", "words")} by {shape.second.with_commas()}"
  match shape.operation {
    :divide if shape.algorithm is :reciprocal => "Dividing {lengths} with a reciprocal"
    :divide => "Dividing {lengths} with Knuth's Algorithm D"
    :multiply => "Multiplying {lengths} with Knuth's Algorithm M"
  }
}

fn spaced(number: Number, shape: Shape) -> Text {
  words = word.from_number(shape.width, number.value, number.size)
  words.reversed().map(next => word.hex(shape.width, next)).join(" ")
}

fn add_table(edit out: Text, rows: [List<Text>]) {
  for line in unicode.format_table(rows, []).lines() { out.add("  {line}\n") }
}
