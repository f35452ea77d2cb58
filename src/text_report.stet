// Writes a report for a person to read.
import unicode
import ./cases { Case }
import ./report { NamedNumber, Report, answer, event_names, numbers, why_unreached }
import ./search { Outcome }
import ./shape { Shape }
import ./word

pub fn text(report: Report) -> Text {
  match report {
    :search(outcome) => search_text(outcome)
    :given(case) => given_text(case)
  }
}

fn given_text(case: Case) -> Text {
  (quotient, remainder) = answer(case)
  names = event_names(case).map(name => " {name}").join("")
  "quotient {quotient}\nremainder {remainder}\nevents{names}\n"
}

fn search_text(outcome: Outcome) -> Text {
  shape = outcome.shape
  reached = shape.events().filter(event => not outcome.unreached.has(event))
  case_count = outcome.cases.size.with_noun("case", "cases")
  var out = """
    {title(shape)}, in base B = 2^{shape.width} (seed {outcome.seed})
    Reached {reached.size} of {reached.size + outcome.unreached.size} events with {case_count}.
    Numbers are in hexadecimal, top word first. Words, digits and rows count up from 0.

    """

  for index, case in outcome.cases {
    out.add("\nCase {index + 1}\n")
    add_table(edit out, numbers(case).map(number => [number.name, spaced(number, shape)]))
    for line in case.construction.lines() { out.add("  {line}\n") }
    add_table(edit out, case.findings.map(finding => ["* {finding.event.name}", finding.detail]))
  }

  out.add("\nReached\n")
  add_table(edit out, reached.map(event => [event.name, event.meaning]))

  if not outcome.unreached.is_empty() {
    out.add("\nNot reached\n")
    var rows = List<List<Text>>()
    for event in outcome.unreached {
      rows.push([event.name, event.meaning])
      rows.push(["", "({why_unreached(event, shape)})"])
    }

    add_table(edit out, rows)
  }

  out
}

fn title(shape: Shape) -> Text {
  lengths = "{shape.first.with_noun("word", "words")} by {shape.second.with_commas()}"
  match shape.operation {
    :divide if shape.algorithm is :reciprocal => "Dividing {lengths} with a reciprocal"
    :divide => "Dividing {lengths} with Knuth's Algorithm D"
    :multiply => "Multiplying {lengths} with Knuth's Algorithm M"
  }
}

fn spaced(number: NamedNumber, shape: Shape) -> Text {
  words = word.from_number(shape.width, number.value, number.size)
  words.reversed().map(next => word.hex(shape.width, next)).join(" ")
}

fn add_table(edit out: Text, rows: [List<Text>]) {
  for line in unicode.format_table(rows, []).lines() { out.add("  {line}\n") }
}
