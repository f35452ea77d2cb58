// Writes cases as test vectors, one on each line, for a loop in C or a shell script to read.
import ./cases { Case }
import ./report
import ./search { Outcome }

pub fn line(case: Case) -> Text {
  numbers = report.numbers(case).map(number => report.hex(number.value)).join(" ")
  names = report.event_names(case)
  events = if names.is_empty() { "-" } else { names.join(",") }
  "{numbers} {events}\n"
}

pub fn text(outcome: Outcome) -> Text { outcome.cases.map(case => line(case)).join("") }

// The lines have no place for the events that weren't reached, so these name them.
pub fn warnings(outcome: Outcome) -> List<Text> {
  outcome.unreached.map(event => {
    "{event.name} wasn't reached ({report.why_unreached(event, outcome.shape)})"
  })
}
