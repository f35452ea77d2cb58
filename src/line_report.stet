// Writes a report as test vectors, one on each line, for a loop in C or a shell script to read.
import ./cases { Case }
import ./report { Report, event_names, hex, numbers, why_unreached }

pub fn text(report: Report) -> Text {
  match report {
    :search(outcome) => outcome.cases.map(case => line(case)).join("")
    :given(case) => line(case)
  }
}

// The lines have no place for the events that a search didn't reach, so these name them.
pub fn warnings(report: Report) -> List<Text> {
  :search(outcome) = report else return []
  outcome.unreached.map(event => {
    "{event.name} wasn't reached ({why_unreached(event, outcome.shape)})"
  })
}

fn line(case: Case) -> Text {
  fields = numbers(case).map(number => hex(number.value)).join(" ")
  names = event_names(case)
  events = if names.is_empty() { "-" } else { names.join(",") }
  "{fields} {events}\n"
}
