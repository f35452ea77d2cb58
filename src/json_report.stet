// Writes a report for a test harness to read. Numbers are hexadecimal strings, because many JSON
// readers round anything over 2^53.
import json { Json }
import ./cases { Case }
import ./events { Algorithm, Event, Operation, literal }
import ./obstacles
import ./report { Report, answer, event_names, hex, why_unreached }
import ./search { Outcome }
import ./shape { Shape }
import ./word

data Document is Json {
  operation: Operation,
  algorithm: Algorithm?,  // left out for Knuth's
  width: Int,
  lengths: List<Int>,
  seed: Int,
  cases: List<Entry>,
  unreached: List<Unreached>,
}

data Entry is Json { numbers: Map<Text, HexNumber>, construction: Text, events: List<Reached> }

// The words are lowest first, as a library stores them.
data HexNumber is Json { hex: Text, words: List<Text> }

data Reached is Json { event: Event, meaning: Text, detail: Text }
data Unreached is Json { event: Event, meaning: Text, impossible: Bool, reason: Text }

// The whole output for a division that the user gave.
data Summary is Json { quotient: Text, remainder: Text, events: List<Text> }

pub fn text(report: Report) -> Text {
  match report {
    :search(outcome) => json.encode(document(outcome)) + "\n"
    :given(case) => json.encode(summary(case)) + "\n"
  }
}

fn summary(case: Case) -> Summary {
  (quotient, remainder) = answer(case)
  Summary { quotient, remainder, events: event_names(case) }
}

fn document(outcome: Outcome) -> Document {
  shape = outcome.shape
  Document {
    operation: shape.operation,
    algorithm: if shape.algorithm is :knuth { none } else { shape.algorithm },
    width: shape.width,
    lengths: [shape.first, shape.second],
    seed: outcome.seed,
    cases: outcome.cases.map(case => entry(case)),
    unreached: outcome.unreached.map(event => unreached(event, shape)),
  }
}

fn entry(case: Case) -> Entry {
  width = case.shape.width
  var numbers = Map<Text, HexNumber>()
  for number in report.numbers(case) {
    words = word.from_number(width, number.value, number.size)
    numbers[number.name] = HexNumber {
      hex: hex(number.value),
      words: words.map(next => literal(width, next)),
    }
  }

  events = case.findings.map(found => {
    Reached { event: found.event, meaning: found.event.meaning, detail: found.detail }
  })

  Entry { numbers, construction: case.construction.replace("\n", " "), events }
}

fn unreached(event: Event, shape: Shape) -> Unreached {
  claim result.event == event
  claim if result.impossible { obstacles.is_impossible(event, shape) }

  impossible = obstacles.lacking(event, shape) is not none
  Unreached { event, meaning: event.meaning, impossible, reason: why_unreached(event, shape) }
}
