// Puts the work for one quotient digit into words, for an event's explanation.
import ./division { Choice, Step }
import ./events { literal }
import ./word { Width }

// Says which digit the detail is about.
pub fn at(step: Step, detail: Str) -> Text { "digit {step.position}: {detail}" }

// Tells how the step got from its first estimate to its digit.
pub fn describe(width: Width, step: Step) -> Text {
  var text = describe_choice(width, step.choice)
  if step.add_back is not none {
    text.add(", added back to give {literal(width, step.digit)}")
  }

  at(step, text)
}

fn describe_choice(width: Width, choice: Choice) -> Text {
  tried = literal(width, u64(choice.tried(width)))
  match choice {
    :knuth(estimate) => {
      var text = describe_estimate(width, estimate.first)
      if estimate.corrections() > 0 { text.add(", lowered to {tried}") }
      text
    }
    :reciprocal(estimate) => {
      var text = describe_estimate(width, estimate.first())
      if estimate.lowered { text.add(", lowered to {literal(width, estimate.whole)}") }
      if estimate.raised { text.add(", raised to {tried}") }
      text
    }
    :top_words_equal => "took {tried}"
  }
}

fn describe_estimate(width: Width, first: i128) -> Text {
  match first - word.base(width) {
    0 => "estimated B"
    1 => "estimated B + 1"
    else => "estimated {literal(width, u64(first))}"
  }
}
