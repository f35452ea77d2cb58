// Explains the events that only happen with the reciprocal step as D3.
part proofs/reciprocal_events

import ./division { Step, Trace }
import ./events { Event, literal }
import ./reciprocal as reciprocal_step { Reciprocal, ReciprocalEstimate }
import ./step_wording { at, describe }
import ./word { Width }

// Returns none if the event didn't happen.
pub fn explain(width: Width, trace: Trace, event: Event) -> Text? {
  proved require width == trace.run.width, event.only_in == :reciprocal
  claim (result is not none) == trace.run.triggers(event)

  reciprocal = try trace.reciprocal
  proof some_reciprocal_step_shows(trace, reciprocal, event)

  (d, v, ones) = (reciprocal_step.head(trace.divisor), reciprocal.v, word.all_ones(width))
  match event {
    :reciprocal_largest => if v == ones { describe_v(width, d, v) } else { none }
    :reciprocal_zero => if v == 0 { describe_v(width, d, v) } else { none }
    :reciprocal_drops_four => {
      if i128(v) + 4 != reciprocal.of_top_word { return none }
      "{describe_v(width, d, v)}, down from {literal(width, reciprocal.of_top_word)}"
    }
    :reciprocal_ties => {
      step = try trace.steps.first_where(step => step.tie_misleads and step.add_back is none)
      (right, wrong) = (literal(width, v), literal(width, try reciprocal.wrong_v))
      at(step, "v is {right}, but missing the tie makes it {wrong}, which gives another digit")
    }

    :top_words_equal => {
      step = try trace.steps.first_where(step => step.choice is :top_words_equal)
      digit = literal(width, step.digit)
      at(step, "the top two words and d are both {spell(width, d)}, so the digit is {digit}")
    }
    :estimate_wraps =>
      describe(width, try first_where(trace, (_, estimate) => estimate.whole == ones))
    :add_back_raised => {
      step = try first_where(trace, (step, found) => found.raised and step.add_back is not none)
      describe(width, step)
    }

    :unadjusted => {
      step = try first_adjusted(trace, lowered: false, raised: false)
      "{describe(width, step)}, which is right"
    }
    :lowered => describe(width, try first_adjusted(trace, lowered: true, raised: false))
    :raised => describe(width, try first_adjusted(trace, lowered: false, raised: true))
    :lowered_and_raised => describe(width, try first_adjusted(trace, lowered: true, raised: true))

    // A tie always lowers the estimate, and only one that was too high stays lowered.
    :lowering_ties => {
      (step, estimate) =
        try first_without_add_back(trace, found => found.lowering_tied and not found.raised)
      "{describe(width, step)}, as r's top word and f are both {literal(width, estimate.fraction)}"
    }
    :raising_ties => {
      (step, _) = try first_without_add_back(trace, estimate => estimate.raising_tied)
      digit = literal(width, step.digit)
      at(step, "r and d are both {spell(width, d)}, so the digit is raised to {digit}")
    }
    :raising_nearly => {
      (step, estimate) = try first_without_add_back(trace, estimate => estimate.nearly_raised)
      r = spell(width, [estimate.rest.1, estimate.rest.0])
      at(step, "r is {r} and d is {spell(width, d)}, so {literal(width, step.digit)} is kept")
    }

    else => panic("{event.name} isn't an event of the reciprocal step")
  }
}

// This passes over any step where the top words were equal, since that has no estimate.
fn first_where(trace: Trace, matches: fn(Step, ReciprocalEstimate) -> Bool) -> read Step? {
  trace.steps.first_where(step => step.choice is :reciprocal(estimate) and matches(step, estimate))
}

// An add-back can hide a slip, so most events only count at a step that has none.
fn first_without_add_back(
  trace: Trace,
  matches: fn(ReciprocalEstimate) -> Bool,
) -> (Step, ReciprocalEstimate)? {
  step = try first_where(trace, (step, estimate) => step.add_back is none and matches(estimate))
  if step.choice is :reciprocal(estimate) { (step, estimate) } else { none }
}

// Returns the first step with no add-back whose estimate was adjusted in just this way.
fn first_adjusted(trace: Trace, lowered: Bool, raised: Bool) -> read Step? {
  first_where(trace, (step, estimate) => {
    step.add_back is none and estimate.lowered == lowered and estimate.raised == raised
  })
}

fn describe_v(width: Width, d: [u64], v: u64) -> Text {
  "the normalized divisor's head d is {spell(width, d)}, so v is {literal(width, v)}"
}

// Writes a number's words, top word first.
fn spell(width: Width, words: [u64]) -> Text {
  words.reversed().map(next => literal(width, next)).join(" ")
}
