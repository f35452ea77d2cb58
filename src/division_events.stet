// Reads the events out of a division's trace.
part proofs/division_events

import ./division { Estimate, Inverse, Step, Trace }
import ./events { Event, Finding, Operation, lists, literal, when, words_up_to }
import ./proofs/numbers
import ./reciprocal
import ./step_wording { at, describe }
import ./word { Width }

// An event that happens at several digits is explained at the first of them.
pub fn find(width: Width, trace: Trace) -> List<Finding> {
  proved require width == trace.run.width
  claim every event: Event { lists(result, event) == trace.run.triggers(event) }

  wanted = Operation.divide.events(trace.algorithm())
  var findings = List<Finding>()
  for index, event in wanted {
    invariant every other: Event {
      lists(findings, other) == (wanted[..index].has(other) and trace.run.triggers(other))
    }

    explanation = if event.only_in == :reciprocal {
      explain_reciprocal(width, trace, event)
    } else {
      explain(width, trace, event)
    }

    if explanation is some(detail) { findings.push(Finding { event, detail }) }
  }

  findings
}

// Returns none if the event didn't happen.
fn explain(width: Width, trace: Trace, event: Event) -> Text? {
  proved require width == trace.run.width, is_shared_or_tested(trace, event)
  claim (result is not none) == trace.run.triggers(event) by { cases event }

  proof some_step_shows(trace, event)
  proof steps_by_position(trace)
  proof whole_run_shows(trace)

  (size, ones, base) = (trace.divisor.size, word.all_ones(width), word.base(width))
  match event {
    :no_shift => when(trace.shift == 0, "the divisor is already normalized")
    :full_shift => when(
      trace.shift == width - 1,
      "the divisor's top word is 1, so both operands shift by {trace.shift.with_noun("bit", "bits")}",
    )
    :shift_spills =>
      when(trace.spill != 0, "the dividend gains the top word {literal(width, trace.spill)}")

    :estimate_base =>
      describe(width, try first_knuth_estimate(trace, estimate => estimate.first == base))
    :estimate_above_base =>
      describe(width, try first_knuth_estimate(trace, estimate => estimate.first > base))
    :one_correction => describe(
      width,
      try first_knuth_estimate(trace, estimate => corrections_below(base, estimate) == 1),
    )
    :two_corrections => describe(
      width,
      try first_knuth_estimate(trace, estimate => corrections_below(base, estimate) == 2),
    )
    :base_corrected_twice => describe(
      width,
      try first_knuth_estimate(
        trace,
        estimate => estimate.first == base and estimate.corrections() == 2,
      ),
    )
    :rest_overflows => {
      step = try trace.steps.first_where(
        step => step.choice is :tested(estimate) and estimate.rest_misleads
      )
      at(step, "r-hat passes B - 1, so D3 has to stop at {literal(width, step.digit)}")
    }
    :test_ties => {
      step = try trace.steps.first_where(step => {
        step.choice is :tested(estimate)
          and estimate.tied
          and step.add_back is none
          and step.digit != 0
      })

      at(step, "D3's test is a tie, and {literal(width, step.digit)} has to be kept")
    }

    :largest_product => {
      index = try trace.divisor.find(ones)
      step = try trace.steps.first_where(step => step.choice.tried(width) == ones)
      at(step, "B - 1 is multiplied by word {index} of the normalized divisor, which is B - 1 too")
    }
    :borrow_ripples => {
      step = try trace.steps.first_where(step => size >= 2 and step.subtraction.ripple == size - 1)
      at(step, "word 0 borrows, and that ripples through {words_up_to(size - 1)}")
    }
    :subtrahend_wraps => {
      step = try trace.steps.first_where(step => wrap_below_top(step.subtraction, size) is not none)
      index = try step.subtraction.first_wrap
      at(step, "word {index} of the product is B - 1, and with the borrow that makes B")
    }

    :add_back => describe(width, try trace.steps.first_where(step => step.add_back is not none))
    :add_back_first =>
      describe(width, try first_add_back(trace, step => step.position == trace.steps.size - 1))
    :add_back_last => describe(width, try first_add_back(trace, step => step.position == 0))
    :add_back_to_zero => describe(width, try first_add_back(trace, step => step.digit == 0))
    :add_back_corrected => describe(width, try first_add_back(trace, step => {
      step.choice is :tested(estimate) and corrections_below(base, estimate) > 0
    }))
    :add_back_from_base => describe(width, try first_add_back(trace, step => {
      step.choice is :tested(estimate) and estimate.first == base
    }))
    :add_back_twice => {
      for index in 1..trace.steps.size {
        (higher, lower) = (trace.steps[index - 1], trace.steps[index])
        if higher.add_back is not none and lower.add_back is not none {
          return "digits {higher.position} and {lower.position} both need an add-back"
        }
      }

      none
    }
    :add_back_ripples => {
      step = try trace.steps.first_where(step => {
        size >= 3 and step.add_back is some(chain) and chain.ripple >= size - 2
      })

      at(step, "in the add-back, word 0 carries, and that ripples through {words_up_to(size - 2)}")
    }
    :addend_wraps => {
      step = try trace.steps.first_where(step => {
        step.add_back is some(chain) and wrap_below_top(chain, size) is not none
      })

      index = try (try step.add_back).first_wrap
      at(step, "word {index} of the normalized divisor is B - 1, and with the carry that makes B")
    }

    :zero_digit => {
      leading = try trace.steps.find_where(step => step.digit != 0)
      step = try trace.steps[leading..].first_where(step => step.digit == 0)
      at(step, "the digit is 0, and still has to be stored")
    }
    :zero_remainder => when(trace.remainder.all(next => next == 0), "nothing is left over")
    :largest_remainder => {
      remainder = word.to_number(width, trace.remainder)
      next = remainder.add(word.to_number(width, [1])).shl(trace.shift)
      proof next.equals_by_value(word.to_number(width, trace.divisor))
      is_largest = not remainder.is_zero() and next == word.to_number(width, trace.divisor)
      when(is_largest, "a dividend that's 1 larger would divide exactly")
    }

    else => panic("{event.name} isn't an event of division")
  }
}

fn explain_reciprocal(width: Width, trace: Trace, event: Event) -> Text? {
  proved require width == trace.run.width, event.only_in == :reciprocal
  claim (result is not none) == trace.run.triggers(event)

  inverse = try trace.inverse
  proof some_reciprocal_step_shows(trace, inverse, event)

  (d, v) = (reciprocal.head(trace.divisor), inverse.v)
  match event {
    :reciprocal_largest => if v == word.all_ones(width) { describe_v(width, d, v) } else { none }
    :reciprocal_zero => if v == 0 { describe_v(width, d, v) } else { none }
    :reciprocal_drops_four => {
      if i128(v) + 4 != inverse.of_top_word { return none }
      "{describe_v(width, d, v)}, down from {literal(width, inverse.of_top_word)}"
    }
    :reciprocal_ties => {
      step = try trace.steps.first_where(step => step.tie_misleads and step.add_back is none)
      (right, wrong) = (literal(width, v), literal(width, try inverse.wrong_v))
      at(step, "v is {right}, but missing the tie makes it {wrong}, which gives another digit")
    }
    :top_words_equal => {
      step = try trace.steps.first_where(step => step.choice is :top_words_equal)
      digit = literal(width, step.digit)
      at(step, "the top two words and d are both {spell(width, d)}, so the digit is {digit}")
    }
    :estimate_wraps => describe(width, try trace.steps.first_where(step => {
      step.choice is :adjusted(estimate) and estimate.whole == word.all_ones(width)
    }))
    :add_back_raised => describe(
      width,
      try first_add_back(trace, step => step.choice is :adjusted(estimate) and estimate.raised),
    )

    :unadjusted => {
      step = try first_adjustment(trace, lowered: false, raised: false)
      "{describe(width, step)}, which is right"
    }
    :lowered => describe(width, try first_adjustment(trace, lowered: true, raised: false))
    :raised => describe(width, try first_adjustment(trace, lowered: false, raised: true))
    :lowered_and_raised => describe(width, try first_adjustment(trace, lowered: true, raised: true))

    // A tie always lowers the estimate, and only one that was too high stays lowered.
    :lowering_ties => {
      (step, estimate) = try first_without_add_back(
        trace,
        estimate => estimate.lowering_tied and not estimate.raised,
      )
      "{describe(width, step)}, as r's top word and f are both {literal(width, estimate.fraction)}"
    }
    :raising_ties => {
      (step, _) = try first_without_add_back(trace, estimate => estimate.raising_tied)
      digit = literal(width, step.digit)
      at(step, "r and d are both {spell(width, d)}, so the digit is raised to {digit}")
    }
    :raising_nearly => {
      (step, estimate) = try first_without_add_back(trace, estimate => estimate.nearly_raised)
      r = spell(width, [estimate.rest.1, estimate.rest.0])
      at(step, "r is {r} and d is {spell(width, d)}, so {literal(width, step.digit)} is kept")
    }

    else => panic("{event.name} isn't an event of the reciprocal step")
  }
}

// Returns the first step whose estimate from Knuth's D3 matches.
fn first_knuth_estimate(trace: Trace, matches: fn(Estimate) -> Bool) -> read Step? {
  trace.steps.first_where(step => step.choice is :tested(estimate) and matches(estimate))
}

// Returns the first step that has an add-back and matches.
fn first_add_back(trace: Trace, matches: fn(Step) -> Bool) -> read Step? {
  trace.steps.first_where(step => step.add_back is not none and matches(step))
}

// Returns the first step that has no add-back, and whose estimate from the reciprocal matches.
fn first_without_add_back(
  trace: Trace,
  matches: fn(reciprocal.Estimate) -> Bool,
) -> (Step, reciprocal.Estimate)? {
  step = try trace.steps.first_where(step => {
    step.add_back is none and step.choice is :adjusted(estimate) and matches(estimate)
  })

  if step.choice is :adjusted(estimate) { (step, estimate) } else { none }
}

fn first_adjustment(trace: Trace, lowered: Bool, raised: Bool) -> Step? {
  (step, _) = try first_without_add_back(trace, estimate => {
    estimate.lowered == lowered and estimate.raised == raised
  })

  step
}

fn describe_v(width: Width, d: [u64], v: u64) -> Text {
  "the normalized divisor's head d is {spell(width, d)}, so v is {literal(width, v)}"
}

// Writes a number's words, top word first.
fn spell(width: Width, words: [u64]) -> Text {
  words.reversed().map(next => literal(width, next)).join(" ")
}

// Returns how often D3 lowered the estimate, or 0 if it began at B or above.
fn corrections_below(base: i128, estimate: Estimate) -> i128 {
  if estimate.first < base { estimate.corrections() } else { 0 }
}

// Losing a carry out of the top word often does no harm, so a wrap there makes a poor test.
fn wrap_below_top(chain: division.Chain, size: Size) -> Size? {
  index = try chain.first_wrap
  if index < size - 1 { index } else { none }
}
