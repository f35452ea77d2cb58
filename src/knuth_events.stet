// Explains the events that only happen with Knuth's own D3.
part proofs/knuth_events

import ./division { Step, Trace }
import ./events { Event, literal }
import ./knuth { KnuthEstimate }
import ./step_wording { at, describe }
import ./word { Width }

// Returns none if the event didn't happen.
pub fn explain(width: Width, trace: Trace, event: Event) -> Text? {
  proved require width == trace.run.width, trace.run.algorithm is :knuth, event.only_in == :knuth
  claim (result is not none) == trace.run.triggers(event)

  proof some_knuth_step_shows(trace, event)

  step = try first_step_with(word.base(width), trace, event)
  match event {
    :rest_overflows =>
      at(step, "r-hat passes B - 1, so D3 has to stop at {literal(width, step.digit)}")
    :test_ties => at(step, "D3's test is a tie, and {literal(width, step.digit)} has to be kept")
    else => describe(width, step)
  }
}

fn first_step_with(base: i128, trace: Trace, event: Event) -> read Step? {
  match event {
    :estimate_base => first_where(trace, (_, estimate) => estimate.first == base)
    :estimate_above_base => first_where(trace, (_, estimate) => estimate.first > base)
    :one_correction => first_where(trace, (_, estimate) => corrections_below(base, estimate) == 1)
    :two_corrections => first_where(trace, (_, estimate) => corrections_below(base, estimate) == 2)
    :base_corrected_twice =>
      first_where(trace, (_, estimate) => estimate.first == base and estimate.corrections() == 2)
    :rest_overflows => first_where(trace, (_, estimate) => estimate.rest_misleads)
    :test_ties => first_where(trace, (step, estimate) => {
      estimate.tied and step.add_back is none and step.digit != 0
    })
    :add_back_corrected => first_where(trace, (step, estimate) => {
      step.add_back is not none and corrections_below(base, estimate) > 0
    })
    :add_back_from_base =>
      first_where(trace, (step, estimate) => step.add_back is not none and estimate.first == base)

    else => panic("{event.name} isn't an event of Knuth's D3")
  }
}

fn first_where(trace: Trace, matches: fn(Step, KnuthEstimate) -> Bool) -> read Step? {
  trace.steps.first_where(step => step.choice is :knuth(estimate) and matches(step, estimate))
}

// Returns how often D3 lowered the estimate, or 0 if it began at B or above.
fn corrections_below(base: i128, estimate: KnuthEstimate) -> i128 {
  if estimate.first < base { estimate.corrections() } else { 0 }
}
