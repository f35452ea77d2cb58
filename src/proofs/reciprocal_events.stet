// Why the tests that `explain` makes on a trace say which of the reciprocal's events happened.
part of reciprocal_events

import big

// The test that `explain` makes of each step.
spec fn reciprocal_shows(trace: Trace, reciprocal: Reciprocal, step: Step, event: Event) -> Bool {
  base = word.radix(trace.run.width)
  match event {
    :reciprocal_largest => reciprocal.v == base - 1
    :reciprocal_zero => reciprocal.v == 0
    :reciprocal_drops_four => reciprocal.v + 4 == reciprocal.of_top_word
    :reciprocal_ties =>
      step.tie_misleads and step.add_back is none and reciprocal.wrong_v is not none
    :top_words_equal => step.choice is :top_words_equal
    :estimate_wraps => step.choice is :reciprocal(estimate) and estimate.whole == base - 1
    :add_back_raised =>
      step.add_back is not none and step.choice is :reciprocal(estimate) and estimate.raised
    else => step.add_back is none and step.choice is :reciprocal(estimate) and match event {
      :unadjusted => not estimate.lowered and not estimate.raised
      :lowered => estimate.lowered and not estimate.raised
      :raised => not estimate.lowered and estimate.raised
      :lowered_and_raised => estimate.lowered and estimate.raised
      :lowering_ties => estimate.lowering_tied and not estimate.raised
      :raising_ties => estimate.raising_tied
      :raising_nearly => estimate.nearly_raised
      else => false
    }
  }
}

proof fn reciprocal_step_shows(trace: Trace, reciprocal: Reciprocal, index: Int, event: Event) {
  require trace.reciprocal == reciprocal, event.only_in == :reciprocal
  require 0 <= index < trace.steps.size

  spec pass = trace.run.pass(trace.steps.size - 1 - index)
  claim reciprocal_shows(trace, reciprocal, trace.steps[index], event) == pass.triggers(event)

  (step, heads) = (trace.steps[index], pass.heads())
  prove step.records(:reciprocal, pass)
  division.window_follows(trace.run, trace.steps.size - 1 - index)
  reciprocal_step.agrees_with_knuth(pass)
  reciprocal_step.step_is_exact(heads)
  prove pass.triggers(event) == heads.triggers(event, step.add_back is not none)
  prove (reciprocal.v + 4 == reciprocal.of_top_word)
      == heads.triggers(:reciprocal_drops_four, false) by {
    if pass.n >= 2 {
      big.division_by_product(
        pass.divisor,
        word.place(pass.width, pass.n - 2),
        word.radix(pass.width),
      )
    }
  }
}

proof fn some_reciprocal_step_shows(trace: Trace, reciprocal: Reciprocal, event: Event) {
  require trace.reciprocal == reciprocal, event.only_in == :reciprocal
  claim (any step in trace.steps { reciprocal_shows(trace, reciprocal, step, event) })
    == trace.run.triggers(event)
  claim trace.steps.size > 0

  count = trace.steps.size
  prove every i in 0..count {
    reciprocal_shows(trace, reciprocal, trace.steps[i], event)
      == trace.run.pass(count - 1 - i).triggers(event)
  } by {
    reciprocal_step_shows(trace, reciprocal, i, event)
  }
}
