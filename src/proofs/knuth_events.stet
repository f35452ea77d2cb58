// Why the tests that `explain` makes on a trace say which of the events of Knuth's D3 happened.
part of knuth_events

// The test that `explain` makes of each step.
spec fn knuth_shows(trace: Trace, step: Step, event: Event) -> Bool {
  :knuth(estimate) = step.choice else return false
  base = word.radix(trace.run.width)
  corrections = if estimate.first < base { estimate.first - estimate.corrected } else { 0 }
  match event {
    :estimate_base => estimate.first == base
    :estimate_above_base => estimate.first > base
    :one_correction => corrections == 1
    :two_corrections => corrections == 2
    :base_corrected_twice => estimate.first == base and estimate.corrected == base - 2
    :rest_overflows => estimate.rest_misleads
    :test_ties => estimate.tied and step.add_back is none and step.digit != 0
    :add_back_corrected => step.add_back is not none and corrections > 0
    :add_back_from_base => step.add_back is not none and estimate.first == base
    else => false
  }
}

proof fn knuth_step_shows(trace: Trace, index: Int, event: Event) {
  require trace.run.algorithm is :knuth, event.only_in == :knuth, 0 <= index < trace.steps.size

  spec position = trace.steps.size - 1 - index
  claim knuth_shows(trace, trace.steps[index], event) == trace.run.pass(position).triggers(event)

  pass = trace.run.pass(position)
  division.window_follows(trace.run, position)
  knuth.first_is_bounded(pass)
}

proof fn some_knuth_step_shows(trace: Trace, event: Event) {
  require trace.run.algorithm is :knuth, event.only_in == :knuth
  claim (any step in trace.steps { knuth_shows(trace, step, event) }) == trace.run.triggers(event)

  count = trace.steps.size
  prove every i in 0..count {
    knuth_shows(trace, trace.steps[i], event) == trace.run.pass(count - 1 - i).triggers(event)
  } by {
    knuth_step_shows(trace, i, event)
  }
}
