// Why the tests that `explain` makes on a trace say which events happened.
part of division_events

import big

// The test that `explain` makes of each step, for the events that can happen at any digit.
spec fn shows(trace: Trace, step: Step, event: Event) -> Bool {
  (base, size) = (word.radix(trace.run.width), trace.divisor.size)
  match event {
    :largest_product => step.choice.tried(trace.run.width) == base - 1
      and any next in trace.divisor { next == base - 1 }
    :borrow_ripples => size >= 2 and step.subtraction.ripple == size - 1
    :subtrahend_wraps => step.subtraction.first_wrap is some(index) and index < size - 1
    :add_back => step.add_back is not none
    :add_back_to_zero => step.add_back is not none and step.digit == 0
    :add_back_ripples => size >= 3 and step.add_back is some(chain) and chain.ripple >= size - 2
    :addend_wraps =>
      step.add_back is some(chain) and chain.first_wrap is some(index) and index < size - 1
    else => step.choice is :tested(estimate) and test_shows(base, step, estimate, event)
  }
}

spec fn test_shows(base: Int, step: Step, estimate: Estimate, event: Event) -> Bool {
  corrections = if estimate.first < base { estimate.first - estimate.corrected } else { 0 }
  match event {
    :estimate_base => estimate.first == base
    :estimate_above_base => estimate.first > base
    :one_correction => corrections == 1
    :two_corrections => corrections == 2
    :base_corrected_twice => estimate.first == base and estimate.corrected == base - 2
    :rest_overflows => estimate.rest_misleads
    :test_ties => estimate.tied and step.add_back is none and step.digit != 0
    :add_back_corrected => step.add_back is not none and corrections > 0
    :add_back_from_base => step.add_back is not none and estimate.first == base
    else => false
  }
}

spec fn is_shared_or_tested(trace: Trace, event: Event) -> Bool {
  event.only_in is none or (event.only_in == :knuth and trace.run.algorithm is :knuth)
}

proof fn step_shows(trace: Trace, index: Int, event: Event) {
  require 0 <= index < trace.steps.size, is_shared_or_tested(trace, event)

  spec position = trace.steps.size - 1 - index
  claim shows(trace, trace.steps[index], event) == trace.run.pass(position).triggers(event)

  pass = trace.run.pass(position)
  prove trace.steps[index].records(trace.run.algorithm, pass)
  division.window_follows(trace.run, position)
  division.first_is_bounded(pass)
  division.reciprocal_gives_tried(pass)
  prove trace.steps[index].choice.tried(pass.width) == pass.tried()
  prove every i in 0..pass.n {
    word.word_at(pass.width, pass.divisor, i) == trace.divisor[i]
  } by {
    numbers.word_of_value(pass.width, trace.divisor, i)
  }
}

proof fn some_step_shows(trace: Trace, event: Event) {
  require is_shared_or_tested(trace, event)

  spec count = trace.steps.size
  claim (any step in trace.steps { shows(trace, step, event) })
    == any j in 0..count { trace.run.pass(j).triggers(event) }

  prove every i in 0..count {
    shows(trace, trace.steps[i], event) == trace.run.pass(count - 1 - i).triggers(event)
  } by {
    step_shows(trace, i, event)
  }
}

// The steps are in the order they ran, and the meanings go by position.
proof fn steps_by_position(trace: Trace) {
  spec count = trace.steps.size
  claim every j in 0..count {
    step = trace.steps[count - 1 - j]
    step.position == j
      and step.digit == trace.run.pass(j).digit()
      and (step.add_back is not none) == trace.run.pass(j).adds_back()
  }

  claim every i, step in trace.steps {
    pass = trace.run.pass(count - 1 - i)
    step.digit == pass.digit() and (step.add_back is not none) == pass.adds_back()
  }
}

proof fn whole_run_shows(trace: Trace) {
  spec run = trace.run
  spec remainder = word.value(run.width, trace.remainder)
  claim (trace.spill != 0) == run.triggers(:shift_spills)
  claim (every next in trace.remainder { next == 0 }) == run.triggers(:zero_remainder)
  claim (remainder != 0 and (remainder + 1) * run.scale() == run.divisor * run.scale())
    == run.triggers(:largest_remainder)
  claim word.value(run.width, [1]) == 1

  numbers.zeros_are_zero(run.width, trace.remainder)
}

// The test that `explain_reciprocal` makes of each step.
spec fn reciprocal_shows(trace: Trace, inverse: Inverse, step: Step, event: Event) -> Bool {
  base = word.radix(trace.run.width)
  match event {
    :reciprocal_largest => inverse.v == base - 1
    :reciprocal_zero => inverse.v == 0
    :reciprocal_drops_four => inverse.v + 4 == inverse.of_top_word
    :reciprocal_ties => step.tie_misleads and step.add_back is none and inverse.wrong_v is not none
    :top_words_equal => step.choice is :top_words_equal
    :estimate_wraps => step.choice is :adjusted(estimate) and estimate.whole == base - 1
    :add_back_raised =>
      step.add_back is not none and step.choice is :adjusted(estimate) and estimate.raised
    else => step.add_back is none and step.choice is :adjusted(estimate) and match event {
      :unadjusted => not estimate.lowered and not estimate.raised
      :lowered => estimate.lowered and not estimate.raised
      :raised => not estimate.lowered and estimate.raised
      :lowered_and_raised => estimate.lowered and estimate.raised
      :lowering_ties => estimate.lowering_tied and not estimate.raised
      :raising_ties => estimate.raising_tied
      :raising_nearly => estimate.nearly_raised
      else => false
    }
  }
}

proof fn reciprocal_step_shows(trace: Trace, inverse: Inverse, index: Int, event: Event) {
  require trace.inverse == inverse, event.only_in == :reciprocal
  require 0 <= index < trace.steps.size

  spec pass = trace.run.pass(trace.steps.size - 1 - index)
  claim reciprocal_shows(trace, inverse, trace.steps[index], event) == pass.triggers(event)

  (step, heads) = (trace.steps[index], pass.heads())
  prove step.records(:reciprocal, pass)
  division.window_follows(trace.run, trace.steps.size - 1 - index)
  division.reciprocal_gives_tried(pass)
  reciprocal.step_is_exact(heads)
  prove pass.triggers(event) == heads.triggers(event, step.add_back is not none)
  prove (inverse.v + 4 == inverse.of_top_word) == heads.triggers(:reciprocal_drops_four, false) by {
    if pass.n >= 2 {
      big.division_by_product(
        pass.divisor,
        word.place(pass.width, pass.n - 2),
        word.radix(pass.width),
      )
    }
  }
}

proof fn some_reciprocal_step_shows(trace: Trace, inverse: Inverse, event: Event) {
  require trace.inverse == inverse, event.only_in == :reciprocal
  claim (any step in trace.steps { reciprocal_shows(trace, inverse, step, event) })
    == trace.run.triggers(event)
  claim trace.steps.size > 0

  count = trace.steps.size
  prove every i in 0..count {
    reciprocal_shows(trace, inverse, trace.steps[i], event)
      == trace.run.pass(count - 1 - i).triggers(event)
  } by {
    reciprocal_step_shows(trace, inverse, i, event)
  }

  prove trace.run.triggers(event) == any j in 0..count { trace.run.pass(j).triggers(event) }
}
