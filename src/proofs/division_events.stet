// Why the tests that `explain_shared` makes on a trace say which events happened.
part of division_events

// The test that `explain_shared` makes of each step, for the events that can happen at any digit.
spec fn shows(trace: Trace, step: Step, event: Event) -> Bool {
  (base, size) = (word.radix(trace.run.width), trace.divisor.size)
  match event {
    :largest_product => step.choice.tried(trace.run.width) == base - 1
      and any next in trace.divisor { next == base - 1 }
    :borrow_ripples => size >= 2 and step.subtraction.ripple == size - 1
    :subtrahend_wraps => step.subtraction.first_wrap is some(index) and index < size - 1
    :add_back => step.add_back is not none
    :add_back_to_zero => step.add_back is not none and step.digit == 0
    :add_back_ripples => size >= 3 and step.add_back is some(chain) and chain.ripple >= size - 2
    :addend_wraps =>
      step.add_back is some(chain) and chain.first_wrap is some(index) and index < size - 1
    else => false
  }
}

proof fn step_shows(trace: Trace, index: Int, event: Event) {
  require 0 <= index < trace.steps.size, event.only_in is none

  spec position = trace.steps.size - 1 - index
  claim shows(trace, trace.steps[index], event) == trace.run.pass(position).triggers(event)

  pass = trace.run.pass(position)
  prove trace.steps[index].records(trace.run.algorithm, pass)
  division.window_follows(trace.run, position)
  reciprocal.agrees_with_knuth(pass)
  prove trace.steps[index].choice.tried(pass.width) == pass.tried()
  prove every i in 0..pass.n {
    word.word_at(pass.width, pass.divisor, i) == trace.divisor[i]
  } by {
    numbers.word_of_value(pass.width, trace.divisor, i)
  }
}

proof fn some_step_shows(trace: Trace, event: Event) {
  require event.only_in is none

  spec count = trace.steps.size
  claim (any step in trace.steps { shows(trace, step, event) })
    == any j in 0..count { trace.run.pass(j).triggers(event) }

  prove every i in 0..count {
    shows(trace, trace.steps[i], event) == trace.run.pass(count - 1 - i).triggers(event)
  } by {
    step_shows(trace, i, event)
  }
}

// The steps are in the order they ran, and the meanings go by position.
proof fn steps_by_position(trace: Trace) {
  spec count = trace.steps.size
  claim every j in 0..count {
    step = trace.steps[count - 1 - j]
    step.position == j
      and step.digit == trace.run.pass(j).digit()
      and (step.add_back is not none) == trace.run.pass(j).adds_back()
  }

  claim every i, step in trace.steps {
    pass = trace.run.pass(count - 1 - i)
    step.digit == pass.digit() and (step.add_back is not none) == pass.adds_back()
  }
}

proof fn whole_run_shows(trace: Trace) {
  spec run = trace.run
  spec remainder = word.value(run.width, trace.remainder)
  claim (trace.spill != 0) == run.triggers(:shift_spills)
  claim (every next in trace.remainder { next == 0 }) == run.triggers(:zero_remainder)
  claim (remainder != 0 and (remainder + 1) * run.scale() == run.divisor * run.scale())
    == run.triggers(:largest_remainder)
  claim word.value(run.width, [1]) == 1

  numbers.zeros_are_zero(run.width, trace.remainder)
}
