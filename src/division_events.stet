// Reads the events out of a division's trace. Those that both algorithms share are explained here,
// and each version of D3 has a module for its own.
part proofs/division_events

import ./division { Chain, Step, Trace }
import ./events { Event, Finding, Operation, lists, literal, when, words_up_to }
import ./knuth_events
import ./proofs/numbers
import ./reciprocal
import ./reciprocal_events
import ./step_wording { at, describe }
import ./word { Width }

// An event that happens at several digits is explained at the first of them.
pub fn find(width: Width, trace: Trace) -> List<Finding> {
  proved require width == trace.run.width
  claim every event: Event { lists(result, event) == trace.run.triggers(event) }

  wanted = Operation.divide.events(trace.algorithm())
  var findings = List<Finding>()
  for index, event in wanted {
    invariant every other: Event {
      lists(findings, other) == (wanted[..index].has(other) and trace.run.triggers(other))
    }

    explanation = match event.only_in {
      none => explain_shared(width, trace, event)
      some(:knuth) => knuth_events.explain(width, trace, event)
      some(:reciprocal) => reciprocal_events.explain(width, trace, event)
    }

    if explanation is some(detail) { findings.push(Finding { event, detail }) }
  }

  findings
}

// Returns none if the event didn't happen.
fn explain_shared(width: Width, trace: Trace, event: Event) -> Text? {
  proved require width == trace.run.width, event.only_in is none
  claim (result is not none) == trace.run.triggers(event) by { cases event }

  proof some_step_shows(trace, event)
  proof steps_by_position(trace)
  proof whole_run_shows(trace)

  (size, ones) = (trace.divisor.size, word.all_ones(width))
  match event {
    :no_shift => when(trace.shift == 0, "the divisor is already normalized")
    :full_shift => when(
      trace.shift == width - 1,
      "the divisor's top word is 1, so both operands shift by {trace.shift.with_noun("bit", "bits")}",
    )
    :shift_spills =>
      when(trace.spill != 0, "the dividend gains the top word {literal(width, trace.spill)}")

    :largest_product => {
      index = try trace.divisor.find(ones)
      step = try trace.steps.first_where(step => step.choice.tried(width) == ones)
      at(step, "B - 1 is multiplied by word {index} of the normalized divisor, which is B - 1 too")
    }
    :borrow_ripples => {
      if size < 2 { return none }
      step = try trace.steps.first_where(step => step.subtraction.ripple == size - 1)
      at(step, "word 0 borrows, and that ripples through {words_up_to(size - 1)}")
    }
    :subtrahend_wraps => {
      step = try trace.steps.first_where(step => wrap_below_top(step.subtraction, size) is not none)
      index = try step.subtraction.first_wrap
      at(step, "word {index} of the product is B - 1, and with the borrow that makes B")
    }

    :add_back => describe(width, try first_add_back(trace.steps))
    :add_back_first => describe(width, try first_add_back(trace.steps.first_items(1)))
    :add_back_last => describe(width, try first_add_back(trace.steps.last_items(1)))
    :add_back_to_zero => {
      step = try trace.steps.first_where(step => step.add_back is not none and step.digit == 0)
      describe(width, step)
    }
    :add_back_twice => {
      (higher, lower) = try first_double_add_back(trace)
      "digits {higher} and {lower} both need an add-back"
    }
    :add_back_ripples => {
      if size < 3 { return none }
      step = try trace.steps.first_where(step => {
        step.add_back is some(chain) and chain.ripple >= size - 2
      })

      at(step, "in the add-back, word 0 carries, and that ripples through {words_up_to(size - 2)}")
    }
    :addend_wraps => {
      step = try trace.steps.first_where(step => {
        step.add_back is some(chain) and wrap_below_top(chain, size) is not none
      })

      index = try (try step.add_back).first_wrap
      at(step, "word {index} of the normalized divisor is B - 1, and with the carry that makes B")
    }

    :zero_digit => {
      leading = try trace.steps.find_where(step => step.digit != 0)
      step = try trace.steps[leading..].first_where(step => step.digit == 0)
      at(step, "the digit is 0, and still has to be stored")
    }
    :zero_remainder => when(trace.remainder.all(next => next == 0), "nothing is left over")
    :largest_remainder =>
      when(has_largest_remainder(width, trace), "a dividend that's 1 larger would divide exactly")

    else => panic("{event.name} isn't an event that both divisions share")
  }
}

fn first_add_back(steps: [Step]) -> read Step? {
  steps.first_where(step => step.add_back is not none)
}

// Returns the positions of the first two digits in a row that both have an add-back.
fn first_double_add_back(trace: Trace) -> (Size, Size)? {
  claim (result is not none) == trace.run.triggers(:add_back_twice)

  proof steps_by_position(trace)
  for index in 1..trace.steps.size {
    (higher, lower) = (trace.steps[index - 1], trace.steps[index])
    if higher.add_back is not none and lower.add_back is not none {
      return (higher.position, lower.position)
    }
  }

  none
}

// The trace only has the divisor as it was after D1, so the remainder is shifted to match.
fn has_largest_remainder(width: Width, trace: Trace) -> Bool {
  proved require width == trace.run.width
  claim result == trace.run.triggers(:largest_remainder)

  proof whole_run_shows(trace)
  remainder = word.to_number(width, trace.remainder)
  next = remainder.add(word.to_number(width, [1])).shl(trace.shift)
  proof next.equals_by_value(word.to_number(width, trace.divisor))
  not remainder.is_zero() and next == word.to_number(width, trace.divisor)
}

// Losing a carry out of the top word often does no harm, so a wrap there makes a poor test.
fn wrap_below_top(chain: Chain, size: Size) -> Size? {
  index = try chain.first_wrap
  if index < size - 1 { index } else { none }
}
