// Reads the events out of a multiplication's trace.
import ./events { Event, Finding, Operation, lists, literal, when, words_up_to }
import ./multiplication { Row, Trace }
import ./proofs/numbers
import ./word { Width }

// An event that happens in several rows is explained in the first of them.
pub fn find(width: Width, trace: Trace) -> List<Finding> {
  proved require width == trace.run.width, trace.run.m >= 1
  claim every event: Event { lists(result, event) == trace.run.triggers(event) }

  wanted = Operation.multiply.events(:knuth)
  var findings = List<Finding>()
  for index, event in wanted {
    invariant every other: Event {
      lists(findings, other) == (wanted[..index].has(other) and trace.run.triggers(other))
    }

    if explain(width, trace, event) is some(detail) { findings.push(Finding { event, detail }) }
  }

  findings
}

// Returns none if the event didn't happen.
fn explain(width: Width, trace: Trace, event: Event) -> Text? {
  proved require width == trace.run.width, trace.run.m >= 1
  claim (result is not none) == trace.run.triggers(event)

  proof numbers.top_word(width, trace.product)

  // A row's lowest word takes no carry, so this is also the most words that can take one.
  top = trace.product.size - trace.rows.size - 1
  match event {
    :zero_word => {
      row = try trace.rows.first_where(row => row.skipped)
      at(row, "there's nothing to add, but the total's new top word still has to be 0")
    }
    :double_carry => {
      row = try trace.rows.first_where(row => row.first_double_carry is not none)
      at(row, "at word {try row.first_double_carry}, the product's high word gains 2")
    }
    :largest_step => {
      row = try trace.rows.first_where(row => row.first_largest_step is not none)
      at(
        row,
        "at word {try row.first_largest_step}, both factors, the total and the carry are B - 1",
      )
    }
    :first_row_ripples => ripple(width, try trace.rows.first(), top)
    :last_row_ripples => ripple(width, try trace.rows[1..].last(), top)
    :row_nearly_ripples => {
      row = try trace.rows.first_where(row => top > 0 and row.ones == top)
      at(row, "one more carry out of word 0 would ripple through {words_up_to(top)}")
    }
    :largest_carry => {
      row = try trace.rows.first_where(row => row.carry == word.all_ones(width))
      at(row, "the carry {literal(width, row.carry)} becomes the total's top word")
    }
    :short_product => when(trace.product.last() == 0, "the product is a word shorter than its room")

    else => panic("{event.name} isn't an event of multiplication")
  }
}

fn ripple(width: Width, row: Row, top: Int) -> Text? {
  if top == 0 or row.zeros < top { return none }
  carry = literal(width, row.carry)
  at(row, "word 0's carry ripples through {words_up_to(top)}, and {carry} comes out of the top")
}

fn at(row: Row, detail: Str) -> Text { "row {row.position}: {detail}" }
