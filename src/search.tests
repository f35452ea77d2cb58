import big { Nat }
import ./cases
import ./events { Operation }

// Returns the events that no operands of this shape trigger, by trying them all.
fn impossible_events(shape: Shape) -> List<Event> {
  var left = shape.operation.events()
  for a in all_numbers(shape.width, shape.first) {
    for b in all_numbers(shape.width, shape.second) {
      case = match shape.operation {
        :divide => cases.divide(shape.width, a, b, "")
        :multiply => cases.multiply(shape.width, a, b, "")
      }

      left.retain(event => not case.triggers(event))
    }
  }

  left
}

fn all_numbers(width: Int, size: Int) -> List<Nat> {
  least = 1 << (width * (size - 1))
  List.filled_by((1 << (width * size)) - least, index => Nat.from_u64(u64(least + index)))
}

fn ruled_out(shape: Shape) -> List<Event> {
  shape.operation.events().filter(event => obstacles.lacking(event, shape) is not none)
}

test "with small operands, the search finds all that trying everything does" {
  set_time_limit(120s)
  (operation, width, first, second) = (each(Operation.all), each(1..=4), each(1..=5), each(1..=4))
  if (operation is :divide and first < second) or width * (first + second) > 16 { return }

  shape = Shape { operation, width, first, second }
  impossible = impossible_events(shape)
  expect run(shape, 0).unreached == impossible
  expect ruled_out(shape).filter(event => not impossible.has(event)) == []
}

test "at the usual widths, just the events with an obstacle are missed" {
  set_time_limit(120s)
  (operation, first, second) = (each(Operation.all), each(1..=6), each(1..=5))
  if operation is :divide and first < second { return }

  shape = Shape { operation, width: each(8, 30, 64), first, second }
  expect run(shape, 0).unreached == ruled_out(shape)
}

test "the set is small, and depends only on the seed" {
  shape = Shape { operation: each(Operation.all), width: 32, first: 8, second: 4 }
  outcome = run(shape, 7)
  expect outcome.unreached.is_empty() and outcome.cases.size <= 6
  expect run(shape, 7).cases.map(case => case.origin) == outcome.cases.map(case => case.origin)
  expect run(shape, 8).cases.map(case => case.origin) != outcome.cases.map(case => case.origin)
}
