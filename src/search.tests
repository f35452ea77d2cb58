import big { Nat }
import ./cases
import ./events { Algorithm, Operation }

type Bits = Int where 1 <= it <= 8
type Few = Int where 1 <= it <= 6

const methods: List<(Operation, Algorithm)> = [
  (:divide, :knuth),
  (:divide, :reciprocal),
  (:multiply, :knuth),
]

// Returns the events that no operands of this shape trigger, by trying them all.
fn impossible_events(shape: Shape) -> List<Event> {
  var left = shape.events()
  for a in all_numbers(shape.width, shape.first) {
    for b in all_numbers(shape.width, shape.second) {
      case = match shape.operation {
        :divide => cases.divide(shape, a, b, "")
        :multiply => cases.multiply(shape, a, b, "")
      }

      left.retain(event => not case.triggers(event))
    }
  }

  left
}

fn all_numbers(width: Int, size: Int) -> List<Nat> {
  least = 1 << (width * (size - 1))
  List.filled_by((1 << (width * size)) - least, index => Nat.from_u64(u64(least + index)))
}

fn ruled_out(shape: Shape) -> List<Event> {
  shape.events().filter(event => obstacles.lacking(event, shape) is not none)
}

test "with small operands, the search finds all that trying everything does" {
  set_time_limit(120s)
  (operation, algorithm) = each(methods)
  (width, first, second) = (each(1..=4), each(1..=5), each(1..=4))
  if (operation is :divide and first < second) or width * (first + second) > 16 { return }

  shape = Shape { operation, algorithm, width, first, second }
  impossible = impossible_events(shape)
  expect run(shape, 0).unreached == impossible
  expect ruled_out(shape).filter(event => not impossible.has(event)) == []
}

test "at the usual widths, just the events with an obstacle are missed" {
  set_time_limit(120s)
  (operation, algorithm) = each(methods)
  (first, second) = (each(1..=6), each(1..=5))
  if operation is :divide and first < second { return }

  shape = Shape { operation, algorithm, width: each(8, 30, 64), first, second }
  expect run(shape, 0).unreached == ruled_out(shape)
}

test "with long operands of narrow words, every missed event has an obstacle" {
  set_time_limit(120s)
  (first, second) = each((30, 9), (900, 300))
  (operation, algorithm) = each(methods)
  shape = Shape { operation, algorithm, width: each(1..=3), first, second }
  expect run(shape, 0).unreached == ruled_out(shape)
}

// The search skips an event that's ruled out, so this checks the obstacles on other operands.
test "no operands trigger an event that's ruled out" (
  operation: Operation,
  wanted: Algorithm,
  bits: Bits,
  a: Few,
  b: Few,
  seed: Int,
) {
  algorithm: Algorithm = if operation is :divide { wanted } else { :knuth }
  shape = Shape { operation, algorithm, width: bits, first: max(a, b), second: min(a, b) }
  var rng = random.new(seed)
  for _ in 0..20 {
    case = build_any(shape, edit rng) else continue
    expect ruled_out(shape).filter(event => case.triggers(event)) == []
  }
}

// With this seed, only a try that was aimed at one_correction triggers two_corrections.
test "an event is reached even if the try that hit it was aimed at another" {
  set_time_limit(120s)
  shape = Shape { operation: :divide, width: 3, first: 6001, second: 6000 }
  expect run(shape, 882_517).unreached == []
}

test "the set is small, and depends only on the seed" {
  shape = Shape { operation: each(Operation.all), width: 32, first: 8, second: 4 }
  outcome = run(shape, 7)
  expect outcome.unreached.is_empty() and outcome.cases.size <= 6
  constructions = outcome.cases.map(case => case.construction)
  expect run(shape, 7).cases.map(case => case.construction) == constructions
  expect run(shape, 8).cases.map(case => case.construction) != constructions
}

test "with a reciprocal, the events that need a longer divisor are ruled out" {
  (width, second) = (each(8, 64), each(1..=3))
  shape = Shape { operation: :divide, algorithm: :reciprocal, width, first: 6, second }
  expect ruled_out(shape).filter(event => event.only_in is not none) == match second {
    1 => [
      :reciprocal_zero,
      :reciprocal_drops_four,
      :reciprocal_ties,
      :top_words_equal,
      :lowering_ties,
      :raising_nearly,
      :add_back_raised,
    ]
    2 => [:top_words_equal, :add_back_raised]
    else => []
  }
}

test "with a reciprocal, five words by three reach all 30 events at widths 8 to 64" {
  set_time_limit(120s)
  width = each(8..=64)
  shape = Shape { operation: :divide, algorithm: :reciprocal, width, first: 5, second: 3 }
  expect shape.events().size == 30 and run(shape, width).unreached == []
}

test "four words by two, and two by two, reach the reciprocal's tie at widths 8 to 64" {
  set_time_limit(120s)
  (width, first) = (each(8..=64), each(2, 4))
  shape = Shape { operation: :divide, algorithm: :reciprocal, width, first, second: 2 }
  expect not run(shape, width).unreached.has(:reciprocal_ties)
}

test "with a reciprocal, two words by one reach step 4 in each way at widths 8 to 64" {
  set_time_limit(120s)
  width = each(8..=64)
  shape = Shape { operation: :divide, algorithm: :reciprocal, width, first: 2, second: 1 }
  missed = run(shape, width).unreached
  expect missed.filter(event => event is :raised | :lowered_and_raised | :raising_ties) == []
}
