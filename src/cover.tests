import big { Nat }
import ./cases as make
import ./shape { Shape }

// The dividend has five words of two bits, and the divisor has three.
type Dividend = u64 where 256 <= it < 1024
type Divisor = u64 where 16 <= it < 64

fn small_case(dividend: u64, divisor: u64) -> Case {
  shape = Shape { operation: :divide, width: 2, first: 5, second: 3 }
  make.divide(shape, Nat.from_u64(dividend), Nat.from_u64(divisor), "{dividend} / {divisor}")
}

test "trimming keeps every event, and no spare case" (operands: List<(Dividend, Divisor)>) {
  all = operands.map(((dividend, divisor)) => small_case(dividend, divisor))
  kept = trim(all)
  missing = unreached(all, Event.all)
  expect unreached(kept, Event.all) == missing
  for index in 0..kept.size {
    expect unreached(kept[..index] + kept[index + 1..], Event.all).size > missing.size
  }
}

test "an empty set reaches nothing" {
  expect trim([]).is_empty()
  expect unreached([], [:add_back, :no_shift]) == [:add_back, :no_shift]
}

test "of two cases with the same events, the first is kept" {
  (first, second) = (small_case(770, 48), small_case(771, 48))
  expect unreached([first], Event.all) == unreached([second], Event.all)
  expect trim([first, second]).map(case => case.construction) == ["770 / 48"]
}

test "a case is dropped if later ones have all its events" {
  (plain, exact) = (small_case(770, 48), small_case(768, 48))
  expect drop_spares([plain, exact]).map(case => case.construction) == ["768 / 48"]
}
