// The events that the command looks for. Each meaning is the event's definition, and is printed
// for the user. D1 to D8 and M1 to M6 are Knuth's steps, and B is the base. In the reciprocal
// step, v, d, r and f are as NOTES.md defines them.
import ./word { Width }

pub table Event         | operation: Operation | only_in: Algorithm? | meaning: Str {
  no_shift              | :divide              | none                | "D1: the divisor's top bit is already set, so the shift is 0"
  full_shift            | :divide              | none                | "D1: the divisor's top word is 1, so the shift is the largest there is"
  shift_spills          | :divide              | none                | "D1: the shift moves bits of the dividend into a new top word"
  estimate_base         | :divide              | :knuth              | "D3: the first estimate is B, which doesn't fit in a word"
  estimate_above_base   | :divide              | :knuth              | "D3: the first estimate is B + 1"
  one_correction        | :divide              | :knuth              | "D3: an estimate below B is lowered once"
  two_corrections       | :divide              | :knuth              | "D3: an estimate below B is lowered twice"
  base_corrected_twice  | :divide              | :knuth              | "D3: an estimate of B is lowered twice, so even B - 1 was too high"
  rest_overflows        | :divide              | :knuth              | "D3: r-hat outgrows a word, and its low word alone would lower a right digit"
  test_ties             | :divide              | :knuth              | "D3: the test's two sides are equal, and the digit is right and isn't 0"
  reciprocal_largest    | :divide              | :reciprocal         | "D3: the reciprocal v is B - 1, the largest there is"
  reciprocal_zero       | :divide              | :reciprocal         | "D3: the reciprocal v is 0"
  reciprocal_drops_four | :divide              | :reciprocal         | "D3: the reciprocal v is 4 less than the divisor's top word alone would give"
  reciprocal_ties       | :divide              | :reciprocal         | "D3: working out v meets a tie in p >= d1, missing it would change a digit, and no add-back follows"
  top_words_equal       | :divide              | :reciprocal         | "D3: the top two words equal the divisor's head d, so the digit is B - 1, with no estimate"
  estimate_wraps        | :divide              | :reciprocal         | "D3: the estimate from the reciprocal is B, which doesn't fit in a word"
  unadjusted            | :divide              | :reciprocal         | "D3: the estimate is neither lowered nor raised, and no add-back follows"
  lowered               | :divide              | :reciprocal         | "D3: the estimate is lowered but not raised, and no add-back follows"
  raised                | :divide              | :reciprocal         | "D3: the estimate is raised but not lowered, and no add-back follows"
  lowered_and_raised    | :divide              | :reciprocal         | "D3: the estimate is lowered and then raised, and no add-back follows"
  lowering_ties         | :divide              | :reciprocal         | "D3: the top word of the rest r equals the fraction f, the estimate is too high, and no add-back follows"
  raising_ties          | :divide              | :reciprocal         | "D3: the test for raising finds the rest r equal to the divisor's head d, and no add-back follows"
  raising_nearly        | :divide              | :reciprocal         | "D3: the test for raising finds r below d, with the same top word, and no add-back follows"
  largest_product       | :divide              | none                | "D4: the digit B - 1 is multiplied by a divisor word of B - 1"
  borrow_ripples        | :divide              | none                | "D4: word 0 borrows, and the rest, through the divisor's top word, only pass that on"
  subtrahend_wraps      | :divide              | none                | "D4: below the divisor's top word, a product word of B - 1 meets a borrow"
  add_back              | :divide              | none                | "D6: the estimate passes D3 but is too high, so the divisor is added back"
  add_back_first        | :divide              | none                | "D6: the first digit to be worked out needs an add-back"
  add_back_last         | :divide              | none                | "D6: the last digit needs an add-back, which gives the remainder"
  add_back_to_zero      | :divide              | none                | "D6: an add-back lowers a digit from 1 to 0"
  add_back_corrected    | :divide              | :knuth              | "D6: an estimate below B is lowered in D3, and still needs an add-back"
  add_back_from_base    | :divide              | :knuth              | "D6: an estimate of B is lowered in D3, and still needs an add-back"
  add_back_raised       | :divide              | :reciprocal         | "D6: an estimate is raised in D3, and then needs an add-back"
  add_back_twice        | :divide              | none                | "D6: two digits in a row need an add-back"
  add_back_ripples      | :divide              | none                | "D6: word 0 carries, and the rest, below the divisor's top word, only pass that on"
  addend_wraps          | :divide              | none                | "D6: below the divisor's top word, one of its words is B - 1 and meets a carry"
  zero_digit            | :divide              | none                | "D5: a quotient digit is 0, below one that isn't"
  zero_remainder        | :divide              | none                | "D8: the division is exact"
  largest_remainder     | :divide              | none                | "D8: the remainder is one less than the divisor, and isn't 0"
  zero_word             | :multiply            | none                | "M2: a word of the multiplier is 0, so its row is skipped"
  double_carry          | :multiply            | none                | "M4: adding the running total and the carry to a product carries twice"
  largest_step          | :multiply            | none                | "M4: a step's sum is B^2 - 1, which fills both of its words"
  first_row_ripples     | :multiply            | none                | "M4: in the first row, a carry zeroes each word above the lowest"
  last_row_ripples      | :multiply            | none                | "M4: in the last of several rows, a carry zeroes each word above the lowest"
  row_nearly_ripples    | :multiply            | none                | "M4: in a row, a carry makes each word above the lowest B - 1"
  largest_carry         | :multiply            | none                | "M5: a row ends with a carry of B - 1"
  short_product         | :multiply            | none                | "M6: the product's top word is 0"
}

pub type Operation = divide | multiply

// Knuth's algorithm as he gives it, or his division with a reciprocal step as its D3.
pub type Algorithm = knuth | reciprocal

pub fn Event.belongs_to(self, operation: Operation, algorithm: Algorithm) -> Bool {
  @operation == operation and (@only_in is none or @only_in == algorithm)
}

pub fn Operation.events(self, algorithm: Algorithm) -> List<Event> {
  claim every event: Event { result.has(event) == event.belongs_to(self, algorithm) }

  Event.all.filter(event => event.belongs_to(self, algorithm))
}

// An event that a run triggered, and an explanation with the numbers from that run.
pub data Finding { event: Event, detail: Text }

pub spec fn lists(findings: [Finding], event: Event) -> Bool {
  any finding in findings { finding.event == event }
}

// The rest help to word a finding's detail.

pub fn when(happened: Bool, take detail: Text) -> Text? {
  if happened { detail } else { none }
}

pub fn literal(width: Width, value: u64) -> Text { "0x{word.hex(width, value)}" }

pub fn words_up_to(last: Int) -> Text {
  if last == 1 { "word 1" } else { "words 1 to {last}" }
}
