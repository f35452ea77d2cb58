// Why the definitions say what the printed meanings do, where they put it another way.
part of division_meanings

// Two events are defined by the shift, but their printed meanings are about the divisor's top word.
pub proof fn shifts_match_their_meanings(run: Run) {
  require run.is_valid()

  spec top = run.divisor / place(run.width, run.n - 1)
  claim run.triggers(:no_shift) == (2 * top >= radix(run.width))
  claim run.triggers(:full_shift) == (top == 1)

  quotient_bound(run.divisor, place(run.width, run.n - 1), 1)
  quotient_bound(run.divisor, place(run.width, run.n - 1), radix(run.width))
  big.bit_size_at_most(top, run.width)
  if 2 * top < radix(run.width) { big.bit_size_at_most(top, run.width - 1) }
  big.bit_size_upper_bound(top)
}
