# Notes

## Open questions
None.

## Rules that must always hold
1. Every case lists exactly the events that happen in the reference algorithm. With `--reciprocal`,
   that's Algorithm D with the reciprocal step below as its D3, and all these rules still hold.
2. Every answer is exact. The quotient times the divisor, plus the remainder, is the dividend, and
   the remainder is less than the divisor. A product is the product of its factors.
3. No event of a case that the search tried is lost, and no case is left that could be dropped.
4. Every event is either listed beside a case or named as not reached, and never both. With `--lines`,
   standard output holds only cases, so the events that weren't reached are named on standard error.
   If a search exits 0, every event that it missed has been named.
5. An event is only called impossible if no operands of that width and those lengths trigger it.
6. The operands have exactly the lengths that I asked for, with no zero word at the top.
7. What's said about a case is true of its numbers: each explanation, and how it was built.
8. `events` gives any printed division case the same answer and events.
9. `multiply` prints what it did before there was `--reciprocal`. Without that option, so does `divide`
   with words of 2 or more bits, and `events` keeps its output at those widths too.
10. With `--lines`, a case's line has the same numbers and events as JSON gives for that case.

## Other rules
- The reference algorithms are Knuth's D and M, unless `--reciprocal` is given. `multiply` refuses it.
- A word has 1 to 64 bits.
- The search may miss an event that's possible, so long as it names it.
- JSON's `seed` is a number. Its `algorithm` is only there with `--reciprocal`.
- The same command line always prints the same cases. The seed is 0 unless it's given.
- A length is 1 to 1,000,000,000 words, though time and memory run out well before that.
- A dividend that's shorter than its divisor is refused, since Algorithm D doesn't run on it.
- A divisor of one word goes through Algorithm D too, without the test in Knuth's D3.
- An answer is shown with all the words that the algorithm fills, so it may have zeros at the top.
- An event that happens several times in a case is explained once, where it first happens.
- With words of 1 bit, every division has both no_shift and full_shift.
- A ripple needs at least one word to pass through.
- D4 and D6 work on one word more than the divisor has. No ripple or wrap counts that word.
- In a row of a multiplication, words are counted from the start of the row.
- A missed event is called impossible, with what it needs, or else "not found".
- If a missed event's name can't be written, the exit code is 3, and there's no message. It's 141 if
  the reader of standard error closed its pipe. Either way, all the cases have been printed.
- If a shape lacks several things that an event needs, only one is named, and lengths come first.
- `events` takes hexadecimal operands in either case, with or without `0x` or `0X`. Each has the
  fewest words that hold it, so leading zeros don't count. It ignores `--seed`.
- `events` refuses a malformed or zero operand, and a dividend with fewer words than its divisor.
- `events` lists names in alphabetical order. If there are none, its last line is just `events`.

### The reciprocal step
Let k be 1 for a divisor of one word, and otherwise 2. Let d be the normalized divisor's top k words,
and v = floor((B^(k+1) - 1) / d) - B. For each digit, U is the top k + 1 words that D4 works on.
1. If U's top k words equal d, the digit is B - 1, and the rest is skipped.
2. Let P = v * (U's top word) + (U's top two words). The estimate is floor(P / B) + 1, f = P mod B,
   and r = (U - estimate * d) mod B^k.
3. If r > f (k is 1), or r's top word >= f (k is 2), lower the estimate, and add d to r, mod B^k.
4. If r >= d, raise the estimate.

- Its 14 events take the place of Knuth's seven for D3, add_back_corrected and add_back_from_base.
- An add-back can hide a slip, so unadjusted, lowered, raised, lowered_and_raised, lowering_ties,
  raising_ties, raising_nearly and reciprocal_ties only count at a digit that has none.
- reciprocal_ties needs k to be 2. Let d1 and d0 be d's top and low words. Möller and Granlund's test
  p >= d1 ties if d0 > d1 and d1 divides B^2 - d0, and a library that misses that tie gets
  v' = (B^2 - d0) / d1 - B. The event happens at a digit where step 1 doesn't apply, and steps 2 to 4
  give another digit with v' in place of v. Its explanation names the first such digit, v and v'.
- An event that needs a longer divisor is called impossible.
