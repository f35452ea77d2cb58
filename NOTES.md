# Notes

## Open questions
None.

## Rules that must always hold
They hold with or without `--reciprocal`.
1. Every case lists exactly the events that happen in the reference algorithm.
2. Every answer is exact. The quotient times the divisor, plus the remainder, is the dividend, and
   the remainder is less than the divisor. A product is the product of its factors.
3. No event of a case that the search tried is lost, and no case is left that could be dropped.
4. Every event is either listed beside a case or named as not reached, and never both. A search only
   exits 0 if it has named every event that it missed. With `--lines`, standard output holds only
   cases, and those names go to standard error.
5. An event is only called impossible if no operands of that width and those lengths trigger it.
6. The operands have exactly the lengths that were asked for, with no zero word at the top.
7. What's said about a case is true of its numbers: each explanation, and how it was built.
8. A case has the same numbers and events on its line as in JSON, and `events` gives any printed
   division the same answer and events.

## Other rules
### The command line
- A length is 1 to 1,000,000,000 words, though time and memory run out well before that.
- `divide` and `events` refuse a dividend with fewer words than its divisor, since Algorithm D
  doesn't run on it.
- `events` takes hexadecimal operands in either case, with or without `0x` or `0X`, and refuses one
  that's malformed or zero. Each has the fewest words that hold it, so leading zeros don't count.
- `events` ignores `--seed`.

### The output
- An answer is shown with all the words that the algorithm fills, so it may have zeros at the top.
- An event that happens several times in a case is explained once, where it first happens.
- If a shape lacks several things that an event needs, only one is named, and lengths come first.
- JSON's `seed` is a number.
- `events` lists names in alphabetical order. If there are none, its last line is just `events`.
- If a missed event's name can't be written, all the cases have already been printed, and there's no
  message. The exit code is 141 if the reader of standard error closed its pipe, and otherwise 3.

### What counts as an event
- A divisor of one word goes through Algorithm D too, without the test in Knuth's D3.
- With words of 1 bit, every division has both no_shift and full_shift.
- A ripple needs at least one word to pass through.
- D4 and D6 work on one word more than the divisor has. No ripple or wrap counts that word.
- In a row of a multiplication, words are counted from the start of the row.

### The reciprocal step
Let k be 1 for a divisor of one word, and otherwise 2. Let d be the normalized divisor's top k words,
and v = floor((B^(k+1) - 1) / d) - B. For each digit, U is the top k + 1 words that D4 works on.
1. If U's top k words equal d, the digit is B - 1, and the rest is skipped.
2. Let P = v * (U's top word) + (U's top two words). The estimate is floor(P / B) + 1, f = P mod B,
   and r = (U - estimate * d) mod B^k.
3. If r > f (k is 1), or r's top word >= f (k is 2), lower the estimate, and add d to r, mod B^k.
4. If r >= d, raise the estimate.

- Its 14 events take the place of Knuth's seven for D3, add_back_corrected and add_back_from_base.
- An add-back can hide a slip, so unadjusted, lowered, raised, lowered_and_raised, lowering_ties,
  raising_ties, raising_nearly and reciprocal_ties only count at a digit that has none.
- reciprocal_ties needs k to be 2. Let d1 and d0 be d's top and low words. Möller and Granlund's test
  p >= d1 ties if d0 > d1 and d1 divides B^2 - d0, and a library that misses that tie gets
  v' = (B^2 - d0) / d1 - B. The event happens at a digit where step 1 doesn't apply, and steps 2 to 4
  give another digit with v' in place of v. Its explanation names the first such digit, v and v'.
- An event that needs a longer divisor is called impossible.
