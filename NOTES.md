# Notes

## Open questions
- The spec doesn't name the reference algorithm. I took Algorithms D and M of Knuth's *The Art of
  Computer Programming*, volume 2, section 4.3.1, which most libraries follow. A library that uses
  reciprocals or Karatsuba can still use the answers, but has other rare paths.
- The spec gives no range for the word width. I took 1 to 64 bits, so wider words and decimal bases
  such as 10^9 aren't offered.
- May the search miss an event that's possible, if it names it? I took it that it may. An event gets
  at least 200 tries, and `divide 6001 6000 -w 3` misses two_corrections for roughly one seed in
  5,000, such as 10049. More tries would make that rarer, but would slow each run that looks for an
  event that's impossible without being ruled out. That happens with words of 1 or 2 bits, where
  `divide 1000000 2 -w 1` already takes over a minute. Proving those impossible would end that cost.
- Should JSON's `seed` be a string? It's a number, so a reader that rounds above 2^53 can't repeat a
  run from a larger seed. A string would be exact, but would break harnesses that read a number.

## Rules that must always hold
1. Every case really triggers the events listed beside it, in the reference algorithm.
2. Every answer is exact. The quotient times the divisor, plus the remainder, is the dividend, and
   the remainder is less than the divisor. A product is the product of its factors.
3. No event of a case that the search tried is lost, and no case is left that could be dropped.
4. Every event is either listed beside a case or named as not reached, and never both.
5. An event is only called impossible if no operands of that width and those lengths trigger it.
6. The operands have exactly the lengths that I asked for, with no zero word at the top.
7. What's said about a case is true of its numbers: each explanation, and how it was built.

## Other rules
- The same command line always prints the same cases. The seed is 0 unless it's given.
- A length is 1 to 1,000,000,000 words, though time and memory run out well before that.
- A dividend that's shorter than its divisor is refused, since Algorithm D doesn't run on it.
- A divisor of one word goes through Algorithm D too, without the test in D3.
- An answer is shown with all the words that the algorithm fills, so it may have zeros at the top.
- An event that happens several times in a case is explained once, where it first happens.
- D4 and D6 work on one word more than the divisor has. No ripple or wrap counts that word.
- In a row of a multiplication, words are counted from the start of the row.
- A missed event is called impossible, with what it needs, or else "not found".
- If a shape lacks several things that an event needs, only one is named, and lengths come first.
