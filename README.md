# rarecarry

rarecarry finds test cases for big-integer libraries. Long division and multiplication have steps
that random operands almost never reach, such as an overestimated quotient digit, an add-back, or a
carry that ripples through every word. Each such step is called an *event*.

You give it a word width and two operand lengths. It builds operands that trigger the events, and
prints a few cases that cover them, each with its answer and an explanation. It also names any event
that it didn't reach. The reference algorithms are Knuth's D and M (*The Art of Computer
Programming*, 4.3.1).

## Checking a library
Build the program, save some cases, and compare your library's answers with theirs. This example
checks the division of Python's own integers, which have words of 30 bits. It asks for dividends of
5 words and divisors of 3. Run it from the top of the project.

```sh
stet build -o tmp/rarecarry
tmp/rarecarry divide 5 3 --width 30 --lines > tmp/cases.txt
python3 - <<'END'
for line in open("tmp/cases.txt"):
    *numbers, events = line.split()
    dividend, divisor, quotient, remainder = (int(number, 16) for number in numbers)
    assert divmod(dividend, divisor) == (quotient, remainder), f"wrong answer with {events}"
print("Every case passed.")
END
```

To check your own library, give its word width, and call it in place of `divmod`. For
multiplication, ask for `multiply 3 2`, whose lines have two factors and their product.

One seed that reaches every event can still miss a bug. The library in test/planted_bugs.py that
"only expects an estimate of B" passes `divide 8 4 -w 32` with 7 of the seeds 0 to 99. So run several
seeds, and random tests as well.

## Choosing cases
`divide M N` finds cases with a dividend of M words and a divisor of N. `multiply M N` finds them
with a multiplicand of M words and a multiplier of N.

- `--width BITS`, or `-w BITS`, sets the size of a word, from 1 to 64 bits. The default is 64.
- `--seed N` chooses other cases. The default is 0, and the same command line always prints the same
  cases.
- `--reciprocal` is for a library that divides by a reciprocal. `multiply` refuses it.

Division has 25 events, and multiplication has 8. With words of 3 or more bits, `divide 5 3` and
`multiply 3 2` are the shortest that can reach them all. An event that a search missed is either
called impossible, with what it needs, or else "not found".

### Dividing by a reciprocal
With `--reciprocal`, Möller and Granlund's step takes the place of Knuth's step D3. NOTES.md spells
it out, and defines the v, d, r and f that the explanations use.

There are then 30 events, and `divide 5 3` can reach them all with words of 5 or more bits. A divisor
of one word takes another form of the step, so also try a shape such as `divide 4 1`. One of the 30,
`reciprocal_ties`, is for the code that works out v. Its case catches a library that has `p > d1` in
place of Möller and Granlund's `p >= d1`.

## Reading the output
### Text
The usual output is for a person to read. Its numbers are in hexadecimal, with the top word first,
and B is the base. One of the cases that `tmp/rarecarry divide 4 3 --width 16` prints is:

    Case 6
      dividend   6085 4b44 55c8 6bae
      divisor    e684 0000 ccdf
      quotient   0000 6b30
      remainder  e684 0000 ccde
      The divisor has zeros between two random words.
      The quotient has a random top digit, then random digits.
      The dividend was worked out from those, with the largest remainder.
      * no_shift           the divisor is already normalized
      * borrow_ripples     digit 0: word 0 borrows, and that ripples through words 1 to 2
      * add_back           digit 0: estimated 0x6b31, added back to give 0x6b30
      * add_back_last      digit 0: estimated 0x6b31, added back to give 0x6b30
      * add_back_ripples   digit 0: in the add-back, word 0 carries, and that ripples through word 1
      * largest_remainder  a dividend that's 1 larger would divide exactly

The output ends by defining each event.

### Lines
`--lines` prints the same cases in the same order, one on each line, for a C program or a shell
script to read. It can't be used with `--json`. Each line ends with a newline, and has these fields,
with one space between them:

    dividend divisor quotient remainder events
    multiplicand multiplier product events

A number is written as `0x`, and then lowercase digits with no leading zeros. Zero is `0x0`. The
events are in alphabetical order and joined by commas, or `-` if there are none. Standard output
holds nothing else, so each event that wasn't reached is named on standard error, with the reason.

### JSON
`--json` prints the same cases for a test harness. Each of `cases` has `numbers`, `construction` and
`events`, and `unreached` lists the other events. Each number is given as `hex`, which is written as
it is in a line, and as `words`, with the **lowest** first. The document has
`"algorithm":"reciprocal"` with `--reciprocal`, and otherwise has no `algorithm`.

### Exit codes
| Code | Meaning |
|-|-|
| 0 | The cases were printed, and any event that wasn't reached was named. |
| 2 | The command line was wrong. |
| 3 | The cases, or a missed event's name, couldn't be written. |
| 101 | The help couldn't be written. |
| 102 | Memory was refused. |
| 141 | A reader closed its pipe, on standard output or on standard error. |

## Seeing what your own tests reach
To see which events one of your own divisions triggers, give `events` its dividend and divisor in
hexadecimal. For a printed case, pass JSON's `hex` or a line's first two fields. `--width`,
`--reciprocal`, `--json` and `--lines` all apply, so you can add your own tests to a file of lines.

    $ tmp/rarecarry events 0b 7 -w 8 --reciprocal
    quotient 0x1
    remainder 0x4
    events lowered shift_spills
    $ tmp/rarecarry events 0b 7 -w 8 --reciprocal --lines
    0xb 0x7 0x1 0x4 lowered,shift_spills

## Long operands
Operands of a few hundred words take about 0.1 s. The time grows with the square of the length, so
`divide 20000 10000` takes 4 to 10 s, and twice those lengths take about four times as long. An
event that's "not found" has had at least 200 tries, which can make a long run 20 times slower.
A long run takes about twice as long with `--reciprocal`.

Linux limits each operand of `events` to about 131,000 digits. Its time also grows with the square of
the number of words. Dividing 131,000 digits by 65,500 took under a second at width 64, and about
40 seconds at width 3.

## What's proved
A *shape* is a word width and two operand lengths. These rules hold for every shape and every seed,
with or without `--reciprocal`. The first three also hold for the division that `events` runs.
They're proved of what the program works out. Reading the command line, and printing the results
as text, JSON or lines, are only tested.

- **Every answer is exact.** The quotient times the divisor, plus the remainder, is the dividend, and
  the remainder is less than the divisor. A product is the product of its factors. The reference
  division and multiplication are themselves proved to give those answers, and to finish without a
  panic. Each answer is also checked as it's made, with a separate big-integer library, but the
  proof doesn't rest on that.
- **A case lists every event that happens with its operands, and no other.** What it means for an
  event to happen is defined in whole numbers, in src/division_meanings.stet and
  src/multiplication_meanings.stet. Those two files are what to read in order to trust this.
- **The reciprocal step gives D4 the same digit as Knuth's D3 does.** So the 16 events that the two
  share happen with the same operands.
- **The operands have exactly the lengths that the search was asked for,** with no zero word on top.
- **Trimming the set of cases loses no event.** Each event of every case that the search tried is
  listed beside one that it kept, and each kept case has an event that no other has. The set isn't
  always the smallest possible.
- **Each event of the algorithm is listed beside a case or named as not reached,** and never both.
- **An event is only called impossible if no operands of that shape trigger it.** An event that's
  "not found" may be impossible too.
- **The reason why it's impossible is true.** If it needs a divisor of 3 or more words, say, then
  yours is shorter, and the event never happens with a shorter one. It may need other things too.
  The reason's wording is only tested.

One rule about printing is proved too. A run only exits 0 if it made a write to standard error for
each of its warnings, and every such write succeeded. That the warnings of `--lines` name the missed
events is only tested.

The proofs take the claims of Stet's big-integer library as given. They don't show that the search
finds anything, that trimming comes to an end, or that the code which builds operands and words
explanations never panics.

## What's only tested
- **The definitions match the meanings that are printed, and the explanations are true.** Two plain
  versions, written from the meanings, work out each event and its whole explanation. One in Stet is
  compared on all operands of 13 small shapes, with both versions of D3, and on divisors whose
  reciprocal ties. One in Python is compared on the cases printed at 12 widths up to 64 bits. For
  `no_shift` and `full_shift`, it's proved that the definitions say what's printed of the top word.
- **The sentences on how a case was built are true.** Every way of building one is tried at 15
  shapes, and each sentence is checked against the numbers.
- **The search finds what can be found.** It's compared with trying all operands, for words of up to
  4 bits and lengths up to 5 and 4, with 16 bits in total. At larger shapes, samples miss only events
  that are impossible. But the search is random, and with long operands of narrow words a rare seed
  misses one that another seed finds. With `--reciprocal` and words of 3 to 6 bits, that's common at
  some shapes, as only a few divisors lead to step 4. At each width from 8 to 64, `divide 5 3`
  reaches all 30 events, `divide 4 2` and `divide 2 2` reach `reciprocal_ties`, and `divide 2 1`
  reaches the three that need step 4.
- **The words for what an impossible event needs** name something that the shape lacks, and that the
  event had in each run that reached it.
- **The command line, the text and the JSON.** The search gets the shape and seed that were typed,
  the JSON has its cases, and the text says the same as the JSON, line by line. `events` gives
  the printed divisions the same answers and events. Checksums show that 324 searches and 144 runs
  of `events` keep their output.
- **The lines.** At 12 widths, `--lines` has the JSON's cases, numbers and events, and names the
  same events as not reached. `events --lines` gives each of those divisions the same line.
- **The exit code when output is lost.** Each command and form of report is run with standard output
  or standard error broken in five ways, such as a full disk and a closed pipe.
- **The cases find bugs.** They catch all 31 that test/planted_bugs.py plants in a small library,
  with the seeds that it tries. `divide 4 2` and `divide 5 3` catch the missed tie in `p >= d1` at
  each width from 8 to 64. A reciprocal that's slightly wrong in another way often still gives the
  right digit, so compare yours with the v in the explanations too.
