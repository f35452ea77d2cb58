# rarecarry

Finds test cases for big-integer libraries. Given a word width and two operand lengths, it builds
operands that drive long division and multiplication through their rarest paths: overestimated
quotient digits, add-back steps, and carries that ripple through every word. It prints a few cases
that cover those events, each with its answer and an explanation, and names any event that it
didn't reach. The reference algorithms are Knuth's D and M (*The Art of Computer Programming*, 4.3.1).

    stet build -o tmp/rarecarry
    tmp/rarecarry divide 4 3 --width 16     # a dividend of 4 words, and a divisor of 3
    tmp/rarecarry multiply 8 8 --seed 5     # words have 64 bits unless you say otherwise
    tmp/rarecarry divide 8 4 -w 32 --json   # for a test harness

One of the first command's cases is:

    Case 6
      dividend   6085 4b44 55c8 6bae
      divisor    e684 0000 ccdf
      quotient   0000 6b30
      remainder  e684 0000 ccde
      The divisor has zeros between two random words.
      The quotient has a random top digit, then random digits.
      The dividend was worked out from those, with the largest remainder.
      * no_shift           the divisor is already normalized
      * borrow_ripples     digit 0: word 0 borrows, and that ripples through words 1 to 2
      * add_back           digit 0: estimated 0x6b31, added back to give 0x6b30
      * add_back_last      digit 0: estimated 0x6b31, added back to give 0x6b30
      * add_back_ripples   digit 0: in the add-back, word 0 carries, and that ripples through word 1
      * largest_remainder  a dividend that's 1 larger would divide exactly

The output ends by defining each event. There are 25 for division and 8 for multiplication. With
words of 3 or more bits, `divide 5 3` and `multiply 3 2` are the shortest that can reach them all.

In JSON, each of `cases` has `numbers`, `construction` and `events`, and `unreached` lists the other
events. Each number is given as `hex`, and as `words` with the **lowest** first. The text has the top
word first.

The exit code is 0 even if some events weren't reached, 2 for a wrong command line, and 3 if the
output couldn't be written. Operands of a few hundred words take about 0.1 s. The time grows with
the square of the length, so `divide 20000 10000` takes 4 s, and `divide 80000 40000` a minute.

## What's proved
- Trimming never loses an event, and keeps only cases that it was given. Each case that's left has
  an event that no other has. The set isn't always the smallest possible.
- The events that the search reports as not reached are exactly those of the operation that none of
  its cases lists.

## What's checked on every run
Each quotient times its divisor, plus the remainder, equals the dividend, and the remainder is less
than the divisor. Each product equals its factors' product. The check uses a separate big-integer
library, and stops the program if it fails. It's proved that no case can be made without it.

## What's only tested
- **A case triggers just the events listed beside it.** They're read from a run of the reference
  algorithm, and compared with a plain version on all operands of 13 small shapes, and with one in
  Python on the cases printed at 11 widths up to 64 bits.
- **The search finds what can be found, and "impossible" is true.** Both are compared with trying all
  operands, for words of up to 4 bits and lengths up to 5 and 4, with 16 bits in total. For larger
  ones, "impossible" rests on the arguments in src/obstacles.stet, and on generated operands.
- **The operands have the lengths asked for,** and the text and the JSON show the numbers that were
  checked.
- **The cases find bugs.** They catch all 20 that test/planted_bugs.py plants in a small library.
