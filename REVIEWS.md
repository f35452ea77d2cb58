# Reviews

## 2027-01-07, at c9da02c
**No bug found.**

Tried, on the built program:
- 6,000 random searches, with widths of 1 to 64, lengths up to 30, and both versions of D3. Each
  division's events matched a word-by-word Algorithm D written for this review, and the sentences on
  how each case was built fit its numbers. A third of the searches also went through the checks in
  test/recheck.py, which cover products, explanations, the text, JSON and `--lines`. None with words
  of 7 or more bits left an event "not found".
- Nearly 30,000 divisions through `events --lines`, mostly of words near 0, B/2 and B, against the
  same model.
- README.md's shortest lengths that reach every event, at each width that it names, with 20 seeds.
- Long and lopsided operands. `divide 20000 10000` took 7 s, and 14 s with `--reciprocal`. `events`
  answered rightly for a dividend of 131,000 digits.
- Odd operands (empty, `0x`, signs, spaces, a carriage return, bad UTF-8, leading zeros), the ends of
  the ranges of widths and seeds, and options that are repeated or clash.
- A full disk, a limit on file size, closed outputs, a closed pipe and refused memory. Each gave the
  exit code that README.md lists.

For the owner to decide. These look deliberate, and aren't counted as bugs:
1. With `--lines`, missed events go unnamed if standard error can't be written.
   `divide 3 2 --lines 2> /dev/full` exits 0, having missed 10 events. And with `2>&1`, their names
   land in the file of vectors, as lines that aren't cases.
2. With `--reciprocal` and narrow words, most seeds can miss an event that's possible. Of the seeds 0
   to 9, eight miss `raised` in `divide 2 2 -w 5 --reciprocal`, and eight miss `add_back_raised` in
   `divide 3 3 -w 3 --reciprocal`. Each is named as "not found", and README.md warns of this.
3. `events 0 7` and `events ff 100 -w 8` exit 2, so an author's tests with a zero or a shorter
   dividend can't be added to a file of lines that way.
4. With words of 1 bit, `full_shift` is called impossible, though its printed meaning ("the divisor's
   top word is 1, so the shift is the largest there is") fits every divisor. Its definition also asks
   for a shift above 0. See `divide 1 1 -w 1`.

## 2027-01-07, at 284054a
**No bug found.** This review looked where the one above didn't.

Tried, on the built program:
- 360 searches with lengths up to 1,100 words and seeds from the whole range, through all the checks
  in test/recheck.py.
- About 5,000 searches for events left "not found": 100 seeds at short shapes with `--reciprocal`, and
  long, equal or lopsided operands of up to 30,000 words. None with words of 4 or more bits had one.
- Lopsided and nearly equal operands of a million words, which took at most 16 s. And
  `divide 8500000 8500000 --lines`, whose 2.3 GB of output was whole and had exact answers.
- A reader that waits 130 s, a pipe and a socket that don't block, a terminal, stopping and resuming,
  and 12 runs appending to one file at once. Nothing was lost. A run that's interrupted while it
  searches or prints ends by its signal, and not with exit code 0.
- Other spellings of numbers and options, such as `1,000`, `010`, `1e3`, `0x0x7` and `-w16`.
- The gaps that README.md names under "The cases find bugs", which gave points 1 and 2 below.

For the owner to decide. README.md allows each of these, so they aren't counted as bugs:
1. The cases seldom catch a library that works out its reciprocal wrongly. I planted slips in Möller
   and Granlund's algorithm for the v of two words, and ran `divide 5 3 --reciprocal` with the seeds
   0 to 49, at widths 16, 32 and 64.
   - With any one of its last three decrements left out, the library gave every right answer in at
     least 47 runs of 50. Comparing v with the explanations, as README.md advises, caught those in
     every run. But `--lines` doesn't print v, and JSON only has it inside a sentence.
   - With `p > d1` in place of `p >= d1`, it passed all 150 runs, even when v was compared. Yet with
     words of 16 bits it gives 0xef77 for 0xd3fc7e5b1e7f / 0xe29fe5cf, whose quotient is 0xef76. No
     event is aimed at that tie.
2. A run that reaches every event can still miss one of the project's own planted bugs. The library
   in test/planted_bugs.py that "only expects an estimate of B" passes every case of
   `divide 8 4 -w 32 --seed 16`, though `estimate_above_base` is listed. It passed 14 of 800 runs, at
   8 shapes with 100 seeds each. The other 29 bugs were always caught.
3. `events` is slow with long operands of very narrow words. For 131,000 digits by 65,500, it took
   0.3 s with words of 64 bits, 6 s with 8, 33 s with 3, and 6 minutes with 1. Each answer was right.
