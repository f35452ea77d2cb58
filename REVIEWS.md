# Reviews

## 2027-01-07, at c9da02c
**No bug found.**

Tried, on the built program:
- 6,000 random searches, with widths of 1 to 64, lengths up to 30, and both versions of D3. Each
  division's events matched a word-by-word Algorithm D written for this review, and the sentences on
  how each case was built fit its numbers. A third of the searches also went through the checks in
  test/recheck.py, which cover products, explanations, the text, JSON and `--lines`. None with words
  of 7 or more bits left an event "not found".
- Nearly 30,000 divisions through `events --lines`, mostly of words near 0, B/2 and B, against the
  same model.
- README.md's shortest lengths that reach every event, at each width that it names, with 20 seeds.
- Long and lopsided operands. `divide 20000 10000` took 7 s, and 14 s with `--reciprocal`. `events`
  answered rightly for a dividend of 131,000 digits.
- Odd operands (empty, `0x`, signs, spaces, a carriage return, bad UTF-8, leading zeros), the ends of
  the ranges of widths and seeds, and options that are repeated or clash.
- A full disk, a limit on file size, closed outputs, a closed pipe and refused memory. Each gave the
  exit code that README.md lists.

For the owner to decide. These look deliberate, and aren't counted as bugs:
1. With `--lines`, missed events go unnamed if standard error can't be written.
   `divide 3 2 --lines 2> /dev/full` exits 0, having missed 10 events. And with `2>&1`, their names
   land in the file of vectors, as lines that aren't cases.
2. With `--reciprocal` and narrow words, most seeds can miss an event that's possible. Of the seeds 0
   to 9, eight miss `raised` in `divide 2 2 -w 5 --reciprocal`, and eight miss `add_back_raised` in
   `divide 3 3 -w 3 --reciprocal`. Each is named as "not found", and README.md warns of this.
3. `events 0 7` and `events ff 100 -w 8` exit 2, so an author's tests with a zero or a shorter
   dividend can't be added to a file of lines that way.
4. With words of 1 bit, `full_shift` is called impossible, though its printed meaning ("the divisor's
   top word is 1, so the shift is the largest there is") fits every divisor. Its definition also asks
   for a shift above 0. See `divide 1 1 -w 1`.
