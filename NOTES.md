# Notes

## Open questions
- **Whose bar numbers do the cuts use?** Parts that are marked differently number their bars
  differently. The first part in the file is taken to be the conductor's score, and cuts name its bars.
- **What is a pass?** A bar's pass 2 is the second time that this bar is played in the uncut score.
  So a second ending is on its pass 1 when it's first reached, and passes count on after a D.C.
- **May a cut whose ends are both on pass 2 take out first-pass bars between them?** The spec says
  that it leaves the first pass intact, so such a cut is refused, and so on for later passes. The
  message gives the two cuts to write if it was meant.
- **Are repeats played after a D.C. or a D.S.?** By custom they aren't, unless the sign says
  `with repeats`.

## Rules that must always hold
1. Following the new markings, every part plays the same sequence of bars.
2. The orchestra leaves out the bars that the conductor cut, and no others.
3. A cut on the second pass leaves the first pass intact.
4. Parts whose unfolded lengths disagree are reported before any cut is made.
5. Nobody is told to jump from or to the middle of a long rest. The rest is recounted.
6. A sign or a cut that doesn't make sense is refused with its line, and never guessed at.

## Other rules
- Words of the notation may be in upper or lower case, and a range may use an en dash.
- A part may begin at any bar number, such as 0 for an upbeat. After that, a number that's skipped
  or used twice is refused. Bars with different letters may share a number, and a run of bars with
  one letter can't skip one. A bar number has to fit in 32 bits.
- Two parts can't have the same name.
- Repeats don't nest, and only a part's first repeat may leave out its `|:`. A number of passes has
  to fit in 16 bits.
- A repeat's endings name each pass once. The last ending is for the last pass alone, and has no `:|`.
- A return is taken once, and can't be inside a repeat. It refers to the nearest Segno, Fine or
  To Coda before it, and one of those that no return refers to is refused. Earlier returns and their
  signs are passed over while it's played.
- A Fine or a To Coda inside a repeat counts on the repeat's last pass. Neither of them, nor a Segno,
  can be in an ending that has a `:|`. In the last ending, they have to come after one of its bars.
- Cuts may come in any order, and may touch or overlap. They all refer to the uncut score.
- Cuts that leave no bar to play are refused.
- The markings assume that a player remembers only the signs that they took. So a repeat, a Fine or
  a To Coda that a jump has put out of step gets a mark of its own, and a sign that's never reached
  gets none.
