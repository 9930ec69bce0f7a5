# Notes

## Open questions
- **Whose bar numbers do the cuts use?** Parts that are marked differently number their bars
  differently. The first part in the file is taken to be the conductor's score, and cuts name its bars.
- **What is a pass?** A bar's pass 2 is the second time that this bar is played in the uncut score.
  So a second ending is on its pass 1 when it's first reached, and passes count on after a D.C.
- **May a cut whose ends are both on pass 2 take out first-pass bars between them?** The spec says
  that it leaves the first pass intact, so such a cut is refused, and so on for later passes. The
  message gives the two cuts to write if it was meant.
- **And a cut whose ends are on two different passes?** It's taken as written, so in
  `|: 1-8 :| |: 9-16 :|x3`, `cut 5 pass 2 through 12 pass 3` takes out all of 9-16 pass 1. It could be
  refused instead, whenever it reaches a pass that's earlier than both of its ends.
- **Does a range take out a repeat or a return that's played between its ends?** It does. In
  `1-4 |: 5-12 :| 13-20`, `cut 11-14 pass 1` takes out 12 bars, with the whole second pass, and the top
  of the sheet gives that size. It could take out just the four bars, or have to be written with `through`.
- **What does a player do at an old sign, after a pencilled jump back?** We assume that a finished
  repeat stays finished, that the latest return they took still holds for its To Coda and its repeats,
  and that they take a return that they've never taken, even while playing a later one. Where that
  leads the right way there's no mark. Every such sign could be marked instead, at the cost of more pencil.
- **Is there a longest piece?** The spec gives none, so none is refused. A slip such as `1-400000000`
  is reported if another part disagrees, but otherwise `pencil marks` runs out of memory. A limit such
  as a million bars would turn that into a message.
- **Should more than the lengths be compared?** Two slips in one part that cancel out aren't noticed,
  nor is a sign at the wrong bar that leaves the length the same. The notation has nothing that ties
  one part's bars to another's. Rehearsal letters would do that.
- **Are repeats played after a D.C. or a D.S.?** By custom they aren't, unless the sign says
  `with repeats`.

## Rules that must always hold
1. Following the new markings, every part plays the same sequence of bars.
2. The orchestra leaves out the bars that the conductor cut, and no others.
3. A cut on the second pass leaves the first pass intact.
4. Parts whose unfolded lengths disagree are reported before any cut is made.
5. Nobody is told to jump from or to the middle of a long rest. The rest is recounted.
6. A sign or a cut that doesn't make sense is refused with its line, and never guessed at.

## Other rules
- Words of the notation and the letters of bars may be in upper or lower case, and a range may use an
  en dash. A line ends with LF or CR LF, and a CR alone counts as a space.
- A part may begin at any bar number, such as 0 for an upbeat. After that, a number that's skipped
  or used twice is refused. Bars with different letters may share a number. After a shorter ending,
  the numbers may leap ahead to go on from the longest, as in `[1 2a-5a :| [2 2b 6`, but not within a
  run of bars with one letter. A bar number has to fit in 32 bits.
- Two parts can't have the same name, however its accents were typed.
- Repeats don't nest, and only a part's first repeat may leave out its `|:`. A number of passes has
  to fit in 16 bits.
- A repeat's endings name each pass once. The last ending is for the last pass alone, and has no `:|`.
- A return is taken once, and can't be inside a repeat. It refers to the nearest Segno, Fine or
  To Coda before it, and one of those that no return refers to is refused. Earlier returns and their
  signs are passed over while it's played.
- A Fine or a To Coda inside a repeat counts on the repeat's last pass. Neither of them, nor a Segno,
  can be in an ending that has a `:|`. In the last ending, a Fine or a To Coda has to come after one of
  its bars.
- Cuts may come in any order, and may touch or overlap. They all refer to the uncut score.
- Cuts that leave no bar to play are refused.
- The markings assume that a player remembers only the signs that they took. So a repeat, a Fine or
  a To Coda that a jump has put out of step gets a mark of its own, and a sign that's never reached
  gets none.
