# Notes

## Open questions
- **After a jump back, should a Fine or a To Coda partway through a repeat get a reminder too?** It only
  counts on the last pass, so it depends on how a player counts, but it isn't one of the choices that
  get one. In `|: 1-2 Fine 3-4 :| 5-6 D.C. al Fine with repeats`, `cut 4 pass 1` marks bar 4 each time,
  and the Fine never.

## Rules that must always hold
1. Following the new markings, every part plays the same sequence of bars.
2. The orchestra leaves out the bars that the conductor cut, and no others.
3. A cut on the second pass leaves the first pass intact.
4. Parts whose unfolded lengths disagree are reported before any cut is made.
5. Nobody is told to jump from or to the middle of a long rest. The rest is recounted.
6. A sign or a cut that doesn't make sense is refused with its line, and never guessed at.
7. No cut is made while two parts first reach the same letter at different points in the music.
8. A place in square brackets, counted out in that part, is the very bar named beside it.
9. A cut by letters leaves out the same bars as that cut by numbers.
10. A bar that's cut on every pass is never played.
11. After a jump back, a player never has to decide alone whether to take a repeat that they've gone
    back to, or which of its endings.
12. The kinds of line end and space in a file never change its answer.

## Other rules
- Words of the notation, the letters of bars and rehearsal letters may be in upper or lower case, and a
  range may use an en dash. Rehearsal letters are printed in capitals.
- A space is any character that Unicode calls white space, and that doesn't end a line. U+200B, the
  zero-width space, isn't one. A part's name is printed with one ordinary space between its words.
- A part may begin at any bar number, such as 0 for an upbeat. After that, a number that's skipped
  or used twice is refused. Bars with different letters may share a number. README.md gives the one
  leap that's allowed, which can't be within a run of bars with one letter. A bar number has to fit in
  32 bits.
- There's no longest piece. A slip such as `1-400000000` is reported if another part disagrees, but
  otherwise `pencil marks` runs out of memory.
- Two parts can't have the same name, however its accents were typed.
- Repeats don't nest, and only a part's first repeat may leave out its `|:`. A number of passes has
  to fit in 16 bits.
- A repeat's endings name each pass once. The last ending is for the last pass alone, and has no `:|`.
- A return is taken once, and can't be inside a repeat. It refers to the nearest Segno, Fine or
  To Coda before it, and one of those that no return refers to is refused. Earlier returns and their
  signs are passed over while it's played.
- Repeats aren't played after a D.C. or a D.S., unless the sign says `with repeats`.
- A Fine or a To Coda inside a repeat counts on the repeat's last pass. Neither of them, nor a Segno,
  can be in an ending that has a `:|`. In the last ending, a Fine or a To Coda has to come after one of
  its bars.
- A rehearsal letter goes on the next bar or long rest, whatever signs stand between, but can't split
  a sign's words or follow `rest`. It's a name and not a number, so `@1` and `@01` differ. One that's
  twice in a part, is the second on its bar or has no bar after it is refused on its own line.
- Each letter is compared with the first part in the file that has it, by the bars that are played
  before it's first reached. The report has one line for each part that differs, about the first such
  letter that it plays. Those lines follow any report of lengths.
- A cut is refused for a letter that the score lacks, a count of 0 or a count that runs off either end
  of the score. So is one with both a letter and a dash.
- An instruction says "after" for a bar that's as near to two letters.
- A bar's passes count on after a return, and a second ending is on its pass 1 when it's first reached.
- `cut X to Y` is refused unless Y is played later than X, or with `every pass`, is printed later.
  Another cut may still take out Y.
- A cut with `every pass` is refused if it runs backwards on the page, has those words twice or anywhere
  but at the end of its line, or has a pass number as well.
- A cut whose ends name the same pass is refused if it would take out a bar on an earlier pass. The
  message gives two cuts that leave out the same bars, to write if it was meant. For a `through` cut they
  may name a pass above 65535, which can't be read, but no music has so many.
- A cut whose ends are on two different passes is taken as written. So in `|: 1-8 :| |: 9-16 :|x3`,
  `cut 5 pass 2 through 12 pass 3` takes out all of 9-16 pass 1.
- Cuts may come in any order, and may touch or overlap. They all refer to the uncut score, and the
  size that the sheet gives for each includes any bars that another cut takes out too.
- Cuts that leave no bar to play are refused.
- The markings assume that a player remembers only the signs that they took. So a repeat, a Fine or
  a To Coda that a jump has put out of step gets a mark of its own, and a sign that's never reached
  gets none.
- "Take the repeat, but from bar 5" isn't a jump back, so no reminders follow from it. A reminder shares
  its line with any jump that has the same words there, and a recount doesn't stand in for one.
- An instruction that ends with "D.C." or "D.S." has no second period.
