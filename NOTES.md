# Notes

## Rules that must always hold
1. Following the new markings, every part plays the same sequence of bars.
2. The orchestra leaves out the bars that the conductor cut, and no others, whether the cut names them
   by numbers or by letters. So a bar that's cut on every pass is never played.
3. A cut on the second pass leaves the first pass intact.
4. Parts that disagree are reported before any cut is made, whether it's in their unfolded lengths or in
   the point in the music where they first reach a letter.
5. Nobody is told to jump from or to the middle of a long rest. The rest is recounted.
6. A sign or a cut that doesn't make sense is refused with its line, and never guessed at.
7. A place in square brackets, counted out in that part, is the very bar named beside it.
8. After a jump back, a player never has to decide alone whether to take a repeat that they've gone
   back to, or which of its endings.
9. The kinds of line end and space in a file never change its answer.

## Other rules

### Words and names
- Words of the notation, the letters of bars and rehearsal letters may be in upper or lower case, and a
  range may use an en dash. Rehearsal letters are printed in capitals.
- A space is what Unicode calls white space, so U+200B, the zero-width space, isn't one.
- A part's name is printed with one ordinary space between its words. Two parts can't have the same
  name, however its accents were typed.

### Bars and letters
- A part may begin at any bar number, such as 0 for an upbeat, and the numbers have to fit in 32 bits.
  Only bars with different letters may share a number. The one leap that README.md allows can't be
  within a run of bars with one letter.
- A rehearsal letter goes on the next bar whatever signs stand between, but can't split a sign's words
  or follow `rest`. It's a name and not a number, so `@1` and `@01` differ. One that's twice in a part,
  is the second on its bar or has no bar after it is refused on its own line.
- Each letter is compared with the first part in the file that has it. The report has one line for each
  part that differs, about the first such letter that it plays. Those lines follow any report of lengths.

### Repeats and returns
- Repeats don't nest, and only a part's first repeat may leave out its `|:`. A number of passes has
  to fit in 16 bits.
- A repeat's endings name each pass once. The last ending is for the last pass alone, and has no `:|`.
- A return is taken once, and can't be inside a repeat. It refers to the nearest Segno, Fine or
  To Coda before it, and one of those that no return refers to is refused. While it's played, earlier
  returns and their signs are passed over, and so are repeats unless it says `with repeats`.
- A Fine or a To Coda inside a repeat counts on the repeat's last pass. Neither of them, nor a Segno,
  can be in an ending that has a `:|`. In the last ending, a Fine or a To Coda has to come after one of
  its bars.

### Cuts
- A cut's passes are counted for each bar by itself, so they count on after a return, and a second
  ending is on its pass 1 when it's first reached. Only a cut that names the same pass at both ends is
  refused for taking out a bar on an earlier pass. That message gives two cuts that leave out the same
  bars, though for a `through` cut they may name a pass above 65535, which can't be read.
- A cut is refused if it runs backwards, or if it picks up again with `to` at its own first bar. That
  goes by the playing order, or with `every pass`, by the page.
- A cut is refused for a letter that the score lacks, a count of 0 or a count that runs off either end
  of the score.
- Cuts may come in any order, and may touch or overlap, but have to leave a bar to play. They all refer
  to the uncut score, so one may take out the bar where another picks up, and the size that the sheet
  gives for each includes any bars that another takes out too.

### The sheet
- A repeat, a Fine or a To Coda that a jump has put out of step gets a mark of its own, and a sign
  that's never reached gets none.
- A reminder shares its line with any jump that has the same words there, and a recount doesn't stand in
  for one.
- An instruction that ends with "D.C." or "D.S." has no second period.
