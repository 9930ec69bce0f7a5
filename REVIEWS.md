# Reviews

## 2027-01-08, at 4283492
No bug was found.

### What was tried
- 20,000 random pieces with repeats, endings, returns, rests and letters, in up to seven differently
  marked parts, with overlapping cuts on one pass and on every pass. A player written for this review
  followed the 16,813 sheets, by the assumptions in NOTES.md, and played the right bars. The sizes and
  the places in square brackets were right too. The other files were rightly refused.
- 30,000 files without `every pass`, most with a word dropped, added or moved. None crashed, each
  refusal gave a line, and every answer was that of 8fb6c7e, from before those words were added.
- By hand: `every pass` in the wrong place, twice, with a pass number, backwards, and across endings, a
  D.C. and a coda. Also the same cut twice, the largest numbers, names and comments that look like cuts,
  and the 15 given cases.
- An empty file, a doubled one, a link, a pipe, a folder, a byte order mark, CR LF, bad UTF-8, control
  characters, a full disk, and the program's own output as its input.
- 100 parts of 100,000 bars, with 5,000 letters each and 1,000 cuts on every pass: 0.9 s and 541 MB.

### For the owner to decide
README.md or NOTES.md allows each of these, but they could hurt a user. The worst is first.

1. **Should a repeat get a mark after a pencilled jump back?** In
   `|: 1-8 :| 9-16 Fine 17-24 D.C. al Fine with repeats`, take `cut 24` and `cut 1-8 pass 4`. The only
   marks are "After bar 23: jump back to bar 1" and "After bar 16, 2nd time only: stop". Nothing shows
   the second cut, as a finished repeat is assumed to stay finished. A player who sees "with repeats"
   and takes it again ends up 8 bars behind.
2. **Is a range with `every pass` meant to go along the page?** This is the open question in NOTES.md.
   In `1-4 To Coda 5-8 D.C. al Coda Coda 9-12`, `cut 7 to 9` jumps from bar 6 to the coda (6 bars). With
   `every pass` it jumps from bar 6 back to bar 1 (2 bars), though 7 and 9 are each played just once.
3. **Should a cut that names only pass 2 be able to take out the first pass?** In
   `1-4 |: 5-12 :| 13-16`, `cut 3-7 pass 2` is refused. But `cut 3 through 7 pass 2` takes out 13 bars,
   with all of 5-12 pass 1, and only its size shows that. A cut by letters has no form with a dash.
4. **Should parts that share no letter get a warning?** A score of `|: 1-8 :| 9-16` and a part that's
   mistyped as `1-8 |: 9-16 :|` are accepted. `cut 3 pass 2` then takes out that part's bar 11.
5. **Should a CR alone end a line?** It counts as a space, so in a file with mixed line ends, `# note`,
   a CR and `cut 3` are all one comment. The sheet says "Nothing to mark", and the exit code is 0.
6. **Should there be a longest piece?** A score of `1-4000000` takes 590 MB, so a slip of `1-400000000`
   would need about 60 GB. That wasn't run alone. Beside a part that disagrees, it's reported at once.
