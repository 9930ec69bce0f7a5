# Reviews
The bug below is fixed, and the owner has settled all ten questions. Questions 1, 5, 7 and 10 changed
the program, and the others left it as it was.

## 2027-01-08, at 4283492
No bug was found.

### What was tried
- 20,000 random pieces with repeats, endings, returns, rests and letters, in up to seven differently
  marked parts, with overlapping cuts on one pass and on every pass. A player written for this review
  followed the 16,813 sheets, by the assumptions in NOTES.md, and played the right bars. The sizes and
  the places in square brackets were right too. The other files were rightly refused.
- 30,000 files without `every pass`, most with a word dropped, added or moved. None crashed, each
  refusal gave a line, and every answer was that of 8fb6c7e, from before those words were added.
- By hand: `every pass` in the wrong place, twice, with a pass number, backwards, and across endings, a
  D.C. and a coda. Also the same cut twice, the largest numbers, names and comments that look like cuts,
  and the 15 given cases.
- An empty file, a doubled one, a link, a pipe, a folder, a byte order mark, CR LF, bad UTF-8, control
  characters, a full disk, and the program's own output as its input.
- 100 parts of 100,000 bars, with 5,000 letters each and 1,000 cuts on every pass: 0.9 s and 541 MB.

### For the owner to decide
README.md or NOTES.md allows each of these, but they could hurt a user. The worst is first.

1. **Should a repeat get a mark after a pencilled jump back?** In
   `|: 1-8 :| 9-16 Fine 17-24 D.C. al Fine with repeats`, take `cut 24` and `cut 1-8 pass 4`. The only
   marks are "After bar 23: jump back to bar 1" and "After bar 16, 2nd time only: stop". Nothing shows
   the second cut, as a finished repeat is assumed to stay finished. A player who sees "with repeats"
   and takes it again ends up 8 bars behind.
2. **Is a range with `every pass` meant to go along the page?** This is the open question in NOTES.md.
   In `1-4 To Coda 5-8 D.C. al Coda Coda 9-12`, `cut 7 to 9` jumps from bar 6 to the coda (6 bars). With
   `every pass` it jumps from bar 6 back to bar 1 (2 bars), though 7 and 9 are each played just once.
3. **Should a cut that names only pass 2 be able to take out the first pass?** In
   `1-4 |: 5-12 :| 13-16`, `cut 3-7 pass 2` is refused. But `cut 3 through 7 pass 2` takes out 13 bars,
   with all of 5-12 pass 1, and only its size shows that. A cut by letters has no form with a dash.
4. **Should parts that share no letter get a warning?** A score of `|: 1-8 :| 9-16` and a part that's
   mistyped as `1-8 |: 9-16 :|` are accepted. `cut 3 pass 2` then takes out that part's bar 11.
5. **Should a CR alone end a line?** It counts as a space, so in a file with mixed line ends, `# note`,
   a CR and `cut 3` are all one comment. The sheet says "Nothing to mark", and the exit code is 0.
6. **Should there be a longest piece?** A score of `1-4000000` takes 590 MB, so a slip of `1-400000000`
   would need about 60 GB. That wasn't run alone. Beside a part that disagrees, it's reported at once.

## 2027-01-09, at 94f311c
One small bug was found. The six questions above are still open.

### Bug: a longer first ending still hides a missing bar, even inside the next repeat
```
part Score
  |: 1-6 [1 7a-10a :| [2 7b
  |: 8-9 11-16 :|
cut 9-11 every pass
```
- **The right answer** is exit code 1, with `line 3: Score: bar 10 is missing before 11-16`. NOTES.md
  refuses a skipped number, and only lets the numbers leap after a shorter ending. Here they've already
  gone on from that ending, at 8, and the leap is in the middle of another repeat. The same slip is
  refused with `8 10-16`, or if the first ending is `7a-8a`.
- **What it did:** it exits with 0, and prints `cut 9 through 11 every pass (4 bars)` and "Every part
  plays 29 of its 33 bars". With bar 10 typed, those are 6 and 35. `pencil order` accepts it too, and
  `|: 8-9 :| 11-16` is accepted as well.
- The harm is small, since another part that's typed rightly would disagree in length.

### What was tried
The last review mostly tried the cuts, so this one began with which parts are accepted.
- 270,000 runs of bars and signs: every one of up to five that isn't wrong before its last sign, a sample
  of up to 14, and those with a sign added, dropped or moved. They were compared with a reader written
  from README.md and NOTES.md. The same 132,137 were accepted, and `pencil order` gave the same bars,
  passes and positions. Each of the others was refused with a line.
- Every cut with pass numbers, by `through`, `to` or a dash, in five short pieces: 3,147 in all. A
  written-out part lost the right bars, as it did with the two cuts that each of 129 refusals suggested.
- By hand: bar numbers around endings, odd spaces, names and counts, UTF-16, and wrong command lines.
- examples/polka.txt cut short at every byte, a named pipe, a file name that isn't UTF-8, closed input
  and output, and a writer and a reader that each stall for 75 s.
- 10,000 cuts, 2,000 endings, 1,000 returns, 20,000 parts, and 500,000 bars on one line. Each took 0.2 s
  or less.

### For the owner to decide
The worst is first.

7. **Should an ending always get a mark after a pencilled jump back?** This is like 1, but for endings. In
   `|: 1-4 [1,3 5 :| [2 6 :| [4 7`, `cut 5 pass 1 through 6` marks bar 4 for the 1st and 3rd times only.
   The 2nd time, the player is meant to take ending 1, as they haven't yet taken a `:|`. One who counts
   their times through takes ending 2, and plays bar 6 while a written-out part plays bar 5.
8. **Should a later ending's first number be checked?** For `|: 1-16 [1 17a-18a :| [2 17b-18b 19-24`, the
   slips `[2 7b-18b` and `[2 18b` are both accepted. They give 52 and 41 bars instead of 42, which only
   another part would show.
9. **Should a range with a dash be able to run backwards?** In `1-4 |: 5-8 :| D.C.`, `cut 2-7 pass 2` is
   refused, as pass 2 of bar 7 comes first. But `cut 7-2 pass 2` is accepted, and takes out 7, 8, 1 and 2.
10. **Should a no-break space count as a space?** With one after the `:|` of `|: 1-8 :| 9-16`, as in
    pasted text, the refusal is `can't read ":| 9-16"`. It shows nothing that looks wrong.
