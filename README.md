# pencil

pencil is a command for an orchestra's librarian, who has to pencil the conductor's cuts into every part
before the parts are lent out. That's hard to do by hand, since one part may print a repeat that another
writes out, and a third may have a long rest there.

You describe each part's bars and signs in a text file, and list the cuts. pencil unfolds every part into
playing order, makes the cuts, and prints what to write in each part: where to jump, which repeats to
ignore and which rests to recount. The parts may be marked and numbered differently, so long as they play
the same number of bars, and the same number before each rehearsal letter that they share.

## An example

This is examples/polka.txt:
```
# The first part is the conductor's score.
part Score
  1-4 |: 5-11 [1 12a :| [2 12b
  Segno 13-20 To Coda 21-28 D.S. al Coda
  Coda 29-32

# This edition writes the repeat out.
part Oboe
  1-20 Segno rest 21-26 27-28 To Coda 29-36 D.S. al Coda
  Coda 37-40

# This one writes the D.S. out.
part Tuba
  1-4 |: rest 5-12 :| 13-20 rest 21-36 37-40

cut 12a through 11 pass 2
cut 15-18 pass 2
```

Run these commands in the project's folder, to build the program and mark those parts:
```
stet build -o tmp/pencil
tmp/pencil marks examples/polka.txt
```

The second command prints:
```
cut 12a through 11 pass 2 (8 bars)
cut 15 pass 2 through 18 pass 2 (4 bars)
Every part plays 36 of its 48 bars.
"2nd time" means the second time that a player gets there, with the cuts made.

Score
  After bar 11: ignore the repeat and jump to bar 12b (ending 2).
  After bar 14, 2nd time only: jump to bar 19.

Oboe
  After bar 11: jump to bar 20.
  In the rest at 21-26, 2nd time only: count 2 bars instead of 6.

Tuba
  After the rest at 5-12: ignore the repeat and play on to bar 13.
  In the rest at 21-36: count 12 bars instead of 16.
```

## The commands

`tmp/pencil marks FILE` prints what to pencil into each part. `tmp/pencil order FILE` prints each part's
uncut playing order, which helps you to look up a pass or to find a missing bar. FILE has to be in UTF-8,
and may be `-` for standard input. The rest of this page calls the program just `pencil`.

It exits with 1 for a mistake in the file or for parts whose lengths or letters disagree, and with 2
for a wrong command line or if it can't read or write.

## The notation

A line `part NAME` begins a part, and its bars and signs follow in page order, on as many lines as you
like. Put spaces between them. A word that begins with `#` starts a comment. Any Unicode space counts as
an ordinary one, even in a part's name. A line ends at LF, CR LF, a CR alone, U+000B, U+000C, U+0085,
U+2028 or U+2029.

| Write | For |
|-|-|
| `9`, `9-16`, `15a-16a` | bars, by the numbers printed in this part. Use letters where endings share numbers |
| `rest 9-16` | one long rest, by its bar numbers |
| `\|: 9-16 :\|` | a repeat. End it with `:\|x3` to play it three times |
| `\|: 9-15 [1 16a :\| [2 16b` | alternate endings. `[1,2` is an ending for two passes |
| `Segno`, `Fine`, `To Coda` | those signs, at their bar lines |
| `D.C.`, `D.S.` | a return, which plays on through its own sign the second time |
| `D.C. al Fine`, `D.S. al Fine` | a return that ends the piece |
| `D.C. al Coda Coda 41-48`, `D.S. al Coda Coda 41-48` | a return, and then its coda |
| `D.C. al Fine with repeats` | any return whose repeats are played again |
| `@B 9-16`, `@12 rest 17-24` | a rehearsal letter, of A to Z and 0 to 9, on the next bar or the first bar of the next rest |

A bar number that's skipped is refused. The numbers may leap ahead to go on from a longer ending, but
nothing shows where a last ending stops, so they may only do it straight after a bar with a letter. After
`|: 1-6 [1 7a-10a :|`, you can write `[2 7b 11-16`, but not `[2 7b 8-9 11-16` or `[2 7 11-16`. Bars that
are left out at that one leap aren't noticed, unless another part disagrees.

A later ending's first number isn't compared with the first ending's. After `|: 1-16 [1 17a-18a :|`, the
slips `[2 7b-18b` and `[2 18b` are accepted just as `[2 17b-18b` is, and only another part would show them.

A part may have any of the score's letters, or others, or none. If it writes a repeat or a return out,
give each letter only the first time.

Each cut has a line of its own, and names bars of the first part, which is the conductor's score. Both
of its ends are left out, except for the bar after `to`. `pass 2` is the second time that a bar is
played in the uncut score, and a bar that's only played once needs no pass. A range leaves out all
that's played from its first bar to its last, including any repeat or return between them, so check the
size that the sheet gives for it. It goes by the playing order even if it has a dash, so its numbers may
run backwards. In `1-4 |: 5-8 :| D.C.`, `cut 7-2 pass 2` takes out bars 7, 8, 1 and 2, and
`cut 2-7 pass 2` is refused, since pass 2 of bar 7 comes first.

| Write | To leave out |
|-|-|
| `cut 30`, `cut 30-33` | bars that are played once |
| `cut 9-12 pass 2` | bars 9 to 12, the second time |
| `cut 14 pass 1 through 10 pass 2` | all that's played from the one to the other |
| `cut 21 to 33` | bar 21 and all that's played after it, picking up again at bar 33 |
| `cut 4 before @C to @D`, `cut 2 after @C pass 2` | the same as with those bars' numbers |
| `cut 11 every pass`, `cut 11-12 every pass` | those bars, each time that they're played |
| `cut 11 through 12 every pass`, `cut 4 before @B to @B every pass` | likewise, but not the bar after `to` |

`every pass` comes once, at the end of the line, in place of any pass numbers. It's fine for bars that
are only played once. Unlike other cuts, its range goes along the page: it has the bars that are printed
from the one end to the other, in every ending, and follows no repeat or return. So in `|: 1-8 :| 9-12`,
`cut 7-10 every pass` leaves out 7-8 twice and 9-10 once. The sheet gives it one line, with the bars of
all passes together: `cut 7 through 10 every pass (6 bars)`.

Except in a range with a dash, a cut may name a bar by one of the score's letters. `1 after @C` is the
bar next to C's own. Count along the page, through every ending and each bar of a rest, and follow no
repeat or return. A pass is that of the bar that you count to. The sheet gives each cut by its numbers.

In the output, "take the repeat, but from bar 5" counts as having taken that sign. A plain jump
doesn't count as taking any sign, and a later sign gets its own instruction if it would lead the player
astray.

In a part that has letters, each bar or rest is followed by its place from that part's nearest letter,
as in `jump to bar 29 [4 before @C]`. It's counted as in a cut, but along that part's own page, and to
the first bar of a rest. A bar that's as near to two letters is placed after the earlier one.

## After a jump back

Nobody can know how a player counts their passes once they've obeyed an instruction with the words
"jump back". So every later choice gets an instruction, in each repeat that begins at or before the bar
that they left. A choice is each arrival at the `:|` of a repeat without endings, or at the bar line
before a repeat's first ending. If the print would lead the right way there, the instruction is a
reminder:
- At a `:|` it's `take the repeat`, or else `ignore the repeat and` with the way on: `play on to bar 9`,
  `jump to bar 29 (Coda)`, `stop` or `take the D.C.`
- Before endings it's just the way on, as in `play on to bar 5 (ending 1,3)`.

No other instruction agrees with the print. A player is still assumed to count the times that they get
to each marked bar, and where there's no instruction, to go by the signs that they've really taken:
- They always take the `:|` of an ending.
- They take a D.C. or a D.S. if they've never taken it, even while playing a later one.
- The latest return that they took still holds for its Fine, its To Coda and its repeats.
- They count a repeat's passes by the times that they've taken its `:|`, and a finished repeat stays
  finished until they take a return `with repeats`. After a jump back, that still decides a repeat that
  begins after the bar that they left, and whether a Fine or a To Coda partway through a repeat is due.
  Neither of those gets a reminder.

## What's proved and what's tested

What's proved holds for every piece, in any run that doesn't crash. The proofs begin once the file has
been read, and end before the marks are put into words. They assume that where there's no mark, a player
reads the printed signs as the section above and NOTES.md say, and src/signs.stet states those rules for
them. `stet prove` checks the proofs, and `stet test --scripts` runs the tests.

### Each part is read as it's printed

These are proved of every part that's accepted:
- Its playing order is the one that its signs give, with no bar missed or misnumbered. Unfolding it ends,
  and can only crash by running out of memory.
- Its repeats don't overlap, and each sign leads to a bar of the part. No return uses a Segno, a Fine or
  a To Coda in an ending that has a `:|`.
- No two bars have the same name, no rehearsal letter is on two bars, and a place such as `4 before @C`
  can only mean one bar. The numbers only leap ahead where a run of bars with one letter ends, and then
  to the number after an earlier bar's.

It's only tested that each bar, sign and letter is put where you wrote it, and that mistakes are refused
with their line. Made-up parts are compared with an order that's worked out another way, which also tests
src/signs.stet. With a sign left out, moved or doubled, each has to be refused, or else play all of its
bars and obey all of its signs. Files that are retyped with every kind of line end and space have to get
the same answer. What `pencil order` prints is only tested too, as are reading the file, printing and the
exit codes.

### Parts that disagree are reported before any cut is made

It's proved that parts are accepted for cutting exactly when their unfolded lengths all agree, and no two
of them first reach the same letter after different numbers of bars.

It's only tested that the report names just the parts that differ, each with the first wrong letter that
it plays.

### The orchestra leaves out just what the conductor cut

These are proved:
- Every part loses the same bars as the score, counted along its own playing order, and no others.
- A cut with `every pass` takes out just the bars that the score prints in its range, so none of them is
  ever played. Any other cut begins and ends at the bars and passes that it names. With `to`, either kind
  stops just before its second bar. A cut by letters is the same as that cut by the score's bar numbers.
- A cut that names the same pass at both ends, as `cut 9-12 pass 2` does, takes out no bar on an earlier
  pass. So such cuts on pass 2 or later leave the score's whole first pass intact. Other cuts, such as
  `cut 3 through 7 pass 2`, may take out bars of the first pass.
- Cuts that follow the rules here and in NOTES.md are accepted, so long as they leave a bar to play.

Reading a cut's line is only tested, including where `every pass` may stand in it. So are the numbers of
bars at the top of the sheet, and that the cuts which a refusal suggests leave out the bars that were
asked for.

### A player who follows the marks stays with the orchestra

These are proved:
- A player who obeys the marks, and the printed signs where there's no mark, plays just the bars that
  are left, in order, and then stops. They never jump into or out of the middle of a long rest. They
  count just the bars that are left of it, and never more than are printed.
- Once they've jumped back, they meet a mark at every choice in each repeat that begins at or before
  the bar that they left. So however they count their passes, they never decide alone whether to take
  that repeat, or which of its endings.
- No other mark that they meet sends them where the print would lead anyway, and each is right about the
  sign that's due there. With no cuts, no part gets any marks.
- In a part that has letters, every bar gets a place such as `4 before @C` that counts out to that very
  bar. It's from the nearest letter, and says "after" in a tie.

The wording of the marks is only tested, including "2nd time only", "ignore the repeat", "jump back", the
reminders and which bar a place is printed beside. A separate test player reads the printed instructions
for random parts and cuts. It has to play the right bars, need every instruction, be told at each choice
after reading "jump back", find each sign that one names, and count out each place in square brackets.
It's also only tested that a cut inside a long rest just changes its count, and adds no jump.

## Limits

Only lengths and letters are compared, so two slips in one part that cancel out aren't noticed, unless
a letter that it shares is first reached between them.

Outside unfolding, indexes and arithmetic are checked as the program runs, so a bug there would stop it.

100 parts of 100,000 bars with 1,000 cuts take a few seconds at most, even with 5,000 letters in each.
Memory grows by about 160 bytes for each bar of the playing order, and by about 50 more for each further
part. There's no longest piece, so a slip such as `1-400000000` makes `pencil marks` run out of memory,
unless another part disagrees.
