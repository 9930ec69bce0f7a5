// Rehearsal letters, in cuts and on the sheet.

import server/scenarios
import ../main { refusal_for, sheet_for }

with scenarios

test "a cut by letters is placed in each part that has them" {
  input = """
    part Score
      1-8 @A 9-16 @B 17-24 @C 25-32 @D 33-40
    part Horn
      rest 1-8 @A 9-16 @B rest 17-24 @C 25-32 @D rest 33-36 37-40
    part Timpani
      1-40
    cut 4 before @C to @D
    """
  expect sheet_for(input) == """
    cut 21 to 33 (12 bars)
    Every part plays 28 of its 40 bars.

    Score
      After bar 20 [3 after @B]: jump to bar 33 [@D].

    Horn
      In the rest at 17-24 [@B]: count 4 bars instead of 8.
      After the rest at 17-24 [@B]: jump to the rest at 33-36 [@D].

    Timpani
      After bar 20: jump to bar 33.

    """
}

test "letters are counted on each part's own page, whatever it writes out" {
  input = """
    part Score
      1-4 @A |: 5-11 [1 12a :| [2 12b
      @B Segno 13-20 To Coda @C 21-28 D.S. al Coda
      Coda @D 29-32
    part Oboe
      1-4 @A 5-20 Segno @B rest 21-26 27-28 To Coda @C 29-36 D.S. al Coda
      @D Coda 37-40
    part Tuba
      1-4 |: @A rest 5-12 :| @B 13-20 rest 21-36 @D 37-40
    cut 2 before @B to 1 before @B
    cut 4 after @B pass 2 to @D
    """
  expect sheet_for(input) == """
    cut 12a to 12b (8 bars)
    cut 17 pass 2 to 29 (4 bars)
    Every part plays 36 of its 48 bars.

    Score
      After bar 11 [3 before @B]: ignore the repeat and jump to bar 12b [1 before @B] (ending 2).
      After bar 16 [3 after @B], 2nd time only: jump to bar 29 [@D] (Coda).

    Oboe
      After bar 11 [6 after @A]: jump to bar 20 [1 before @B].
      In the rest at 21-26 [@B], 2nd time only: count 4 bars instead of 6.
      After the rest at 21-26 [@B], 2nd time only: jump to bar 37 [@D] (Coda).

    Tuba
      After the rest at 5-12 [@A]: ignore the repeat and play on to bar 13 [@B].
      In the rest at 21-36 [8 after @B]: count 12 bars instead of 16.

    """
}

test "letters may be numbers, and parts may begin at different bars" {
  input = """
    part Score
      0-2 @1 3-10 @2 rest 11-14 15-18 @aa 19-24
    part Viola
      1-11 @2 12-25
    cut 0 to @1
    cut 1 after @2 through 4 after @2
    cut @AA
    cut 5 AFTER @Aa
    """
  expect sheet_for(input) == """
    cut 0 to 3 (3 bars)
    cut 12 through 15 (4 bars)
    cut 19 (1 bar)
    cut 24 (1 bar)
    Every part plays 16 of its 25 bars.

    Score
      Start at bar 3 [@1].
      In the rest at 11-14 [@2]: count 1 bar instead of 4.
      After the rest at 11-14 [@2]: jump to bar 16 [3 before @AA].
      After bar 18 [1 before @AA]: jump to bar 20 [1 after @AA].
      After bar 23 [4 after @AA]: stop.

    Viola
      Start at bar 4 [8 before @2].
      After bar 12 [@2]: jump to bar 17 [5 after @2].
      After bar 19 [7 after @2]: jump to bar 21 [9 after @2].
      After bar 24 [12 after @2]: stop.

    """
}

test "a mistake with a letter is refused with its line" {
  expect refusal_for("part Score\n  @A 1-8\n  @B 9-16\n  @a 17-24\n")
    == "pencil: line 4: Score: @A is already on an earlier bar\n"
  expect refusal_for("part Score\n1-8\ncut 1\ncut @A\ncut 9")
    == "pencil: line 4: the score has no letter @A\n"
  expect refusal_for("part Score\n  |: @A 1-8 :| |: @B 9-16 :|\ncut @A pass 2 to @B pass 2\n")
    == "pencil: line 3: this cut would reach an earlier pass, at bar 16 pass 1. If that's meant, write "
      + "\"cut 1 pass 2 to 16 pass 1\" and \"cut 16 pass 1 to 9 pass 2\"\n"
}
