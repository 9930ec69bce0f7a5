// Cuts that end with "every pass".

import server/scenarios
import ../main { refusal_for, sheet_for }

with scenarios

test "a cut on every pass is marked once in a repeat, and twice where that's written out" {
  input = """
    part Score
      |: 1-8 :| 9-12
    part Oboe
      1-20
    cut 3-4 every pass
    """
  expect sheet_for(input) == """
    cut 3 through 4 every pass (4 bars)
    Every part plays 16 of its 20 bars.

    Score
      After bar 2, every time: jump to bar 5.

    Oboe
      After bar 2: jump to bar 5.
      After bar 10: jump to bar 13.

    """
}

test "a cut by letters is made on every pass, and after the D.C. too" {
  input = """
    part Score
      |: 1-8 :| @A |: 9-20 @B 21-28 :| Fine
      @C |: 29-36 :| D.C. al Fine
    part Horn
      |: 1-8 :| @A |: rest 9-20 @B 21-28 :| Fine
      @C rest 29-44 D.C. al Fine
    cut 4 before @B to @B every pass
    """
  expect sheet_for(input) == """
    cut 17 to 21 every pass (12 bars)
    Every part plays 88 of its 100 bars.

    Score
      After bar 16 [5 before @B], every time: jump to bar 21 [@B].

    Horn
      In the rest at 9-20 [@A], every time: count 8 bars instead of 12.

    """
}

test "a cut on every pass gives its bars on all passes together, even if there's only one" {
  input = """
    part Score
      |: 1-4 :|x3 5-10
    cut 2 EVERY Pass
    cut 7 through 8 every pass
    """
  expect sheet_for(input) == """
    cut 2 every pass (3 bars)
    cut 7 through 8 every pass (2 bars)
    Every part plays 13 of its 18 bars.

    Score
      After bar 1, every time: jump to bar 3.
      After bar 6: jump to bar 9.

    """
}

test "a cut on every pass may overlap a cut on one of them" {
  input = """
    part Score
      1-4 Segno 5-16 To Coda 17-20 D.S. al Coda
      Coda 21-24
    part Tuba
      1-4 rest 5-32 33-36
    cut 9-10 every pass
    cut 10-12 pass 2
    """
  expect sheet_for(input) == """
    cut 9 through 10 every pass (4 bars)
    cut 10 pass 2 through 12 pass 2 (3 bars)
    Every part plays 30 of its 36 bars.

    Score
      After bar 8, 1st time only: jump to bar 11.
      After bar 8, 2nd time only: jump to bar 13.

    Tuba
      In the rest at 5-32: count 22 bars instead of 28.

    """
}

test "a mistake in a cut on every pass is refused with its line" {
  start = "part Score\n  |: 1-8 :| 9-12\ncut 5-6 every pass\n"
  expect refusal_for("{start}cut 2 pass 1 through 3 every pass\n")
    == "pencil: line 4: a cut with \"every pass\" can't have a pass number as well\n"
  expect refusal_for("{start}cut 2 every pass through 3\n")
    == "pencil: line 4: \"every pass\" comes once, at the end of the line\n"
  expect refusal_for("part Score\n  |: 1-4 :|\ncut 1-4 every pass\n")
    == "pencil: line 3: the cuts leave nothing to play\n"
}
