// After a jump back, each choice gets an instruction.

import server/scenarios
import ../main { sheet_for }

with scenarios

test "after a jump back, a player is told not to repeat again" {
  input = """
    part Score
      |: 1-8 :| 9-16 Fine 17-24 D.C. al Fine with repeats
    part Oboe
      1-56
    cut 24
    cut 1-8 pass 4
    """
  expect sheet_for(input) == """
    cut 24 (1 bar)
    cut 1 pass 4 through 8 pass 4 (8 bars)
    Every part plays 47 of its 56 bars.

    Score
      After bar 8, 3rd time only: ignore the repeat and play on to bar 9.
      After bar 16, 2nd time only: stop.
      After bar 23: jump back to bar 1.

    Oboe
      After bar 31: jump to bar 33.
      After bar 40: jump to bar 49.

    """
}

test "after a jump back, a player is told which ending to take" {
  input = """
    part Score
      |: 1-4 [1,3 5 :| [2 6 :| [4 7
    part Oboe
      1-20
    cut 5 pass 1 through 6
    """
  expect sheet_for(input) == """
    cut 5 pass 1 through 6 (6 bars)
    Every part plays 14 of its 20 bars.

    Score
      After bar 4, 1st time only: jump back to bar 1.
      After bar 4, 2nd time only: play on to bar 5 (ending 1,3).
      After bar 4, 3rd time only: ignore the repeat and jump to bar 7 (ending 4).

    Oboe
      After bar 4: jump to bar 11.

    """
}

test "a jump back in place of a D.C. marks each part's own repeat or endings" {
  input = """
    part Score
      |: 1-7 [1 8a :| [2 8b @A 9-16 Fine @B 17-24 D.C. al Fine
    part Horn
      |: rest 1-8 :| @A 9-16 Fine @B 17-24 D.C. al Fine
    cut 21-24
    """
  expect sheet_for(input) == """
    cut 21 through 24 (4 bars)
    Every part plays 44 of its 48 bars.

    Score
      After bar 7 [3 before @A], 3rd time only: jump to bar 8b [1 before @A] (ending 2).
      After bar 16 [1 before @B], 2nd time only: stop.
      After bar 20 [3 after @B]: jump back to bar 1 [9 before @A].

    Horn
      After the rest at 1-8 [8 before @A], 3rd time only: ignore the repeat and play on to bar 9 [@A].
      After bar 16 [1 before @B], 2nd time only: stop.
      After bar 20 [3 after @B]: jump back to the rest at 1-8 [8 before @A].

    """
}

test "a repeat that begins after the bar that a player left gets no mark" {
  input = """
    part Score
      |: 1-8 :|x3 |: 9-12 :|
    cut 7-8 pass 1
    """
  expect sheet_for(input) == """
    cut 7 pass 1 through 8 pass 1 (2 bars)
    Every part plays 30 of its 32 bars.

    Score
      After bar 6, 1st time only: jump back to bar 1.
      After bar 8, 1st time only: take the repeat.
      After bar 8, 2nd time only: ignore the repeat and play on to bar 9.

    """
}

test "taking a repeat or a D.S. from a later bar is no jump back, so no reminder follows" {
  input = """
    part Score
      1-2 |: 3-8 :| Segno 9-12 To Coda 13-16 D.S. al Coda Coda 17-20
    part Tuba
      rest 1-14 15-30
    cut 3-4 pass 2
    cut 9-10 pass 2
    """
  expect sheet_for(input) == """
    cut 3 pass 2 through 4 pass 2 (2 bars)
    cut 9 pass 2 through 10 pass 2 (2 bars)
    Every part plays 26 of its 30 bars.

    Score
      After bar 8, 1st time only: take the repeat, but from bar 5.
      After bar 16: take the D.S., but from bar 11.

    Tuba
      In the rest at 1-14: count 12 bars instead of 14.
      After bar 22: jump to bar 25.

    """
}

test "after a jump back, a player is told what to do at each arrival at a :|" {
  input = """
    part Score
      |: 1-4 :| D.C. with repeats
    part Oboe
      1-16
    cut 4 pass 1
    """
  expect sheet_for(input) == """
    cut 4 pass 1 (1 bar)
    Every part plays 15 of its 16 bars.

    Score
      After bar 3, 1st time only: jump back to bar 1.
      After bar 4, 1st time only: take the repeat.
      After bar 4, 2nd time only: ignore the repeat and take the D.C.
      After bar 4, 3rd time only: ignore the repeat and stop.

    Oboe
      After bar 3: jump to bar 5.

    """
}

test "a Fine partway through a repeat gets no reminder" {
  input = """
    part Score
      |: 1-2 Fine 3-4 :| 5-6 D.C. al Fine with repeats
    cut 4 pass 1
    """
  expect sheet_for(input) == """
    cut 4 pass 1 (1 bar)
    Every part plays 15 of its 16 bars.

    Score
      After bar 3, 1st time only: jump back to bar 1.
      After bar 4, 1st time only: ignore the repeat and play on to bar 5.
      After bar 4, 2nd time only: take the repeat.

    """
}
