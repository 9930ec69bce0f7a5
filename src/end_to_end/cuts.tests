// Cuts that take out one stretch of the playing order.

import server/scenarios
import ../main { run_on_file, sheet_for, sheet_in }

with scenarios

test "marks translates a cut for each differently marked part" {
  input = """
    part Score
    |: 1-7 [1 8a :| [2 8b Segno 9-12 To Coda 13-16 D.S. al Coda Coda 17-18
    part Oboe
    1-30
    part Tuba
    |: rest 1-8 :| rest 9-20 21-22
    cut 3-4 pass 2
    cut 11 pass 2 through 17
    """
  expect sheet_in(run_on_file("marks", input)) == """
    cut 3 pass 2 through 4 pass 2 (2 bars)
    cut 11 pass 2 through 17 (3 bars)
    Every part plays 25 of its 30 bars.

    Score
      After bar 2, 2nd time only: jump to bar 5.
      After bar 10, 2nd time only: jump to bar 18.

    Oboe
      After bar 10: jump to bar 13.
      After bar 26: jump to bar 30.

    Tuba
      In the rest at 1-8, 2nd time only: count 6 bars instead of 8.
      In the rest at 9-20: count 10 bars instead of 12.
      After the rest at 9-20: jump to bar 22.

    """
}

test "a cut to a first-pass bar may begin on the second pass" {
  input = """
    part Score
      |: @A 1-8 :| @B 9-16 @C 17-20
    cut 6 pass 2 to 4 after @B
    """
  expect sheet_for(input) == """
    cut 6 pass 2 to 13 (7 bars)
    Every part plays 21 of its 28 bars.

    Score
      After bar 5 [4 after @A], 2nd time only: jump to bar 13 [4 after @B].

    """
}
