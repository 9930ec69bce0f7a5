// Parts whose lengths or letters disagree are reported before any cut is made.

import server/scenarios { CommandResult }
import ../main { refusal_for, run_pencil }

with scenarios

const uneven = "part Score\n1-4 :|\npart Oboe\n1-4\npart Viola\n1-8\npart Tuba\nrest 1-9\n"
const uneven_report = """
  pencil: the parts' unfolded lengths disagree, so no cut was made
    Score plays 8 bars
    Oboe plays 4 bars, 4 fewer
    Tuba plays 9 bars, 1 more

  """

test "order lists parts that disagree, and then reports them" {
  outcome = run_pencil("order -", uneven)
  expect outcome.exit_code == 1 and outcome.stderr == uneven_report
  expect outcome.stdout.contains("Oboe: 4 bars\n")
}

test "parts that disagree are reported before any cut is looked at" {
  expect run_pencil("marks -", uneven + each("cut 1 pass 2", "cut 99", "cut @Z"))
    == CommandResult { exit_code: 1, stderr: uneven_report }
  expect refusal_for("part Score\n  1-4 :|\npart Oboe\n  1-4\ncut 99\n")
    .contains("Oboe plays 4 bars, 4 fewer")
}

test "a slip of billions of bars is reported like any other" {
  outcome = run_pencil("marks -", "part Score\n1-4000000000 :|\npart Oboe\n1-4")
  expect outcome.exit_code == 1 and outcome.stderr.contains("Score plays 8000000000 bars")
}

test "parts that agree only in length are reported by both commands" {
  input = "part Score\n  |: 1-8 :| @B 9-16\npart Oboe\n  1-8 |: @B 9-16 :|\ncut 10-11\n"
  stderr = """
    pencil: the parts' rehearsal letters disagree, so no cut was made
      Oboe reaches @B after 8 bars, but Score after 16

    """
  expect run_pencil("marks -", input) == CommandResult { exit_code: 1, stderr }
  expect run_pencil("order -", input) == CommandResult {
    exit_code: 1,
    stdout: """
      Score: 24 bars
         1: 1-8
         9: 1-8 pass 2
        17: 9-16

      Oboe: 24 bars
         1: 1-16
        17: 9-16 pass 2

      """,
    stderr,
  }
}

test "letters help to find a missing bar, even if the score lacks them" {
  input = """
    part Score
      1-8 @A 9-16 17-24
    part Flute
      1-8 @A 9-16 @B 17-20 @C 21-24
    part Horn
      1-8 @A rest 9-15 @B 16-19 @C 20-23
    """
  expect run_pencil("order -", input) == CommandResult {
    exit_code: 1,
    stdout: "Score: 24 bars\n   1: 1-24\n\nFlute: 24 bars\n   1: 1-24\n\nHorn: 23 bars\n   1: 1-23\n",
    stderr: """
      pencil: the parts' unfolded lengths disagree, so no cut was made
        Score plays 24 bars
        Horn plays 23 bars, 1 fewer
        Horn reaches @B after 15 bars, but Flute after 16

      """,
  }
}

test "a letter that's billions of bars out is reported like any other" {
  outcome = run_pencil("marks -", "part Score\n1-4000000000 :| @A 4000000001\npart Oboe\n@A 1")
  expect outcome.exit_code == 1 and outcome.stderr.contains("but Score after 8000000000\n")
}
