// These tests run the real main on a simulated machine.
import server/scenarios { CommandResult, run_command, write_file }

fn with_tool(scene: fn()) { scenarios.run(main, autostart: false, scene) }

test "order lists each part's bars as they're played" with scenarios {
  with_tool(() => {
    write_file("in", "part Score\n1-2 |: 3-4 [1 5a :| [2 5b 6-7\npart Tuba\nrest 1-9 10")
    expect run_command("order in") == CommandResult {
      stdout: """
        Score: 10 bars
           1: 1-4
           5: 5a
           6: 3-4 pass 2
           8: 5b
           9: 6-7

        Tuba: 10 bars
           1: 1-10

        """,
    }
  })
}

const uneven = "part Score\n1-4 :|\npart Oboe\n1-4\npart Viola\n1-8\npart Tuba\nrest 1-9\n"
const uneven_report = """
  pencil: the parts' unfolded lengths disagree, so no cut was made
    Score plays 8 bars
    Oboe plays 4 bars, 4 fewer
    Tuba plays 9 bars, 1 more

  """

test "order lists parts that disagree, and then reports them" with scenarios {
  with_tool(() => {
    outcome = run_command("order -", input: uneven)
    expect outcome.exit_code == 1 and outcome.stderr == uneven_report
    expect outcome.stdout.contains("Oboe: 4 bars\n")
  })
}

test "a mistake in the file exits with 1, and a file that can't be read with 2" with scenarios {
  with_tool(() => {
    expect run_command("order -", input: "part Oboe\n1-4\n6-8") == CommandResult {
      exit_code: 1,
      stderr: "pencil: line 3: Oboe: bar 5 is missing before 6-8\n",
    }

    write_file("latin2", concat(["\npart Lesn", [0xed]]))
    expect run_command("order latin2")
      == CommandResult { exit_code: 1, stderr: "pencil: line 2: this line isn't UTF-8\n" }
    expect run_command("order none")
      == CommandResult { exit_code: 2, stderr: "pencil: none: no such file or folder\n" }
    expect run_command("").exit_code == 2
  })
}

test "marks translates a cut for each differently marked part" with scenarios {
  with_tool(() => {
    write_file(
      "in",
      """
        part Score
        |: 1-7 [1 8a :| [2 8b Segno 9-12 To Coda 13-16 D.S. al Coda Coda 17-18
        part Oboe
        1-30
        part Tuba
        |: rest 1-8 :| rest 9-20 21-22
        cut 3-4 pass 2
        cut 11 pass 2 through 17
        """,
    )
    expect run_command("marks in") == CommandResult {
      stdout: """
        cut 3 pass 2 through 4 pass 2 (2 bars)
        cut 11 pass 2 through 17 (3 bars)
        Every part plays 25 of its 30 bars.
        "2nd time" means the second time that a player gets there, with the cuts made.

        Score
          After bar 2, 2nd time only: jump to bar 5.
          After bar 10, 2nd time only: jump to bar 18.

        Oboe
          After bar 10: jump to bar 13.
          After bar 26: jump to bar 30.

        Tuba
          In the rest at 1-8, 2nd time only: count 6 bars instead of 8.
          In the rest at 9-20: count 10 bars instead of 12.
          After the rest at 9-20: jump to bar 22.

        """,
    }
  })
}

test "parts that disagree are reported before any cut is looked at" with scenarios {
  with_tool(() => {
    expect run_command("marks -", input: uneven + each("cut 1 pass 2", "cut 99"))
      == CommandResult { exit_code: 1, stderr: uneven_report }
  })
}

test "a slip of billions of bars is reported like any other" with scenarios {
  with_tool(() => {
    outcome = run_command("marks -", input: "part Score\n1-4000000000 :|\npart Oboe\n1-4")
    expect outcome.exit_code == 1 and outcome.stderr.contains("Score plays 8000000000 bars")
  })
}

test "parts that agree only in length are reported by both commands" with scenarios {
  with_tool(() => {
    input = "part Score\n  |: 1-8 :| @B 9-16\npart Oboe\n  1-8 |: @B 9-16 :|\ncut 10-11\n"
    stderr = """
      pencil: the parts' rehearsal letters disagree, so no cut was made
        Oboe reaches @B after 8 bars, but Score after 16

      """
    expect run_command("marks -", input: input) == CommandResult { exit_code: 1, stderr }
    expect run_command("order -", input: input) == CommandResult {
      exit_code: 1,
      stdout: """
        Score: 24 bars
           1: 1-8
           9: 1-8 pass 2
          17: 9-16

        Oboe: 24 bars
           1: 1-16
          17: 9-16 pass 2

        """,
      stderr,
    }
  })
}

test "letters help to find a missing bar, even if the score lacks them" with scenarios {
  with_tool(() => {
    input = """
      part Score
        1-8 @A 9-16 17-24
      part Flute
        1-8 @A 9-16 @B 17-20 @C 21-24
      part Horn
        1-8 @A rest 9-15 @B 16-19 @C 20-23
      """
    expect run_command("order -", input: input) == CommandResult {
      exit_code: 1,
      stdout: "Score: 24 bars\n   1: 1-24\n\nFlute: 24 bars\n   1: 1-24\n\nHorn: 23 bars\n   1: 1-23\n",
      stderr: """
        pencil: the parts' unfolded lengths disagree, so no cut was made
          Score plays 24 bars
          Horn plays 23 bars, 1 fewer
          Horn reaches @B after 15 bars, but Flute after 16

        """,
    }
  })
}

test "a letter that's billions of bars out is reported like any other" with scenarios {
  with_tool(() => {
    outcome =
      run_command("marks -", input: "part Score\n1-4000000000 :| @A 4000000001\npart Oboe\n@A 1")
    expect outcome.exit_code == 1 and outcome.stderr.contains("but Score after 8000000000\n")
  })
}
