// These tests run the real main on a simulated machine.
import server/scenarios { CommandResult, run_command, write_file }

fn with_tool(scene: fn()) { scenarios.run(main, autostart: false, scene) }

test "order lists each part's bars as they're played" with scenarios {
  with_tool(() => {
    write_file("in", "part Score\n1-2 |: 3-4 [1 5a :| [2 5b 6-7\npart Tuba\nrest 1-9 10")
    expect run_command("order in") == CommandResult {
      stdout: """
        Score: 10 bars
           1: 1-4
           5: 5a
           6: 3-4 pass 2
           8: 5b
           9: 6-7

        Tuba: 10 bars
           1: 1-10

        """,
    }
  })
}

const uneven = "part Score\n1-4 :|\npart Oboe\n1-4\npart Viola\n1-8\npart Tuba\nrest 1-9\n"
const uneven_report = """
  pencil: the parts' unfolded lengths disagree, so no cut was made
    Score plays 8 bars
    Oboe plays 4 bars, 4 fewer
    Tuba plays 9 bars, 1 more

  """

test "order lists parts that disagree, and then reports them" with scenarios {
  with_tool(() => {
    outcome = run_command("order -", input: uneven)
    expect outcome.exit_code == 1 and outcome.stderr == uneven_report
    expect outcome.stdout.contains("Oboe: 4 bars\n")
  })
}

test "a mistake in the file exits with 1, and a file that can't be read with 2" with scenarios {
  with_tool(() => {
    expect run_command("order -", input: "part Oboe\n1-4\n6-8") == CommandResult {
      exit_code: 1,
      stderr: "pencil: line 3: Oboe: bar 5 is missing before 6-8\n",
    }

    write_file("latin2", concat(["\npart Lesn", [0xed]]))
    expect run_command("order latin2")
      == CommandResult { exit_code: 1, stderr: "pencil: line 2: this line isn't UTF-8\n" }
    expect run_command("order none")
      == CommandResult { exit_code: 2, stderr: "pencil: none: no such file or folder\n" }
    expect run_command("").exit_code == 2
  })
}
