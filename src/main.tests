// Runs the real main on a simulated machine, for these tests and those in end_to_end/.

import server/scenarios { CommandResult, run_command, write_file }

with scenarios

pub fn run_pencil(arguments: Str, input: [u8] = []) -> CommandResult {
  var outcome = CommandResult {}
  scenarios.run(main, autostart: false, () => { outcome = run_command(arguments, input: input) })
  outcome
}

pub fn run_on_file(command: Str, contents: [u8]) -> CommandResult {
  var outcome = CommandResult {}
  scenarios.run(main, autostart: false, () => {
    write_file("piece.txt", contents)
    outcome = run_command("{command} piece.txt")
  })

  outcome
}

const legend = "\"2nd time\" means the second time that a player gets there, with the cuts made."

// Expects a run to have printed a sheet whose heading ends with the legend, and returns the rest.
pub fn sheet_in(outcome: CommandResult) -> Text {
  expect outcome.exit_code == 0 and outcome.stderr == ""
  (heading, some(parts)) = outcome.stdout.cut_text("\n\n") else panic("a sheet has parts")
  expect heading.ends_with("\n{legend}")
  "{heading.trim_suffix(legend)}\n{parts}"
}

pub fn sheet_for(input: Str) -> Text { sheet_in(run_pencil("marks -", input)) }

// Expects `pencil marks` to refuse a file, and returns its message.
pub fn refusal_for(input: Str) -> Text {
  outcome = run_pencil("marks -", input)
  expect outcome.exit_code == 1 and outcome.stdout == ""
  outcome.stderr
}

test "a mistake in the file exits with 1, and a missing file or command with 2" {
  expect run_pencil("order -", "part Oboe\n1-4\n6-8")
    == CommandResult { exit_code: 1, stderr: "pencil: line 3: Oboe: bar 5 is missing before 6-8\n" }

  expect run_on_file("order", concat(["\npart Lesn", [0xed]]))
    == CommandResult { exit_code: 1, stderr: "pencil: line 2: this line isn't UTF-8\n" }
  expect run_pencil("order none")
    == CommandResult { exit_code: 2, stderr: "pencil: none: no such file or folder\n" }
  expect run_pencil("marks missing.txt")
    == CommandResult { exit_code: 2, stderr: "pencil: missing.txt: no such file or folder\n" }
  expect run_pencil("").exit_code == 2
}
