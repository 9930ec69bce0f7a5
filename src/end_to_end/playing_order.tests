// What `pencil order` prints, and which bar numbers a part may have.

import server/scenarios { CommandResult }
import ../main { run_on_file, run_pencil }

with scenarios

test "order lists each part's bars as they're played" {
  input = "part Score\n1-2 |: 3-4 [1 5a :| [2 5b 6-7\npart Tuba\nrest 1-9 10"
  expect run_on_file("order", input) == CommandResult {
    stdout: """
      Score: 10 bars
         1: 1-4
         5: 5a
         6: 3-4 pass 2
         8: 5b
         9: 6-7

      Tuba: 10 bars
         1: 1-10

      """,
  }
}

test "order counts each bar's passes through shared endings and a D.S." {
  input = """
    part Score
      0 |: 1-3 [1,2 4a :| [3 4b
      Segno 5-8 To Coda 9-10 D.S. al Coda
      Coda 11-12
    """
  expect run_pencil("order -", input) == CommandResult {
    stdout: """
      Score: 25 bars
         1: 0-3
         5: 4a
         6: 1-3 pass 2
         9: 4a pass 2
        10: 1-3 pass 3
        13: 4b
        14: 5-10
        20: 5-8 pass 2
        24: 11-12

      """,
  }
}

test "the numbers may go on from a longer ending straight after a lettered bar" {
  input = "part Score\n  |: 1-6 [1 7a-10a :| [2 7b\n  |: 11-16 :|\n"
  expect run_pencil("order -", input) == CommandResult {
    stdout: """
      Score: 29 bars
         1: 1-6
         7: 7a-10a
        11: 1-6 pass 2
        17: 7b
        18: 11-16
        24: 11-16 pass 2

      """,
  }
}

test "a bar that's missing in the repeat after a longer ending is refused" {
  input = "part Score\n  |: 1-6 [1 7a-10a :| [2 7b\n  |: 8-9 11-16 :|\ncut 9-11 every pass\n"
  expect run_pencil("{each("marks", "order")} -", input) == CommandResult {
    exit_code: 1,
    stderr: "pencil: line 3: Score: bar 10 is missing before 11-16\n",
  }
}

test "the numbers can't go on from a longer ending after a bar without a letter" {
  expect run_pencil("order -", "part Score\n  |: 1-6 [1 7a-10a :|\n  [2 7 11-16\n")
    == CommandResult {
      exit_code: 1,
      stderr: "pencil: line 3: Score: bar 8 is missing before 11-16\n",
    }
}
