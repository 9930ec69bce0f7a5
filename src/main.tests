// These tests run the real main on a simulated machine.
import random
import server/scenarios { CommandResult, run_command, write_file }

with scenarios

fn run_pencil(arguments: Str, input: [u8] = []) -> CommandResult {
  var outcome = CommandResult {}
  scenarios.run(main, autostart: false, () => { outcome = run_command(arguments, input: input) })
  outcome
}

fn run_on_file(command: Str, contents: [u8]) -> CommandResult {
  var outcome = CommandResult {}
  scenarios.run(main, autostart: false, () => {
    write_file("piece.txt", contents)
    outcome = run_command("{command} piece.txt")
  })

  outcome
}

const legend = "\"2nd time\" means the second time that a player gets there, with the cuts made."

// Expects a run to have printed a sheet whose heading ends with the legend, and returns the rest.
fn sheet_in(outcome: CommandResult) -> Text {
  expect outcome.exit_code == 0 and outcome.stderr == ""
  (heading, some(parts)) = outcome.stdout.cut_text("\n\n") else panic("a sheet has parts")
  expect heading.ends_with("\n{legend}")
  "{heading.trim_suffix(legend)}\n{parts}"
}

fn sheet_for(input: Str) -> Text { sheet_in(run_pencil("marks -", input)) }

// Expects `pencil marks` to refuse a file, and returns its message.
fn refusal_for(input: Str) -> Text {
  outcome = run_pencil("marks -", input)
  expect outcome.exit_code == 1 and outcome.stdout == ""
  outcome.stderr
}

test "order lists each part's bars as they're played" {
  input = "part Score\n1-2 |: 3-4 [1 5a :| [2 5b 6-7\npart Tuba\nrest 1-9 10"
  expect run_on_file("order", input) == CommandResult {
    stdout: """
      Score: 10 bars
         1: 1-4
         5: 5a
         6: 3-4 pass 2
         8: 5b
         9: 6-7

      Tuba: 10 bars
         1: 1-10

      """,
  }
}

const uneven = "part Score\n1-4 :|\npart Oboe\n1-4\npart Viola\n1-8\npart Tuba\nrest 1-9\n"
const uneven_report = """
  pencil: the parts' unfolded lengths disagree, so no cut was made
    Score plays 8 bars
    Oboe plays 4 bars, 4 fewer
    Tuba plays 9 bars, 1 more

  """

test "order lists parts that disagree, and then reports them" {
  outcome = run_pencil("order -", uneven)
  expect outcome.exit_code == 1 and outcome.stderr == uneven_report
  expect outcome.stdout.contains("Oboe: 4 bars\n")
}

test "a mistake in the file exits with 1, and a file that can't be read with 2" {
  expect run_pencil("order -", "part Oboe\n1-4\n6-8")
    == CommandResult { exit_code: 1, stderr: "pencil: line 3: Oboe: bar 5 is missing before 6-8\n" }

  expect run_on_file("order", concat(["\npart Lesn", [0xed]]))
    == CommandResult { exit_code: 1, stderr: "pencil: line 2: this line isn't UTF-8\n" }
  expect run_pencil("order none")
    == CommandResult { exit_code: 2, stderr: "pencil: none: no such file or folder\n" }
  expect run_pencil("").exit_code == 2
}

test "marks translates a cut for each differently marked part" {
  input = """
    part Score
    |: 1-7 [1 8a :| [2 8b Segno 9-12 To Coda 13-16 D.S. al Coda Coda 17-18
    part Oboe
    1-30
    part Tuba
    |: rest 1-8 :| rest 9-20 21-22
    cut 3-4 pass 2
    cut 11 pass 2 through 17
    """
  expect sheet_in(run_on_file("marks", input)) == """
    cut 3 pass 2 through 4 pass 2 (2 bars)
    cut 11 pass 2 through 17 (3 bars)
    Every part plays 25 of its 30 bars.

    Score
      After bar 2, 2nd time only: jump to bar 5.
      After bar 10, 2nd time only: jump to bar 18.

    Oboe
      After bar 10: jump to bar 13.
      After bar 26: jump to bar 30.

    Tuba
      In the rest at 1-8, 2nd time only: count 6 bars instead of 8.
      In the rest at 9-20: count 10 bars instead of 12.
      After the rest at 9-20: jump to bar 22.

    """
}

test "parts that disagree are reported before any cut is looked at" {
  expect run_pencil("marks -", uneven + each("cut 1 pass 2", "cut 99", "cut @Z"))
    == CommandResult { exit_code: 1, stderr: uneven_report }
}

test "a slip of billions of bars is reported like any other" {
  outcome = run_pencil("marks -", "part Score\n1-4000000000 :|\npart Oboe\n1-4")
  expect outcome.exit_code == 1 and outcome.stderr.contains("Score plays 8000000000 bars")
}

test "parts that agree only in length are reported by both commands" {
  input = "part Score\n  |: 1-8 :| @B 9-16\npart Oboe\n  1-8 |: @B 9-16 :|\ncut 10-11\n"
  stderr = """
    pencil: the parts' rehearsal letters disagree, so no cut was made
      Oboe reaches @B after 8 bars, but Score after 16

    """
  expect run_pencil("marks -", input) == CommandResult { exit_code: 1, stderr }
  expect run_pencil("order -", input) == CommandResult {
    exit_code: 1,
    stdout: """
      Score: 24 bars
         1: 1-8
         9: 1-8 pass 2
        17: 9-16

      Oboe: 24 bars
         1: 1-16
        17: 9-16 pass 2

      """,
    stderr,
  }
}

test "letters help to find a missing bar, even if the score lacks them" {
  input = """
    part Score
      1-8 @A 9-16 17-24
    part Flute
      1-8 @A 9-16 @B 17-20 @C 21-24
    part Horn
      1-8 @A rest 9-15 @B 16-19 @C 20-23
    """
  expect run_pencil("order -", input) == CommandResult {
    exit_code: 1,
    stdout: "Score: 24 bars\n   1: 1-24\n\nFlute: 24 bars\n   1: 1-24\n\nHorn: 23 bars\n   1: 1-23\n",
    stderr: """
      pencil: the parts' unfolded lengths disagree, so no cut was made
        Score plays 24 bars
        Horn plays 23 bars, 1 fewer
        Horn reaches @B after 15 bars, but Flute after 16

      """,
  }
}

test "a letter that's billions of bars out is reported like any other" {
  outcome = run_pencil("marks -", "part Score\n1-4000000000 :| @A 4000000001\npart Oboe\n@A 1")
  expect outcome.exit_code == 1 and outcome.stderr.contains("but Score after 8000000000\n")
}

test "a cut by letters is placed in each part that has them" {
  input = """
    part Score
      1-8 @A 9-16 @B 17-24 @C 25-32 @D 33-40
    part Horn
      rest 1-8 @A 9-16 @B rest 17-24 @C 25-32 @D rest 33-36 37-40
    part Timpani
      1-40
    cut 4 before @C to @D
    """
  expect sheet_for(input) == """
    cut 21 to 33 (12 bars)
    Every part plays 28 of its 40 bars.

    Score
      After bar 20 [3 after @B]: jump to bar 33 [@D].

    Horn
      In the rest at 17-24 [@B]: count 4 bars instead of 8.
      After the rest at 17-24 [@B]: jump to the rest at 33-36 [@D].

    Timpani
      After bar 20: jump to bar 33.

    """
}

test "letters are counted on each part's own page, whatever it writes out" {
  input = """
    part Score
      1-4 @A |: 5-11 [1 12a :| [2 12b
      @B Segno 13-20 To Coda @C 21-28 D.S. al Coda
      Coda @D 29-32
    part Oboe
      1-4 @A 5-20 Segno @B rest 21-26 27-28 To Coda @C 29-36 D.S. al Coda
      @D Coda 37-40
    part Tuba
      1-4 |: @A rest 5-12 :| @B 13-20 rest 21-36 @D 37-40
    cut 2 before @B to 1 before @B
    cut 4 after @B pass 2 to @D
    """
  expect sheet_for(input) == """
    cut 12a to 12b (8 bars)
    cut 17 pass 2 to 29 (4 bars)
    Every part plays 36 of its 48 bars.

    Score
      After bar 11 [3 before @B]: ignore the repeat and jump to bar 12b [1 before @B] (ending 2).
      After bar 16 [3 after @B], 2nd time only: jump to bar 29 [@D] (Coda).

    Oboe
      After bar 11 [6 after @A]: jump to bar 20 [1 before @B].
      In the rest at 21-26 [@B], 2nd time only: count 4 bars instead of 6.
      After the rest at 21-26 [@B], 2nd time only: jump to bar 37 [@D] (Coda).

    Tuba
      After the rest at 5-12 [@A]: ignore the repeat and play on to bar 13 [@B].
      In the rest at 21-36 [8 after @B]: count 12 bars instead of 16.

    """
}

test "letters may be numbers, and parts may begin at different bars" {
  input = """
    part Score
      0-2 @1 3-10 @2 rest 11-14 15-18 @aa 19-24
    part Viola
      1-11 @2 12-25
    cut 0 to @1
    cut 1 after @2 through 4 after @2
    cut @AA
    cut 5 AFTER @Aa
    """
  expect sheet_for(input) == """
    cut 0 to 3 (3 bars)
    cut 12 through 15 (4 bars)
    cut 19 (1 bar)
    cut 24 (1 bar)
    Every part plays 16 of its 25 bars.

    Score
      Start at bar 3 [@1].
      In the rest at 11-14 [@2]: count 1 bar instead of 4.
      After the rest at 11-14 [@2]: jump to bar 16 [3 before @AA].
      After bar 18 [1 before @AA]: jump to bar 20 [1 after @AA].
      After bar 23 [4 after @AA]: stop.

    Viola
      Start at bar 4 [8 before @2].
      After bar 12 [@2]: jump to bar 17 [5 after @2].
      After bar 19 [7 after @2]: jump to bar 21 [9 after @2].
      After bar 24 [12 after @2]: stop.

    """
}

test "a cut to a first-pass bar may begin on the second pass" {
  input = """
    part Score
      |: @A 1-8 :| @B 9-16 @C 17-20
    cut 6 pass 2 to 4 after @B
    """
  expect sheet_for(input) == """
    cut 6 pass 2 to 13 (7 bars)
    Every part plays 21 of its 28 bars.

    Score
      After bar 5 [4 after @A], 2nd time only: jump to bar 13 [4 after @B].

    """
}

test "a mistake with a letter is refused with its line" {
  expect refusal_for("part Score\n  @A 1-8\n  @B 9-16\n  @a 17-24\n")
    == "pencil: line 4: Score: @A is already on an earlier bar\n"
  expect refusal_for("part Score\n1-8\ncut 1\ncut @A\ncut 9")
    == "pencil: line 4: the score has no letter @A\n"
  expect refusal_for("part Score\n  |: @A 1-8 :| |: @B 9-16 :|\ncut @A pass 2 to @B pass 2\n")
    == "pencil: line 3: this cut would reach an earlier pass, at bar 16 pass 1. If that's meant, write "
      + "\"cut 1 pass 2 to 16 pass 1\" and \"cut 16 pass 1 to 9 pass 2\"\n"
}

test "a cut on every pass is marked once in a repeat, and twice where that's written out" {
  input = """
    part Score
      |: 1-8 :| 9-12
    part Oboe
      1-20
    cut 3-4 every pass
    """
  expect sheet_for(input) == """
    cut 3 through 4 every pass (4 bars)
    Every part plays 16 of its 20 bars.

    Score
      After bar 2, every time: jump to bar 5.

    Oboe
      After bar 2: jump to bar 5.
      After bar 10: jump to bar 13.

    """
}

test "a cut by letters is made on every pass, and after the D.C. too" {
  input = """
    part Score
      |: 1-8 :| @A |: 9-20 @B 21-28 :| Fine
      @C |: 29-36 :| D.C. al Fine
    part Horn
      |: 1-8 :| @A |: rest 9-20 @B 21-28 :| Fine
      @C rest 29-44 D.C. al Fine
    cut 4 before @B to @B every pass
    """
  expect sheet_for(input) == """
    cut 17 to 21 every pass (12 bars)
    Every part plays 88 of its 100 bars.

    Score
      After bar 16 [5 before @B], every time: jump to bar 21 [@B].

    Horn
      In the rest at 9-20 [@A], every time: count 8 bars instead of 12.

    """
}

test "a cut on every pass gives its bars on all passes together, even if there's only one" {
  input = """
    part Score
      |: 1-4 :|x3 5-10
    cut 2 EVERY Pass
    cut 7 through 8 every pass
    """
  expect sheet_for(input) == """
    cut 2 every pass (3 bars)
    cut 7 through 8 every pass (2 bars)
    Every part plays 13 of its 18 bars.

    Score
      After bar 1, every time: jump to bar 3.
      After bar 6: jump to bar 9.

    """
}

test "a cut on every pass may overlap a cut on one of them" {
  input = """
    part Score
      1-4 Segno 5-16 To Coda 17-20 D.S. al Coda
      Coda 21-24
    part Tuba
      1-4 rest 5-32 33-36
    cut 9-10 every pass
    cut 10-12 pass 2
    """
  expect sheet_for(input) == """
    cut 9 through 10 every pass (4 bars)
    cut 10 pass 2 through 12 pass 2 (3 bars)
    Every part plays 30 of its 36 bars.

    Score
      After bar 8, 1st time only: jump to bar 11.
      After bar 8, 2nd time only: jump to bar 13.

    Tuba
      In the rest at 5-32: count 22 bars instead of 28.

    """
}

test "a mistake in a cut on every pass is refused with its line" {
  start = "part Score\n  |: 1-8 :| 9-12\ncut 5-6 every pass\n"
  expect refusal_for("{start}cut 2 pass 1 through 3 every pass\n")
    == "pencil: line 4: a cut with \"every pass\" can't have a pass number as well\n"
  expect refusal_for("{start}cut 2 every pass through 3\n")
    == "pencil: line 4: \"every pass\" comes once, at the end of the line\n"
  expect refusal_for("part Score\n  |: 1-4 :|\ncut 1-4 every pass\n")
    == "pencil: line 3: the cuts leave nothing to play\n"
}

test "after a jump back, a player is told not to repeat again" {
  input = """
    part Score
      |: 1-8 :| 9-16 Fine 17-24 D.C. al Fine with repeats
    part Oboe
      1-56
    cut 24
    cut 1-8 pass 4
    """
  expect sheet_for(input) == """
    cut 24 (1 bar)
    cut 1 pass 4 through 8 pass 4 (8 bars)
    Every part plays 47 of its 56 bars.

    Score
      After bar 8, 3rd time only: ignore the repeat and play on to bar 9.
      After bar 16, 2nd time only: stop.
      After bar 23: jump back to bar 1.

    Oboe
      After bar 31: jump to bar 33.
      After bar 40: jump to bar 49.

    """
}

test "after a jump back, a player is told which ending to take" {
  input = """
    part Score
      |: 1-4 [1,3 5 :| [2 6 :| [4 7
    part Oboe
      1-20
    cut 5 pass 1 through 6
    """
  expect sheet_for(input) == """
    cut 5 pass 1 through 6 (6 bars)
    Every part plays 14 of its 20 bars.

    Score
      After bar 4, 1st time only: jump back to bar 1.
      After bar 4, 2nd time only: play on to bar 5 (ending 1,3).
      After bar 4, 3rd time only: ignore the repeat and jump to bar 7 (ending 4).

    Oboe
      After bar 4: jump to bar 11.

    """
}

test "a jump back in place of a D.C. marks each part's own repeat or endings" {
  input = """
    part Score
      |: 1-7 [1 8a :| [2 8b @A 9-16 Fine @B 17-24 D.C. al Fine
    part Horn
      |: rest 1-8 :| @A 9-16 Fine @B 17-24 D.C. al Fine
    cut 21-24
    """
  expect sheet_for(input) == """
    cut 21 through 24 (4 bars)
    Every part plays 44 of its 48 bars.

    Score
      After bar 7 [3 before @A], 3rd time only: jump to bar 8b [1 before @A] (ending 2).
      After bar 16 [1 before @B], 2nd time only: stop.
      After bar 20 [3 after @B]: jump back to bar 1 [9 before @A].

    Horn
      After the rest at 1-8 [8 before @A], 3rd time only: ignore the repeat and play on to bar 9 [@A].
      After bar 16 [1 before @B], 2nd time only: stop.
      After bar 20 [3 after @B]: jump back to the rest at 1-8 [8 before @A].

    """
}

test "a repeat that begins after the bar that a player left gets no mark" {
  input = """
    part Score
      |: 1-8 :|x3 |: 9-12 :|
    cut 7-8 pass 1
    """
  expect sheet_for(input) == """
    cut 7 pass 1 through 8 pass 1 (2 bars)
    Every part plays 30 of its 32 bars.

    Score
      After bar 6, 1st time only: jump back to bar 1.
      After bar 8, 1st time only: take the repeat.
      After bar 8, 2nd time only: ignore the repeat and play on to bar 9.

    """
}

test "a comment ends at a CR alone or a line separator, so the next cut is made" {
  input = "part Score\r  1-8\r\n# note\rcut 3\n# another\u{2028}cut 6\n"
  expect sheet_for(input) == """
    cut 3 (1 bar)
    cut 6 (1 bar)
    Every part plays 6 of its 8 bars.

    Score
      After bar 2: jump to bar 4.
      After bar 5: jump to bar 7.

    """

  expect run_pencil("marks -", "part Score\n1-8\n# note\rcut 3\n").stdout
    .starts_with("cut 3 (1 bar)\n")
}

const line_ends: List<Text> = [
  "\n",
  "\r\n",
  "\r",
  "\u{b}",
  "\u{c}",
  "\u{85}",
  "\u{2028}",
  "\u{2029}",
]

const spaces = " \t\u{a0}\u{1680}\u{2000}\u{2001}\u{2002}\u{2003}\u{2004}\u{2005}\u{2006}\u{2007}"
  + "\u{2008}\u{2009}\u{200a}\u{202f}\u{205f}\u{3000}"

// Types a file again, with any kind of line end for each LF, and any kind of space for each space.
fn retyped(edit rng: random.Rng, plain: [u8]) -> List<u8> {
  var typed = List<u8>()
  for byte in plain {
    if byte == '\n' {
      // An LF straight after a CR would be part of the same line end.
      kinds = line_ends.filter(end => end != "\n" or typed.last() != '\r')
      typed.extend(kinds[rng.below(kinds.size)])
    } else if byte == ' ' {
      typed.extend("{spaces.char_list()[rng.below(spaces.char_count())]}")
    } else {
      typed.push(byte)
    }
  }

  typed
}

// In UTF-8, "Å" and "ą" end with the same byte as U+0085.
const commented = """
  # Polka, from Århus

  part Trąbka in F# # the score
    |: 1-4 :| # twice
    @A 5-8 Fine rest 9-12 D.C. al Fine


  part Oboe I
    1-24
  # The cuts:
  cut 3 pass 2 # agreed
  cut 1 after @A every pass

  """

test "the kinds of line end and space in a file never change its answer" (seed: u64) {
  var rng = random.new(seed)
  files = [
    (concat([commented]), ""),
    (concat([commented, "part Oboe I"]), "line 13: there is already a part called Oboe I"),
    (concat([commented, "\npart Tuba\n1-8\n10\n"]), "line 16: Tuba: bar 9 is missing before 10"),
    (concat([commented, "\n\n# ", [0x85], "\n"]), "line 15: this line isn't UTF-8"),
  ]

  for (plain, message) in files {
    typed = retyped(edit rng, plain)
    for command in ["marks", "order"] {
      wanted = run_on_file(command, plain)
      expect wanted.stderr == if message.is_empty() { "" } else { "pencil: {message}\n" }
      expect run_on_file(command, typed) == wanted
    }
  }
}

test "a bar that's missing in the repeat after a longer ending is refused" {
  input = "part Score\n  |: 1-6 [1 7a-10a :| [2 7b\n  |: 8-9 11-16 :|\ncut 9-11 every pass\n"
  expect run_pencil("{each("marks", "order")} -", input) == CommandResult {
    exit_code: 1,
    stderr: "pencil: line 3: Score: bar 10 is missing before 11-16\n",
  }
}

test "the numbers may go on from a longer ending straight after a lettered bar" {
  input = "part Score\n  |: 1-6 [1 7a-10a :| [2 7b\n  |: 11-16 :|\n"
  expect run_pencil("order -", input) == CommandResult {
    stdout: """
      Score: 29 bars
         1: 1-6
         7: 7a-10a
        11: 1-6 pass 2
        17: 7b
        18: 11-16
        24: 11-16 pass 2

      """,
  }
}

test "a no-break space is an ordinary one, even in a part's name" {
  input = "part\u{a0}Oboe\u{a0}I\n\u{a0}\u{a0}|: 1-8 :|\u{a0}9-16\u{a0}# pasted\ncut\u{a0}3 pass\u{202f}2\n"
  expect sheet_for(input) == """
    cut 3 pass 2 (1 bar)
    Every part plays 23 of its 24 bars.

    Oboe I
      After bar 2, 2nd time only: jump to bar 4.

    """
}
