// How a file was typed doesn't change its answer.

import random
import server/scenarios
import ../main { refusal_for, run_on_file, run_pencil, sheet_for }
import ../typist

with scenarios

test "a comment ends at a CR alone or a line separator, so the next cut is made" {
  input = "part Score\r  1-8\r\n# note\rcut 3\n# another\u{2028}cut 6\n"
  expect sheet_for(input) == """
    cut 3 (1 bar)
    cut 6 (1 bar)
    Every part plays 6 of its 8 bars.

    Score
      After bar 2: jump to bar 4.
      After bar 5: jump to bar 7.

    """

  expect run_pencil("marks -", "part Score\n1-8\n# note\rcut 3\n").stdout
    .starts_with("cut 3 (1 bar)\n")
}

test "a no-break space is an ordinary one, even in a part's name" {
  input = "part\u{a0}Oboe\u{a0}I\n\u{a0}\u{a0}|: 1-8 :|\u{a0}9-16\u{a0}# pasted\ncut\u{a0}3 pass\u{202f}2\n"
  expect sheet_for(input) == """
    cut 3 pass 2 (1 bar)
    Every part plays 23 of its 24 bars.

    Oboe I
      After bar 2, 2nd time only: jump to bar 4.

    """
}

test "a byte order mark is skipped at the start of a file, even if it's doubled" {
  input = "part Score\n1-8\ncut 3"
  expect sheet_for("\u{feff}".repeat(each(1, 2)) + input) == sheet_for(input)
}

test "an en dash is kept in a part's name, and in a word that a refusal quotes" {
  expect sheet_for("part Horn I–II\n1–8").contains("\nHorn I–II\n")
  expect refusal_for("part Horn\n1–x") == "pencil: line 2: can't read \"1–x\"\n"
}

// In UTF-8, "Å" and "ą" end with the same byte as U+0085.
const commented = """
  # Polka, from Århus

  part Trąbka in F# # the score
    |: 1-4 :| # twice
    @A 5-8 Fine rest 9-12 D.C. al Fine


  part Oboe I
    1-24
  # The cuts:
  cut 3 pass 2 # agreed
  cut 1 after @A every pass

  """

test "the kinds of line end and space in a file never change its answer" (seed: u64) {
  var rng = random.new(seed)
  files = [
    (concat([commented]), ""),
    (concat([commented, "part Oboe I"]), "line 13: there is already a part called Oboe I"),
    (concat([commented, "\npart Tuba\n1-8\n10\n"]), "line 16: Tuba: bar 9 is missing before 10"),
    (concat([commented, "\n\n# ", [0x85], "\n"]), "line 15: this line isn't UTF-8"),
  ]

  for (plain, message) in files {
    typed = typist.retyped(edit rng, plain)
    for command in ["marks", "order"] {
      wanted = run_on_file(command, plain)
      expect wanted.stderr == if message.is_empty() { "" } else { "pencil: {message}\n" }
      expect run_on_file(command, typed) == wanted
    }
  }
}

test "a byte order mark, capitals, en dashes and rare line ends may be mixed" {
  input = "\u{feff}PART Horn in F# # the score\u{85}  |: 1–4 :|X3 5\u{c}Cut 2 PASS 3\u{2029}"
    + "cut 2–2 pass 1"
  expect sheet_for(input) == """
    cut 2 pass 3 (1 bar)
    cut 2 pass 1 (1 bar)
    Every part plays 11 of its 13 bars.

    Horn in F#
      After bar 1, 1st and 3rd time only: jump to bar 3.

    """
}
