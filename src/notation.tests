import random
import ./composer
import ./fixtures { file_refusal, music_refusal }
import ./page { Page }

test "reads names, bars and rests, and skips comments" {
  piece = parse(
    "\u{feff}# Polka\r\nPart Lesní roh in F# # 1st\r\n0 1–8\n\n  REST 9-16 # tacet\npart B\n1"
  )
  expect piece.parts.map(part => part.name) == ["Lesní roh in F#", "B"]
  expect piece.parts[0].passages.map(passage => (passage.size(), passage.is_rest))
    == [(1, false), (8, false), (8, true)]
}

test "every part needs bars and a name of its own" {
  expect file_refusal("") == "1: there are no parts"
  expect file_refusal("\n1-8") == "2: expected a line such as \"part Violin I\""
  expect file_refusal("part\n1-8") == "1: a part needs a name"
  expect file_refusal("part A\u{1b}\n1") == "1: this name has a character that can't be printed"
  expect file_refusal("part A\npart B\n1") == "1: A: this part has no bars"
  expect file_refusal("part A\n1\npart A\n1") == "3: there is already a part called A"
}

test "a name is the same however its accents were typed" {
  expect file_refusal("part Lesn\u{ed} roh\n1\npart Lesni\u{301} roh\n1")
    == "3: there is already a part called Lesni\u{301} roh"
  expect file_refusal("part Lesn\u{ed} roh\n1\npart Lesni roh\n1") == "accepted"
}

test "a bar's letter may be in upper case" {
  expect music_refusal("1-14 [1 15A-16A :| [2 15B 17") == "accepted"
  expect music_refusal("1-14 15a 15A") == "bar 15a can't come after bar 15a"
}

test "a made-up part and a cut read the same in upper and lower case" (seed: u64) {
  var rng = random.new(seed)
  music = composer.compose(edit rng)
  text =
    "part 1\n{music.notation()}\ncut {music.name(1)} pass 1 through {music.name(music.names.size)}"
  expect parse(text.upper_ascii()) == parse(text)
  expect parse(text.lower_ascii()) == parse(text)
}

test "a word that isn't a bar number is refused" {
  word = each("x", "-", "1-", "-1", "+1", "1-2-3", "1ab", "1č")
  expect music_refusal(word) == "2: can't read \"{word}\""
}

expect music_refusal("rest") == "2: expected a bar number at the end of the line"
expect music_refusal("1-4294967296") == "2: the bar number 4294967296 is too large"

test "a rehearsal letter has only A to Z and 0 to 9" {
  word = each("@", "@@A", "@A-B", "@Č", "@A.", "A", "1@A")
  expect music_refusal("{word} 1") == "2: can't read \"{word}\""
}

fn numbered_cuts(text: Str) -> List<Text> {
  piece = parse(text)
  piece.cuts.map(cut => "{cut.line}: {cuts.by_numbers(cut, Page(piece.parts[0]))}")
}

test "reads each form of cut" {
  expect numbered_cuts("cut 3\npart A\n1-9\ncut 4-5a pass 2\nCut 4 pass 1 through 9 # to the end")
    == ["1: cut 3", "4: cut 4 pass 2 through 5a pass 2", "5: cut 4 pass 1 through 9"]
}

expect numbered_cuts("part A\n1\ncut 4 pass 2 TO 9") == ["3: cut 4 pass 2 to 9"]

test "reads each way to name a bar by a letter" {
  expect numbered_cuts(
    "cut @c through 5\ncut 4 BEFORE @C pass 2 to 2 After @c pass 3\npart A\n1-4 @C 5-9"
  ) == ["1: cut 5", "2: cut 1 pass 2 to 7 pass 3"]
}

test "a count from a letter has to be a number from 1 up" {
  expect file_refusal(each("cut 0 before @C", "cut 1 to 00 after @C"))
    == "1: bars are counted from 1, so for its own bar write the letter alone"
  count = each("4a", "+4", "four", "9223372036854775808")
  expect file_refusal("cut {count} after @C") == "1: can't count \"{count}\" bars from a letter"
}

test "a range with a dash can't have a letter" {
  range = each("@A-@B", "@A–8", "3-@B", "@A - @B", "1-4 before @C", "2 after @A-9 pass 2")
  expect file_refusal("cut {range}")
    == "1: a cut with a letter can't have a dash, so write \"through\" or \"to\""
}

test "a cut that can't be read is refused" {
  expect file_refusal(
    each(
      "cut 1 until 4",
      "cut 1-2 through 4",
      "cut 1-2 to 4",
      "cut 1 pass 2 3",
      "cut 4 before 9",
      "cut 4 before",
      "cut @A @B",
    )
  ) == "1: a cut looks like \"cut 9-12 pass 2\" or \"cut 12 pass 2 through 20\""
  expect file_refusal("cut 1 through 3-4") == "1: expected a single bar after \"through\""
  expect file_refusal("cut 1 to 3-4") == "1: expected a single bar after \"to\""
  expect file_refusal("cut 1 to") == "1: expected a bar number at the end of the line"
  expect file_refusal("cut 1 pass") == "1: expected the number of a pass at the end of the line"
  expect file_refusal("part A\n1\ncut 1\n2") == "4: expected a line such as \"part Violin I\""
}

test "reads \"every pass\" at the end of each form of cut, in either case" {
  expect numbered_cuts(
    "cut 3 EVERY Pass # both\ncut 4-5 every pass\ncut 1 before @C to @C every  pass\npart A\n1-4 @C 5"
  ) == ["1: cut 3 every pass", "2: cut 4 through 5 every pass", "3: cut 4 to 5 every pass"]
}

test "\"every pass\" is refused anywhere else in a cut" {
  tail = each("through 3", "to 3 every pass", "every pass", "2", "pass 2")
  expect file_refusal("\ncut 2 every pass {tail}")
    == "2: \"every pass\" comes once, at the end of the line"
  expect file_refusal(each("cut every pass", "cut every pass 2", "cut 2 to every pass 3"))
    == "1: can't read \"every\""
}

test "a cut on every pass can't have a pass number" {
  bars = each("2 pass 1", "2-3 pass 2", "2 pass 1 through 3", "2 to 3 pass 1")
  expect file_refusal("cut {bars} every pass")
    == "1: a cut with \"every pass\" can't have a pass number as well"
}

test "\"every\" means nothing without \"pass\"" {
  expect file_refusal(
    each("cut 2 every", "cut 2 every time", "cut 2 pass 1 every", "cut 2 every # pass")
  ) == "1: a cut looks like \"cut 9-12 pass 2\" or \"cut 12 pass 2 through 20\""
}
