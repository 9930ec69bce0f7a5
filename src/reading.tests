import ./notation
import ./part { range_text }

fn unfolded(music: Str) -> Text {
  oboe = notation.parse("part Oboe\n{music}").parts[0]
  unfold(oboe).map(at => range_text(oboe.passages[at].first, oboe.passages[at].last)).join(" ")
}

test "repeats" {
  expect unfolded("1-4 rest 5-8") == "1-4 5-8"
  expect unfolded("1 |: 2 3 :| 4") == "1 2 3 2 3 4"
  expect unfolded("1 2 :| |: 3 :|x3") == "1 2 1 2 3 3 3"
}

test "alternate endings" {
  expect unfolded("|: 1-6 [1 7a-8a :| [2 7b-8b 9") == "1-6 7a-8a 1-6 7b-8b 9"
  expect unfolded("1 [1,2 2 3 :| [3 4 |: 5 :|") == "1 2 3 1 2 3 1 4 5 5"
  expect unfolded("|: 1 [1,3 2 :| [2. 3 :| [4 |: 4 :|") == "1 2 1 3 1 2 1 4 4"
}
