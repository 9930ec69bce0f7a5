import random
import ./composer
import ./fixtures { orchestra_of, piece_of }
import ./plan

// Returns the bars that are left, or the reason that a cut is refused.
fn after_cuts(music: Str, cut_lines: Str) -> Text {
  piece = piece_of(music, cut_lines)
  orchestra = orchestra_of(piece)
  made = plan.make(orchestra, piece.cuts) catch mistake { return mistake.message }
  names = orchestra.score().bar_names()
  made.kept.map(at => "{names[at]}").join(" ")
}

const dance = "1 |: 2-4 :| 5-6"

test "a cut takes out both of its ends and what's played between them" {
  expect after_cuts(dance, "") == "1 2 3 4 2 3 4 5 6"
  expect after_cuts(dance, "cut 5") == "1 2 3 4 2 3 4 6"
  expect after_cuts(dance, "cut 3-4 pass 1") == "1 2 2 3 4 5 6"
  expect after_cuts(dance, "cut 4 pass 1 through 2 pass 2") == "1 2 3 3 4 5 6"
}

test "a cut on the second pass leaves the first pass intact" {
  expect after_cuts(dance, "cut 2-3 pass 2") == "1 2 3 4 4 5 6"
  expect after_cuts(dance, "cut 3 pass 2 through 5") == "1 2 3 4 2 6"
}

test "a cut on the second pass that would reach first-pass bars has to be spelled out" {
  expect after_cuts("{dance} D.C.", "cut 3-5 pass 2")
    == "this cut would reach an earlier pass, at bar 6 pass 1. If that's meant, write "
      + "\"cut 3 pass 2 through 6 pass 1\" and \"cut 1 pass 2 through 5 pass 2\""
  expect after_cuts("{dance} D.C.", "cut 3 pass 2 through 6 pass 1\ncut 1 pass 2 through 5 pass 2")
    == "1 2 3 4 2 6"
}

test "a range takes out the repeats and returns that are played between its ends" {
  expect after_cuts(dance, "cut 4-5 pass 1") == "1 2 3 6"
  expect after_cuts("1-2 To Coda 3-4 D.C. al Coda Coda 5-6", "cut 4-5") == "1 2 3 6"
}

test "a cut from one pass to another takes out any first-pass bars between them" {
  expect after_cuts("{dance} D.C.", "cut 4 pass 2 through 2 pass 3") == "1 2 3 4 2 3 3 4 5 6"
}

test "cuts may be out of order, touch or overlap" {
  expect after_cuts("1-9", "cut 7-8\ncut 2-4\ncut 3\ncut 4-5\ncut 6") == "1 9"
}

test "a cut has to name one stretch of the score" {
  expect after_cuts(dance, "cut 5-7") == "the score has no bar 7"
  expect after_cuts(dance, "cut 3") == "bar 3 is played 2 times, so say which pass is cut"
  expect after_cuts(dance, "cut 3 pass 3") == "bar 3 has no pass 3, as it's only played 2 times"
  expect after_cuts(dance, "cut 4-5 pass 2") == "bar 5 has no pass 2, as it's only played once"
  expect after_cuts(dance, "cut 2 pass 2 through 4 pass 1")
    == "this cut runs backwards: bar 4 pass 1 is played before bar 2 pass 2"
}

test "a cut to a bar picks up again at that bar" {
  expect after_cuts(dance, "cut 5 to 6") == "1 2 3 4 2 3 4 6"
  expect after_cuts(dance, "cut 1 to 2 pass 2") == "2 3 4 5 6"
  expect after_cuts(dance, "cut 3 pass 1 to 3 pass 2") == "1 2 3 4 5 6"
  expect after_cuts(dance, "cut 2 pass 2 to 4 pass 2") == "1 2 3 4 4 5 6"
  expect after_cuts(dance, "cut 3 pass 2 to 6") == "1 2 3 4 2 6"
}

test "a cut to a bar has to name one that's played later" {
  expect after_cuts(dance, "cut 5 to 7") == "the score has no bar 7"
  expect after_cuts(dance, "cut 1 to 3") == "bar 3 is played 2 times, so say which pass is cut"
  expect after_cuts(dance, "cut 6 to 5") == "this cut runs backwards: bar 5 is played before bar 6"
  expect after_cuts(dance, each("cut 1 to 1", "cut 1 to 1 pass 1"))
    == "this cut takes out nothing, as it picks up again at bar 1 itself"
}

test "a cut to a bar on the same pass can't reach an earlier pass, even with its last bar" {
  music = "|: 1-2 :| |: 3-4 :|"
  expect after_cuts(music, "cut 1 pass 2 to 3 pass 2")
    == "this cut would reach an earlier pass, at bar 4 pass 1. If that's meant, write "
      + "\"cut 1 pass 2 to 4 pass 1\" and \"cut 4 pass 1 to 3 pass 2\""
  expect after_cuts(music, "cut 1 pass 2 to 4 pass 1\ncut 4 pass 1 to 3 pass 2") == "1 2 3 4"
}

test "the cuts that a refusal suggests leave out the bars that were asked for" (seed: u64) {
  var rng = random.new(seed)
  music = composer.compose(edit rng)
  score = music.played().map(bar => music.name(bar))
  pass = List.filled_by(score.size, at => score[..at + 1].count(bar => bar == score[at]))
  first = rng.below(score.size)
  for end in first + 1..score.size {
    if pass[end] != pass[first] or pass[first..end].all(each => each >= pass[first]) { continue }
    for (word, resumes) in [("through", end + 1), ("to", end)] {
      line = "cut {score[first]} pass {pass[first]} {word} {score[end]} pass {pass[end]}"
      message = after_cuts(music.notation(), line)
      expect message.starts_with("this cut would reach an earlier pass")

      suggested = message.split('"').filter(piece => piece.starts_with("cut ")).join("\n")
      expect after_cuts(music.notation(), suggested)
        == (score[..first] + score[resumes..]).join(" ")
    }
  }
}

const song = "0 |: @A 1-2 [1 rest 3a-4a :| [2 3b @B 5-6"

test "a cut counts from a letter along the page, through every ending and each bar of a rest" {
  expect after_cuts(song, "cut @B") == "0 1 2 3a 4a 1 2 3b 6"
  expect after_cuts(song, "cut 1 before @A\ncut 1 after @B") == "1 2 3a 4a 1 2 3b 5"
  expect after_cuts(song, each("cut 2 before @B", "cut 3 after @A")) == "0 1 2 3a 1 2 3b 5 6"
  expect after_cuts(song, "cut @A pass 2 through 4 before @B pass 2") == "0 1 2 3a 4a 3b 5 6"
  expect after_cuts(song, "cut 3a to @B") == "0 1 2 5 6"
}

test "a pass is that of the bar that's counted to, and not of the letter" {
  expect after_cuts(song, "cut 4 before @B") == "bar 2 is played 2 times, so say which pass is cut"
  expect after_cuts(song, "cut 4 after @A pass 2")
    == "bar 3b has no pass 2, as it's only played once"
}

test "a count has to start at one of the score's letters, and stay on its page" {
  expect after_cuts("1-4\npart Oboe\n@C 1-4", "cut @c") == "the score has no letter @C"
  expect after_cuts(song, "cut 2 before @A") == "2 before @A runs off the start of the score"
  count = each(2, 4294967296, Int.max_value())
  expect after_cuts(song, "cut 0 to {count} after @B")
    == "{count} after @B runs off the end of the score"
}

test "a cut on every pass leaves out its bars each time that they're played" {
  expect after_cuts("{dance} D.C.", "cut 3 every pass") == "1 2 4 2 4 5 6 1 2 4 5 6"
  expect after_cuts(dance, "cut {each("2-3", "2 through 3", "2 to 4")} every pass") == "1 4 4 5 6"
  expect after_cuts(dance, "cut 5-6 every pass") == "1 2 3 4 2 3 4"
}

test "a cut on every pass goes along the page, and follows no repeat or return" {
  expect after_cuts(dance, "cut 4-5 every pass") == "1 2 3 2 3 6"
  expect after_cuts(dance, "cut 4 to 5 every pass") == "1 2 3 2 3 5 6"
  expect after_cuts(dance, "cut 1 to 3 every pass") == "3 4 3 4 5 6"
  expect after_cuts("1-2 To Coda 3-4 D.C. al Coda Coda 5-6", "cut 4-5 every pass") == "1 2 3 1 2 6"
}

test "a cut on every pass takes out the endings that are printed between its ends" {
  expect after_cuts(song, "cut 2 to @B every pass") == "0 1 1 5 6"
  expect after_cuts(song, "cut 2 through 3a every pass") == "0 1 4a 1 3b 5 6"
  expect after_cuts(song, "cut 4a-3b every pass") == "0 1 2 3a 1 2 5 6"
  expect after_cuts("1 [2 2 :| [1 3 :| [3 4", "cut 2-3 every pass") == "1 1 1 4"
}

test "a cut on every pass may touch or overlap others" {
  expect after_cuts(dance, "cut 3 every pass\ncut 3-4 pass 2\ncut 2-3 every pass") == "1 4 5 6"
  expect after_cuts(dance, "cut 2 to 3 every pass\ncut 3 every pass\ncut 1") == "4 4 5 6"
}

test "a cut on every pass has to name a stretch of the page" {
  expect after_cuts(dance, "cut {each("7", "5-7", "5 to 7", "7-8")} every pass")
    == "the score has no bar 7"
  expect after_cuts(song, "cut 3 every pass") == "the score has no bar 3"
  expect after_cuts(dance, "cut {each("4-2", "4 to 2")} every pass")
    == "this cut runs backwards: bar 2 is printed before bar 4"
  expect after_cuts(dance, "cut 3 to 3 every pass")
    == "this cut takes out nothing, as it picks up again at bar 3 itself"
}
