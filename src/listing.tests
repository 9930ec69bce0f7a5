import random
import ./composer { Music }
import ./ensemble { Ensemble }
import ./notation

fn unfolded(name: Str, music: Music) -> Unfolded {
  Unfolded(notation.parse("part {name}\n{music.notation()}").parts[0])
}

// The librarian looks up a bar's pass in this listing, so a slip in it would lead to a wrong cut.
test "the playing order gives each bar's position and pass" (seed: u64) {
  var rng = random.new(seed)
  for _ in 0..10 {
    music = composer.compose(edit rng)
    lines = playing_order(unfolded("Oboe", music)).lines().map(line => "{line}")
    var listed = List<Int>()
    for line in lines[1..] {
      words = line.words().list()
      (first, last) = words[1].cut('-')
      pass = if words.size > 2 { words[3].to_int() else panic("no pass in {line}") } else { 1 }
      expect words[0] == "{listed.size + 1}:"
      for bar in music.bar_called(first)..=music.bar_called(last else first) {
        listed.push(bar)
        expect listed.count(each => each == bar) == pass
      }
    }

    expect listed == music.played()
    expect lines[0] == "Oboe: {listed.size.with_noun("bar", "bars")}"
  }
}

fn report(parts: List<Unfolded>) -> List<Text> {
  _ = Ensemble(parts) catch found {
    return disagreement(found).lines()[1..].map(line => "{line}")
  }

  []
}

test "the report of lengths names just the parts that differ from the score" (seed: u64) {
  var rng = random.new(seed)
  score = composer.compose(edit rng)
  length = score.played().size
  var parts: List<Unfolded> = [unfolded("Score", score)], wanted = List<Text>()
  for index in 0..rng.between(0, 5) {
    music = if rng.chance(0.5) { score } else { composer.compose(edit rng) }
    parts.push(unfolded("P{index}", music))
    bars = music.played().size
    lead = "  P{index} plays {bars.with_noun("bar", "bars")}"
    if bars > length { wanted.push("{lead}, {bars - length} more") }
    if bars < length { wanted.push("{lead}, {length - bars} fewer") }
  }

  if not wanted.is_empty() {
    wanted.insert(0, "  Score plays {length.with_noun("bar", "bars")}")
  }

  expect report(parts) == wanted
}
