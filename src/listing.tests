import random
import ./composer { Music }
import ./ensemble { Ensemble }
import ./fixtures { unfolded_part, unfolded_parts }
import ./notation

// The librarian looks up a bar's pass in this listing, so a slip in it would lead to a wrong cut.
test "the playing order gives each bar's position and pass" (seed: u64) {
  var rng = random.new(seed)
  for _ in 0..10 {
    music = composer.compose(edit rng)
    lines = playing_order(unfolded_part(music.notation())).lines().map(line => "{line}")
    var listed = List<Int>()
    for line in lines[1..] {
      words = line.words().list()
      (first, last) = words[1].cut('-')
      pass = if words.size > 2 { words[3].to_int() else panic("no pass in {line}") } else { 1 }
      expect words[0] == "{listed.size + 1}:"
      for bar in music.bar_called(first)..=music.bar_called(last else first) {
        listed.push(bar)
        expect listed.count(each => each == bar) == pass
      }
    }

    expect listed == music.played()
    expect lines[0] == "Oboe: {listed.size.with_noun("bar", "bars")}"
  }
}

fn report(parts: List<Unfolded>) -> List<Text> {
  _ = Ensemble(parts) catch found {
    return disagreement(found).lines()[1..].map(line => "{line}")
  }

  []
}

test "the report of lengths names just the parts that differ from the score" (seed: u64) {
  var rng = random.new(seed)
  score = composer.compose(edit rng)
  length = score.played().size
  var parts: List<Unfolded> = [unfolded_part(score.notation(), "Score")], wanted = List<Text>()
  for index in 0..rng.between(0, 5) {
    music = if rng.chance(0.5) { score } else { composer.compose(edit rng) }
    parts.push(unfolded_part(music.notation(), "P{index}"))
    bars = music.played().size
    lead = "  P{index} plays {bars.with_noun("bar", "bars")}"
    if bars > length { wanted.push("{lead}, {bars - length} more") }
    if bars < length { wanted.push("{lead}, {length - bars} fewer") }
  }

  if not wanted.is_empty() {
    wanted.insert(0, "  Score plays {length.with_noun("bar", "bars")}")
  }

  expect report(parts) == wanted
}

fn letters_report(text: Str) -> List<Text> { report(unfolded_parts(notation.parse(text))) }

test "a part is reported for the first wrong letter that it plays, wherever that's printed" {
  expect letters_report("part A\n1 @Y 2 @X 3-6\npart B\n1 [2 @X 2 :| [1 3 @Y 4 :| [3 5\n").last()
    == "  B reaches @Y after 2 bars, but A after 1"
}

test "a part that's been reported is still the first to have its later letters" {
  expect letters_report("part A\n@X 1-4\npart B\n1 @X 2 @Y 3-4\npart C\n1-3 @Y 4")
    == ["  B reaches @X after 1 bar, but A after 0", "  C reaches @Y after 3 bars, but B after 2"]
}

test "the report of letters names just the parts that differ from the first to have one" (
  seed: u64,
) {
  var rng = random.new(seed)
  score = composer.compose(edit rng)
  var musics = List<Music>(), wanted = List<Text>()
  for index in 0..rng.between(1, 5) {
    var music = if rng.chance(0.7) { score } else { composer.compose(edit rng) }
    music.add_letters(edit rng)

    // Up to two letters go on any bar, and so may be anywhere else in another part.
    for letter in ["@X", "@Y"] {
      if rng.chance(0.5) {
        music.letters[music.blocks[rng.below(music.blocks.size)].first] = letter
      }
    }

    musics.push(music)
    for at, bar in music.played() {
      letter = music.letters.get(bar) else continue
      first = musics.find_where(each => each.letters.values().has(letter)) else panic("it has it")
      bars = musics[first].played_before(musics[first].bar_at(letter))
      if music.played_before(bar) != bars {
        wanted.push(
          "  P{index} reaches {letter} after {at.with_noun("bar", "bars")}, but P{first} after {bars}"
        )
        break
      }
    }
  }

  lines = report(
    List.filled_by(musics.size, index => unfolded_part(musics[index].notation(), "P{index}"))
  )
  expect lines == lines.filter(line => line.contains(" plays ")) + wanted
}
