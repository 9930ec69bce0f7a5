import random
import ./composer
import ./fixtures { part_of, unfolded_part }
import ./part { range_text }

fn passages_played(music: Str) -> Text {
  oboe = part_of(music)
  unfold(oboe).map(at => range_text(oboe.passages[at].first, oboe.passages[at].last)).join(" ")
}

test "a repeat is played twice, or as often as its sign says" {
  expect passages_played("1-4 rest 5-8") == "1-4 5-8"
  expect passages_played("1 |: 2 3 :| 4") == "1 2 3 2 3 4"
  expect passages_played("1 2 :| |: 3 :|x3") == "1 2 1 2 3 3 3"
}

test "each pass of a repeat takes its own ending" {
  expect passages_played("|: 1-6 [1 7a-8a :| [2 7b-8b 9") == "1-6 7a-8a 1-6 7b-8b 9"
  expect passages_played("1 [1,2 2 3 :| [3 4 |: 5 :|") == "1 2 3 1 2 3 1 4 5 5"
  expect passages_played("|: 1 [1,3 2 :| [2. 3 :| [4 |: 4 :|") == "1 2 1 3 1 2 1 4 4"
}

test "a return goes back once, and plays on to its end, its Fine or its To Coda" {
  expect passages_played("1 2 D.C. 3") == "1 2 1 2 3"
  expect passages_played("1 Fine 2 D.C. al Fine") == "1 2 1"
  expect passages_played("1 Segno 2 To Coda 3 D.S. al Coda Coda 4") == "1 2 3 2 4"
  expect passages_played("1 2 Fine d.c. al fine") == "1 2 1 2"
}

test "a return skips the repeats and takes the last endings, unless it says otherwise" {
  minuet = "|: 1 [1 2 :| [2 3 |: 4 :| Fine |: 5 :|"
  expect passages_played("{minuet} D.C. al Fine") == "1 2 1 3 4 4 5 5 1 3 4"
  expect passages_played("{minuet} D.C. al Fine with repeats") == "1 2 1 3 4 4 5 5 1 2 1 3 4 4"
  expect passages_played("1 :| To Coda 2 D.C. al Coda Coda |: 3 :|") == "1 1 2 1 3 3"
}

test "a Fine inside a repeat waits for the last pass" {
  expect passages_played("|: 1 Fine 2 :| D.C. al Fine with repeats") == "1 2 1 2 1 2 1"
  expect passages_played("|: 1 Segno 2 Fine [1 3 :| [2 4 D.S. al Fine") == "1 2 3 1 2 4 2"
}

test "a scherzo with two trios returns twice" {
  expect passages_played("1 :| To Coda Fine 2 D.C. al Coda Coda 3 D.C. al Fine") == "1 1 2 1 3 1"
  expect passages_played("Segno 1 D.S. Segno 2 D.S. 3 D.C.") == "1 1 2 2 3 1 2 3"
}

test "a made-up part unfolds as its form says" (seed: u64) {
  var rng = random.new(seed)
  for _ in 0..20 {
    music = composer.compose(edit rng)
    oboe = unfolded_part(music.notation())
    expect oboe.bar_names().map(bar => "{bar}") == music.played().map(bar => music.name(bar))
    expect oboe.length() == music.played().size
  }
}

// A change to the composer could stop it making one of these, and no other test would notice.
test "the made-up parts include the rarer forms" {
  var rng = random.new(1), seen = Set<Text>()
  for _ in 0..300 {
    music = composer.compose(edit rng)
    if music.name(1) != "1" { seen.add("another first bar") }
    if music.names.any(name => name.ends_with("b")) { seen.add("letters") }

    var signs = List<(Text, Int)>()
    for back in music.sections.filter_map(section => section.back) {
      if not back.is_da_capo { signs.push(("segno", back.from)) }
      if back.goal is not :plain { signs.push((back.goal.name, back.through)) }
    }

    for (sign, bar) in signs {
      if signs.count(other => other == (sign, bar)) > 1 { seen.add("shared {sign}") }
      for section in music.sections.filter(each => each.times > 1) {
        if section.body.first < bar < section.body.last { seen.add("{sign} in a repeat") }
        if section.endings.last()?.has(bar) == true { seen.add("{sign} in an ending") }
      }
    }
  }

  expect seen.keys().sorted().join(", ")
    == "another first bar, coda in a repeat, coda in an ending, fine in a repeat, "
      + "fine in an ending, letters, segno in a repeat, segno in an ending, shared coda, shared segno"
}
