import random { Rng }
import ./composer { Music }
import ./cuts { Cut, Reference }
import ./fixtures { orchestra_of, part_of, piece_of }
import ./notation
import ./player
import ./words

// Returns the instructions for the last part.
fn pencilled(music: Str, cut_lines: Str) -> List<Text> {
  piece = piece_of(music, cut_lines)
  last = piece.parts.size - 1
  instructions(piece.parts[last], plan.make(orchestra_of(piece), piece.cuts).markings[last])
}

test "cuts in plain bars become jumps, a late start or an early stop" {
  expect pencilled("1-8", "") == ["Nothing to mark."]
  expect pencilled("1-8", "cut 8\ncut 4-5\ncut 1")
    == ["Start at bar 2.", "After bar 3: jump to bar 6.", "After bar 7: stop."]
  expect pencilled("1-8", "cut 1-8") fails words.Mistake { line: 3, .. }
}

const dance = "1-2 |: 3-8 :| 9-10"

test "a cut inside a repeat is marked for the times that it applies" {
  expect pencilled(dance, "cut 5-6 pass 2") == ["After bar 4, 2nd time only: jump to bar 7."]
  expect pencilled(dance, "cut 5 pass 1\ncut 5 pass 2")
    == ["After bar 4, every time: jump to bar 6."]
  expect pencilled(dance, "cut 3-4 pass 2")
    == ["After bar 8, 1st time only: take the repeat, but from bar 5."]
  expect pencilled(dance, "cut 7 pass 1 through 3 pass 2") == [
    "After bar 6, 1st time only: jump back to bar 4.",
    "After bar 8: ignore the repeat and play on to bar 9.",
  ]
}

test "cutting one pass's worth, from anywhere, just drops the repeat" {
  cut = each("cut 3-8 pass 1", "cut 3-8 pass 2", "cut 6 pass 1 through 5 pass 2")
  expect pencilled(dance, cut) == ["After bar 8: ignore the repeat and play on to bar 9."]
}

test "times are counted as the player meets them, and not as in the uncut part" {
  expect pencilled("|: 1-4 :|x3", "cut 1-2 pass 1\ncut 3 pass 3")
    == ["Start at bar 3.", "After bar 2, 2nd time only: jump to bar 4."]
}

test "a cut through a first ending sends the player to the second" {
  music = "|: 1-6 [1 7a :| [2 7b 8"
  expect pencilled(music, "cut 7a through 6 pass 2")
    == ["After bar 6: ignore the repeat and jump to bar 7b (ending 2)."]
  expect pencilled(music, "cut 5 pass 1 through 7a") == [
    "After bar 4, 1st time only: jump back to bar 1.",
    "After bar 6: ignore the repeat and jump to bar 7b (ending 2).",
  ]
}

test "a cut around a D.S. takes it from a later bar, ignores it or jumps back for it" {
  music = "1-2 Segno 3-6 To Coda 7-8 D.S. al Coda Coda 9-10"
  expect pencilled(music, "cut 3-4 pass 2") == ["After bar 8: take the D.S., but from bar 5."]
  expect pencilled(music, "cut 3-6 pass 2")
    == ["After bar 8: ignore the D.S. and play on to bar 9 (Coda)."]
  expect pencilled(music, "cut 8") == [
    "After bar 6, 2nd time only: jump to bar 9 (Coda).",
    "After bar 7: jump back to bar 3 (Segno).",
  ]
}

test "after a jump back, a :| is marked even where the print leads the right way" {
  expect pencilled("|: 1-4 :| To Coda 5-6 D.C. al Coda Coda 7", "cut 4 pass 1")[2..]
    == ["After bar 4, 2nd time only: ignore the repeat and jump to bar 7 (Coda)."]
  expect pencilled("|: 1-4 :| Fine 5-6 D.C. al Fine", "cut 4 pass 1")[2..]
    == ["After bar 4, 2nd time only: ignore the repeat and stop."]
  expect pencilled("|: 1-4 :| D.C. with repeats", "cut 4 pass 1") == [
    "After bar 3, 1st time only: jump back to bar 1.",
    "After bar 4, 1st time only: take the repeat.",
    "After bar 4, 2nd time only: ignore the repeat and take the D.C.",
    "After bar 4, 3rd time only: ignore the repeat and stop.",
  ]
}

test "after a jump back, a Fine or a To Coda that's due before the endings is marked" {
  expect pencilled("|: 1-4 Fine [1 5 :| [2 6 D.C. al Fine", "cut 5")[2..]
    == ["After bar 4, 3rd time only: stop."]
  expect pencilled("|: 1-4 To Coda [1 5 :| [2 6 D.C. al Coda Coda 7", "cut 5")[2..]
    == ["After bar 4, 3rd time only: jump to bar 7 (Coda)."]
}

test "a reminder shares its line with a jump that has the same words" {
  expect pencilled("|: 1-4 :| 5-6 D.C.", "cut 4 pass 1") == [
    "After bar 3, 1st time only: jump back to bar 1.",
    "After bar 4, every time: ignore the repeat and play on to bar 5.",
  ]
}

test "a recount doesn't stand in for a reminder" {
  expect pencilled("|: 1-2 rest 3-6 :|x3", "cut 3-6 pass 1\ncut 4 pass 2") == [
    "After bar 2, 1st time only: jump back to bar 1.",
    "In the rest at 3-6, 1st time only: count 3 bars instead of 4.",
    "After the rest at 3-6, 1st time only: take the repeat.",
    "After the rest at 3-6, 2nd time only: ignore the repeat and stop.",
  ]
}

test "a signpost names only a sign that's printed at the bar" {
  expect pencilled("1-4 D.C.", "cut 4 pass 1")
    == ["After bar 3, 1st time only: jump back to bar 1.", "After bar 4: ignore the D.C. and stop."]
  expect pencilled("1 |: 2-3 [1,3 4 :| [2 5 :| [4 6", "cut 1 through 3 pass 1")[0]
    == "Start at bar 4 (ending 1,3)."
  expect pencilled("1 Segno 2-4 D.S.", "cut 1") == ["Start at bar 2 (Segno)."]
  expect pencilled("1 Segno 2-4 D.S.", "cut 1-2 pass 1") == ["Start at bar 3."]
}

test "a rest is recounted, and never entered or left in the middle" {
  music = "1-16\npart Tuba\n1-4 rest 5-12 13-16"
  expect pencilled(music, "cut 7-9") == ["In the rest at 5-12: count 5 bars instead of 8."]
  expect pencilled(music, "cut 5-12") == ["After bar 4: jump to bar 13."]
  expect pencilled(music, "cut 3-6")
    == ["After bar 2: jump to the rest at 5-12.", "In the rest at 5-12: count 6 bars instead of 8."]
  expect pencilled(music, "cut 6-14")
    == ["In the rest at 5-12: count 1 bar instead of 8.", "After the rest at 5-12: jump to bar 15."]
}

test "a bar is placed from the nearest letter, and after it in a tie" {
  music = "1-2 @A 3-8 @B 9-12"
  expect pencilled(music, "cut 2") == ["After bar 1 [2 before @A]: jump to bar 3 [@A]."]
  expect pencilled(music, "cut 1-5") == ["Start at bar 6 [3 after @A]."]
  expect pencilled(music, "cut 8-11") == ["After bar 7 [2 before @B]: jump to bar 12 [3 after @B]."]
}

test "a place is counted on the part's own page, through endings and to a rest's first bar" {
  expect pencilled("1-12\npart Tuba\n|: @A 1-2 [1 rest 3a-5a :| [2 3b rest 4-7", "cut 6-7\ncut 12")
    == [
      "After the rest at 3a-5a [2 after @A]: ignore the repeat and play on to bar 3b [5 after @A] (ending 2).",
      "In the rest at 4-7 [6 after @A]: count 3 bars instead of 4.",
    ]
}

// No cut is known to lead past a Fine that's due, so this route is made by hand.
test "a Fine that's overruled is named" {
  oboe = part_of("1 Fine 2 D.C. al Fine")
  bars = [0, 1, 0, 1].map(passage => Bar { passage, offset: 0 })
  expect instructions(oboe, markings.translate(oboe, route.visits(oboe, bars)))
    == ["After bar 1, 2nd time only: ignore the Fine and play on to bar 2."]
}

expect times_text([1, 3], 3) == ", 1st and 3rd time only"

expect [2, 4, 11, 13, 22, 111].map(n => ordinal(n))
  == ["2nd", "4th", "11th", "13th", "22nd", "111th"]

// Returns a score, and parts of the same length whose forms have nothing to do with the score's.
fn compose_parts(edit rng: Rng) -> List<Music> {
  var parts: List<Music> = [composer.compose(edit rng)]
  length = parts[0].played().size
  for _ in 0..4 {
    var other = composer.compose(edit rng)
    missing = length - other.played().size
    if missing > 0 and other.final_goal() is not some(:fine) { other.add_plain(edit rng, missing) }
    if other.played().size == length { parts.push(other) }
  }

  for edit music in parts { music.add_letters(edit rng) }
  parts
}

// A made-up cut: the positions in playing order that it leaves out, the line that asks for it, and
// the line that the sheet has to give for it.
type Request { positions: List<Int>, is_refused: Bool, line: Text, heading: Text }

fn counted(bars: Int) -> Text { bars.with_noun("bar", "bars") }

// Names a bar by its number, or by counting from any of the score's letters.
fn reference_to(edit rng: Rng, music: Music, bar: Int) -> Text {
  if music.letters.is_empty() or rng.chance(0.3) { return music.name(bar) }
  letter = music.letters.values()[rng.below(music.letters.size)]
  from = music.bar_at(letter)
  if bar < from { return "{from - bar} before {letter}" }
  if bar > from { "{bar - from} after {letter}" } else { letter }
}

fn request_of(edit rng: Rng, music: Music) -> Request {
  played = music.played()
  score = played.map(bar => music.name(bar))
  pass = List.filled_by(score.size, at => score[..at + 1].count(bar => bar == score[at]))
  first = rng.below(score.size)
  reach = if rng.chance(0.6) { 4 } else { 20 }
  last = rng.between(first, min(first + reach, score.size - 1))

  // A cut with "to" names the bar after its last.
  is_to = last + 1 < score.size and rng.chance(0.4)
  end = if is_to { last + 1 } else { last }

  // The passes may be left out if both bars are only played once.
  is_once = [first, end].all(at => score.count(bar => bar == score[at]) == 1)
  is_bare = is_once and rng.chance(0.5)
  tails = [first, end].map(at => if is_bare { "" } else { " pass {pass[at]}" })
  ends = ["{score[first]}{tails[0]}", "{score[end]}{tails[1]}"]
  word = if is_to { "to" } else { "through" }
  in_full = "cut {ends[0]} {word} {ends[1]}"
  bars = [first, end].map(at => reference_to(edit rng, music, played[at]))
  by_letters = "cut {bars[0]}{tails[0]} {word} {bars[1]}{tails[1]}"
  as_range = "cut {score[first]}-{ends[1]}"
  is_one_pass = pass[first] == pass[end]
  Request {
    positions: List.filled_by(last - first + 1, offset => first + offset),
    is_refused: is_one_pass and pass[first..last + 1].any(each => each < pass[first]),
    line: if is_one_pass and not is_to and rng.chance(0.5) { as_range } else { by_letters },
    heading: "{if first == end { "cut {ends[0]}" } else { in_full }} ({counted(last - first + 1)})",
  }
}

// The composer's bars go by their place on the page, so any two of them will do, whatever signs
// stand between.
fn every_pass_request_of(edit rng: Rng, music: Music) -> Request {
  first = rng.between(1, music.names.size)
  reach = if rng.chance(0.6) { 2 } else { 12 }
  last = rng.between(first, min(first + reach, music.names.size))
  var positions = List<Int>()
  for at, bar in music.played() {
    if first <= bar <= last { positions.push(at) }
  }

  is_to = last < music.names.size and rng.chance(0.4)
  end = if is_to { last + 1 } else { last }
  word = if is_to { "to" } else { "through" }
  bars = [first, end].map(bar => reference_to(edit rng, music, bar))
  written = if not is_to and rng.chance(0.5) {
    music.range(composer.Bars { first, last })
  } else {
    "{bars[0]} {word} {bars[1]}"
  }

  tail = if first == end { "" } else { " {word} {music.name(end)}" }
  Request {
    positions,
    is_refused: false,
    line: "cut {written} every pass",
    heading: "cut {music.name(first)}{tail} every pass ({counted(positions.size)})",
  }
}

fn refused_line(orchestra: Ensemble, wanted: [Cut<Reference>]) -> Int? {
  _ = plan.make(orchestra, wanted) catch e { return e.line }
  none
}

fn rehearse(edit rng: Rng, every_pass_chance: F64) {
  parts = compose_parts(edit rng)
  score = parts[0].played().map(bar => parts[0].name(bar))
  var requests = List<Request>()
  for _ in 0..rng.between(0, 4) {
    requests.push(
      if rng.chance(every_pass_chance) {
        every_pass_request_of(edit rng, parts[0])
      } else {
        request_of(edit rng, parts[0])
      }
    )
  }

  // The cuts come first, so that the first of them is on line 1.
  var text = requests.map(request => "{request.line}\n").join("")
  for index, music in parts { text.add("part P{index}\n{music.notation()}\n") }

  piece = notation.parse(text)
  orchestra = orchestra_of(piece)
  is_cut = List.filled_by(score.size, at => requests.any(cut => cut.positions.has(at)))
  left = is_cut.count(is_gone => not is_gone)
  refused = requests.find_where(request => request.is_refused)
  if refused is not none or left == 0 {
    expect refused_line(orchestra, piece.cuts) == (refused else requests.size - 1) + 1
    return
  }

  pages =
    write(orchestra, plan.make(orchestra, piece.cuts)).split_text("\n\n").map(page => "{page}")
  expect pages.size == parts.size + 1
  expect pages[0].lines().map(line => "{line}")
    == requests.map(request => request.heading) + [
      "Every part plays {left} of its {counted(score.size)}.",
      "\"2nd time\" means the second time that a player gets there, with the cuts made.",
    ]

  for index, music in parts {
    var wanted = List<Int>()
    for at, bar in music.played() {
      if not is_cut[at] { wanted.push(player.sound(music, bar)) }
    }

    lines = pages[index + 1].lines().map(line => "{line.trim()}")
    expect lines[0] == "P{index}"
    expect player.perform(music, lines[1..]) == wanted
    if requests.is_empty() { expect lines[1..] == ["Nothing to mark."] }
  }
}

test "following the printed words, every part plays just the bars that weren't cut" (seed: u64) {
  var rng = random.new(seed)
  for _ in 0..20 { rehearse(edit rng, every_pass_chance: 0.0) }
}

test "following the printed words, no part plays a bar that's cut on every pass" (seed: u64) {
  var rng = random.new(seed)
  for _ in 0..20 { rehearse(edit rng, every_pass_chance: 0.7) }
}
