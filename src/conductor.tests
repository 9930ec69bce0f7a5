// Makes up cuts for tests. It works out what each one leaves out from the composer's music, and
// shares no code with the program.

import random { Rng }
import ./composer { Music }

// A made-up cut: the positions in playing order that it leaves out, the line that asks for it, and
// the line that the sheet has to give for it.
pub data Request { positions: List<Int>, is_refused: Bool, line: Text, heading: Text }

// What a cut leaves out of a list of bars, by index. A cut with "to" names the bar after its last.
type Stretch { first: Int, last: Int, is_to: Bool }

// A bar that a cut names, and any words for its pass.
type End { bar: Int, pass: Text = "" }

pub fn counted(bars: Int) -> Text { bars.with_noun("bar", "bars") }

fn choose_stretch(edit rng: Rng, size: Int, short: Int, long: Int) -> Stretch {
  first = rng.below(size)
  reach = if rng.chance(0.6) { short } else { long }
  last = rng.between(first, min(first + reach, size - 1))
  Stretch { first, last, is_to: last + 1 < size and rng.chance(0.4) }
}

fn Stretch.ends(self) -> [Int; 2] {
  [@first, if @is_to { @last + 1 } else { @last }]
}

fn Stretch.word(self) -> Text {
  if @is_to { "to" } else { "through" }
}

// Names a bar by its number, or by counting from any of the score's letters.
fn reference_to(edit rng: Rng, music: Music, bar: Int) -> Text {
  if music.letters.is_empty() or rng.chance(0.3) { return music.name(bar) }
  letter = music.letters.values()[rng.below(music.letters.size)]
  from = music.bar_at(letter)
  if bar < from { return "{from - bar} before {letter}" }
  if bar > from { "{bar - from} after {letter}" } else { letter }
}

// Words a cut in any of the ways that a conductor may.
fn as_asked(edit rng: Rng, music: Music, stretch: Stretch, ends: [End]) -> Text {
  (from, end) = (ends[0], ends[1])
  if not stretch.is_to and from.pass == end.pass and rng.chance(0.5) {
    tail = if from == end and rng.chance(0.5) { "" } else { "-{music.name(end.bar)}" }
    return "cut {music.name(from.bar)}{tail}{end.pass}"
  }

  places = ends.map(each => "{reference_to(edit rng, music, each.bar)}{each.pass}")
  "cut {places.join(" {stretch.word()} ")}"
}

// Words a cut as the sheet has to.
fn as_listed(music: Music, stretch: Stretch, ends: [End]) -> Text {
  places = ends.map(each => "{music.name(each.bar)}{each.pass}")
  if ends[0] == ends[1] { "cut {places[0]}" } else { "cut {places.join(" {stretch.word()} ")}" }
}

// Makes up a cut along the playing order.
pub fn cut_one_stretch(edit rng: Rng, music: Music) -> Request {
  played = music.played()
  pass = List.filled_by(played.size, at => played[..at + 1].count(bar => bar == played[at]))
  stretch = choose_stretch(edit rng, played.size, short: 4, long: 20)
  [first, end] = stretch.ends()

  // The passes may be left out if both bars are only played once.
  is_once = [first, end].all(at => played.count(bar => bar == played[at]) == 1)
  is_bare = is_once and rng.chance(0.5)
  ends = [first, end].map(at => End {
    bar: played[at],
    pass: if is_bare { "" } else { " pass {pass[at]}" },
  })

  positions = List.filled_by(stretch.last - first + 1, offset => first + offset)
  Request {
    positions,
    is_refused: pass[first] == pass[end] and positions.any(at => pass[at] < pass[first]),
    line: as_asked(edit rng, music, stretch, ends),
    heading: "{as_listed(music, stretch, ends)} ({counted(positions.size)})",
  }
}

// Makes up a cut along the page. The composer's bars go by their place there, counted from 1, so
// any two of them will do, whatever signs stand between.
pub fn cut_every_pass(edit rng: Rng, music: Music) -> Request {
  stretch = choose_stretch(edit rng, music.names.size, short: 2, long: 12)
  ends = stretch.ends().map(at => End { bar: at + 1 })
  var positions = List<Int>()
  for at, bar in music.played() {
    if stretch.first <= bar - 1 <= stretch.last { positions.push(at) }
  }

  Request {
    positions,
    is_refused: false,
    line: "{as_asked(edit rng, music, stretch, ends)} every pass",
    heading: "{as_listed(music, stretch, ends)} every pass ({counted(positions.size)})",
  }
}
