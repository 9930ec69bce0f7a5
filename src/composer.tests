// Makes up parts for tests. It works out their playing order from their form, a section at a time,
// and shares no code with the program.

import random { Rng }

// Bars go by their place on the page, counted from 1, whatever is printed on them.
pub data Bars { first: Int, last: Int }

// `endings` has one item for each pass, or none. Passes may share an ending.
pub data Section { body: Bars, times: Int, endings: List<Bars>, last_bar: Int, back: Back? = none }

// A D.C. or D.S. that goes back to the bar `from`, and plays on to the bar `through`.
pub data Back { is_da_capo: Bool, goal: Goal, from: Int, through: Int, with_repeats: Bool }
pub type Goal = plain | fine | coda

pub data Music {
  sections: List<Section> = [],
  blocks: List<Bars> = [],  // the runs of bars that are written as one word
  rests: List<Bars> = [],
  names: List<Text> = [],           // what's printed on each bar
  letters: Map<Int, Text> = Map(),  // the rehearsal letters, by their bars
  next_number: Int,
}

pub fn Bars.has(self, bar: Int) -> Bool { @first <= bar <= @last }

pub fn Music.name(self, bar: Int) -> Text { @names[bar - 1] }

pub fn Music.bar_called(self, name: Str) -> Int {
  (@names.find(name) else panic("there is no bar {name}")) + 1
}

pub fn Music.bar_at(self, letter: Str) -> Int {
  @letters.keys().first_where(bar => @letters.get(bar) == letter) else panic("there is no {letter}")
}

fn Music.add_bars(edit self, edit rng: Rng, count: Int, number: Int, letter: Str) -> Bars {
  first = @names.size + 1
  for offset in 0..count { @names.push("{number + offset}{letter}") }
  @next_number = max(@next_number, number + count)

  var next = first
  while next < first + count {
    block = Bars { first: next, last: rng.between(next, first + count - 1) }
    @blocks.push(block)
    if rng.chance(0.4) { @rests.push(block) }
    next = block.last + 1
  }

  Bars { first, last: next - 1 }
}

pub fn Music.add_plain(edit self, edit rng: Rng, count: Int) {
  body = @add_bars(edit rng, count, @next_number, "")
  @sections.push(Section { body, times: 1, endings: [], last_bar: body.last })
}

fn Music.add_section(edit self, edit rng: Rng) {
  size = rng.between(1, 5)
  body = @add_bars(edit rng, size, @next_number, "")
  times = rng.between(1, 4)
  var endings = List<Bars>()
  if times > 1 and rng.chance(0.5) {
    // Lettered endings all begin at the same number, and others just count on.
    is_lettered = rng.chance(0.5)
    after_body = @next_number
    for pass in 1..=times {
      if 1 < pass < times and rng.chance(0.5) {
        endings.push(endings[rng.below(endings.size)])
        continue
      }

      count = rng.between(1, 3)
      letter = if is_lettered { "abcd"[pass - 1..pass] } else { "" }
      number = if is_lettered { after_body } else { @next_number }
      ending = @add_bars(edit rng, count, number, letter)
      endings.push(ending)
    }
  }

  @sections.push(Section { body, times, endings, last_bar: (endings.last() else body).last })
}

// Returns the blocks that a Segno can stand before, or a Fine or a To Coda after: all but those in
// an ending that has a :|.
fn Music.open_blocks(self) -> List<Bars> {
  closed = @sections.flat_map(section => {
    section.endings.filter(ending => ending.last != section.last_bar)
  })

  @blocks.filter(block => not closed.any(ending => ending.has(block.first)))
}

// Makes up a return for the end of the last section. It takes the nearest sign of each kind, so it
// either shares the one that's in use, or has its own after the last return that used that one.
fn Music.add_back(edit self, edit rng: Rng) {
  var segnos = List<Int>(), to_codas = List<Int>(), fines = List<Int>()
  for block in @open_blocks() {
    segnos.push(block.first)
    to_codas.push(block.last)
    fines.push(block.last)
  }

  for section in @sections {
    back = section.back else continue
    if not back.is_da_capo {
      segnos.retain(bar => bar == back.from or bar > section.last_bar)
    }

    if back.goal is :coda {
      to_codas.retain(bar => bar == back.through or bar > section.last_bar)
    }
  }

  is_da_capo = rng.chance(0.4)
  from = if is_da_capo { 1 } else { segnos[rng.below(segnos.size)] }
  goal = Goal.all[rng.below(3)]
  exits = match goal {
    :plain => fines.filter(bar => bar == @names.size)
    :fine => fines.filter(bar => bar >= from)
    :coda => to_codas.filter(bar => bar >= from)
  }

  through = exits[rng.below(exits.size)]
  with_repeats = rng.chance(0.4)
  @sections[@sections.size - 1].back = Back { is_da_capo, goal, from, through, with_repeats }
}

pub fn compose(edit rng: Rng) -> Music {
  first_numbers = [1, 0, rng.between(2, 200), 4_294_967_000]
  var music = Music { next_number: first_numbers[rng.below(4)] }
  for _ in 0..rng.between(1, 5) {
    music.add_section(edit rng)
    if rng.chance(0.45) { music.add_back(edit rng) }
    if music.final_goal() is some(:fine) { break }
  }

  if music.final_goal() is some(:coda) { music.add_section(edit rng) }
  music
}

pub fn Music.final_goal(self) -> Goal? { @sections.last()?.back?.goal }

fn Section.played(self, with_repeats: Bool) -> List<Int> {
  var bars = List<Int>()
  first_pass = if with_repeats { 0 } else { @times - 1 }
  for pass in first_pass..@times {
    for bar in @body.first..=@body.last { bars.push(bar) }
    if @endings.get(pass) is some(ending) {
      for bar in ending.first..=ending.last { bars.push(bar) }
    }
  }

  bars
}

pub fn Music.played(self) -> List<Int> {
  var bars = List<Int>()
  for at, section in @sections {
    bars += section.played(true)
    back = section.back else continue

    // It joins a repeat on its first pass, and leaves one on its last.
    again = @sections[..at + 1].flat_map(each => each.played(back.with_repeats))
    first = again.find(back.from) else panic("the Segno is played")
    last = again.find_last_where(bar => bar == back.through) else panic("the exit is played")
    bars.extend(again[first..last + 1])
  }

  bars
}

// Returns the number of bars that are played before a bar first is.
pub fn Music.played_before(self, bar: Int) -> Int {
  @played().find(bar) else panic("every bar is played")
}

// Each letter is named for the point where it's reached, so any two parts agree about it.
pub fn Music.add_letters(edit self, edit rng: Rng) {
  chance = [0.0, 0.2, 0.7][rng.below(3)]
  for block in @blocks {
    if rng.chance(chance) { @letters[block.first] = "@L{@played_before(block.first)}" }
  }
}

pub fn Music.range(self, bars: Bars) -> Text {
  if bars.first == bars.last { @name(bars.first) } else { "{@name(bars.first)}-{@name(bars.last)}" }
}

fn Music.words(self, bars: Bars) -> Text {
  backs = @sections.filter_map(section => section.back)
  var text = ""
  for block in @blocks.filter(block => bars.has(block.first)) {
    if @letters.get(block.first) is some(letter) { text.add(" {letter}") }
    if backs.any(back => not back.is_da_capo and back.from == block.first) { text.add(" Segno") }
    text.add(if @rests.has(block) { " rest" } else { "" })
    text.add(" {@range(block)}")
    if backs.any(back => back.goal is :fine and back.through == block.last) { text.add(" Fine") }
    if backs.any(back => back.goal is :coda and back.through == block.last) { text.add(" To Coda") }
  }

  text
}

pub fn Section.passes_of(self, ending: Bars) -> Text {
  [1, 2, 3, 4].filter(pass => @endings.get(pass - 1) == ending).map(pass => "{pass}").join(",")
}

fn Music.section_words(self, section: Section) -> Text {
  if section.times == 1 { return @words(section.body) }
  var text = " |:{@words(section.body)}"
  if section.endings.is_empty() { return "{text} :|x{section.times}" }

  for index, ending in section.endings {
    if section.endings[..index].has(ending) { continue }
    text.add(" [{section.passes_of(ending)}{@words(ending)}")
    if ending.last != section.last_bar { text.add(" :|") }
  }

  text
}

pub fn Music.notation(self) -> Text {
  var text = ""
  for section in @sections {
    text.add(@section_words(section))
    back = section.back else continue
    text.add(if back.is_da_capo { " D.C." } else { " D.S." })
    if back.goal is not :plain { text.add(" al {back.goal.name}") }
    if back.with_repeats { text.add(" with repeats") }
    if back.goal is :coda { text.add(" Coda") }
  }

  text
}
