// Makes up parts for tests. It works out their playing order from their form, a section at a time,
// and shares no code with the program.

import random { Rng }

// Bars go by their place on the page, counted from 1, whatever is printed on them.
pub data Bars { first: Int, last: Int }

// `endings` has one item for each pass, or none. Passes may share an ending.
pub data Section { body: Bars, times: Int, endings: List<Bars>, last_bar: Int, back: Back? = none }

// A D.C. or D.S. that plays the sections `from` to `through` again.
pub data Back { is_da_capo: Bool, goal: Goal, from: Int, through: Int, with_repeats: Bool }
pub type Goal = plain | fine | coda

pub data Music {
  sections: List<Section> = [],
  blocks: List<Bars> = [],  // the runs of bars that are written as one word
  rests: List<Bars> = [],
  names: List<Text> = [],  // what's printed on each bar
  next_number: Int,
}

pub fn Bars.has(self, bar: Int) -> Bool { @first <= bar <= @last }

pub fn Music.name(self, bar: Int) -> Text { @names[bar - 1] }

fn Music.add_bars(edit self, edit rng: Rng, count: Int, number: Int, letter: Str) -> Bars {
  first = @names.size + 1
  for offset in 0..count { @names.push("{number + offset}{letter}") }
  @next_number = max(@next_number, number + count)

  var next = first
  while next < first + count {
    block = Bars { first: next, last: rng.between(next, first + count - 1) }
    @blocks.push(block)
    if rng.chance(0.4) { @rests.push(block) }
    next = block.last + 1
  }

  Bars { first, last: next - 1 }
}

pub fn Music.add_plain(edit self, edit rng: Rng, count: Int) {
  body = @add_bars(edit rng, count, @next_number, "")
  @sections.push(Section { body, times: 1, endings: [], last_bar: body.last })
}

fn Music.add_section(edit self, edit rng: Rng) {
  size = rng.between(1, 5)
  body = @add_bars(edit rng, size, @next_number, "")
  times = rng.between(1, 4)
  var endings = List<Bars>()
  if times > 1 and rng.chance(0.5) {
    // Lettered endings all begin at the same number, and others just count on.
    is_lettered = rng.chance(0.5)
    after_body = @next_number
    for pass in 1..=times {
      if 1 < pass < times and rng.chance(0.5) {
        endings.push(endings[rng.below(endings.size)])
        continue
      }

      count = rng.between(1, 3)
      letter = if is_lettered { "abcd"[pass - 1..pass] } else { "" }
      number = if is_lettered { after_body } else { @next_number }
      ending = @add_bars(edit rng, count, number, letter)
      endings.push(ending)
    }
  }

  @sections.push(Section { body, times, endings, last_bar: (endings.last() else body).last })
}

pub fn compose(edit rng: Rng) -> Music {
  first_numbers = [1, 0, rng.between(2, 200), 4_294_967_000]
  var music = Music { next_number: first_numbers[rng.below(4)] }, fresh = 0
  for at in 0..rng.between(1, 5) {
    music.add_section(edit rng)
    if rng.chance(0.65) { continue }

    // Its Segno, Fine or To Coda comes after any earlier return.
    is_da_capo = rng.chance(0.5)
    from = if is_da_capo { 0 } else { rng.between(fresh, at) }
    goal = Goal.all[rng.below(3)]
    through = if goal is :plain { at } else { rng.between(max(from, fresh), at) }
    music.sections[at].back = Back {
      is_da_capo,
      goal,
      from,
      through,
      with_repeats: rng.chance(0.4),
    }

    fresh = at + 1
    if goal is :fine { break }
  }

  if music.final_goal() is some(:coda) { music.add_section(edit rng) }
  music
}

pub fn Music.final_goal(self) -> Goal? { @sections.last()?.back?.goal }

fn Section.played(self, with_repeats: Bool) -> List<Int> {
  var bars = List<Int>()
  first_pass = if with_repeats { 0 } else { @times - 1 }
  for pass in first_pass..@times {
    for bar in @body.first..=@body.last { bars.push(bar) }
    if @endings.get(pass) is some(ending) {
      for bar in ending.first..=ending.last { bars.push(bar) }
    }
  }

  bars
}

pub fn Music.played(self) -> List<Int> {
  var bars = List<Int>()
  for section in @sections {
    bars += section.played(true)
    back = section.back else continue
    for again in @sections[back.from..back.through + 1] { bars += again.played(back.with_repeats) }
  }

  bars
}

pub fn Music.range(self, bars: Bars) -> Text {
  if bars.first == bars.last { @name(bars.first) } else { "{@name(bars.first)}-{@name(bars.last)}" }
}

fn Music.words(self, bars: Bars) -> Text {
  var text = ""
  for block in @blocks.filter(block => bars.has(block.first)) {
    text.add(if @rests.has(block) { " rest" } else { "" })
    text.add(" {@range(block)}")
  }

  text
}

pub fn Section.passes_of(self, ending: Bars) -> Text {
  [1, 2, 3, 4].filter(pass => @endings.get(pass - 1) == ending).map(pass => "{pass}").join(",")
}

fn Music.section_words(self, section: Section) -> Text {
  if section.times == 1 { return @words(section.body) }
  var text = " |:{@words(section.body)}"
  if section.endings.is_empty() { return "{text} :|x{section.times}" }

  for index, ending in section.endings {
    if section.endings[..index].has(ending) { continue }
    text.add(" [{section.passes_of(ending)}{@words(ending)}")
    if ending.last != section.last_bar { text.add(" :|") }
  }

  text
}

pub fn Music.notation(self) -> Text {
  backs = @sections.filter_map(section => section.back)
  var text = ""
  for at, section in @sections {
    if backs.any(back => not back.is_da_capo and back.from == at) { text.add(" Segno") }
    text.add(@section_words(section))
    if backs.any(back => back.goal is :fine and back.through == at) { text.add(" Fine") }
    if backs.any(back => back.goal is :coda and back.through == at) { text.add(" To Coda") }
    back = section.back else continue
    text.add(if back.is_da_capo { " D.C." } else { " D.S." })
    if back.goal is not :plain { text.add(" al {back.goal.name}") }
    if back.with_repeats { text.add(" with repeats") }
    if back.goal is :coda { text.add(" Coda") }
  }

  text
}
