// Makes up parts for tests. It works out their playing order from their form, a section at a time,
// and shares no code with the program.

import random { Rng }

pub data Bars { first: Int, last: Int }

// `endings` has one item for each pass, or none. Passes may share an ending.
pub data Section { body: Bars, times: Int, endings: List<Bars>, last_bar: Int, back: Back? = none }

// A D.C. or D.S. that plays the sections `from` to `through` again.
pub data Back { is_da_capo: Bool, goal: Goal, from: Int, through: Int, with_repeats: Bool }
pub type Goal = plain | fine | coda

// `blocks` splits the bars into the runs that are written as one word.
pub data Music { sections: List<Section>, blocks: List<Bars>, rests: List<Bars> }

pub fn Bars.has(self, bar: Int) -> Bool { @first <= bar <= @last }

fn Music.add_bars(edit self, edit rng: Rng, count: Int) -> Bars {
  first = (@blocks.last()?.last else 0) + 1
  var next = first
  while next < first + count {
    block = Bars { first: next, last: rng.between(next, first + count - 1) }
    @blocks.push(block)
    if rng.chance(0.4) { @rests.push(block) }
    next = block.last + 1
  }

  Bars { first, last: next - 1 }
}

pub fn Music.add_plain(edit self, edit rng: Rng, count: Int) {
  body = @add_bars(edit rng, count)
  @sections.push(Section { body, times: 1, endings: [], last_bar: body.last })
}

fn Music.add_section(edit self, edit rng: Rng) {
  size = rng.between(1, 5)
  body = @add_bars(edit rng, size)
  times = rng.between(1, 3)
  var endings = List<Bars>()
  if times > 1 and rng.chance(0.5) {
    for pass in 1..=times {
      is_shared = 1 < pass < times and rng.chance(0.5)
      count = rng.between(1, 2)
      endings.push(if is_shared { endings[0] } else { @add_bars(edit rng, count) })
    }
  }

  @sections.push(Section { body, times, endings, last_bar: (endings.last() else body).last })
}

pub fn compose(edit rng: Rng) -> Music {
  var music = Music { sections: [], blocks: [], rests: [] }, fresh = 0
  for at in 0..rng.between(1, 5) {
    music.add_section(edit rng)
    if rng.chance(0.65) { continue }

    // Its Segno, Fine or To Coda comes after any earlier return.
    is_da_capo = rng.chance(0.5)
    from = if is_da_capo { 0 } else { rng.between(fresh, at) }
    goal = Goal.all[rng.below(3)]
    through = if goal is :plain { at } else { rng.between(max(from, fresh), at) }
    music.sections[at].back = Back {
      is_da_capo,
      goal,
      from,
      through,
      with_repeats: rng.chance(0.4),
    }

    fresh = at + 1
    if goal is :fine { break }
  }

  if music.final_goal() is some(:coda) { music.add_section(edit rng) }
  music
}

pub fn Music.final_goal(self) -> Goal? { @sections.last()?.back?.goal }

fn Section.played(self, with_repeats: Bool) -> List<Int> {
  var bars = List<Int>()
  first_pass = if with_repeats { 0 } else { @times - 1 }
  for pass in first_pass..@times {
    for bar in @body.first..=@body.last { bars.push(bar) }
    if @endings.get(pass) is some(ending) {
      for bar in ending.first..=ending.last { bars.push(bar) }
    }
  }

  bars
}

pub fn Music.played(self) -> List<Int> {
  var bars = List<Int>()
  for section in @sections {
    bars += section.played(true)
    back = section.back else continue
    for again in @sections[back.from..back.through + 1] { bars += again.played(back.with_repeats) }
  }

  bars
}

fn Music.words(self, bars: Bars) -> Text {
  var text = ""
  for block in @blocks.filter(block => bars.has(block.first)) {
    text.add(if @rests.has(block) { " rest" } else { "" })
    text.add(" {block.first}-{block.last}")
  }

  text
}

fn Music.section_words(self, section: Section) -> Text {
  if section.times == 1 { return @words(section.body) }
  var text = " |:{@words(section.body)}"
  if section.endings.is_empty() { return "{text} :|x{section.times}" }

  for index, ending in section.endings {
    if section.endings[..index].has(ending) { continue }
    passes = [1, 2, 3].filter(pass => section.endings.get(pass - 1) == ending)
    text.add(" [{passes.map(pass => "{pass}").join(",")}{@words(ending)}")
    if ending.last != section.last_bar { text.add(" :|") }
  }

  text
}

pub fn Music.notation(self) -> Text {
  backs = @sections.filter_map(section => section.back)
  var text = ""
  for at, section in @sections {
    if backs.any(back => not back.is_da_capo and back.from == at) { text.add(" Segno") }
    text.add(@section_words(section))
    if backs.any(back => back.goal is :fine and back.through == at) { text.add(" Fine") }
    if backs.any(back => back.goal is :coda and back.through == at) { text.add(" To Coda") }
    back = section.back else continue
    text.add(if back.is_da_capo { " D.C." } else { " D.S." })
    if back.goal is not :plain { text.add(" al {back.goal.name}") }
    if back.with_repeats { text.add(" with repeats") }
    if back.goal is :coda { text.add(" Coda") }
  }

  text
}
