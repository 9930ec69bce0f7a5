// A part as it's printed: its bars in page order, and the signs between them.

// The number that's printed on a bar. Alternate endings often share numbers, as 15a and 15b do.
pub data BarName { number: u32, letter: Char? = none }

pub BarName is Shown {
  fn text(self) -> Text {
    if @letter is some(letter) { "{@number}{letter}" } else { "{@number}" }
  }
}

pub type Pass = u16 where it >= 1

// A run of bars with no sign or rehearsal letter inside it. A rest is printed as one block with a
// count above it.
pub data Passage {
  first: BarName,
  last: BarName,
  is_rest: Bool = false,
  rehearsal_letter: Text? = none,  // the one on its first bar, such as "@B"
  repeat: Size? = none,  // the repeat that it's in, unless it's in that repeat's last ending
  ends_repeat: Bool = false,  // whether :| follows it
  return_sign: Return? = none,  // the D.C. or D.S. that follows it
} where first.number <= last.number

pub fn Passage.size(self) -> Int { Int(@last.number) - Int(@first.number) + 1 }

pub fn Passage.bar_name(self, offset: Size) -> BarName {
  require offset < @size()

  BarName { ..@first, number: u32(Int(@first.number) + offset) }
}

// One printed bar, as its passage's index and the number of bars before it in that passage.
pub data Bar { passage: Size, offset: Size }

pub Bar is Ordered  // in page order

// Signs refer to passages by their index in the part.
pub data Repeat {
  start: Size,
  body_end: Size,  // the last passage that every pass plays
  times: Int,
  endings: List<Size>,  // where each pass goes after the body, or empty if there are no endings
}

pub table ReturnKind | label: Str {
  da_capo            | "D.C."
  dal_segno          | "D.S."
}

// How a return ends: by playing on through its own sign, or at the sign after the given passage.
// A coda begins right after the return sign.
pub type Until = play_through | fine(Size) | to_coda(Size)

pub data Return { kind: ReturnKind, to: Size, until: Until, with_repeats: Bool }

pub type Part {
  pub readonly name: Text,
  pub readonly passages: List<Passage>,
  pub readonly repeats: List<Repeat>,
}
  claim is_sound(@passages, @repeats) and is_complete(@passages, @repeats)

pub fn Part.new(take name: Text, take passages: List<Passage>, take repeats: List<Repeat>) -> Part {
  proved require is_sound(passages, repeats) and is_complete(passages, repeats)

  Part { name, passages, repeats }
}

// What holds of a part, and of the beginning of one that's still being read.
pub spec fn is_sound(passages: [Passage], repeats: [Repeat]) -> Bool {
  numbers_rise(passages)
    and numbers_go_on(passages)
    and letters_differ(passages)
    and (every repeat in repeats { is_sound_repeat(repeat) and end_of(repeat) <= passages.size })
    and (every at, passage in passages {
      is_in_its_repeat(passage, at, repeats)
        and returns_back(passage, at)
        and avoids_earlier_endings(passage, repeats)
    })
}

// There's a bar to start at, and one in each last ending and each coda.
pub spec fn is_complete(passages: [Passage], repeats: [Repeat]) -> Bool {
  last = passages.last() else return false
  last.return_sign?.until is not some(:to_coda(_))
    and every repeat in repeats { repeat.endings.size == 0 or end_of(repeat) < passages.size }
}

// So no two bars have the same name.
spec fn numbers_rise(passages: [Passage]) -> Bool {
  every later in 0..passages.size, earlier in 0..later {
    passages[earlier].first.letter != passages[later].first.letter
      or passages[earlier].last.number < passages[later].first.number
  }
}

// So no bar is missing. The numbers only leap where a run of lettered bars ends, as a shorter
// ending does, and then they go on from an earlier bar.
spec fn numbers_go_on(passages: [Passage]) -> Bool {
  every at in 1..passages.size {
    passages[at].first.number <= passages[at - 1].last.number + 1
      or (passages[at - 1].last.letter is not none
        and passages[at - 1].last.letter != passages[at].first.letter
        and any earlier in 0..at {
          passages[earlier].last.number + 1 == passages[at].first.number
        })
  }
}

// So a rehearsal letter can only mean one bar.
spec fn letters_differ(passages: [Passage]) -> Bool {
  every later in 0..passages.size, earlier in 0..later {
    passages[later].rehearsal_letter is none
      or passages[earlier].rehearsal_letter != passages[later].rehearsal_letter
  }
}

// The passage that the last pass leaves a repeat for, which is its last ending if it has endings.
pub spec fn end_of(repeat: Repeat) -> Int {
  if repeat.endings.last() is some(start) { start } else { repeat.body_end + 1 }
}

pub spec fn is_sound_repeat(repeat: Repeat) -> Bool {
  repeat.start <= repeat.body_end
    and repeat.times >= 1
    and (repeat.endings.size == 0 or repeat.endings.size == repeat.times)
    and every start in repeat.endings { repeat.body_end < start <= end_of(repeat) }
}

// A passage names the repeat that it lies in, and so repeats don't overlap. A return can follow a
// repeat's last passage, but no other, and there's no :| partway through a body.
spec fn is_in_its_repeat(passage: Passage, at: Int, repeats: [Repeat]) -> Bool {
  (if passage.repeat is some(index) { index < repeats.size } else { true })
    and every index, repeat in repeats {
      (passage.repeat == index) == (repeat.start <= at < end_of(repeat))
        and (passage.return_sign is none or not (repeat.start <= at < end_of(repeat) - 1))
        and not (passage.ends_repeat and repeat.start <= at < repeat.body_end)
    }
}

// A return goes back, and its Fine or To Coda is in the bars that it plays again.
spec fn returns_back(passage: Passage, at: Int) -> Bool {
  sign = passage.return_sign else return true
  match sign.until {
    :play_through => sign.to <= at
    :fine(exit) | :to_coda(exit) => sign.to <= exit <= at
  }
}

// Whether a passage is in an ending that has a :|, which a repeat's last pass doesn't play.
pub spec fn is_in_earlier_ending(at: Int, repeats: [Repeat]) -> Bool {
  repeats.any(repeat => repeat.body_end < at < end_of(repeat))
}

// A Fine or a To Coda counts on the last pass, so in an earlier ending it would never be obeyed.
// Nor does a return lead into one.
spec fn avoids_earlier_endings(passage: Passage, repeats: [Repeat]) -> Bool {
  sign = passage.return_sign else return true
  not is_in_earlier_ending(sign.to, repeats) and match sign.until {
    :play_through => true
    :fine(exit) | :to_coda(exit) => not is_in_earlier_ending(exit, repeats)
  }
}

pub spec fn size_of(part: Part, at: Int) -> Int {
  passage = part.passages.get(at) else return 0
  passage.last.number - passage.first.number + 1
}

pub spec fn first_bars(passage: Size, count: Size) -> [Bar] {
  range_list(0, count).map(offset => Bar { passage, offset })
}

// Every bar of these passages, one passage after another.
pub spec fn bars_of(part: Part, order: [Size]) -> [Bar] {
  order.flat_map(passage => first_bars(passage, size_of(part, passage)))
}

// The bars of a passage are numbered on from its first, and have its letter.
pub spec fn is_named(part: Part, bar: Bar, name: BarName) -> Bool {
  passage = part.passages.get(bar.passage) else return false
  name.number == passage.first.number + bar.offset and name.letter == passage.first.letter
}

// So a name in a cut or an instruction can only mean one bar.
pub proof fn names_differ(part: Part, one: Bar, other: Bar, name: BarName) {
  require one.offset < size_of(part, one.passage) and other.offset < size_of(part, other.passage)
  require is_named(part, one, name) and is_named(part, other, name)
  claim one == other
}

pub fn Part.bar_name(self, bar: Bar) -> BarName {
  claim is_named(self, bar, result)

  @passages[bar.passage].bar_name(bar.offset)
}

// Whether the part has this bar, and it goes by this name.
pub spec fn is_bar_called(part: Part, bar: Bar, name: BarName) -> Bool {
  bar.offset < size_of(part, bar.passage) and is_named(part, bar, name)
}

pub fn Part.bar_called(self, name: BarName) -> Bar? {
  claim if result is some(bar) { is_bar_called(self, bar, name) }
  claim every bar: Bar {
    if is_bar_called(self, bar, name) { result == bar }
  }

  at = try @passages.find_where(passage => {
    passage.first.letter == name.letter
      and passage.first.number <= name.number <= passage.last.number
  })

  Bar { passage: at, offset: name.number - @passages[at].first.number }
}

pub fn range_text(first: BarName, last: BarName) -> Text {
  if first == last { "{first}" } else { "{first}-{last}" }
}
