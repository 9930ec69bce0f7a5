// A part as it's printed: its bars in page order, and the signs between them.

// The number that's printed on a bar. Alternate endings often share numbers, as 15a and 15b do.
pub data BarName { number: u32, letter: Char? = none }

pub BarName is Shown {
  fn text(self) -> Text {
    if @letter is some(letter) { "{@number}{letter}" } else { "{@number}" }
  }
}

pub type Pass = u16 where it >= 1

// A run of bars with no sign inside it. A rest is printed as one block with a count above it.
pub data Passage {
  first: BarName,
  last: BarName,
  is_rest: Bool = false,
  repeat: Size? = none,         // the repeat that it's in, unless it's in that repeat's last ending
  ends_repeat: Bool = false,    // whether :| follows it
  return_sign: Return? = none,  // the D.C. or D.S. that follows it
} where first.number <= last.number

pub fn Passage.size(self) -> Int { Int(@last.number) - Int(@first.number) + 1 }

pub fn Passage.bar_name(self, offset: Size) -> BarName {
  require offset < @size()

  BarName { ..@first, number: u32(Int(@first.number) + offset) }
}

// One printed bar, as its passage's index and the number of bars before it in that passage.
pub data Bar { passage: Size, offset: Size }

// Signs refer to passages by their index in the part.
pub data Repeat {
  start: Size,
  body_end: Size,  // the last passage that every pass plays
  times: Int,
  endings: List<Size>,  // where each pass goes after the body, or empty if there are no endings
}

pub table ReturnKind | label: Str {
  da_capo            | "D.C."
  dal_segno          | "D.S."
}

// How a return ends: by playing on through its own sign, or at the sign after the given passage.
// A coda begins right after the return sign.
pub type Until = play_through | fine(Size) | to_coda(Size)

pub data Return { kind: ReturnKind, to: Size, until: Until, with_repeats: Bool }

pub data Part { name: Text, passages: List<Passage>, repeats: List<Repeat> }

pub spec fn size_of(part: Part, at: Int) -> Int {
  passage = part.passages.get(at) else return 0
  passage.last.number - passage.first.number + 1
}

// Every bar of these passages, one passage after another.
pub spec fn bars_of(part: Part, order: [Size]) -> [Bar] {
  order.flat_map(passage => {
    range_list(0, size_of(part, passage)).map(offset => Bar { passage, offset })
  })
}

// The bars of a passage are numbered on from its first, and have its letter.
pub spec fn is_named(part: Part, bar: Bar, name: BarName) -> Bool {
  passage = part.passages.get(bar.passage) else return false
  name.number == passage.first.number + bar.offset and name.letter == passage.first.letter
}

pub fn Part.bar_name(self, bar: Bar) -> BarName {
  claim is_named(self, bar, result)

  @passages[bar.passage].bar_name(bar.offset)
}

pub fn range_text(first: BarName, last: BarName) -> Text {
  if first == last { "{first}" } else { "{first}-{last}" }
}
