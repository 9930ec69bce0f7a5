// Counts bars along a part's page from its rehearsal letters. The count goes through every ending
// and each bar of a rest, and follows no repeat or return.

import ./part { Bar, Part, size_of }

// A bar by its distance from a letter, which is negative if it comes before the letter.
pub data Cue { letter: Text, distance: Int }

pub Cue is Shown {
  fn text(self) -> Text {
    if @distance == 0 { return @letter }
    "{@distance.abs()} {if @distance < 0 { "before" } else { "after" }} {@letter}"
  }
}

// The number of bars that are printed before a passage.
spec fn start_of(part: Part, passage: Int) -> Int {
  range_list(0, passage).sum(at => size_of(part, at))
}

spec fn distance_to(part: Part, passage: Int, bar: Bar) -> Int {
  start_of(part, bar.passage) + bar.offset - start_of(part, passage)
}

// Whether counting out a cue in this part leads to this bar.
pub spec fn leads_to(cue: Cue, part: Part, bar: Bar) -> Bool {
  bar.offset < size_of(part, bar.passage) and any at, passage in part.passages {
    passage.rehearsal_letter == cue.letter and distance_to(part, at, bar) == cue.distance
  }
}

// Whether no letter is nearer to a bar than this distance, or as near with the bar after it.
spec fn is_nearest(distance: Int, part: Part, bar: Bar) -> Bool {
  every at, passage in part.passages {
    other = distance_to(part, at, bar)
    passage.rehearsal_letter is none
      or distance.abs() < other.abs()
      or (distance.abs() == other.abs() and distance >= other)
  }
}

pub type Page {
  pub readonly part: read Part,
  starts: List<Int>,     // for each passage, the number of bars that are printed before it
  lettered: List<Size>,  // the passages that have a rehearsal letter, in order
  length: Int,           // the number of bars that are printed
}
  claim @starts.size == @part.passages.size
  claim every at, start in @starts { start == start_of(@part, at) }
  claim every at, start in @starts {
    start + size_of(@part, at) == (@starts.get(at + 1) else @length)
  }
  claim every at, start in @starts { 0 <= start and start + size_of(@part, at) <= @length }
  claim every later in 0..@starts.size, earlier in 0..later {
    @starts[earlier] + size_of(@part, earlier) <= @starts[later]
  }
  claim every later in 0..@lettered.size, earlier in 0..later {
    @lettered[earlier] < @lettered[later]
  }
  claim every at in @lettered { at < @starts.size }
  claim every at, passage in @part.passages {
    @lettered.has(at) == (passage.rehearsal_letter is not none)
  }

pub fn Page.new(part: Part) -> Page {
  claim result.part == part

  var starts = List<Int>(), lettered = List<Size>(), length = 0
  for at, passage in part.passages {
    starts.push(length)
    if passage.rehearsal_letter is not none { lettered.push(at) }
    length += passage.size()
  }

  Page { part, starts, lettered, length }
}

// Returns a bar's place from the nearest letter, or none if the part has no letters.
pub fn Page.cue_for(self, bar: Bar) -> Cue? {
  require bar.offset < @part.passages[bar.passage].size()
  claim (result is none) == @part.passages.all(passage => passage.rehearsal_letter is none)
  claim if result is some(cue) {
    leads_to(cue, @part, bar) and is_nearest(cue.distance, @part, bar)
  }

  next = @lettered.partition_point(at => at <= bar.passage)
  after = @lettered.get(next - 1).map(at => @cue_from(at, bar))
  before = @lettered.get(next).map(at => @cue_from(at, bar))
  if after is some(one) and before is some(other) and -other.distance < one.distance {
    return other
  }

  after else before
}

fn Page.cue_from(self, passage: Size, bar: Bar) -> Cue {
  Cue {
    letter: @part.passages[passage].rehearsal_letter else panic("this passage is lettered"),
    distance: @starts[bar.passage] + bar.offset - @starts[passage],
  }
}

// So a place in a cut or an instruction can only mean one bar.
pub proof fn cue_is_unambiguous(cue: Cue, part: Part, one: Bar, other: Bar) {
  require leads_to(cue, part, one) and leads_to(cue, part, other)
  claim one == other
}

// Why a cue leads to no bar.
pub type Miss = no_letter | off_start | off_end

pub fn Page.count_out(self, cue: Cue) -> Bar {
  claim if succeeds { leads_to(cue, @part, result) }
  claim every bar: Bar {
    if leads_to(cue, @part, bar) { succeeds and result == bar }
  }

  from = @part.passages.find_where(passage => passage.rehearsal_letter == cue.letter)
    else fail Miss.no_letter
  if cue.distance < -@starts[from] { fail Miss.off_start }
  if cue.distance >= @length - @starts[from] { fail Miss.off_end }

  position = @starts[from] + cue.distance
  passage = @starts.partition_point(start => start <= position) - 1
  Bar { passage, offset: position - @starts[passage] }
}
