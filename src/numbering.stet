// Checks a part's bar numbers as they're read, so that none is used twice or left out.

import ./part { BarName, Passage, range_text }

pub type Numbering {
  latest: BarName? = none,
  highest: Map<Char?, u32> = Map(),  // the highest number so far with each letter
}

pub fn Numbering.new() -> Numbering { Numbering {} }

// Whether these are the passages that have been added.
pub spec fn Numbering.is_of(self, passages: [Passage]) -> Bool {
  @latest == passages.last()?.last
    and (every passage in passages {
      @highest.get(passage.first.letter) is some(number) and passage.last.number <= number
    })
    and every _, number in @highest {
      any passage in passages { passage.last.number == number }
    }
}

// Returns the reason that these bars can't come next, if there is one.
pub fn Numbering.refusal(self, first: BarName, last: BarName) -> Text? {
  if first.letter != last.letter {
    return "both ends of {range_text(first, last)} need the same letter"
  }

  if first.number > last.number { return "{range_text(first, last)} runs backwards" }
  if @highest.get(first.letter) is some(number) and first.number <= number {
    earlier = BarName { number, letter: first.letter }
    return "bar {first} can't come after bar {earlier}"
  }

  missing = try @skipped_before(first)
  "bar {missing} is missing before {range_text(first, last)}"
}

// Adds a run of bars that wasn't refused, by its last bar.
pub fn Numbering.add(edit self, last: BarName) {
  @latest = last
  @highest[last.letter] = last.number
}

// Returns the bar to report as missing, if the numbers leap ahead to this one and may not. A leap
// can be wrong in several ways at once, so the order of the checks decides which bar is named.
fn Numbering.skipped_before(self, bar: BarName) -> BarName? {
  before = try @latest
  if Int(bar.number) <= Int(before.number) + 1 { return none }

  // A gap in a run with one letter, as in "2b 4b". It's first since only here does the missing bar
  // have a letter, and no other ending can make up for it.
  if bar.letter is not none and bar.letter == before.letter {
    return BarName { ..before, number: before.number + 1 }
  }

  // A leap past every number so far, as in "1-8 10". It's before the last check, so that
  // "7a-10a 7b 8-9 12" names bar 11, which is missing however the endings were meant.
  highest = @highest.values().max() else panic("the latest bar has been added")
  if bar.number - 1 > highest { return BarName { number: highest + 1 } }

  // The one leap that's allowed goes on from the longest ending, as in "7a-10a 7b 11". Nothing
  // shows where a last ending stops, so it has to be straight after a bar with a letter. Any other
  // stops short, as in "7a-10a 7b 9", or comes too late, as in "7a-10a 7b 8-9 11".
  is_allowed = bar.number - 1 == highest and before.letter is not none
  if is_allowed { none } else { BarName { number: before.number + 1 } }
}
