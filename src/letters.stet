// Keeps track of a part's rehearsal letters as they're read, so that each goes on one bar.

import ./part { Passage }

// A letter whose bar is still to come.
pub data Waiting { letter: Text, line: Int }

pub type Letters { placed: Set<Text> = Set(), pub readonly waiting: Waiting? = none }

pub fn Letters.new() -> Letters { Letters {} }

// Whether the letters of these passages have all been placed, and the one that's waiting is new.
pub spec fn Letters.are_of(self, passages: [Passage]) -> Bool {
  (every passage in passages {
    if passage.rehearsal_letter is some(letter) { @placed.has(letter) }
  }) and if @waiting is some(next) { not @placed.has(next.letter) } else { true }
}

// Returns the reason that this letter can't come next, if there is one.
pub fn Letters.refusal(self, letter: Str) -> Text? {
  if @placed.has(letter) { return "{letter} is already on an earlier bar" }
  other = try @waiting
  "{letter} would be on the same bar as {other.letter}"
}

// Adds a letter that wasn't refused.
pub fn Letters.add(edit self, letter: Str, line: Int) { @waiting = Waiting { letter, line } }

// Returns the letter for the bar that has just been read, if one was waiting.
pub fn Letters.place(edit self) -> Text? {
  letter = (try @waiting.take()).letter
  @placed.add(letter)
  letter
}
