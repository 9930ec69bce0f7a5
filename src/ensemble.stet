// Unfolded parts, and the check that they agree in length and in their rehearsal letters.

import ./part { Bar, BarName, Part, bars_of, is_named, size_of }
import ./reading
import ./signs

// A part, and its passages in playing order.
pub type Unfolded { pub readonly part: Part, pub readonly order: List<Size> }
  claim signs.leads_through(@part, @order, none)
  claim @order.size > 0 and every at in @order { at < @part.passages.size }

pub fn Unfolded.new(take part: Part) -> Unfolded {
  claim result.part == old part

  order = reading.unfold(part)
  Unfolded { part, order }
}

pub spec fn bars_played(unfolded: Unfolded) -> Int {
  unfolded.order.sum(at => size_of(unfolded.part, at))
}

// This doesn't list the bars, so a slip such as 1-800000000 is reported at once.
pub fn Unfolded.length(self) -> Int {
  claim result == bars_played(self)

  @order.sum(at => @part.passages[at].size())
}

pub fn Unfolded.bars(self) -> List<Bar> {
  claim result == bars_of(@part, @order)
  claim result.size == bars_played(self)

  var bars = List<Bar>()
  for passage in @order {
    bars += List.filled_by(@part.passages[passage].size(), offset => Bar { passage, offset })
  }

  bars
}

pub fn Unfolded.bar_names(self) -> List<BarName> {
  claim result.size == bars_of(@part, @order).size
  claim every at, name in result { is_named(@part, bars_of(@part, @order)[at], name) }

  @bars().map(bar => @part.bar_name(bar))
}

// The number of bars that a part plays before it first reaches a letter, if it does.
pub spec fn bars_before(unfolded: Unfolded, letter: Text) -> Int? {
  index = try unfolded.order.find_where(at => {
    unfolded.part.passages.get(at)?.rehearsal_letter == letter
  })

  unfolded.order[..index].sum(at => size_of(unfolded.part, at))
}

// Returns the bars before each letter, in the order that the letters are first played.
fn Unfolded.arrivals(self) -> Map<Text, Int> {
  claim every letter: Text { result.get(letter) == bars_before(self, letter) }

  var found = Map<Text, Int>(), bars = 0
  for at in @order {
    passage = @part.passages[at]
    if passage.rehearsal_letter is some(letter) and not found.has(letter) { found[letter] = bars }
    bars += passage.size()
  }

  found
}

pub data Length { name: Text, bars: Int }

// The bars that a part plays before a letter, and those of the first part that has that letter.
pub data Mismatch { letter: Text, found: Length, expected: Length }

// `others` are the parts whose length isn't the score's.
pub data Disagreement { score: Length, others: List<Length>, mismatches: List<Mismatch> }

// No two parts first reach the same letter at different points in the music.
pub spec fn letters_agree(parts: [Unfolded]) -> Bool {
  every one in parts, other in parts, letter: Text {
    bars_before(one, letter) is none
      or bars_before(other, letter) is none
      or bars_before(one, letter) == bars_before(other, letter)
  }
}

// Returns each part's first mismatch, if it has any.
fn find_mismatches(parts: [Unfolded]) -> List<Mismatch> {
  claim result.is_empty() == letters_agree(parts)

  var mismatches = List<Mismatch>(), firsts = Map<Text, Length>()
  for at, each in parts {
    invariant every letter, first in firsts {
      any one in parts { bars_before(one, letter) == first.bars }
    }

    invariant if mismatches.is_empty() {
      every done in 0..at, letter: Text {
        if bars_before(parts[done], letter) is some(bars) { firsts.get(letter)?.bars == bars }
      }
    } else {
      not letters_agree(parts)
    }

    if compare(each, edit firsts) is some(mismatch) { mismatches.push(mismatch) }
  }

  mismatches
}

// `firsts` has each letter so far, as reached by the first part that has it. This adds the part's
// new letters, even those that come after its first mismatch.
fn compare(unfolded: Unfolded, edit firsts: Map<Text, Length>) -> Mismatch? {
  claim every letter: Text {
    firsts.get(letter)?.bars == ((old firsts).get(letter)?.bars else bars_before(unfolded, letter))
  }

  claim if result is some(mismatch) {
    bars_before(unfolded, mismatch.letter) == mismatch.found.bars
      and (old firsts).get(mismatch.letter)?.bars == mismatch.expected.bars
      and mismatch.found.bars != mismatch.expected.bars
  } else {
    every letter: Text {
      if bars_before(unfolded, letter) is some(bars) { firsts.get(letter)?.bars == bars }
    }
  }

  name = unfolded.part.name
  arrivals = unfolded.arrivals()
  for letter, bars in arrivals {
    invariant every other: Text {
      firsts.get(other)?.bars
        == ((old firsts).get(other)?.bars
          else if _rest.has(other) { none } else { arrivals.get(other) })
    }

    if not firsts.has(letter) { firsts[letter] = Length { name, bars } }
  }

  for letter, bars in arrivals {
    if firsts.get(letter) is some(expected) and expected.bars != bars {
      return Mismatch { letter, found: Length { name, bars }, expected }
    }
  }

  none
}

// Parts that all play the same number of bars, and reach their letters together.
pub type Ensemble { pub readonly parts: List<Unfolded> } where parts.size > 0
  claim every each in @parts { bars_played(each) == bars_played(@parts[0]) }
  claim letters_agree(@parts)

pub fn Ensemble.new(take parts: List<Unfolded>) -> Ensemble {
  require parts.size > 0
  claim fails
    == ((old parts).any(each => bars_played(each) != bars_played((old parts)[0]))
      or not letters_agree(old parts))
  claim if succeeds { result.parts == old parts }

  score = Length { name: parts[0].part.name, bars: parts[0].length() }
  var others = List<Length>()
  for each in parts {
    bars = each.length()
    if bars != score.bars { others.push(Length { name: each.part.name, bars }) }
  }

  mismatches = find_mismatches(parts)
  if not others.is_empty() or not mismatches.is_empty() {
    fail Disagreement { score, others, mismatches }
  }

  Ensemble { parts }
}

// The conductor's score is the first part.
pub fn Ensemble.score(self) -> read Unfolded { @parts[0] }
