// How a player reads the printed signs. Unfolding a part is reading it from start to finish.

import ./part { Part }

// The printed sign that decides where a player goes after a passage.
pub type Sign = no_sign | repeat(Size) | ending(is_last: Bool)

// `to` is the next passage, or none if the player stops.
pub data Turn { sign: Sign, to: Size? }

// What a player remembers of the signs that they've taken.
pub type Memory { times_back: Map<Size, Int> = Map() }

pub fn Memory.new() -> Memory { Memory {} }

// Returns what the print says to do after the passage `at`.
pub fn Memory.turn(self, part: Part, at: Size) -> Turn {
  passage = part.passages[at]
  if passage.repeat is some(index) {
    repeat = part.repeats[index]
    pass = min((@times_back.get(index) else 0) + 1, repeat.times)
    is_last = pass == repeat.times
    is_in_ending = at > repeat.body_end
    if passage.ends_repeat and (is_in_ending or not is_last) {
      return Turn { sign: :repeat(index), to: repeat.start }
    }

    if at == repeat.body_end and not repeat.endings.is_empty() {
      return Turn { sign: :ending(is_last), to: repeat.endings[pass - 1] }
    }
  }

  Turn { sign: :no_sign, to: if at + 1 < part.passages.size { at + 1 } else { none } }
}

pub fn Memory.remember(edit self, sign: Sign) {
  match sign {
    :repeat(index) => @times_back.increment(index)
    :no_sign | :ending(_) => {}
  }
}

// Returns the part's passages in playing order.
pub fn unfold(part: Part) -> List<Size> {
  var order = List<Size>(), memory = Memory(), next: Size? = 0
  while next is some(at) {
    order.push(at)
    turn = memory.turn(part, at)
    memory.remember(turn.sign)
    next = turn.to
  }

  order
}
