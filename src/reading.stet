// How a player reads the printed signs. Unfolding a part is reading it from start to finish.

part proofs/reading

import ./part { Part, Repeat, Return }
import ./signs { Sign }

// `to` is the next passage, or none if the player stops.
pub data Turn { sign: Sign, to: Size? }

// What a player remembers of the signs that they've taken.
pub type Memory {
  times_back: Map<Size, Int> = Map(),  // by the repeat's index
  returns_taken: Set<Size> = Set(),    // by the passage that the sign follows
  latest_return: (Size, Return)? = none,
  pub readonly taken: ProofOnly<List<Sign>> = proof_only([]),
}
  claim every index: Size {
    (@times_back.get(index) else 0) == signs.times_back(@taken, index)
  }
  claim every at: Size { @returns_taken.has(at) == signs.has_returned(@taken, at) }
  claim @latest_return == signs.latest_return(@taken)

pub fn Memory.new() -> Memory {
  claim result.taken == []

  Memory {}
}

// Returns what the print says to do after the passage `at`.
pub fn Memory.turn(self, part: Part, at: Size) -> Turn {
  claim result.sign == signs.sign_due(part, @taken, at)
  claim result.to == signs.way_on(part, @taken, at)

  passage = part.passages[at]
  index = passage.repeat else return @exit(at) else @way_on(part, at)
  repeat = part.repeats[index]
  pass = @pass(index, repeat, at)
  is_last = pass == repeat.times
  is_in_ending = at > repeat.body_end
  if passage.ends_repeat and (is_in_ending or not is_last) {
    return Turn { sign: :repeat(index), to: repeat.start }
  }

  if is_last and @exit(at) is some(turn) { return turn }
  if at == repeat.body_end and not repeat.endings.is_empty() {
    return Turn { sign: :ending(is_last), to: repeat.endings[pass - 1] }
  }

  @way_on(part, at)
}

// A return without repeats plays each of them as on its last pass.
fn Memory.pass(self, index: Size, repeat: Repeat, at: Size) -> Int {
  if @latest_return is some((after, sign)) and at <= after and not sign.with_repeats {
    return repeat.times
  }

  // A pencilled jump can bring a player back to a repeat that they've finished.
  min((@times_back.get(index) else 0) + 1, repeat.times)
}

// A Fine or a To Coda only counts after the return that refers to it.
fn Memory.exit(self, at: Size) -> Turn? {
  (after, sign) = try @latest_return
  match sign.until {
    :fine(passage) if passage == at => Turn { sign: :fine, to: none }
    :to_coda(passage) if passage == at => Turn { sign: :to_coda, to: after + 1 }
    :fine(_) | :to_coda(_) | :play_through => none
  }
}

fn Memory.way_on(self, part: Part, at: Size) -> Turn {
  if part.passages[at].return_sign is some(sign) and not @returns_taken.has(at) {
    return Turn { sign: :return_sign(at, sign), to: sign.to }
  }

  Turn { sign: :no_sign, to: if at + 1 < part.passages.size { at + 1 } else { none } }
}

pub fn Memory.remember(edit self, obeyed: Sign) {
  claim @taken == signs.after_taking(old @taken, obeyed)

  @taken = proof_only(signs.after_taking(@taken, obeyed))
  match obeyed {
    :repeat(index) => @times_back.get_or_insert(index, 0) += 1
    :return_sign(after, sign) => {
      @returns_taken.add(after)
      @latest_return = (after, sign)
      if sign.with_repeats { @times_back.clear() }
    }
    :no_sign | :ending(_) | :to_coda | :fine => {}
  }
}

// Returns the part's passages in playing order.
pub fn unfold(part: Part) -> List<Size> {
  claim terminates
  claim never panics
  claim signs.leads_through(part, result, none)
  claim every at in result { at < part.passages.size }

  var order = List<Size>(), memory = Memory(), next: Size? = 0
  while next is some(at) {
    invariant memory.taken == signs.taken_along(part, order)
    invariant signs.leads_through(part, order, next)
    invariant (next else 0) < part.passages.size and fits(part, memory.taken)
    invariant every index: Size { signs.times_back(memory.taken, index) <= order.size }
    decreases (
      returns_left(part, memory.taken),
      page_left(part, next),
      laps_left(part, memory.taken, next),
      part.passages.size - (next else 0),
    )

    order.push(at)
    turn = memory.turn(part, at)
    proof turn_makes_progress(part, memory.taken, at, turn.to)
    memory.remember(turn.sign)
    next = turn.to
  }

  order
}
