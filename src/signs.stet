// What the printed signs mean, for claims. It's worked out afresh from `taken`, the repeats and
// returns that a player has taken so far, oldest first, and shares no code with reading.

import ./part { Part, Return }

// The printed sign that decides where a player goes after a passage.
pub type Sign =
  | no_sign
  | repeat(Size)
  | ending(is_last: Bool)
  | return_sign(after: Size, Return)
  | to_coda
  | fine

pub spec fn after_taking(taken: [Sign], sign: Sign) -> [Sign] {
  if sign is :repeat(_) | :return_sign(_, _) { taken + [sign] } else { taken }
}

pub spec fn has_returned(taken: [Sign], at: Int) -> Bool {
  taken.any(sign => sign is :return_sign(after, _) and after == at)
}

pub spec fn latest_return(taken: [Sign]) -> (Size, Return)? {
  last = try taken.last()
  if last is :return_sign(after, sign) { return (after, sign) }
  latest_return(taken[..taken.size - 1])
}

// A return "with repeats" starts the count again.
pub spec fn times_back(taken: [Sign], repeat: Int) -> Int {
  claim result >= 0

  last = taken.last() else return 0
  before = times_back(taken[..taken.size - 1], repeat)
  match last {
    :repeat(index) if index == repeat => before + 1
    :return_sign(_, sign) if sign.with_repeats => 0
    else => before
  }
}

// How many more passes follow this one, in the repeat that a passage is in. There are none outside
// a repeat, or in bars that a return plays without their repeats.
pub spec fn passes_left(part: Part, taken: [Sign], at: Int) -> Int {
  index = part.passages.get(at)?.repeat else return 0
  repeat = part.repeats.get(index) else return 0
  if latest_return(taken) is some((after, sign)) and at <= after and not sign.with_repeats {
    return 0
  }

  max(repeat.times - 1 - times_back(taken, index), 0)
}

// The sign to obey after a passage. Where several stand at one bar line, the first of these wins.
pub spec fn sign_due(part: Part, taken: [Sign], at: Size) -> Sign {
  passage = part.passages.get(at) else return :no_sign
  is_last = passes_left(part, taken, at) == 0
  if passage.ends_repeat
      and passage.repeat is some(index)
      and part.repeats.get(index) is some(repeat) {
    // The :| of an ending is always taken.
    if not is_last or at > repeat.body_end { return :repeat(index) }
  }

  if is_last and latest_return(taken) is some((_, sign)) {
    if sign.until == :fine(at) { return :fine }
    if sign.until == :to_coda(at) { return :to_coda }
  }

  if passage.repeat is some(index) and part.repeats.get(index) is some(repeat) {
    if at == repeat.body_end and repeat.endings.size > 0 { return :ending(is_last) }
  }

  if passage.return_sign is some(sign) and not has_returned(taken, at) {
    return :return_sign(at, sign)
  }

  :no_sign
}

// The passage that this sign leads to, or none for the end of the piece.
pub spec fn way_on(part: Part, taken: [Sign], at: Size) -> Int? {
  match sign_due(part, taken, at) {
    :no_sign => if at + 1 < part.passages.size { at + 1 } else { none }
    :repeat(index) => (try part.repeats.get(index)).start
    :ending(_) => {
      repeat = try part.repeats.get(try part.passages.get(at)?.repeat)
      try repeat.endings.get(repeat.times - 1 - passes_left(part, taken, at))
    }
    :return_sign(_, sign) => sign.to
    :to_coda => (try latest_return(taken)).0 + 1
    :fine => none
  }
}

// The signs that a player takes in playing these passages, by the print alone.
pub spec fn taken_along(part: Part, order: [Size]) -> [Sign] {
  last = order.last() else return []
  before = taken_along(part, order[..order.size - 1])
  after_taking(before, sign_due(part, before, last))
}

// Whether the print leads from the top of the page through just these passages, and then to `next`.
pub spec fn leads_through(part: Part, order: [Size], next: Size?) -> Bool {
  last = order.last() else return next == 0
  before = order[..order.size - 1]
  leads_through(part, before, last) and way_on(part, taken_along(part, before), last) == next
}
