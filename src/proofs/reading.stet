// Why unfolding ends: each turn uses up a return, leaves some of the page behind for good, uses up
// a pass of the repeat, or moves on within that pass.
part of reading

// Whether the latest return that a player took is one that's printed in this part.
spec fn fits(part: Part, taken: [Sign]) -> Bool {
  (after, sign) = signs.latest_return(taken) else return true
  part.passages.get(after)?.return_sign == sign
}

spec fn returns_left(part: Part, taken: [Sign]) -> Int {
  range_list(0, part.passages.size).count(at => not signs.has_returned(taken, at))
}

// The passages from here to the end of the page, counting the whole of a repeat that this is in.
spec fn page_left(part: Part, next: Size?) -> Int {
  at = next else return 0
  index = part.passages.get(at)?.repeat else return part.passages.size - at
  part.passages.size - (part.repeats.get(index)?.start else 0)
}

// The most times that a player may still go back to the start of the repeat that they're in.
spec fn laps_left(part: Part, taken: [Sign], next: Size?) -> Int {
  at = next else return 0
  index = part.passages.get(at)?.repeat else return 0
  repeat = part.repeats.get(index) else return 0
  max(repeat.times - 1 - signs.times_back(taken, index), if at > repeat.body_end { 1 } else { 0 })
}

proof fn return_is_used_up(part: Part, taken: [Sign], at: Size, sign: Return) {
  require at < part.passages.size and not signs.has_returned(taken, at)
  claim returns_left(part, taken + [:return_sign(at, sign)]) < returns_left(part, taken)
}

proof fn turn_makes_progress(part: Part, taken: [Sign], at: Size, to: Size?) {
  require at < part.passages.size and fits(part, taken)
  require signs.way_on(part, taken, at) == to

  spec then = signs.after_taking(taken, signs.sign_due(part, taken, at))
  claim (to else 0) < part.passages.size and fits(part, then)
  claim (
    returns_left(part, then),
    page_left(part, to),
    laps_left(part, then, to),
    part.passages.size - (to else 0),
  )
    < (
      returns_left(part, taken),
      page_left(part, at),
      laps_left(part, taken, at),
      part.passages.size - at,
    )

  if signs.sign_due(part, taken, at) is :return_sign(_, sign) {
    return_is_used_up(part, taken, at, sign)
  }
}
