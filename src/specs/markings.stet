// What the marks mean to a player, for the claims. It mustn't share code with what it checks.
part of markings

// Says that a player who obeys the marks, and the print wherever there's no mark, makes exactly
// these visits and then stops.
pub spec fn leads_along(marks: Markings, part: Part, visits: [Visit]) -> Bool {
  spots = visits.map(visit => visit.spot)
  spots.first() == marks.start and every at in 0..visits.size {
    is_counted(marks.recounts, part, visits[at], passes.pass_at(spots, at))
      and is_led_on(
        marks.directions.get(Occasion { spot: spots[at], time: passes.pass_at(spots, at) }),
        part,
        taken_by(part, spots[..at], spots[at]),
        spots[at],
        spots.get(at + 1),
        is_open_choice(part, spots, at),
      )
  }
}

spec fn is_counted(recounts: Map<Occasion, Int>, part: Part, visit: Visit, time: Int) -> Bool {
  visit.bars
    == (recounts.get(Occasion { spot: visit.spot, time }) else as_printed(part, visit.spot))
}

// There's a mark just where the print wouldn't lead to `next`, or there's an open choice.
spec fn is_led_on(
  mark: Direction?,
  part: Part,
  taken: [Sign],
  spot: Bar,
  next: Bar?,
  is_open: Bool,
) -> Bool {
  said = mark else return print_leads(part, taken, spot, next) and not is_open
  is_direction(part, taken, spot, next, said) and (said.purpose is :detour or is_open)
}

// Whether the player goes back from the spot `at` without taking a sign.
spec fn jumps_back(part: Part, spots: [Bar], at: Int) -> Bool {
  spot = spots.get(at) else return false
  next = spots.get(at + 1) else return false
  next <= spot and not takes_sign(part, taken_by(part, spots[..at], spot), spot, next)
}

// Whether the player has jumped back, before the spot `at`, from this passage or a later one.
spec fn has_jumped_back(part: Part, spots: [Bar], at: Int, passage: Int) -> Bool {
  any earlier in 0..min(at, spots.size) {
    passage <= spots[earlier].passage and jumps_back(part, spots, earlier)
  }
}

// Nobody can know how a player counts their passes once they've jumped back. So the choice is open
// at the end of the body of each repeat that begins at or before the bar that they left.
spec fn is_open_choice(part: Part, spots: [Bar], at: Int) -> Bool {
  spot = spots.get(at) else return false
  is_before_sign(part, spot) and any repeat in part.repeats {
    repeat.body_end == spot.passage and has_jumped_back(part, spots, at, repeat.start)
  }
}

// After a jump back, a player never decides alone whether to take a repeat that they've gone back
// to, or which of its endings: wherever they pass one of its bar lines without a mark, it makes no
// difference which signs they believe that they've taken.
pub spec fn leaves_no_choice(marks: Markings, part: Part, visits: [Visit]) -> Bool {
  spots = visits.map(visit => visit.spot)
  every at, spot in spots, index, repeat in part.repeats {
    if part.passages.get(spot.passage)?.repeat == index
        and is_before_sign(part, spot)
        and has_jumped_back(part, spots, at, repeat.start) {
      marks.directions.has(Occasion { spot, time: passes.pass_at(spots, at) })
        or is_same_on_every_pass(part, spot.passage)
    }
  }
}

spec fn is_same_on_every_pass(part: Part, at: Size) -> Bool {
  every one: List<Sign>, other: List<Sign> {
    signs.sign_due(part, one, at) is not :ending(_)
      and (signs.sign_due(part, one, at) is :repeat(_))
        == (signs.sign_due(part, other, at) is :repeat(_))
  }
}

spec fn is_before_sign(part: Part, spot: Bar) -> Bool {
  spot.offset + as_printed(part, spot) == size_of(part, spot.passage)
}

// Whether the print leads from a spot to `to`, for a player who has taken these signs.
spec fn print_leads(part: Part, taken: [Sign], spot: Bar, to: Bar?) -> Bool {
  if not is_before_sign(part, spot) {
    return to is some(bar) and bar.passage == spot.passage and bar.offset == spot.offset + 1
  }

  way = signs.way_on(part, taken, spot.passage)
  if to is some(bar) { way == bar.passage and bar.offset == 0 } else { way is none }
}

// Whether going on to `next` is going back into the bars that the sign after a spot replays.
spec fn takes_sign(part: Part, taken: [Sign], spot: Bar, next: Bar?) -> Bool {
  is_before_sign(part, spot)
    and signs.way_on(part, taken, spot.passage) is some(start)
    and next is some(bar)
    and start <= bar.passage <= spot.passage
}

// A direction leads to `next`, and is a reminder just if the print does too. It also has to be
// right about the sign that's due, since the player is told whether to take that.
spec fn is_direction(part: Part, taken: [Sign], spot: Bar, next: Bar?, said: Direction) -> Bool {
  sign: Sign = if is_before_sign(part, spot) {
    signs.sign_due(part, taken, spot.passage)
  } else {
    :no_sign
  }

  said.sign == sign
    and (said.purpose is :reminder) == print_leads(part, taken, spot, next)
    and (said.move is :take_sign(_)) == takes_sign(part, taken, spot, next)
    and match said.move {
      :stop => next is none
      :go_ahead(to) => next == to and spot < to
      :take_sign(to) => next == to
      :jump_back(to) => next == to and to <= spot
    }
}

// The signs that a player takes who comes by these spots, and goes on to `next`.
spec fn taken_by(part: Part, spots: [Bar], next: Bar?) -> [Sign] {
  last = spots.last() else return []
  before = taken_by(part, spots[..spots.size - 1], last)
  if not takes_sign(part, before, last, next) { return before }
  signs.after_taking(before, signs.sign_due(part, before, last.passage))
}

// Whether the print alone leads a player along these spots, from the top of the page to `next`.
spec fn is_walked(part: Part, spots: [Bar], next: Bar?) -> Bool {
  last = spots.last() else return next == Bar { passage: 0, offset: 0 }
  before = spots[..spots.size - 1]
  is_walked(part, before, last) and print_leads(part, taken_by(part, before, last), last, next)
}

pub spec fn follows_print(part: Part, visits: [Visit]) -> Bool {
  is_walked(part, visits.map(visit => visit.spot), none)
    and every visit in visits { visit.bars == as_printed(part, visit.spot) }
}

pub spec fn is_blank(marks: Markings) -> Bool {
  marks.start == Bar { passage: 0, offset: 0 }
    and marks.directions.size == 0
    and marks.recounts.size == 0
}
