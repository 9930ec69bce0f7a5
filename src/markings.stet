// Translates the bars that a part has to play into pencil marks. We follow a player along the
// route, and make a mark wherever the print alone would lead them off it, or leave them in doubt.

part proofs/markings

import ./part { Bar, Part, first_bars, size_of }
import ./passes
import ./reading { Memory }
import ./route { Visit, as_printed }
import ./signs { Sign }

// `time` is 1 when the player first comes to the spot. It counts what they really play, since they
// can't tell that a pass they never played has gone by.
pub data Occasion { spot: Bar, time: Int }

// What the print says to do after a visit. `to` is none if it says to stop. A repeat or a return
// `is_taken` whenever the player goes back into the bars that it replays, even partway.
pub data Direction { sign: Sign, to: Bar?, is_taken: Bool }

// A jump that goes where the print does is a reminder, for a player who's in doubt.
pub data Jump { to: Bar?, printed: Direction }

pub data Markings {
  start: Bar,
  jumps: Map<Occasion, Jump>,
  recounts: Map<Occasion, Int>,
  times_visited: Map<Bar, Int>,
}

// Says that a player who obeys the marks, and the print wherever there's no mark, makes exactly
// these visits and then stops.
pub spec fn leads_along(marks: Markings, part: Part, visits: [Visit]) -> Bool {
  spots = visits.map(visit => visit.spot)
  spots.first() == marks.start and every at in 0..visits.size {
    is_counted(marks.recounts, part, visits[at], passes.pass_at(spots, at))
      and is_led_on(
        marks.jumps.get(Occasion { spot: spots[at], time: passes.pass_at(spots, at) }),
        part,
        taken_by(part, spots[..at], spots[at]),
        spots[at],
        spots.get(at + 1),
        is_in_doubt(part, spots, at),
      )
  }
}

spec fn is_counted(recounts: Map<Occasion, Int>, part: Part, visit: Visit, time: Int) -> Bool {
  visit.bars
    == (recounts.get(Occasion { spot: visit.spot, time }) else as_printed(part, visit.spot))
}

// There's a mark just where the print wouldn't lead to `next`, or the player is in doubt. A mark
// also has to be right about the sign that's due, since the player is told whether to take that.
spec fn is_led_on(
  mark: Jump?,
  part: Part,
  taken: [Sign],
  spot: Bar,
  next: Bar?,
  in_doubt: Bool,
) -> Bool {
  jump = mark else return print_leads(part, taken, spot, next) and not in_doubt
  jump.to == next
    and (jump.printed.to != next or in_doubt)
    and is_direction(part, taken, spot, next, jump.printed)
}

// Whether the player goes back from the spot `at` without taking a sign.
spec fn jumps_back(part: Part, spots: [Bar], at: Int) -> Bool {
  spot = spots.get(at) else return false
  next = spots.get(at + 1) else return false
  next <= spot and not takes_sign(part, taken_by(part, spots[..at], spot), spot, next)
}

// Whether the player has jumped back, before the spot `at`, from this passage or a later one.
spec fn has_jumped_back(part: Part, spots: [Bar], at: Int, passage: Int) -> Bool {
  any earlier in 0..min(at, spots.size) {
    passage <= spots[earlier].passage and jumps_back(part, spots, earlier)
  }
}

// Nobody can know how a player counts their passes once they've jumped back. So they're in doubt at
// the end of the body of each repeat that begins at or before the bar that they left.
spec fn is_in_doubt(part: Part, spots: [Bar], at: Int) -> Bool {
  spot = spots.get(at) else return false
  is_before_sign(part, spot) and any repeat in part.repeats {
    repeat.body_end == spot.passage and has_jumped_back(part, spots, at, repeat.start)
  }
}

// After a jump back, a player never decides alone whether to take a repeat that they've gone back
// to, or which of its endings: wherever they pass one of its bar lines without a mark, it makes no
// difference which signs they believe that they've taken.
pub spec fn leaves_no_choice(marks: Markings, part: Part, visits: [Visit]) -> Bool {
  spots = visits.map(visit => visit.spot)
  every at, spot in spots, index, repeat in part.repeats {
    if part.passages.get(spot.passage)?.repeat == index
        and is_before_sign(part, spot)
        and has_jumped_back(part, spots, at, repeat.start) {
      marks.jumps.has(Occasion { spot, time: passes.pass_at(spots, at) })
        or is_same_on_every_pass(part, spot.passage)
    }
  }
}

spec fn is_same_on_every_pass(part: Part, at: Size) -> Bool {
  every one: List<Sign>, other: List<Sign> {
    signs.sign_due(part, one, at) is not :ending(_)
      and (signs.sign_due(part, one, at) is :repeat(_))
        == (signs.sign_due(part, other, at) is :repeat(_))
  }
}

spec fn is_before_sign(part: Part, spot: Bar) -> Bool {
  spot.offset + as_printed(part, spot) == size_of(part, spot.passage)
}

// Whether the print leads from a spot to `to`, for a player who has taken these signs.
spec fn print_leads(part: Part, taken: [Sign], spot: Bar, to: Bar?) -> Bool {
  if not is_before_sign(part, spot) {
    return to is some(bar) and bar.passage == spot.passage and bar.offset == spot.offset + 1
  }

  way = signs.way_on(part, taken, spot.passage)
  if to is some(bar) { way == bar.passage and bar.offset == 0 } else { way is none }
}

// Whether going on to `next` is going back into the bars that the sign after a spot replays.
spec fn takes_sign(part: Part, taken: [Sign], spot: Bar, next: Bar?) -> Bool {
  is_before_sign(part, spot)
    and signs.way_on(part, taken, spot.passage) is some(start)
    and next is some(bar)
    and start <= bar.passage <= spot.passage
}

spec fn is_direction(part: Part, taken: [Sign], spot: Bar, next: Bar?, said: Direction) -> Bool {
  sign: Sign = if is_before_sign(part, spot) {
    signs.sign_due(part, taken, spot.passage)
  } else {
    :no_sign
  }

  said.sign == sign
    and print_leads(part, taken, spot, said.to)
    and said.is_taken == takes_sign(part, taken, spot, next)
}

// The signs that a player takes who comes by these spots, and goes on to `next`.
spec fn taken_by(part: Part, spots: [Bar], next: Bar?) -> [Sign] {
  last = spots.last() else return []
  before = taken_by(part, spots[..spots.size - 1], last)
  if not takes_sign(part, before, last, next) { return before }
  signs.after_taking(before, signs.sign_due(part, before, last.passage))
}

// Whether the print alone leads a player along these spots, from the top of the page to `next`.
spec fn is_walked(part: Part, spots: [Bar], next: Bar?) -> Bool {
  last = spots.last() else return next == Bar { passage: 0, offset: 0 }
  before = spots[..spots.size - 1]
  is_walked(part, before, last) and print_leads(part, taken_by(part, before, last), last, next)
}

pub spec fn follows_print(part: Part, visits: [Visit]) -> Bool {
  is_walked(part, visits.map(visit => visit.spot), none)
    and every visit in visits { visit.bars == as_printed(part, visit.spot) }
}

pub spec fn is_blank(marks: Markings) -> Bool {
  marks.start == Bar { passage: 0, offset: 0 }
    and marks.jumps.size == 0
    and marks.recounts.size == 0
}

// Reading a part bar by bar agrees with unfolding it passage by passage.
pub proof fn uncut_route_follows_print(part: Part, order: [Size], visits: [Visit]) {
  require signs.leads_through(part, order, none)
  require every at in order { at < part.passages.size }
  require route.is_whole(part, order, visits)
  claim follows_print(part, visits)

  order_is_walked(part, order, none)
}

pub fn translate(part: Part, visits: [Visit]) -> Markings {
  require visits.size > 0
  claim leads_along(result, part, visits)
  claim leaves_no_choice(result, part, visits)
  claim if follows_print(part, visits) { is_blank(result) }

  // The sheet relies on this to say "every time", or to leave the time out.
  claim every spot: Bar {
    (result.times_visited.get(spot) else 0) == visits.count(visit => visit.spot == spot)
  }

  spots = visits.map(visit => visit.spot)
  times = passes.number(spots)
  printed = directions(part, spots)
  in_doubt = doubts(part, spots, printed)
  proof each_step_is_walked(part, spots, none)
  var jumps = Map<Occasion, Jump>(), recounts = Map<Occasion, Int>()
  var times_visited = Map<Bar, Int>()
  for at, visit in visits {
    invariant every later in at..visits.size {
      not jumps.has(Occasion { spot: spots[later], time: times[later] })
        and not recounts.has(Occasion { spot: spots[later], time: times[later] })
    }

    invariant every done in 0..at { is_counted(recounts, part, visits[done], times[done]) }
    invariant every done in 0..at {
      jumps.get(Occasion { spot: spots[done], time: times[done] })
        == if printed[done].to == spots.get(done + 1) and not in_doubt[done] {
          none
        } else {
          Jump { to: spots.get(done + 1), printed: printed[done] }
        }
    }

    invariant every spot: Bar {
      (times_visited.get(spot) else 0) == spots[..at].count(each => each == spot)
    }

    invariant if follows_print(part, visits) { jumps.size == 0 and recounts.size == 0 }

    occasion = Occasion { spot: visit.spot, time: times[at] }
    next: Bar? = spots.get(at + 1)
    if printed[at].to != next or in_doubt[at] {
      jumps[occasion] = Jump { to: next, printed: printed[at] }
    }

    if visit.bars != route.printed_count(part, visit.spot) { recounts[occasion] = visit.bars }
    times_visited[visit.spot] = times[at]
  }

  Markings { start: spots[0], jumps, recounts, times_visited }
}

// Returns what the print says after each spot, to a player who has come by the spots before it.
// They remember only the signs that they took, and not those that were ignored or jumped over.
pub fn directions(part: Part, spots: [Bar]) -> List<Direction> {
  claim result.size == spots.size
  claim every at in 0..spots.size {
    is_direction(
      part,
      taken_by(part, spots[..at], spots[at]),
      spots[at],
      spots.get(at + 1),
      result[at],
    )
  }

  var found = List<Direction>(), memory = Memory()
  for at, spot in spots {
    invariant found.size == at and memory.taken == taken_by(part, spots[..at], spots.get(at))
    invariant every done in 0..at {
      is_direction(
        part,
        taken_by(part, spots[..done], spots[done]),
        spots[done],
        spots.get(done + 1),
        found[done],
      )
    }

    if route.ends_passage(part, spot) {
      turn = memory.turn(part, spot.passage)
      to = turn.to.map(passage => Bar { passage, offset: 0 })
      is_taken = goes_back_with(to, spot, spots.get(at + 1))
      if is_taken { memory.remember(turn.sign) }
      found.push(Direction { sign: turn.sign, to, is_taken })
    } else {
      found.push(Direction { sign: :no_sign, to: route.next_on_page(part, spot), is_taken: false })
    }
  }

  found
}

fn goes_back_with(printed: Bar?, spot: Bar, next: Bar?) -> Bool {
  printed is some(start) and next is some(to) and start.passage <= to.passage <= spot.passage
}

// Returns whether the player is in doubt after each spot, given what the print says there.
fn doubts(part: Part, spots: [Bar], printed: [Direction]) -> List<Bool> {
  proved require printed.size == spots.size and every at in 0..spots.size {
    printed[at].is_taken
      == takes_sign(part, taken_by(part, spots[..at], spots[at]), spots[at], spots.get(at + 1))
  }

  claim result.size == spots.size
  claim every at in 0..spots.size { result[at] == is_in_doubt(part, spots, at) }

  // A repeat is in doubt if it begins at one of this many passages, from the top of the page.
  var found = List<Bool>(), unsettled = 0
  for at, spot in spots {
    invariant found.size == at
    invariant every done in 0..at { found[done] == is_in_doubt(part, spots, done) }
    invariant every passage: Size {
      has_jumped_back(part, spots, at, passage) == (passage < unsettled)
    }

    found.push(choice_after(part, spot) is some(start) and start < unsettled)
    if spots.get(at + 1) is some(next) and next <= spot and not printed[at].is_taken {
      unsettled = max(unsettled, spot.passage + 1)
    }
  }

  found
}

// If a repeat's body ends after this spot, at its :| or its endings, returns where it begins.
fn choice_after(part: Part, spot: Bar) -> Size? {
  repeat = part.repeats[try part.passages[spot.passage].repeat]
  if spot.passage == repeat.body_end and route.ends_passage(part, spot) {
    repeat.start
  } else {
    none
  }
}
