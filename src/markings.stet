// Translates the bars that a part has to play into pencil marks. We follow a player along the
// route, and make a mark wherever the print alone would lead them off it, and at each open choice.
//
// A choice comes at the end of a repeat's body, at its :| or before its endings. It's open once the
// player has jumped back from that repeat or beyond it, since they may have lost count of passes.

part specs/markings, proofs/markings

import ./part { Bar, Part, first_bars, size_of }
import ./passes
import ./reading { Memory }
import ./route { Visit, as_printed }
import ./signs { Sign }

// `time` is 1 when the player first comes to the spot. It counts what they really play, since they
// can't tell that a pass they never played has gone by.
pub data Occasion { spot: Bar, time: Int }

// How a player gets from one spot to the next.
pub type Move =
  | stop
  | go_ahead(to: Bar)   // to a spot that's further down the page
  | take_sign(to: Bar)  // back into the bars that a repeat or a return replays, even partway
  | jump_back(to: Bar)  // back without taking a sign

pub fn Move.destination(self) -> Bar? {
  match self {
    :stop => none
    :go_ahead(to) | :take_sign(to) | :jump_back(to) => to
  }
}

// A detour leaves the way that the print leads, and a reminder confirms it.
pub type Purpose = detour | reminder

// What a player is told to do after a visit. `sign` is the one that's due there.
pub data Direction { purpose: Purpose, sign: Sign, move: Move }

pub data Markings {
  start: Bar,
  directions: Map<Occasion, Direction>,
  recounts: Map<Occasion, Int>,
  times_visited: Map<Bar, Int>,
}

pub fn translate(part: Part, visits: [Visit]) -> Markings {
  require visits.size > 0
  claim leads_along(result, part, visits)
  claim leaves_no_choice(result, part, visits)
  claim if follows_print(part, visits) { is_blank(result) }

  // The sheet relies on this to say "every time", or to leave the time out.
  claim every spot: Bar {
    (result.times_visited.get(spot) else 0) == visits.count(visit => visit.spot == spot)
  }

  spots = visits.map(visit => visit.spot)
  times = passes.number(spots)
  steps = directions_along(part, spots)
  is_open = open_choices(part, spots, steps)
  proof each_step_is_walked(part, spots, none)
  var directions = Map<Occasion, Direction>(), recounts = Map<Occasion, Int>()
  var times_visited = Map<Bar, Int>()
  for at, visit in visits {
    invariant every later in at..visits.size {
      not directions.has(Occasion { spot: spots[later], time: times[later] })
        and not recounts.has(Occasion { spot: spots[later], time: times[later] })
    }

    invariant every done in 0..at { is_counted(recounts, part, visits[done], times[done]) }
    invariant every done in 0..at {
      directions.get(Occasion { spot: spots[done], time: times[done] })
        == if steps[done].purpose is :detour or is_open[done] { steps[done] } else { none }
    }

    invariant every spot: Bar {
      (times_visited.get(spot) else 0) == spots[..at].count(each => each == spot)
    }

    invariant if follows_print(part, visits) { directions.size == 0 and recounts.size == 0 }

    occasion = Occasion { spot: visit.spot, time: times[at] }
    if steps[at].purpose is :detour or is_open[at] { directions[occasion] = steps[at] }
    if visit.bars != route.printed_count(part, visit.spot) { recounts[occasion] = visit.bars }
    times_visited[visit.spot] = times[at]
  }

  Markings { start: spots[0], directions, recounts, times_visited }
}

// Returns the direction that would lead a player on from each spot, whether or not they need it.
// They remember only the signs that they took, and not those that were ignored or jumped over.
fn directions_along(part: Part, spots: [Bar]) -> List<Direction> {
  claim result.size == spots.size
  claim every at in 0..spots.size {
    is_direction(
      part,
      taken_by(part, spots[..at], spots[at]),
      spots[at],
      spots.get(at + 1),
      result[at],
    )
  }

  var found = List<Direction>(), memory = Memory()
  found.reserve(spots.size)
  for at, spot in spots {
    invariant found.size == at and memory.taken == taken_by(part, spots[..at], spots.get(at))
    invariant every done in 0..at {
      is_direction(
        part,
        taken_by(part, spots[..done], spots[done]),
        spots[done],
        spots.get(done + 1),
        found[done],
      )
    }

    next: Bar? = spots.get(at + 1)
    if route.ends_passage(part, spot) {
      turn = memory.turn(part, spot.passage)
      printed = turn.to.map(passage => Bar { passage, offset: 0 })
      move = move_between(spot, next, is_taken: goes_back_with(printed, spot, next))
      if move is :take_sign(_) { memory.remember(turn.sign) }
      found.push(Direction { purpose: purpose_of(printed, next), sign: turn.sign, move })
    } else {
      purpose = purpose_of(route.next_on_page(part, spot), next)
      move = move_between(spot, next, is_taken: false)
      found.push(Direction { purpose, sign: :no_sign, move })
    }
  }

  found
}

fn purpose_of(printed: Bar?, next: Bar?) -> Purpose {
  if printed == next { :reminder } else { :detour }
}

// Only this decides what's a jump back, so reminders follow just where the sheet has those words.
fn move_between(spot: Bar, next: Bar?, is_taken: Bool) -> Move {
  to = next else return :stop
  if is_taken { return :take_sign(to) }
  if to <= spot { :jump_back(to) } else { :go_ahead(to) }
}

fn goes_back_with(printed: Bar?, spot: Bar, next: Bar?) -> Bool {
  printed is some(start) and next is some(to) and start.passage <= to.passage <= spot.passage
}

// Returns whether there's an open choice after each spot, given how the player moves on from each.
fn open_choices(part: Part, spots: [Bar], steps: [Direction]) -> List<Bool> {
  proved require steps.size == spots.size and every at in 0..spots.size {
    (steps[at].move is :jump_back(_)) == jumps_back(part, spots, at)
  }

  claim result.size == spots.size
  claim every at in 0..spots.size { result[at] == is_open_choice(part, spots, at) }

  var found = List<Bool>()
  var furthest_left: Size? = none  // the furthest passage that the player has jumped back from
  for at, spot in spots {
    invariant found.size == at
    invariant every done in 0..at { found[done] == is_open_choice(part, spots, done) }
    invariant every passage: Size {
      has_jumped_back(part, spots, at, passage) == (furthest_left is some(left) and passage <= left)
    }

    found.push(furthest_left is some(left) and has_choice_after(part, spot, begun_by: left))
    if steps[at].move is :jump_back(_) { furthest_left = max(furthest_left else 0, spot.passage) }
  }

  found
}

// Whether there's a choice after this spot, in a repeat that begins at or before `begun_by`.
fn has_choice_after(part: Part, spot: Bar, begun_by: Size) -> Bool {
  index = part.passages[spot.passage].repeat else return false
  repeat = part.repeats[index]
  repeat.start <= begun_by and spot.passage == repeat.body_end and route.ends_passage(part, spot)
}
