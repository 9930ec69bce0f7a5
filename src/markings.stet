// Translates the bars that a part has to play into pencil marks. We follow a player along the
// route, and make a mark wherever the print alone would lead them off it, or leave them in doubt.

part specs/markings, proofs/markings

import ./part { Bar, Part, first_bars, size_of }
import ./passes
import ./reading { Memory }
import ./route { Visit, as_printed }
import ./signs { Sign }

// `time` is 1 when the player first comes to the spot. It counts what they really play, since they
// can't tell that a pass they never played has gone by.
pub data Occasion { spot: Bar, time: Int }

// What the print says to do after a visit. `to` is none if it says to stop. A repeat or a return
// `is_taken` whenever the player goes back into the bars that it replays, even partway.
pub data Direction { sign: Sign, to: Bar?, is_taken: Bool }

// A jump that goes where the print does is a reminder, for a player who's in doubt.
pub data Jump { to: Bar?, printed: Direction }

pub data Markings {
  start: Bar,
  jumps: Map<Occasion, Jump>,
  recounts: Map<Occasion, Int>,
  times_visited: Map<Bar, Int>,
}

pub fn translate(part: Part, visits: [Visit]) -> Markings {
  require visits.size > 0
  claim leads_along(result, part, visits)
  claim leaves_no_choice(result, part, visits)
  claim if follows_print(part, visits) { is_blank(result) }

  // The sheet relies on this to say "every time", or to leave the time out.
  claim every spot: Bar {
    (result.times_visited.get(spot) else 0) == visits.count(visit => visit.spot == spot)
  }

  spots = visits.map(visit => visit.spot)
  times = passes.number(spots)
  printed = directions(part, spots)
  in_doubt = doubts(part, spots, printed)
  proof each_step_is_walked(part, spots, none)
  var jumps = Map<Occasion, Jump>(), recounts = Map<Occasion, Int>()
  var times_visited = Map<Bar, Int>()
  for at, visit in visits {
    invariant every later in at..visits.size {
      not jumps.has(Occasion { spot: spots[later], time: times[later] })
        and not recounts.has(Occasion { spot: spots[later], time: times[later] })
    }

    invariant every done in 0..at { is_counted(recounts, part, visits[done], times[done]) }
    invariant every done in 0..at {
      jumps.get(Occasion { spot: spots[done], time: times[done] })
        == if printed[done].to == spots.get(done + 1) and not in_doubt[done] {
          none
        } else {
          Jump { to: spots.get(done + 1), printed: printed[done] }
        }
    }

    invariant every spot: Bar {
      (times_visited.get(spot) else 0) == spots[..at].count(each => each == spot)
    }

    invariant if follows_print(part, visits) { jumps.size == 0 and recounts.size == 0 }

    occasion = Occasion { spot: visit.spot, time: times[at] }
    next: Bar? = spots.get(at + 1)
    if printed[at].to != next or in_doubt[at] {
      jumps[occasion] = Jump { to: next, printed: printed[at] }
    }

    if visit.bars != route.printed_count(part, visit.spot) { recounts[occasion] = visit.bars }
    times_visited[visit.spot] = times[at]
  }

  Markings { start: spots[0], jumps, recounts, times_visited }
}

// Returns what the print says after each spot, to a player who has come by the spots before it.
// They remember only the signs that they took, and not those that were ignored or jumped over.
fn directions(part: Part, spots: [Bar]) -> List<Direction> {
  claim result.size == spots.size
  claim every at in 0..spots.size {
    is_direction(
      part,
      taken_by(part, spots[..at], spots[at]),
      spots[at],
      spots.get(at + 1),
      result[at],
    )
  }

  var found = List<Direction>(), memory = Memory()
  for at, spot in spots {
    invariant found.size == at and memory.taken == taken_by(part, spots[..at], spots.get(at))
    invariant every done in 0..at {
      is_direction(
        part,
        taken_by(part, spots[..done], spots[done]),
        spots[done],
        spots.get(done + 1),
        found[done],
      )
    }

    if route.ends_passage(part, spot) {
      turn = memory.turn(part, spot.passage)
      to = turn.to.map(passage => Bar { passage, offset: 0 })
      is_taken = goes_back_with(to, spot, spots.get(at + 1))
      if is_taken { memory.remember(turn.sign) }
      found.push(Direction { sign: turn.sign, to, is_taken })
    } else {
      found.push(Direction { sign: :no_sign, to: route.next_on_page(part, spot), is_taken: false })
    }
  }

  found
}

fn goes_back_with(printed: Bar?, spot: Bar, next: Bar?) -> Bool {
  printed is some(start) and next is some(to) and start.passage <= to.passage <= spot.passage
}

// Returns whether the player is in doubt after each spot, given what the print says there.
fn doubts(part: Part, spots: [Bar], printed: [Direction]) -> List<Bool> {
  proved require printed.size == spots.size and every at in 0..spots.size {
    printed[at].is_taken
      == takes_sign(part, taken_by(part, spots[..at], spots[at]), spots[at], spots.get(at + 1))
  }

  claim result.size == spots.size
  claim every at in 0..spots.size { result[at] == is_in_doubt(part, spots, at) }

  // A repeat is in doubt if it begins at one of this many passages, from the top of the page.
  var found = List<Bool>(), unsettled = 0
  for at, spot in spots {
    invariant found.size == at
    invariant every done in 0..at { found[done] == is_in_doubt(part, spots, done) }
    invariant every passage: Size {
      has_jumped_back(part, spots, at, passage) == (passage < unsettled)
    }

    found.push(choice_after(part, spot) is some(start) and start < unsettled)
    if spots.get(at + 1) is some(next) and next <= spot and not printed[at].is_taken {
      unsettled = max(unsettled, spot.passage + 1)
    }
  }

  found
}

// If a repeat's body ends after this spot, at its :| or its endings, returns where it begins.
fn choice_after(part: Part, spot: Bar) -> Size? {
  repeat = part.repeats[try part.passages[spot.passage].repeat]
  if spot.passage == repeat.body_end and route.ends_passage(part, spot) {
    repeat.start
  } else {
    none
  }
}
