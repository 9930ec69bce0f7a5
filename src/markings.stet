// Translates the bars that a part has to play into pencil marks. We follow a player along the
// route, and make a mark wherever the print alone would lead them off it.

import ./part { Bar, Part }
import ./passes
import ./reading { Memory }
import ./route { Visit }
import ./signs { Sign }

// `time` is 1 when the player first comes to the spot. It counts what they really play, since they
// can't tell that a pass they never played has gone by.
pub data Occasion { spot: Bar, time: Int }

// What the print says to do after a visit. `to` is none if it says to stop. A repeat or a return
// `is_taken` whenever the player goes back into the bars that it replays, even partway.
pub data Direction { sign: Sign, to: Bar?, is_taken: Bool }

pub data Jump { to: Bar?, instead_of: Direction }

pub data Markings {
  start: Bar,
  jumps: Map<Occasion, Jump>,
  recounts: Map<Occasion, Int>,
  times_visited: Map<Bar, Int>,
}

// Says that a player who obeys the marks, and the print wherever there's no mark, makes exactly
// these visits and then stops. `printed` is what the print tells them after each one.
pub spec fn leads_along(
  marks: Markings,
  part: Part,
  visits: [Visit],
  printed: [Direction],
) -> Bool {
  spots = visits.map(visit => visit.spot)
  spots.first() == marks.start and printed.size == visits.size and every at in 0..visits.size {
    is_counted(marks.recounts, part, visits[at], passes.pass_at(spots, at))
      and way_after(marks.jumps, spots[at], passes.pass_at(spots, at), printed[at])
        == spots.get(at + 1)
  }
}

spec fn is_counted(recounts: Map<Occasion, Int>, part: Part, visit: Visit, time: Int) -> Bool {
  passage = part.passages.get(visit.spot.passage) else return false
  as_printed = if passage.is_rest { passage.last.number - passage.first.number + 1 } else { 1 }
  visit.bars == (recounts.get(Occasion { spot: visit.spot, time }) else as_printed)
}

spec fn way_after(jumps: Map<Occasion, Jump>, spot: Bar, time: Int, printed: Direction) -> Bar? {
  if jumps.get(Occasion { spot, time }) is some(jump) { jump.to } else { printed.to }
}

pub fn translate(part: Part, visits: [Visit]) -> Markings {
  require visits.size > 0
  claim leads_along(result, part, visits, directions(part, visits.map(visit => visit.spot)))

  spots = visits.map(visit => visit.spot)
  times = passes.number(spots)
  printed = directions(part, spots)
  var jumps = Map<Occasion, Jump>(), recounts = Map<Occasion, Int>()
  var times_visited = Map<Bar, Int>()
  for at, visit in visits {
    invariant every later in at..visits.size {
      not jumps.has(Occasion { spot: spots[later], time: times[later] })
        and not recounts.has(Occasion { spot: spots[later], time: times[later] })
    }

    invariant every done in 0..at { is_counted(recounts, part, visits[done], times[done]) }
    invariant every done in 0..at {
      way_after(jumps, spots[done], times[done], printed[done]) == spots.get(done + 1)
    }

    occasion = Occasion { spot: visit.spot, time: times[at] }
    next: Bar? = spots.get(at + 1)
    if printed[at].to != next { jumps[occasion] = Jump { to: next, instead_of: printed[at] } }
    if visit.bars != route.printed_count(part, visit.spot) { recounts[occasion] = visit.bars }
    times_visited[visit.spot] = times[at]
  }

  Markings { start: spots[0], jumps, recounts, times_visited }
}

// Returns what the print says after each spot, to a player who has come by the spots before it.
// They remember only the signs that they took, and not those that were ignored or jumped over.
pub fn directions(part: Part, spots: [Bar]) -> List<Direction> {
  claim result.size == spots.size

  var found = List<Direction>(), memory = Memory()
  for at, spot in spots {
    if route.ends_passage(part, spot) {
      turn = memory.turn(part, spot.passage)
      to = turn.to.map(passage => Bar { passage, offset: 0 })
      is_taken = goes_back_with(to, spot, spots.get(at + 1))
      if is_taken { memory.remember(turn.sign) }
      found.push(Direction { sign: turn.sign, to, is_taken })
    } else {
      found.push(Direction { sign: :no_sign, to: route.next_on_page(part, spot), is_taken: false })
    }
  }

  found
}

fn goes_back_with(printed: Bar?, spot: Bar, next: Bar?) -> Bool {
  printed is some(start) and next is some(to) and start.passage <= to.passage <= spot.passage
}
