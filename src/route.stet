// A player's route through a part. They can only jump between spots: a spot is a played bar, or a
// whole long rest, which goes by its first bar.

part proofs/route

import ./part { Bar, Part, bars_of, first_bars, size_of }

// One stay at a spot. `bars` is 1 for a played bar, and the number to count for a rest.
pub data Visit { spot: Bar, bars: Int }

// Only a rest can last more than a bar, and it's always entered at its beginning.
pub spec fn is_playable(part: Part, visit: Visit) -> Bool {
  passage = part.passages.get(visit.spot.passage) else return false
  if passage.is_rest { visit.spot.offset == 0 and visit.bars >= 1 } else { visit.bars == 1 }
}

pub fn spot_of(part: Part, bar: Bar) -> Bar {
  // The claims on routes call this, so it needs one of its own.
  claim result.passage == bar.passage
  claim result.offset == if part.passages[bar.passage].is_rest { 0 } else { bar.offset }

  if part.passages[bar.passage].is_rest { Bar { ..bar, offset: 0 } } else { bar }
}

// How many bars a spot lasts in the print.
pub spec fn as_printed(part: Part, spot: Bar) -> Int {
  if part.passages.get(spot.passage)?.is_rest == true { size_of(part, spot.passage) } else { 1 }
}

pub fn printed_count(part: Part, spot: Bar) -> Int {
  passage = part.passages[spot.passage]
  if passage.is_rest { passage.size() } else { 1 }
}

// Returns the spot that follows on the page, or none at the end of the part.
pub fn next_on_page(part: Part, spot: Bar) -> Bar? {
  if not ends_passage(part, spot) { return Bar { ..spot, offset: spot.offset + 1 } }
  if spot.passage + 1 == part.passages.size { return none }
  Bar { passage: spot.passage + 1, offset: 0 }
}

pub fn ends_passage(part: Part, spot: Bar) -> Bool {
  spot.offset + printed_count(part, spot) == part.passages[spot.passage].size()
}

// The spot that the player is at during each bar of a route.
pub spec fn bar_by_bar(route: [Visit]) -> [Bar] {
  last = route.last() else return []
  bar_by_bar(route[..route.size - 1]) + range_list(0, last.bars).map(_ => last.spot)
}

pub spec fn spot_count(part: Part, passage: Size) -> Int {
  if part.passages.get(passage)?.is_rest == true { 1 } else { size_of(part, passage) }
}

pub spec fn spots_of(part: Part, order: [Size]) -> [Bar] {
  order.flat_map(passage => first_bars(passage, spot_count(part, passage)))
}

// Whether a route visits every spot of these passages, each for as long as it's printed.
pub spec fn is_whole(part: Part, order: [Size], route: [Visit]) -> Bool {
  route.map(visit => visit.spot) == spots_of(part, order)
    and every visit in route { visit.bars == as_printed(part, visit.spot) }
}

// A visit to a rest lasts while the bars move forward in it, so a cut inside it needs no jump.
pub fn visits(part: Part, bars: [Bar]) -> List<Visit> {
  claim bar_by_bar(result) == bars.map(bar => spot_of(part, bar))
  claim every visit in result { is_playable(part, visit) }

  // A recount never lengthens a rest, as it would if two passes through it were run together.
  claim if every bar in bars { bar.offset < size_of(part, bar.passage) } {
    every visit in result { visit.bars <= as_printed(part, visit.spot) }
  }

  claim every order: List<Size> {
    if bars == bars_of(part, order) { is_whole(part, order, result) }
  } by {
    whole_passages(part, order)
  }

  var route = List<Visit>()
  for at, bar in bars {
    invariant bar_by_bar(route) == bars[..at].map(each => spot_of(part, each))
    invariant every visit in route { is_playable(part, visit) }
    invariant at == 0 or route.size > 0 and route[route.size - 1].bars <= bars[at - 1].offset + 1

    invariant if is_unbroken(part, bars) {
      route.map(visit => visit.spot) == bars[..at].filter(each => is_spot(part, each))
        and (every index in 0..route.size - 1 {
          route[index].bars == as_printed(part, route[index].spot)
        })
        and (at == 0 or route.size > 0 and is_counted_up_to(route[route.size - 1], bars[at - 1]))
    }

    spot = spot_of(part, bar)
    if at > 0 and route[route.size - 1].spot == spot and bars[at - 1].offset < bar.offset {
      route[route.size - 1].bars += 1
    } else {
      route.push(Visit { spot, bars: 1 })
    }
  }

  route
}
