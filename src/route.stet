// A player's route through a part. They can only jump between spots: a spot is a played bar, or a
// whole long rest, which goes by its first bar.

import ./part { Bar, Part }

// One stay at a spot. `bars` is 1 for a played bar, and the number to count for a rest.
pub data Visit { spot: Bar, bars: Int }

// Only a rest can last more than a bar, and it's always entered at its beginning.
spec fn is_playable(part: Part, visit: Visit) -> Bool {
  passage = part.passages.get(visit.spot.passage) else return false
  if passage.is_rest { visit.spot.offset == 0 and visit.bars >= 1 } else { visit.bars == 1 }
}

pub fn spot_of(part: Part, bar: Bar) -> Bar {
  // The claims on routes call this, so it needs one of its own.
  claim result.passage == bar.passage
  claim part.passages[bar.passage].is_rest or result == bar

  if part.passages[bar.passage].is_rest { Bar { ..bar, offset: 0 } } else { bar }
}

pub fn printed_count(part: Part, spot: Bar) -> Int {
  passage = part.passages[spot.passage]
  if passage.is_rest { passage.size() } else { 1 }
}

// Returns the spot that follows on the page, or none at the end of the part.
pub fn next_on_page(part: Part, spot: Bar) -> Bar? {
  if not ends_passage(part, spot) { return Bar { ..spot, offset: spot.offset + 1 } }
  if spot.passage + 1 == part.passages.size { return none }
  Bar { passage: spot.passage + 1, offset: 0 }
}

pub fn ends_passage(part: Part, spot: Bar) -> Bool {
  spot.offset + printed_count(part, spot) == part.passages[spot.passage].size()
}

// The spot that the player is at during each bar of a route.
pub spec fn bar_by_bar(route: [Visit]) -> [Bar] {
  last = route.last() else return []
  bar_by_bar(route[..route.size - 1]) + range_list(0, last.bars).map(_ => last.spot)
}

// A visit to a rest lasts while the bars move forward in it, so a cut inside it needs no jump.
pub fn visits(part: Part, bars: [Bar]) -> List<Visit> {
  claim bar_by_bar(result) == bars.map(bar => spot_of(part, bar))
  claim every visit in result { is_playable(part, visit) }

  var route = List<Visit>()
  for at, bar in bars {
    invariant bar_by_bar(route) == bars[..at].map(each => spot_of(part, each))
    invariant every visit in route { is_playable(part, visit) }

    spot = spot_of(part, bar)
    if at > 0 and route[route.size - 1].spot == spot and bars[at - 1].offset < bar.offset {
      route[route.size - 1].bars += 1
    } else {
      route.push(Visit { spot, bars: 1 })
    }
  }

  route
}
