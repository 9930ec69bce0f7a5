// Why whole passages give whole visits.
part of route

spec fn is_spot(part: Part, bar: Bar) -> Bool {
  bar.offset == 0 or part.passages.get(bar.passage)?.is_rest != true
}

spec fn is_last(part: Part, bar: Bar) -> Bool { bar.offset + 1 == size_of(part, bar.passage) }

// Whether each passage is entered at its first bar, and played to its last.
spec fn is_unbroken(part: Part, bars: [Bar]) -> Bool {
  if bars.size == 0 { return true }
  bars[0].offset == 0 and is_last(part, bars[bars.size - 1]) and every at in 1..bars.size {
    if is_last(part, bars[at - 1]) {
      bars[at].offset == 0
    } else {
      bars[at].passage == bars[at - 1].passage and bars[at].offset == bars[at - 1].offset + 1
    }
  }
}

spec fn is_counted_up_to(visit: Visit, bar: Bar) -> Bool {
  visit.spot.passage == bar.passage and visit.spot.offset + visit.bars == bar.offset + 1
}

proof fn spots_in_passage(part: Part, passage: Size, count: Size) {
  require count > 0
  claim first_bars(passage, count).filter(bar => is_spot(part, bar))
    == first_bars(passage, if part.passages.get(passage)?.is_rest == true { 1 } else { count })

  prove first_bars(passage, count)
    == first_bars(passage, count - 1) + [Bar { passage, offset: count - 1 }]

  if count > 1 { spots_in_passage(part, passage, count - 1) }
}

proof fn whole_passages(part: Part, order: [Size]) {
  claim is_unbroken(part, bars_of(part, order))
  claim bars_of(part, order).filter(bar => is_spot(part, bar)) == spots_of(part, order)

  if order.last() is some(passage) {
    earlier = order[..order.size - 1]
    whole_passages(part, earlier)
    if size_of(part, passage) > 0 { spots_in_passage(part, passage, size_of(part, passage)) }
  }
}
