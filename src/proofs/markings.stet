// Why an uncut part needs no marks: the print leads through each of its passages a spot at a time.
part of markings

proof fn each_step_is_walked(part: Part, spots: [Bar], next: Bar?) {
  claim if is_walked(part, spots, next) {
    (if spots.size > 0 { spots[0] } else { next }) == Bar { passage: 0, offset: 0 }
      and every at in 0..spots.size {
        print_leads(
          part,
          taken_by(part, spots[..at], spots[at]),
          spots[at],
          if at + 1 < spots.size { spots[at + 1] } else { next },
        )
      }
  }

  if spots.last() is some(last) { each_step_is_walked(part, spots[..spots.size - 1], last) }
}

spec fn top_of(next: Size?) -> Bar? { Bar { passage: try next, offset: 0 } }

// No sign is met inside a passage.
proof fn passage_is_walked(part: Part, before: [Bar], passage: Size, offset: Size) {
  require is_walked(part, before, top_of(passage))
  require passage < part.passages.size and offset < route.spot_count(part, passage)

  spec spots = before + first_bars(passage, offset)
  claim is_walked(part, spots, Bar { passage, offset })
  claim taken_by(part, spots, Bar { passage, offset }) == taken_by(part, before, top_of(passage))

  if offset > 0 { passage_is_walked(part, before, passage, offset - 1) }
}

proof fn order_is_walked(part: Part, order: [Size], next: Size?) {
  require signs.leads_through(part, order, next)
  require every at in order { at < part.passages.size }

  spec spots = route.spots_of(part, order)
  claim is_walked(part, spots, top_of(next))
  claim taken_by(part, spots, top_of(next)) == signs.taken_along(part, order)

  if order.last() is some(passage) {
    earlier = order[..order.size - 1]
    before = route.spots_of(part, earlier)
    offset = route.spot_count(part, passage) - 1
    order_is_walked(part, earlier, passage)
    passage_is_walked(part, before, passage, offset)
    prove spots == before + first_bars(passage, offset) + [Bar { passage, offset }]
    prove spots[..spots.size - 1] == before + first_bars(passage, offset)
  }
}

// Reading a part bar by bar agrees with unfolding it passage by passage.
pub proof fn uncut_route_follows_print(part: Part, order: [Size], visits: [Visit]) {
  require signs.leads_through(part, order, none)
  require every at in order { at < part.passages.size }
  require route.is_whole(part, order, visits)
  claim follows_print(part, visits)

  order_is_walked(part, order, none)
}
