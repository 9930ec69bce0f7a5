// What the conductor asked for, for the claims.
part of plan

spec fn are_by_numbers(wanted: [Cut<Reference>], score: Unfolded, numbered: [Cut]) -> Bool {
  numbered.size == wanted.size
    and every index, cut in wanted { cuts.is_by_numbers(cut, score.part, numbered[index]) }
}

spec fn are_meant(wanted: [Cut], score: Unfolded, extents: [Extent]) -> Bool {
  extents.size == wanted.size and every index, cut in wanted {
    cuts.means(cut, score.part, score.bar_names(), extents[index])
  }
}

spec fn leave_a_bar(extents: [Extent], bars: [Bar]) -> Bool {
  any at in 0..bars.size { not cuts.is_cut(extents, at, bars[at]) }
}

// Whether a conductor who goes by the numbers alone would expect a cut to take out this bar.
spec fn is_asked_for(cut: Cut, bar: BarName) -> Bool {
  (from, end) = (cut.from.bar, cut.end.bar)
  bar == from
    or (bar == end and cut.reach is :through)
    or (from.letter == bar.letter
      and bar.letter == end.letter
      and from.number < bar.number < end.number)
}

spec fn is_uncut(unfolded: Unfolded, kept: [Size]) -> Bool {
  kept == range_list(0, ensemble.bars_played(unfolded))
}
