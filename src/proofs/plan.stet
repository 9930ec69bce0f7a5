// Why a bar that's cut on every pass is never played.
part of plan

// Bars that are numbered between a cut's ends are printed between them.
proof fn asked_for_is_cut(cut: Cut, score: Unfolded, extents: [Extent], index: Int, at: Int) {
  require 0 <= index < extents.size and 0 <= at < score.bar_names().size
  require cut.kind is :every_pass and cuts.means(cut, score.part, score.bar_names(), extents[index])
  require is_asked_for(cut, score.bar_names()[at])
  claim cuts.is_cut(extents, at, score.bars()[at])
}

proof fn asked_for_are_cut(wanted: [Cut], score: Unfolded, extents: [Extent]) {
  require are_meant(wanted, score, extents)
  claim every index, cut in wanted, at in 0..score.bar_names().size {
    if cut.kind is :every_pass and is_asked_for(cut, score.bar_names()[at]) {
      cuts.is_cut(extents, at, score.bars()[at])
    }
  } by {
    if cut.kind is :every_pass and is_asked_for(cut, score.bar_names()[at]) {
      asked_for_is_cut(cut, score, extents, index, at)
    }
  }
}
