// What holds of a draft's open repeat and its landmarks, for the claims.
part of draft

// The open repeat comes after the finished ones, and its endings come in order after its body.
spec fn is_sound_stage(stage: Stage, passages: [Passage], repeats: [Repeat]) -> Bool {
  match stage {
    :outside => true
    :in_body(start, _) => start <= passages.size and is_free_from(start, passages, repeats)
    :in_ending(start, endings) | :between_endings(start, endings) => is_free_from(
      start, passages, repeats,
    )
      and endings.first() is some(first)
      and endings.last() is some(last)
      and start < first.start
      and last.start <= passages.size
      and every ending in endings { first.start <= ending.start <= last.start }
  }
}

// Whether a passage is in an ending of the open repeat whose :| has been read.
spec fn is_in_closed_ending(at: Int, stage: Stage) -> Bool {
  match stage {
    :outside | :in_body(_, _) => false
    :in_ending(_, endings) =>
      endings.size > 0 and endings[0].start <= at < endings[endings.size - 1].start
    :between_endings(_, endings) => endings.size > 0 and endings[0].start <= at
  }
}

// A landmark isn't in an ending that has a :|, whether its repeat is finished or still open.
spec fn is_well_placed(
  landmark: Landmark?,
  stage: Stage,
  passages: [Passage],
  repeats: [Repeat],
) -> Bool {
  at = landmark?.passage else return true
  at <= passages.size and not part.is_in_earlier_ending(at, repeats) and match stage {
    :outside | :in_body(_, _) => true
    :in_ending(_, endings) =>
      endings.all(ending => at < ending.start) or endings.all(ending => at >= ending.start)
    :between_endings(_, endings) => endings.all(ending => at < ending.start)
  }
}

// Whether the passages from `start` on have no repeat and no return yet.
spec fn is_free_from(start: Int, passages: [Passage], repeats: [Repeat]) -> Bool {
  (every repeat in repeats { part.end_of(repeat) <= start })
    and every at, passage in passages { at < start or passage.return_sign is none }
}
