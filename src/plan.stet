// Applies the cuts to every part. It takes an Ensemble, so lengths and letters have been checked.

import ./cuts { Cut, Extent, Reference, Timeline }
import ./ensemble { Ensemble, Unfolded }
import ./markings { Markings }
import ./page { Page }
import ./part { Bar, BarName, Part }
import ./passes
import ./route { Visit }
import ./source { Mistake }

pub data Plan {
  cuts: List<Cut>,           // by bar numbers
  extents: List<Extent>,     // one for each cut
  kept: List<Size>,          // the positions in playing order that everyone still plays
  markings: List<Markings>,  // one for each part
}

spec fn are_by_numbers(wanted: [Cut<Reference>], score: Part, numbered: [Cut]) -> Bool {
  numbered.size == wanted.size
    and every index, cut in wanted { cuts.is_by_numbers(cut, score, numbered[index]) }
}

spec fn are_meant(wanted: [Cut], score: Part, bars: [BarName], extents: [Extent]) -> Bool {
  extents.size == wanted.size
    and every index, cut in wanted { cuts.means(cut, score, bars, extents[index]) }
}

spec fn leave_a_bar(extents: [Extent], bars: [Bar]) -> Bool {
  any at in 0..bars.size { not cuts.is_cut(extents, at, bars[at]) }
}

// Whether a conductor who goes by the numbers alone would expect a cut to take out this bar.
spec fn is_asked_for(cut: Cut, bar: BarName) -> Bool {
  (from, end) = (cut.from.bar, cut.end.bar)
  bar == from
    or (bar == end and cut.reach is :through)
    or (from.letter == bar.letter
      and bar.letter == end.letter
      and from.number < bar.number < end.number)
}

// Bars that are numbered between a cut's ends are printed between them.
proof fn asked_for_is_cut(cut: Cut, score: Unfolded, extents: [Extent], index: Int, at: Int) {
  require 0 <= index < extents.size and 0 <= at < score.bar_names().size
  require cut.is_every_pass and cuts.means(cut, score.part, score.bar_names(), extents[index])
  require is_asked_for(cut, score.bar_names()[at])
  claim cuts.is_cut(extents, at, score.bars()[at])
}

pub fn make(orchestra: Ensemble, wanted: [Cut<Reference>]) -> Plan {
  // A cut by letters is made as that cut by numbers.
  claim if succeeds { are_by_numbers(wanted, orchestra.parts[0].part, result.cuts) }

  claim if succeeds {
    are_meant(result.cuts, orchestra.parts[0].part, orchestra.parts[0].bar_names(), result.extents)
  }

  claim if succeeds {
    cuts.is_what_remains(result.kept, orchestra.parts[0].bars(), result.extents)
      and every each in orchestra.parts {
        ensemble.bars_played(each) == orchestra.parts[0].bars().size
      }
  }

  // Every part is marked for the same positions.
  claim if succeeds {
    result.markings.size == orchestra.parts.size and every index in 0..orchestra.parts.size {
      result.markings[index] == mark(orchestra.parts[index], result.kept)
    }
  }

  // Cuts on the second pass, or a later one, leave the whole first pass intact.
  claim if succeeds
      and wanted.all(cut => (cut.from.pass else 1) > 1 and cut.end.pass == cut.from.pass) {
    every at in 0..orchestra.parts[0].bar_names().size {
      if passes.pass_at(orchestra.parts[0].bar_names(), at) == 1 { result.kept.has(at) }
    }
  }

  // A bar that's cut on every pass is never played.
  claim if succeeds {
    every cut in result.cuts, at in result.kept {
      not (cut.is_every_pass and is_asked_for(cut, orchestra.parts[0].bar_names()[at]))
    }
  }

  // Cuts that make sense are accepted, so long as they leave a bar to play.
  claim every by_numbers: List<Cut>, meant: List<Extent> {
    if are_by_numbers(wanted, orchestra.parts[0].part, by_numbers)
        and are_meant(by_numbers, orchestra.parts[0].part, orchestra.parts[0].bar_names(), meant)
        and leave_a_bar(meant, orchestra.parts[0].bars()) {
      succeeds
    }
  }

  // With no cuts, there's nothing to mark in any part.
  claim if wanted.size == 0 {
    succeeds and every marks in result.markings { markings.is_blank(marks) }
  }

  timeline = Timeline(orchestra.parts[0].bar_names())
  score = Page(orchestra.parts[0].part)
  var numbered = List<Cut>(), extents = List<Extent>()
  for at, written in wanted {
    invariant numbered.size == at and extents.size == at
    invariant every done in 0..at {
      cuts.is_by_numbers(wanted[done], score.part, numbered[done])
        and cuts.means(numbered[done], score.part, timeline.bars, extents[done])
    }

    // There's only one way to read each cut, so these are the ones that were meant.
    invariant every by_numbers: List<Cut>, meant: List<Extent> {
      if are_by_numbers(wanted, score.part, by_numbers)
          and are_meant(by_numbers, score.part, timeline.bars, meant) {
        every done in 0..at { extents[done] == meant[done] }
      }
    }

    cut = cuts.by_numbers(written, score)
    extents.push(cuts.extent_of(cut, score.part, timeline))
    numbered.push(cut)
  }

  kept = cuts.kept_positions(orchestra.parts[0].bars(), extents)
  if kept.is_empty() {
    last = wanted.last() else panic("a part has at least one bar")
    fail Mistake { line: last.line, message: "the cuts leave nothing to play" }
  }

  prove every index, cut in numbered, at in kept {
    not (cut.is_every_pass and is_asked_for(cut, timeline.bars[at]))
  } by {
    if cut.is_every_pass and is_asked_for(cut, timeline.bars[at]) {
      asked_for_is_cut(cut, orchestra.parts[0], extents, index, at)
    }
  }

  Plan { cuts: numbered, extents, kept, markings: orchestra.parts.map(each => mark(each, kept)) }
}

spec fn is_uncut(unfolded: Unfolded, kept: [Size]) -> Bool {
  kept == range_list(0, ensemble.bars_played(unfolded))
}

fn mark(unfolded: Unfolded, kept: [Size]) -> Markings {
  claim markings.leads_along(result, unfolded.part, route_of(unfolded, kept))
  claim if is_uncut(unfolded, kept) { markings.is_blank(result) }

  markings.translate(unfolded.part, route_of(unfolded, kept))
}

fn route_of(unfolded: Unfolded, kept: [Size]) -> List<Visit> {
  claim route.bar_by_bar(result)
    == kept.map(at => route.spot_of(unfolded.part, unfolded.bars()[at]))
  claim every visit in result { route.is_playable(unfolded.part, visit) }
  claim every visit in result { visit.bars <= route.as_printed(unfolded.part, visit.spot) }
  claim if is_uncut(unfolded, kept) { markings.follows_print(unfolded.part, result) }

  bars = unfolded.bars()
  played = kept.map(at => bars[at])
  visits = route.visits(unfolded.part, played)
  prove if is_uncut(unfolded, kept) { markings.follows_print(unfolded.part, visits) } by {
    // With nothing cut, the route is made of whole passages.
    prove played == bars
    markings.uncut_route_follows_print(unfolded.part, unfolded.order, visits)
  }

  visits
}
