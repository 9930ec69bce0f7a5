// Applies the cuts to every part. It takes an Ensemble, so lengths and letters have been checked.

part specs/plan, proofs/plan

import ./cuts { Cut, Extent, Reference, Timeline }
import ./ensemble { Ensemble, Unfolded }
import ./markings { Markings }
import ./page { Page }
import ./part { Bar, BarName }
import ./passes
import ./route { Visit }
import ./source { Mistake }

pub data Plan {
  cuts: List<Cut>,           // by bar numbers
  extents: List<Extent>,     // one for each cut
  kept: List<Size>,          // the positions in playing order that everyone still plays
  markings: List<Markings>,  // one for each part
}

pub fn make(orchestra: Ensemble, wanted: [Cut<Reference>]) -> Plan {
  spec score = orchestra.parts[0]

  // A cut by letters is made as that cut by numbers.
  claim if succeeds { are_by_numbers(wanted, score, result.cuts) }

  // Every part loses just the bars that the cuts mean.
  claim if succeeds { are_meant(result.cuts, score, result.extents) }
  claim if succeeds {
    cuts.is_what_remains(result.kept, score.bars(), result.extents)
      and every each in orchestra.parts { ensemble.bars_played(each) == score.bars().size }
  }

  // Every part is marked for the same positions.
  claim if succeeds {
    result.markings.size == orchestra.parts.size and every index in 0..orchestra.parts.size {
      result.markings[index] == mark(orchestra.parts[index], result.kept)
    }
  }

  // Cuts on the second pass, or a later one, leave the whole first pass intact.
  claim if succeeds
      and wanted.all(cut => (cut.from.pass else 1) > 1 and cut.end.pass == cut.from.pass) {
    every at in 0..score.bar_names().size {
      if passes.pass_at(score.bar_names(), at) == 1 { result.kept.has(at) }
    }
  }

  // A bar that's cut on every pass is never played.
  claim if succeeds {
    every cut in result.cuts, at in result.kept {
      not (cut.kind is :every_pass and is_asked_for(cut, score.bar_names()[at]))
    }
  }

  // Cuts that make sense are accepted, so long as they leave a bar to play.
  claim every by_numbers: List<Cut>, meant: List<Extent> {
    if are_by_numbers(wanted, score, by_numbers)
        and are_meant(by_numbers, score, meant)
        and leave_a_bar(meant, score.bars()) {
      succeeds
    }
  }

  // With no cuts, there's nothing to mark in any part.
  claim if wanted.size == 0 {
    succeeds and every marks in result.markings { markings.is_blank(marks) }
  }

  (numbered, extents) = find_cuts(orchestra.score(), wanted)
  kept = cuts.kept_positions(orchestra.score().bars(), extents)
  if kept.is_empty() {
    last = wanted.last() else panic("a part has at least one bar")
    fail Mistake { line: last.line, message: "the cuts leave nothing to play" }
  }

  proof asked_for_are_cut(numbered, score, extents)
  Plan { cuts: numbered, extents, kept, markings: orchestra.parts.map(each => mark(each, kept)) }
}

// Returns each cut by its bar numbers, and where it is in the score.
fn find_cuts(score: Unfolded, wanted: [Cut<Reference>]) -> (List<Cut>, List<Extent>) {
  claim if succeeds {
    are_by_numbers(wanted, score, result.0) and are_meant(result.0, score, result.1)
  }

  // There's only one way to read each cut, so these are the ones that were meant.
  claim every by_numbers: List<Cut>, meant: List<Extent> {
    if are_by_numbers(wanted, score, by_numbers) and are_meant(by_numbers, score, meant) {
      succeeds and result.1 == meant
    }
  }

  timeline = Timeline(score.bar_names())
  page = Page(score.part)
  var numbered = List<Cut>(), extents = List<Extent>()
  for at, written in wanted {
    invariant numbered.size == at and extents.size == at
    invariant every done in 0..at {
      cuts.is_by_numbers(wanted[done], score.part, numbered[done])
        and cuts.means(numbered[done], score.part, timeline.bars, extents[done])
    }

    invariant every by_numbers: List<Cut>, meant: List<Extent> {
      if are_by_numbers(wanted, score, by_numbers) and are_meant(by_numbers, score, meant) {
        every done in 0..at { extents[done] == meant[done] }
      }
    }

    cut = cuts.by_numbers(written, page)
    extents.push(cuts.extent_of(cut, score.part, timeline))
    numbered.push(cut)
  }

  (numbered, extents)
}

fn mark(unfolded: Unfolded, kept: [Size]) -> Markings {
  claim markings.leads_along(result, unfolded.part, route_of(unfolded, kept))
  claim if is_uncut(unfolded, kept) { markings.is_blank(result) }

  markings.translate(unfolded.part, route_of(unfolded, kept))
}

fn route_of(unfolded: Unfolded, kept: [Size]) -> List<Visit> {
  claim route.bar_by_bar(result)
    == kept.map(at => route.spot_of(unfolded.part, unfolded.bars()[at]))
  claim every visit in result { route.is_playable(unfolded.part, visit) }
  claim every visit in result { visit.bars <= route.as_printed(unfolded.part, visit.spot) }
  claim if is_uncut(unfolded, kept) { markings.follows_print(unfolded.part, result) }

  bars = unfolded.bars()
  played = kept.map(at => bars[at])
  visits = route.visits(unfolded.part, played)
  prove if is_uncut(unfolded, kept) { markings.follows_print(unfolded.part, visits) } by {
    // With nothing cut, the route is made of whole passages.
    prove played == bars
    markings.uncut_route_follows_print(unfolded.part, unfolded.order, visits)
  }

  visits
}
