// Applies the cuts to every part. It takes an Ensemble, so the lengths have been checked by now.

import ./cuts { Cut, Span, Timeline }
import ./ensemble { Ensemble, Unfolded }
import ./markings { Markings }
import ./route
import ./words { Mistake }

pub data Plan {
  spans: List<Span>,         // one for each cut
  kept: List<Size>,          // the positions in playing order that everyone still plays
  markings: List<Markings>,  // one for each part
}

pub fn make(orchestra: Ensemble, wanted: [Cut]) -> Plan {
  timeline = Timeline(orchestra.parts[0].bar_names())
  var spans = List<Span>()
  for cut in wanted { spans.push(timeline.locate(cut)) }

  kept = cuts.kept_positions(timeline.bars.size, spans)
  if kept.is_empty() {
    last = wanted.last() else panic("a part has at least one bar")
    fail Mistake { line: last.line, message: "the cuts leave nothing to play" }
  }

  Plan { spans, kept, markings: orchestra.parts.map(each => mark(each, kept)) }
}

fn mark(unfolded: Unfolded, kept: [Size]) -> Markings {
  bars = unfolded.bars()
  markings.translate(unfolded.part, route.visits(unfolded.part, kept.map(at => bars[at])))
}
