// Words a part's playing order, and the report of parts that disagree.

import ./ensemble { Disagreement, Mismatch, Unfolded }
import ./part { BarName, range_text }
import ./passes

// Consecutive bars on the same pass. `position` counts bars in playing order, from 1.
type Run { position: Int, first: BarName, last: BarName, pass: Int }

fn Run.leads_into(self, next: Run) -> Bool {
  @pass == next.pass
    and @last.letter == next.first.letter
    and Int(@last.number) + 1 == next.first.number
}

fn runs(unfolded: Unfolded) -> List<Run> {
  var found = List<Run>(), position = 1
  for index, pass in passes.number(unfolded.order) {
    passage = unfolded.part.passages[unfolded.order[index]]
    run = Run { position, first: passage.first, last: passage.last, pass }
    if edit found.last() is some(previous) and previous.leads_into(run) {
      previous.last = run.last
    } else {
      found.push(run)
    }

    position += passage.size()
  }

  found
}

pub fn playing_order(unfolded: Unfolded) -> Text {
  length = unfolded.length()
  width = "{length}".size
  var text = "{unfolded.part.name}: {bars_text(length)}\n"
  for run in runs(unfolded) {
    pass = if run.pass > 1 { " pass {run.pass}" } else { "" }
    position = "{run.position}".pad_start(width)
    text.add("  {position}: {range_text(run.first, run.last)}{pass}\n")
  }

  text
}

pub fn disagreement(found: Disagreement) -> Text {
  var text = if found.others.is_empty() {
    "the parts' rehearsal letters disagree, so no cut was made"
  } else {
    lengths_text(found)
  }

  for mismatch in found.mismatches { text.add("\n  {mismatch_text(mismatch)}") }

  text
}

fn mismatch_text(mismatch: Mismatch) -> Text {
  Mismatch { letter, found, expected } = mismatch
  "{found.name} reaches {letter} after {bars_text(found.bars)}, but {expected.name} after {expected.bars}"
}

fn lengths_text(found: Disagreement) -> Text {
  var text = "the parts' unfolded lengths disagree, so no cut was made\n"
  text.add("  {found.score.name} plays {bars_text(found.score.bars)}")
  for other in found.others {
    excess = other.bars - found.score.bars
    direction = if excess > 0 { "more" } else { "fewer" }
    text.add("\n  {other.name} plays {bars_text(other.bars)}, {excess.abs()} {direction}")
  }

  text
}

pub fn bars_text(count: Int) -> Text {
  if count == 1 { "1 bar" } else { "{count} bars" }
}
