// Unfolded parts, and the check that they agree in length.

import ./part { Bar, BarName, Part, bars_of, is_named, size_of }
import ./reading
import ./signs

// A part, and its passages in playing order.
pub type Unfolded { pub readonly part: Part, pub readonly order: List<Size> }
  claim signs.leads_through(@part, @order, none)
  claim @order.size > 0 and every at in @order { at < @part.passages.size }

pub fn Unfolded.new(take part: Part) -> Unfolded {
  claim result.part == old part

  order = reading.unfold(part)
  Unfolded { part, order }
}

pub spec fn bars_played(unfolded: Unfolded) -> Int {
  unfolded.order.sum(at => size_of(unfolded.part, at))
}

// This doesn't list the bars, so a slip such as 1-800000000 is reported at once.
pub fn Unfolded.length(self) -> Int {
  claim result == bars_played(self)

  @order.sum(at => @part.passages[at].size())
}

pub fn Unfolded.bars(self) -> List<Bar> {
  claim result == bars_of(@part, @order)
  claim result.size == bars_played(self)

  var bars = List<Bar>()
  for passage in @order {
    bars += List.filled_by(@part.passages[passage].size(), offset => Bar { passage, offset })
  }

  bars
}

pub fn Unfolded.bar_names(self) -> List<BarName> {
  claim result.size == bars_of(@part, @order).size
  claim every at, name in result { is_named(@part, bars_of(@part, @order)[at], name) }

  @bars().map(bar => @part.bar_name(bar))
}

pub data Length { name: Text, bars: Int }
pub data Disagreement { score: Length, others: List<Length> }

// Parts that all play the same number of bars. The first is the conductor's score.
pub type Ensemble { pub readonly parts: List<Unfolded> } where parts.size > 0
  claim every each in @parts { bars_played(each) == bars_played(@parts[0]) }

pub fn Ensemble.new(take parts: List<Unfolded>) -> Ensemble {
  require parts.size > 0
  claim fails == (old parts).any(each => bars_played(each) != bars_played((old parts)[0]))
  claim if succeeds { result.parts == old parts }

  score = Length { name: parts[0].part.name, bars: parts[0].length() }
  var others = List<Length>()
  for each in parts {
    bars = each.length()
    if bars != score.bars { others.push(Length { name: each.part.name, bars }) }
  }

  if not others.is_empty() { fail Disagreement { score, others } }
  Ensemble { parts }
}
