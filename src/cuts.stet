// Finds the conductor's cuts in the score's playing order, or for those on every pass, on its page.

import ./page { Cue, Page }
import ./part { Bar, BarName, Part, Pass, is_bar_called, is_named }
import ./passes
import ./source { Mistake }

// How the conductor names a bar of the score.
pub type Reference = number(BarName) | cue(Cue)

// The pass may be left out for a bar that's only played once, or that's cut on every pass.
pub data Place<B = BarName> { bar: B, pass: Pass? }

// A cut goes through its end, or else stops short of it, as that's where the orchestra picks up.
pub type Reach = through | to

// A cut takes out all that's played from one place to another, or on every pass, all that's printed
// from the one to the other. `order` is the word for that, and `suffix` is how its line ends.
pub table Kind | order: Str | suffix: Str {
  one_stretch  | "played"   | ""
  every_pass   | "printed"  | " every pass"
}

// It's read as a Cut<Reference>, and then numbered.
pub data Cut<B = BarName> { line: Int, from: Place<B>, reach: Reach, end: Place<B>, kind: Kind }
  where kind is :one_stretch or (from.pass is none and end.pass is none)

// A cut's first and last positions in playing order, counted from 0.
pub data Span { first: Size, last: Size }

// Where a cut was found. One on every pass is kept as its two ends on the page. With a Span for
// each pass, the work would grow as the square of their number.
pub type Extent = played(Span) | printed(from: Bar, reach: Reach, end: Bar)

pub Place<B: Shown> is Shown {
  fn text(self) -> Text {
    if @pass is some(pass) { "{@bar} pass {pass}" } else { "{@bar}" }
  }
}

pub Cut<B: Shown + Equal> is Shown {
  fn text(self) -> Text {
    if @reach is :through and @from == @end {
      "cut {@from}{@kind.suffix}"
    } else {
      "cut {@from} {@reach.name} {@end}{@kind.suffix}"
    }
  }
}

fn Cut.mistake(self, message: Str) -> Mistake { Mistake { line: @line, message } }

fn Cut.no_such_bar(self, bar: BarName) -> Mistake { @mistake("the score has no bar {bar}") }

// `from` and `end` are where the cut's ends were found, in playing order or on the page.
fn require_forward<T: Ordered>(cut: Cut, from: T, end: T) {
  if end < from {
    fail cut.mistake(
      "this cut runs backwards: bar {cut.end} is {cut.kind.order} before bar {cut.from}"
    )
  }

  if cut.reach is :to and end == from {
    fail cut.mistake("this cut takes out nothing, as it picks up again at bar {cut.from} itself")
  }
}

// Whether a reference is to the bar of the score that has this number.
spec fn refers_to(reference: Reference, part: Part, name: BarName) -> Bool {
  match reference {
    :number(number) => number == name
    :cue(cue) => any bar: Bar { page.leads_to(cue, part, bar) and is_named(part, bar, name) }
  }
}

// Whether a cut is the one that was written, with a number for each bar.
pub spec fn is_by_numbers(written: Cut<Reference>, part: Part, cut: Cut) -> Bool {
  refers_to(written.from.bar, part, cut.from.bar)
    and refers_to(written.end.bar, part, cut.end.bar)
    and (cut.from.pass, cut.end.pass) == (written.from.pass, written.end.pass)
    and (cut.line, cut.reach) == (written.line, written.reach)
    and cut.kind == written.kind
}

pub fn by_numbers(written: Cut<Reference>, page: Page) -> Cut {
  claim if succeeds { is_by_numbers(written, page.part, result) }
  claim every cut: Cut {
    if is_by_numbers(written, page.part, cut) { succeeds and result == cut }
  }

  Cut { line, from, reach, end, kind } = written
  Cut {
    line,
    from: Place { bar: number_of(from.bar, page, line), pass: from.pass },
    reach,
    end: Place { bar: number_of(end.bar, page, line), pass: end.pass },
    kind,
  }
}

fn number_of(reference: Reference, page: Page, line: Int) -> BarName {
  match reference {
    :number(name) => name
    :cue(cue) => page.part.bar_name(page.count_out(cue)) catch miss {
      message = match miss {
        :no_letter => "the score has no letter {cue.letter}"
        :off_start => "{cue} runs off the start of the score"
        :off_end => "{cue} runs off the end of the score"
      }

      fail Mistake { line, message }
    }
  }
}

// The score's bars in playing order, each with its pass.
pub type Timeline { pub readonly bars: List<BarName>, pub readonly passes: List<Int> }
  claim @passes.size == @bars.size
  claim every later in 0..@bars.size, earlier in 0..later {
    if @bars[earlier] == @bars[later] { @passes[earlier] < @passes[later] }
  }

  claim every at in 0..@bars.size { @passes[at] == passes.pass_at(@bars, at) }

pub fn Timeline.new(take bars: List<BarName>) -> Timeline {
  claim result.bars == old bars

  numbered = passes.number(bars)
  Timeline { bars, passes: numbered }
}

// Whether a place names the bar at this position, and couldn't mean another.
pub spec fn names(place: Place, bars: [BarName], at: Int) -> Bool {
  0 <= at < bars.size and bars[at] == place.bar and match place.pass {
    some(pass) => passes.pass_at(bars, at) == pass
    none => bars.count(bar => bar == place.bar) <= 1
  }
}

pub spec fn is_found_at(cut: Cut, bars: [BarName], span: Span) -> Bool {
  names(cut.from, bars, span.first)
    and names(cut.end, bars, if cut.reach is :to { span.last + 1 } else { span.last })
    and span.first <= span.last
}

// A cut whose ends are both on one pass takes out nothing from an earlier pass.
pub spec fn spares_earlier_passes(cut: Cut, bars: [BarName], span: Span) -> Bool {
  if cut.from.pass is some(pass) and cut.end.pass == pass {
    every at in span.first..span.last + 1 { passes.pass_at(bars, at) >= pass }
  } else {
    true
  }
}

spec fn is_sensible(cut: Cut, bars: [BarName], span: Span) -> Bool {
  is_found_at(cut, bars, span) and spares_earlier_passes(cut, bars, span)
}

fn Timeline.position(self, place: Place, cut: Cut) -> Size {
  claim if succeeds { names(place, @bars, result) }
  claim every at in 0..@bars.size {
    if names(place, @bars, at) { succeeds and result == at }
  }

  times = @bars.count(bar => bar == place.bar)
  if times == 0 { fail cut.no_such_bar(place.bar) }
  if place.pass is none and times > 1 {
    fail cut.mistake("bar {place.bar} is played {times} times, so say which pass is cut")
  }

  pass = place.pass else 1
  for at, bar in @bars {
    if bar == place.bar and @passes[at] == pass { return at }
  }

  often = if times == 1 { "once" } else { "{times} times" }
  fail cut.mistake("bar {place.bar} has no pass {pass}, as it's only played {often}")
}

fn Timeline.locate(self, cut: Cut) -> Span {
  claim if succeeds { is_found_at(cut, @bars, result) }
  claim if succeeds { spares_earlier_passes(cut, @bars, result) }
  claim every span: Span {
    if is_sensible(cut, @bars, span) { succeeds and result == span }
  }

  first = @position(cut.from, cut)
  end = @position(cut.end, cut)
  require_forward(cut, first, end)

  // After a D.C., a bar's pass 2 can be much later than the conductor had in mind.
  if cut.from.pass is some(pass) and cut.end.pass == pass {
    for at in reverse first..end {
      if @passes[at] < pass { fail @spills_over(cut, at) }
    }
  }

  Span { first, last: if cut.reach is :to { end - 1 } else { end } }
}

// `at` is the cut's last bar that's on an earlier pass than its ends.
fn Timeline.spills_over(self, cut: Cut, at: Size) -> Mistake {
  earlier = "{@bars[at]} pass {@passes[at]}"

  // The second half begins at the first bar that the first half doesn't take out.
  next = if cut.reach is :to { earlier } else { "{@bars[at + 1]} pass {@passes[at + 1]}" }
  word = cut.reach.name
  halves = "\"cut {cut.from} {word} {earlier}\" and \"cut {next} {word} {cut.end}\""
  cut.mistake(
    "this cut would reach an earlier pass, at bar {earlier}. If that's meant, write {halves}"
  )
}

fn locate_on_page(cut: Cut, part: Part) -> (Bar, Bar) {
  from = part.bar_called(cut.from.bar) else fail cut.no_such_bar(cut.from.bar)
  end = part.bar_called(cut.end.bar) else fail cut.no_such_bar(cut.end.bar)
  require_forward(cut, from, end)
  (from, end)
}

// Whether an extent is what a cut means, in a score that plays these bars.
pub spec fn means(cut: Cut, part: Part, bars: [BarName], extent: Extent) -> Bool {
  match extent {
    :played(span) => cut.kind is :one_stretch and is_sensible(cut, bars, span)
    :printed(from, reach, end) => cut.kind is :every_pass
      and is_bar_called(part, from, cut.from.bar)
      and is_bar_called(part, end, cut.end.bar)
      and reach == cut.reach
      and (from < end or (from == end and reach is :through))
  }
}

pub fn extent_of(cut: Cut, part: Part, timeline: Timeline) -> Extent {
  claim if succeeds { means(cut, part, timeline.bars, result) }
  claim every extent: Extent {
    if means(cut, part, timeline.bars, extent) { succeeds and result == extent }
  }

  match cut.kind {
    :one_stretch => :played(timeline.locate(cut))
    :every_pass => {
      (from, end) = locate_on_page(cut, part)
      :printed(from, cut.reach, end)
    }
  }
}

// Whether a cut takes out the bar that the score plays at this position.
fn Extent.covers(self, at: Size, bar: Bar) -> Bool {
  match self {
    :played(span) => span.first <= at <= span.last
    :printed(from, :through, end) => from <= bar <= end
    :printed(from, :to, end) => from <= bar < end
  }
}

// Returns how many of the score's bars a cut takes out, on all passes together.
pub fn Extent.size_in(self, bars: [Bar]) -> Int {
  match self {
    // Counting would give the same size, but would go through the whole score for each cut.
    :played(span) => span.last - span.first + 1
    :printed(_, _, _) => {
      var size = 0
      for at, bar in bars {
        if @covers(at, bar) { size += 1 }
      }

      size
    }
  }
}

pub spec fn is_cut(extents: [Extent], at: Int, bar: Bar) -> Bool {
  extents.any(extent => match extent {
    :played(span) => span.first <= at <= span.last
    :printed(from, reach, end) => from <= bar and (bar < end or (bar == end and reach is :through))
  })
}

// `kept` has each position that's in no cut, once and in order, and nothing else.
pub spec fn is_what_remains(kept: [Size], bars: [Bar], extents: [Extent]) -> Bool {
  (every index in 1..kept.size { kept[index - 1] < kept[index] })
    and (every at in kept { at < bars.size })
    and every at in 0..bars.size { kept.has(at) == not is_cut(extents, at, bars[at]) }
}

// Returns the positions of the score's bars that are still played, in order. Cuts may overlap.
pub fn kept_positions(bars: [Bar], extents: [Extent]) -> List<Size> {
  claim is_what_remains(result, bars, extents)
  claim if extents.size == 0 { result == range_list(0, bars.size) }

  var kept = List<Size>()
  for at, bar in bars {
    if not extents.any(extent => extent.covers(at, bar)) { kept.push(at) }
  }

  kept
}
