// Puts a part together from its bars and signs, and refuses those that don't make sense.

import ./part { BarName, Part, Pass, Passage, Repeat, range_text }
import ./words { Mistake }

pub type Symbol =
  | bars(first: BarName, last: BarName, is_rest: Bool)
  | start_repeat
  | end_repeat(times: Pass?)
  | ending(passes: List<Pass>)

// An alternate ending: the passes that take it, and its first passage.
type Ending { passes: List<Pass>, start: Size }

// How far we are through a repeat. The last ending has no :|, so only the symbol after an ending's
// bars shows whether it was the last.
type Stage =
  | outside
  | in_body(start: Size)
  | in_ending(start: Size, endings: List<Ending>)
  | between_endings(start: Size, endings: List<Ending>)

pub type Draft {
  name: Text,
  line: Int,  // of the latest symbol
  passages: List<Passage> = [],
  repeats: List<Repeat> = [],
  stage: Stage = :outside,
  highest: Map<Char?, u32> = Map(),  // the highest bar number so far with each letter
}

pub fn Draft.new(name: Str, line: Int) -> Draft { Draft { name, line } }

pub fn Draft.add(edit self, symbol: Symbol, line: Int) {
  @line = line
  if @stage is :between_endings(_, _) and symbol is not :ending(_) { fail @missing_ending() }

  match symbol {
    :bars(first, last, is_rest) => @add_bars(first, last, is_rest)
    :start_repeat => @start_repeat()
    :end_repeat(times) => @end_repeat(times)
    :ending(passes) => @start_ending(passes)
  }
}

pub fn Draft.finish(take self) -> Part {
  if @passages.is_empty() { fail @mistake("this part has no bars") }
  if @stage is :in_ending(_, endings) {
    @require_bars_since(endings[endings.size - 1].start, "an ending")
  }

  @leave_repeat()
  Part { name: @name, passages: @passages, repeats: @repeats }
}

fn Draft.mistake(self, message: Str) -> Mistake {
  Mistake { line: @line, message: "{@name}: {message}" }
}

fn Draft.add_bars(edit self, first: BarName, last: BarName, is_rest: Bool) {
  range = range_text(first, last)
  if first.letter != last.letter { fail @mistake("both ends of {range} need the same letter") }
  if first.number > last.number { fail @mistake("{range} runs backwards") }

  if @highest.get(first.letter) is some(number) and first.number <= number {
    earlier = BarName { number, letter: first.letter }
    fail @mistake("bar {first} can't come after bar {earlier}")
  }

  if @highest.values().max() is some(number) and Int(first.number) > Int(number) + 1 {
    fail @mistake("bar {Int(number) + 1} is missing before {range}")
  }

  @highest[first.letter] = last.number
  @passages.push(Passage { first, last, is_rest })
}

fn Draft.missing_ending(self) -> Mistake {
  @mistake("the :| of an ending has to be followed by the next ending, such as [2")
}

fn Draft.start_repeat(edit self) {
  @leave_repeat()
  @stage = :in_body(@passages.size)
}

fn Draft.end_repeat(edit self, times: Pass?) {
  if @stage is :in_ending(start, endings) {
    if times is not none {
      fail @mistake("the endings give the number of passes, so write :| alone")
    }

    @require_bars_since(endings[endings.size - 1].start, "an ending")
    @stage = :between_endings(start, endings)
  } else {
    start = @body_start()
    if times == 1 { fail @mistake("a repeat is played at least twice") }
    repeat = Repeat { start, body_end: @passages.size - 1, times: times else 2, endings: [] }
    @add_repeat(repeat, @passages.size)
  }

  @passages[@passages.size - 1].ends_repeat = true
}

fn Draft.start_ending(edit self, passes: [Pass]) {
  ending = Ending { passes, start: @passages.size }
  @stage = match @stage {
    :outside | :in_body(_) => :in_ending(@body_start(), [ending])
    :in_ending(_, _) => fail @mistake("expected |: or :| before this ending")
    :between_endings(start, endings) => :in_ending(start, endings + [ending])
  }
}

// Returns the first passage of the body that ends here. Only a part's first repeat may leave out
// its |:, since players disagree about where a later one would go back to.
fn Draft.body_start(self) -> Size {
  start = if @stage is :in_body(at) { at } else { 0 }
  if @stage is :outside and not @repeats.is_empty() { fail @mistake("this repeat needs a |:") }
  @require_bars_since(start, "a repeat")
  start
}

fn Draft.require_bars_since(self, start: Size, what: Str) {
  if @passages.size <= start { fail @mistake("{what} needs at least one bar") }
}

// Called where no repeat may be open. An ending that's still open was the last of its repeat.
fn Draft.leave_repeat(edit self) {
  match @stage {
    :outside => {}
    :in_body(start) => {
      @require_bars_since(start, "a repeat")
      fail @mistake("the |: at bar {@passages[start].first} has no :|")
    }
    :between_endings(_, _) => fail @missing_ending()
    :in_ending(start, endings) => {
      @require_bars_since(endings[0].start, "an ending")
      last = endings[endings.size - 1]
      starts = @ending_of_each_pass(endings)
      repeat = Repeat { start, body_end: endings[0].start - 1, times: starts.size, endings: starts }
      @add_repeat(repeat, last.start)
    }
  }
}

fn Draft.ending_of_each_pass(self, endings: [Ending]) -> List<Size> {
  place = "the endings at bar {@passages[endings[0].start].first}"
  if endings.size < 2 { fail @mistake("{place} need a :| and a second ending") }

  choices = endings.flat_map(ending => ending.passes.map(pass => (pass, ending.start))).sorted()
  for index, (pass, _) in choices {
    if pass != index + 1 {
      fail @mistake("{place} have to name each pass once, counting from 1")
    }
  }

  last = endings[endings.size - 1]
  if last.passes.size != 1 or last.passes[0] != choices.size {
    fail @mistake("the last of {place} has to be for the last pass alone")
  }

  choices.map(((_, start)) => start)
}

// The repeat covers the passages from its start up to `end`.
fn Draft.add_repeat(edit self, take repeat: Repeat, end: Size) {
  for index in repeat.start..end { @passages[index].repeat = @repeats.size }
  @repeats.push(repeat)
  @stage = :outside
}
