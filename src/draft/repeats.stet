// Puts a draft's repeats and their endings together.
part of draft

// An alternate ending: the passes that take it, and its first passage.
type Ending { passes: List<Pass>, start: Size, line: Int }

// How far we are through a repeat. The last ending has no :|, so only the symbol after an ending's
// bars shows whether it was the last.
type Stage =
  | outside
  | in_body(start: Size, line: Int)
  | in_ending(start: Size, endings: List<Ending>)
  | between_endings(start: Size, endings: List<Ending>)

fn Draft.start_repeat(edit self) {
  @leave_repeat()
  @stage = :in_body(@passages.size, @line)
}

fn Draft.end_repeat(edit self, times: Pass?) {
  proved require @stage is not :between_endings(_, _)

  if @stage is :in_ending(start, endings) {
    if times is not none {
      fail @mistake("the endings give the number of passes, so write :| alone")
    }

    @require_bars_since(endings[endings.size - 1].start, "an ending")
    @refuse_landmarks_since(endings[endings.size - 1].start)
    @stage = :between_endings(start, endings)
  } else {
    start = @body_start()
    if times == 1 { fail @mistake("a repeat is played at least twice") }
    repeat = Repeat { start, body_end: @passages.size - 1, times: times else 2, endings: [] }
    @add_repeat(repeat, @passages.size)
  }

  @passages[@passages.size - 1].ends_repeat = true
}

fn Draft.start_ending(edit self, passes: [Pass]) {
  ending = Ending { passes, start: @passages.size, line: @line }
  @stage = match @stage {
    :outside | :in_body(_, _) => :in_ending(@body_start(), [ending])
    :in_ending(_, _) => fail @mistake("expected |: or :| before this ending")
    :between_endings(start, endings) => :in_ending(start, endings + [ending])
  }
}

// Returns the first passage of the body that ends here. Only a part's first repeat may leave out
// its |:, since players disagree about where a later one would go back to.
fn Draft.body_start(self) -> Size {
  start = if @stage is :in_body(at, _) { at } else { 0 }
  is_first = @repeats.is_empty() and not @has_return
  if @stage is :outside and not is_first { fail @mistake("this repeat needs a |:") }
  @require_bars_since(start, "a repeat")
  start
}

// Called where no repeat may be open. An ending that's still open was the last of its repeat.
fn Draft.leave_repeat(edit self) {
  match @stage {
    :outside => {}
    :in_body(start, line) => {
      @require_bars_since(start, "a repeat")
      fail @mistake_at(line, "the |: at bar {@passages[start].first} has no :|")
    }
    :between_endings(_, _) => fail @missing_ending()
    :in_ending(start, endings) => {
      @require_bars_since(endings[0].start, "an ending")
      last = endings[endings.size - 1]
      starts = @ending_of_each_pass(endings)
      repeat = Repeat { start, body_end: endings[0].start - 1, times: starts.size, endings: starts }
      @add_repeat(repeat, last.start)
    }
  }
}

fn Draft.ending_of_each_pass(self, endings: [Ending]) -> List<Size> {
  claim if succeeds {
    result.size > 0
      and result.last() == endings.last()?.start
      and every start in result { endings.any(ending => ending.start == start) }
  }

  place = "the endings at bar {@passages[endings[0].start].first}"
  if endings.size < 2 {
    fail @mistake_at(endings[0].line, "{place} need a :| and a second ending")
  }

  choices = endings.flat_map(ending => ending.passes.map(pass => (pass, ending.start))).sorted()
  for index, (pass, _) in choices {
    if pass != index + 1 {
      fail @mistake_at(endings[0].line, "{place} have to name each pass once, counting from 1")
    }
  }

  last = endings[endings.size - 1]
  if last.passes.size != 1 or last.passes[0] != choices.size {
    fail @mistake_at(last.line, "the last of {place} has to be for the last pass alone")
  }

  choices.map(((_, start)) => start)
}

// The repeat covers the passages from its start up to `end`.
fn Draft.add_repeat(edit self, take repeat: Repeat, end: Size) {
  proved require part.is_sound_repeat(repeat) and is_free_from(repeat.start, @passages, @repeats)
  proved require part.end_of(repeat) == end <= @passages.size
  proved require every at, passage in @passages {
    if passage.ends_repeat { passage.repeat is not none or repeat.body_end < at < end }
  }

  proved require every landmark in [@segno, @fine, @to_coda] {
    if landmark is some(sign) { not (repeat.body_end < sign.passage < end) }
  }

  prove every at, passage in @passages {
    if passage.repeat is some(index) { at < part.end_of(@repeats[index]) <= repeat.start }
  }

  for index in repeat.start..end {
    invariant every at, passage in old @passages {
      @passages[at]
        == if repeat.start <= at < index {
          Passage { ..passage, repeat: @repeats.size }
        } else {
          passage
        }
    }

    @passages[index].repeat = @repeats.size
  }

  @repeats.push(repeat)
  @stage = :outside
}

// Whether an ending has begun since the latest passage. A |: may have closed its repeat already.
fn Draft.is_before_ending(self, latest: Size) -> Bool {
  if @stage is :in_ending(_, endings) { return latest < endings[endings.size - 1].start }
  @passages[latest].repeat is some(index) and latest > @repeats[index].body_end
}

fn Draft.require_bars_since(self, start: Size, what: Str) {
  if @passages.size <= start { fail @mistake("{what} needs at least one bar") }
}

fn Draft.missing_ending(self) -> Mistake {
  @mistake("the :| of an ending has to be followed by the next ending, such as [2")
}
