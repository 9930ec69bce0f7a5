// Puts a part together from its bars and signs, and refuses those that don't make sense.

import ./letters { Letters }
import ./numbering { Numbering }
import ./part { BarName, Part, Pass, Passage, Repeat, Return, ReturnKind, Until }
import ./words { Mistake }

pub type Symbol =
  | bars(first: BarName, last: BarName, is_rest: Bool)
  | rehearsal_letter(Text)
  | start_repeat
  | end_repeat(times: Pass?)
  | ending(passes: List<Pass>)
  | segno
  | fine
  | to_coda
  | coda
  | return_sign(kind: ReturnKind, goal: Goal, with_repeats: Bool)

pub type Goal = plain | al_fine | al_coda

// A sign that a D.C. or D.S. refers to. A segno stands before its passage, and the others after.
type Landmark { label: Text, passage: Size, line: Int, is_used: Bool = false }

// An alternate ending: the passes that take it, and its first passage.
type Ending { passes: List<Pass>, start: Size, line: Int }

// How far we are through a repeat. The last ending has no :|, so only the symbol after an ending's
// bars shows whether it was the last.
type Stage =
  | outside
  | in_body(start: Size, line: Int)
  | in_ending(start: Size, endings: List<Ending>)
  | between_endings(start: Size, endings: List<Ending>)

pub type Draft {
  name: Text,
  line: Int,  // of the latest symbol
  passages: List<Passage> = [],
  repeats: List<Repeat> = [],
  stage: Stage = :outside,
  segno: Landmark? = none,
  fine: Landmark? = none,
  to_coda: Landmark? = none,
  has_return: Bool = false,
  goal: Goal = :plain,  // of the previous symbol, if that was a return sign
  numbering: Numbering = Numbering(),
  letters: Letters = Letters(),
}
  claim part.is_sound(@passages, @repeats)
  claim is_sound_stage(@stage, @passages, @repeats)
  claim is_well_placed(@segno, @stage, @passages, @repeats)
  claim is_well_placed(@fine, @stage, @passages, @repeats)
  claim is_well_placed(@to_coda, @stage, @passages, @repeats)
  claim every at, passage in @passages {
    if passage.ends_repeat {
      passage.repeat is not none or is_in_closed_ending(at, @stage)
    }
  }
  claim @has_return or every passage in @passages { passage.return_sign is none }
  claim @numbering.is_of(@passages)
  claim @letters.are_of(@passages)

// The open repeat comes after the finished ones, and its endings come in order after its body.
spec fn is_sound_stage(stage: Stage, passages: [Passage], repeats: [Repeat]) -> Bool {
  match stage {
    :outside => true
    :in_body(start, _) => start <= passages.size and is_free_from(start, passages, repeats)
    :in_ending(start, endings) | :between_endings(start, endings) => is_free_from(
      start, passages, repeats,
    )
      and endings.first() is some(first)
      and endings.last() is some(last)
      and start < first.start
      and last.start <= passages.size
      and every ending in endings { first.start <= ending.start <= last.start }
  }
}

// Whether a passage is in an ending of the open repeat whose :| has been read.
spec fn is_in_closed_ending(at: Int, stage: Stage) -> Bool {
  match stage {
    :outside | :in_body(_, _) => false
    :in_ending(_, endings) =>
      endings.size > 0 and endings[0].start <= at < endings[endings.size - 1].start
    :between_endings(_, endings) => endings.size > 0 and endings[0].start <= at
  }
}

// A landmark isn't in an ending that has a :|, whether its repeat is finished or still open.
spec fn is_well_placed(
  landmark: Landmark?,
  stage: Stage,
  passages: [Passage],
  repeats: [Repeat],
) -> Bool {
  at = landmark?.passage else return true
  at <= passages.size and not part.is_in_earlier_ending(at, repeats) and match stage {
    :outside | :in_body(_, _) => true
    :in_ending(_, endings) =>
      endings.all(ending => at < ending.start) or endings.all(ending => at >= ending.start)
    :between_endings(_, endings) => endings.all(ending => at < ending.start)
  }
}

// Whether the passages from `start` on have no repeat and no return yet.
spec fn is_free_from(start: Int, passages: [Passage], repeats: [Repeat]) -> Bool {
  (every repeat in repeats { part.end_of(repeat) <= start })
    and every at, passage in passages { at < start or passage.return_sign is none }
}

pub fn Draft.new(name: Str, line: Int) -> Draft { Draft { name, line } }

pub fn Draft.add(edit self, symbol: Symbol, line: Int) {
  @line = line

  // A letter may stand between any two signs, even those that have to follow each other.
  if symbol is not :rehearsal_letter(_) { @require_may_follow(symbol) }

  match symbol {
    :bars(first, last, is_rest) => @add_bars(first, last, is_rest)
    :rehearsal_letter(letter) => @add_letter(letter)
    :start_repeat => @start_repeat()
    :end_repeat(times) => @end_repeat(times)
    :ending(passes) => @start_ending(passes)
    :segno => @segno = @replacement(@segno, "Segno", @passages.size)
    :fine => @fine = @exit_sign(@fine, "Fine")
    :to_coda => @to_coda = @exit_sign(@to_coda, "To Coda")
    :coda => @goal = :plain
    :return_sign(kind, goal, with_repeats) => @add_return(kind, goal, with_repeats)
  }
}

fn Draft.require_may_follow(self, symbol: Symbol) {
  if @stage is :between_endings(_, _) and symbol is not :ending(_) { fail @missing_ending() }
  if @goal is :al_fine {
    fail @mistake("nothing can follow \"al Fine\", as it would never be played")
  }

  if (@goal is :al_coda) != (symbol is :coda) { fail @misplaced_coda() }
}

pub fn Draft.finish(take self) -> Part {
  if @letters.waiting is some(last) {
    fail @mistake_at(last.line, "{last.letter} has no bar after it")
  }

  if @passages.is_empty() { fail @mistake("this part has no bars") }
  @leave_repeat()
  for repeat in @repeats {
    if repeat.endings.last() is some(start) { @require_bars_since(start, "an ending") }
  }

  if @passages[@passages.size - 1].return_sign?.until is some(:to_coda(_)) {
    fail if @goal is :al_coda { @misplaced_coda() } else { @mistake("the Coda has no bars") }
  }

  for landmark in [@segno, @fine, @to_coda] { @require_used(landmark) }

  Part(@name, @passages, @repeats)
}

fn Draft.mistake(self, message: Str) -> Mistake { @mistake_at(@line, message) }

// For a sign whose mistake only shows at a later symbol.
fn Draft.mistake_at(self, line: Int, message: Str) -> Mistake {
  Mistake { line, message: "{@name}: {message}" }
}

fn Draft.add_bars(edit self, first: BarName, last: BarName, is_rest: Bool) {
  if @numbering.refusal(first, last) is some(reason) { fail @mistake(reason) }

  @numbering.add(last)
  @passages.push(Passage { first, last, is_rest, rehearsal_letter: @letters.place() })
}

fn Draft.add_letter(edit self, letter: Str) {
  if @letters.refusal(letter) is some(reason) { fail @mistake(reason) }

  @letters.add(letter, @line)
}

fn Draft.missing_ending(self) -> Mistake {
  @mistake("the :| of an ending has to be followed by the next ending, such as [2")
}

fn Draft.start_repeat(edit self) {
  @leave_repeat()
  @stage = :in_body(@passages.size, @line)
}

fn Draft.end_repeat(edit self, times: Pass?) {
  proved require @stage is not :between_endings(_, _)

  if @stage is :in_ending(start, endings) {
    if times is not none {
      fail @mistake("the endings give the number of passes, so write :| alone")
    }

    @require_bars_since(endings[endings.size - 1].start, "an ending")
    @refuse_landmarks_since(endings[endings.size - 1].start)
    @stage = :between_endings(start, endings)
  } else {
    start = @body_start()
    if times == 1 { fail @mistake("a repeat is played at least twice") }
    repeat = Repeat { start, body_end: @passages.size - 1, times: times else 2, endings: [] }
    @add_repeat(repeat, @passages.size)
  }

  @passages[@passages.size - 1].ends_repeat = true
}

fn Draft.start_ending(edit self, passes: [Pass]) {
  ending = Ending { passes, start: @passages.size, line: @line }
  @stage = match @stage {
    :outside | :in_body(_, _) => :in_ending(@body_start(), [ending])
    :in_ending(_, _) => fail @mistake("expected |: or :| before this ending")
    :between_endings(start, endings) => :in_ending(start, endings + [ending])
  }
}

// Returns the first passage of the body that ends here. Only a part's first repeat may leave out
// its |:, since players disagree about where a later one would go back to.
fn Draft.body_start(self) -> Size {
  start = if @stage is :in_body(at, _) { at } else { 0 }
  is_first = @repeats.is_empty() and not @has_return
  if @stage is :outside and not is_first { fail @mistake("this repeat needs a |:") }
  @require_bars_since(start, "a repeat")
  start
}

fn Draft.require_bars_since(self, start: Size, what: Str) {
  if @passages.size <= start { fail @mistake("{what} needs at least one bar") }
}

// Called where no repeat may be open. An ending that's still open was the last of its repeat.
fn Draft.leave_repeat(edit self) {
  match @stage {
    :outside => {}
    :in_body(start, line) => {
      @require_bars_since(start, "a repeat")
      fail @mistake_at(line, "the |: at bar {@passages[start].first} has no :|")
    }
    :between_endings(_, _) => fail @missing_ending()
    :in_ending(start, endings) => {
      @require_bars_since(endings[0].start, "an ending")
      last = endings[endings.size - 1]
      starts = @ending_of_each_pass(endings)
      repeat = Repeat { start, body_end: endings[0].start - 1, times: starts.size, endings: starts }
      @add_repeat(repeat, last.start)
    }
  }
}

fn Draft.ending_of_each_pass(self, endings: [Ending]) -> List<Size> {
  claim if succeeds {
    result.size > 0
      and result.last() == endings.last()?.start
      and every start in result { endings.any(ending => ending.start == start) }
  }

  place = "the endings at bar {@passages[endings[0].start].first}"
  if endings.size < 2 {
    fail @mistake_at(endings[0].line, "{place} need a :| and a second ending")
  }

  choices = endings.flat_map(ending => ending.passes.map(pass => (pass, ending.start))).sorted()
  for index, (pass, _) in choices {
    if pass != index + 1 {
      fail @mistake_at(endings[0].line, "{place} have to name each pass once, counting from 1")
    }
  }

  last = endings[endings.size - 1]
  if last.passes.size != 1 or last.passes[0] != choices.size {
    fail @mistake_at(last.line, "the last of {place} has to be for the last pass alone")
  }

  choices.map(((_, start)) => start)
}

// The repeat covers the passages from its start up to `end`.
fn Draft.add_repeat(edit self, take repeat: Repeat, end: Size) {
  proved require part.is_sound_repeat(repeat) and is_free_from(repeat.start, @passages, @repeats)
  proved require part.end_of(repeat) == end <= @passages.size
  proved require every at, passage in @passages {
    if passage.ends_repeat { passage.repeat is not none or repeat.body_end < at < end }
  }

  proved require every landmark in [@segno, @fine, @to_coda] {
    if landmark is some(sign) { not (repeat.body_end < sign.passage < end) }
  }

  prove every at, passage in @passages {
    if passage.repeat is some(index) { at < part.end_of(@repeats[index]) <= repeat.start }
  }

  for index in repeat.start..end {
    invariant every at, passage in old @passages {
      @passages[at]
        == if repeat.start <= at < index {
          Passage { ..passage, repeat: @repeats.size }
        } else {
          passage
        }
    }

    @passages[index].repeat = @repeats.size
  }

  @repeats.push(repeat)
  @stage = :outside
}

fn Draft.misplaced_coda(self) -> Mistake {
  @mistake("\"al Coda\" and \"Coda\" go together, as in \"D.S. al Coda Coda 41-48\"")
}

fn Draft.last_passage(self, label: Str) -> Size {
  if @passages.is_empty() { fail @mistake("{label} needs a bar before it") }
  @passages.size - 1
}

// A Fine or a To Coda goes with the passage before it, so that has to be in the same ending.
fn Draft.exit_sign(self, previous: Landmark?, label: Str) -> Landmark {
  passage = @last_passage(label)
  if @is_before_ending(passage) {
    fail @mistake("{label} needs a bar before it in this ending")
  }

  @replacement(previous, label, passage)
}

// Whether an ending has begun since the latest passage. A |: may have closed its repeat already.
fn Draft.is_before_ending(self, latest: Size) -> Bool {
  if @stage is :in_ending(_, endings) { return latest < endings[endings.size - 1].start }
  @passages[latest].repeat is some(index) and latest > @repeats[index].body_end
}

// A return refers to the nearest landmark of each kind, so the previous one is out of reach now.
fn Draft.replacement(self, previous: Landmark?, label: Str, passage: Size) -> Landmark {
  @require_used(previous)
  Landmark { label, passage, line: @line }
}

fn Draft.require_used(self, landmark: Landmark?) {
  if landmark is some(sign) and not sign.is_used {
    fail @mistake_at(sign.line, "no D.C. or D.S. refers to this {sign.label}")
  }
}

// A return doesn't reach the earlier endings of a repeat, or doesn't leave from them.
fn Draft.refuse_landmarks_since(self, start: Size) {
  for landmark in [@segno, @fine, @to_coda] {
    if landmark is some(sign) and sign.passage >= start {
      fail @mistake_at(sign.line, "{sign.label} can't be in an ending that's followed by :|")
    }
  }
}

fn Draft.add_return(edit self, kind: ReturnKind, goal: Goal, with_repeats: Bool) {
  at = @last_passage(kind.label)
  if @stage is :in_body(_, _) { fail @mistake("{kind.label} can't be between |: and :|") }
  if @stage is :in_ending(_, endings) {
    @require_bars_since(endings[endings.size - 1].start, "an ending")
    if endings.size == 1 {
      fail @mistake("{kind.label} can't be in a repeat's first ending")
    }
  }

  @leave_repeat()
  if @passages[at].return_sign is not none { fail @mistake("this bar already has a D.C. or D.S.") }

  to = match kind {
    :da_capo => 0
    :dal_segno =>
      use_landmark(edit @segno, 0, at) else fail @mistake("D.S. needs a Segno at an earlier bar")
  }

  until: Until = match goal {
    :plain => :play_through
    :al_fine => :fine(use_landmark(edit @fine, to, at) else fail @out_of_reach(kind, "Fine"))
    :al_coda =>
      :to_coda(use_landmark(edit @to_coda, to, at) else fail @out_of_reach(kind, "To Coda"))
  }

  @passages[at].return_sign = Return { kind, to, until, with_repeats }
  @has_return = true
  @goal = goal
}

fn Draft.out_of_reach(self, kind: ReturnKind, label: Str) -> Mistake {
  @mistake("there is no {label} in the bars that this {kind.label} plays again")
}

// Marks a landmark as used and returns its passage, provided that it's from `first` to `last`.
fn use_landmark(edit landmark: Landmark?, first: Size, last: Size) -> Size? {
  edit sign = landmark else return none
  if sign.passage < first or sign.passage > last { return none }
  sign.is_used = true
  sign.passage
}
