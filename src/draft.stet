// Puts a part together from its bars and signs, and refuses those that don't make sense.

part draft/repeats, draft/returns, specs/draft

import ./letters { Letters }
import ./numbering { Numbering }
import ./part { BarName, Part, Pass, Passage, Repeat, Return, ReturnKind, Until }
import ./source { Mistake }

pub type Symbol =
  | bars(first: BarName, last: BarName, is_rest: Bool)
  | rehearsal_letter(Text)
  | start_repeat
  | end_repeat(times: Pass?)
  | ending(passes: List<Pass>)
  | segno
  | fine
  | to_coda
  | coda
  | return_sign(kind: ReturnKind, goal: Goal, with_repeats: Bool)

// What has to come next. Only a return sign narrows that.
pub type Expected = any_symbol | coda | end_of_part

pub table Goal | next: Expected {
  plain        | :any_symbol
  al_fine      | :end_of_part
  al_coda      | :coda
}

pub type Draft {
  name: Text,
  line: Int,  // of the latest symbol
  passages: List<Passage> = [],
  repeats: List<Repeat> = [],
  stage: Stage = :outside,
  segno: Landmark? = none,
  fine: Landmark? = none,
  to_coda: Landmark? = none,
  has_return: Bool = false,
  expected: Expected = :any_symbol,
  numbering: Numbering = Numbering(),
  letters: Letters = Letters(),
}
  claim part.is_sound(@passages, @repeats)
  claim is_sound_stage(@stage, @passages, @repeats)
  claim is_well_placed(@segno, @stage, @passages, @repeats)
  claim is_well_placed(@fine, @stage, @passages, @repeats)
  claim is_well_placed(@to_coda, @stage, @passages, @repeats)
  claim every at, passage in @passages {
    if passage.ends_repeat {
      passage.repeat is not none or is_in_closed_ending(at, @stage)
    }
  }
  claim @has_return or every passage in @passages { passage.return_sign is none }
  claim @numbering.is_of(@passages)
  claim @letters.are_of(@passages)

pub fn Draft.new(name: Str, line: Int) -> Draft { Draft { name, line } }

pub fn Draft.add(edit self, symbol: Symbol, line: Int) {
  @line = line

  // A letter may stand between any two signs, even those that have to follow each other.
  if symbol is not :rehearsal_letter(_) { @require_may_follow(symbol) }

  match symbol {
    :bars(first, last, is_rest) => @add_bars(first, last, is_rest)
    :rehearsal_letter(letter) => @add_letter(letter)
    :start_repeat => @start_repeat()
    :end_repeat(times) => @end_repeat(times)
    :ending(passes) => @start_ending(passes)
    :segno => @segno = @replacement(@segno, "Segno", @passages.size)
    :fine => @fine = @exit_sign(@fine, "Fine")
    :to_coda => @to_coda = @exit_sign(@to_coda, "To Coda")
    :coda => @start_coda()
    :return_sign(kind, goal, with_repeats) => @add_return(kind, goal, with_repeats)
  }
}

fn Draft.require_may_follow(self, symbol: Symbol) {
  if @stage is :between_endings(_, _) and symbol is not :ending(_) { fail @missing_ending() }
  match @expected {
    :any_symbol => if symbol is :coda { fail @misplaced_coda() }
    :coda => if symbol is not :coda { fail @misplaced_coda() }
    :end_of_part => fail @mistake("nothing can follow \"al Fine\", as it would never be played")
  }
}

fn Draft.add_bars(edit self, first: BarName, last: BarName, is_rest: Bool) {
  if @numbering.refusal(first, last) is some(reason) { fail @mistake(reason) }

  @numbering.add(last)
  @passages.push(Passage { first, last, is_rest, rehearsal_letter: @letters.place() })
}

fn Draft.add_letter(edit self, letter: Str) {
  if @letters.refusal(letter) is some(reason) { fail @mistake(reason) }

  @letters.add(letter, @line)
}

pub fn Draft.finish(take self) -> Part {
  if @letters.waiting is some(last) {
    fail @mistake_at(last.line, "{last.letter} has no bar after it")
  }

  if @passages.is_empty() { fail @mistake("this part has no bars") }
  @leave_repeat()
  for repeat in @repeats {
    if repeat.endings.last() is some(start) { @require_bars_since(start, "an ending") }
  }

  if @passages[@passages.size - 1].return_sign?.until is some(:to_coda(_)) {
    fail if @expected is :coda { @misplaced_coda() } else { @mistake("the Coda has no bars") }
  }

  for landmark in [@segno, @fine, @to_coda] { @require_used(landmark) }

  Part(@name, @passages, @repeats)
}

fn Draft.mistake(self, message: Str) -> Mistake { @mistake_at(@line, message) }

// For a sign whose mistake only shows at a later symbol.
fn Draft.mistake_at(self, line: Int, message: Str) -> Mistake {
  Mistake { line, message: "{@name}: {message}" }
}
