// Puts a part together from its bars and signs, and refuses those that don't make sense.

import ./part { BarName, Part, Passage, range_text }
import ./words { Mistake }

pub type Symbol = bars(first: BarName, last: BarName, is_rest: Bool)

pub type Draft {
  name: Text,
  line: Int,  // of the latest symbol
  passages: List<Passage> = [],
  highest: Map<Char?, u32> = Map(),  // the highest bar number so far with each letter
}

pub fn Draft.new(name: Str, line: Int) -> Draft { Draft { name, line } }

pub fn Draft.add(edit self, symbol: Symbol, line: Int) {
  @line = line
  match symbol {
    :bars(first, last, is_rest) => @add_bars(first, last, is_rest)
  }
}

pub fn Draft.finish(take self) -> Part {
  if @passages.is_empty() { fail @mistake("this part has no bars") }
  Part { name: @name, passages: @passages }
}

fn Draft.mistake(self, message: Str) -> Mistake {
  Mistake { line: @line, message: "{@name}: {message}" }
}

fn Draft.add_bars(edit self, first: BarName, last: BarName, is_rest: Bool) {
  range = range_text(first, last)
  if first.letter != last.letter { fail @mistake("both ends of {range} need the same letter") }
  if first.number > last.number { fail @mistake("{range} runs backwards") }

  if @highest.get(first.letter) is some(number) and first.number <= number {
    earlier = BarName { number, letter: first.letter }
    fail @mistake("bar {first} can't come after bar {earlier}")
  }

  if @highest.values().max() is some(number) and Int(first.number) > Int(number) + 1 {
    fail @mistake("bar {Int(number) + 1} is missing before {range}")
  }

  @highest[first.letter] = last.number
  @passages.push(Passage { first, last, is_rest })
}
