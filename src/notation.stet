// Reads the librarian's file. README.md describes the notation.

import unicode
import ./cuts { Cut, Kind, Place, Reach, Reference }
import ./draft { Draft, Goal, Symbol }
import ./part { Part, Pass, ReturnKind }
import ./source { Mistake, Source }
import ./words { Words }

// The first part is the conductor's score.
pub data Piece { parts: List<Part>, cuts: List<Cut<Reference>> } where parts.size > 0

pub fn parse(contents: [u8]) -> Piece {
  file = Source(contents)
  var parts = List<Part>(), names = Set<Text>(), open: Draft? = none
  var cuts = List<Cut<Reference>>()
  for index, line in file.lines() {
    var words = Words(index + 1, line)
    if words.eat("part") {
      if open.take() is some(done) { parts.push(done.finish()) }

      name = part_name(words)
      if not names.add(unicode.nfc(name)) {
        fail words.mistake("there is already a part called {name}")
      }

      open = Draft(name, words.line)
    } else if words.eat("cut") {
      if open.take() is some(done) { parts.push(done.finish()) }
      cuts.push(read_cut(edit words))
    } else if not words.is_done() {
      edit current = open else fail words.mistake("expected a line such as \"part Violin I\"")
      while not words.is_done() { current.add(read_symbol(edit words), words.line) }
    }
  }

  if open.take() is some(done) { parts.push(done.finish()) }
  if parts.is_empty() { fail Mistake { line: 1, message: "there are no parts" } }
  Piece { parts, cuts }
}

fn part_name(words: Words) -> Text {
  name = words.remainder()
  if name.is_empty() { fail words.mistake("a part needs a name") }
  if name.char_list().any(char => char.is_unsafe_to_print()) {
    fail words.mistake("this name has a character that can't be printed")
  }

  name
}

fn read_symbol(edit words: Words) -> Symbol {
  if words.eat_letter() is some(letter) { return :rehearsal_letter(letter) }
  if words.eat("|:") { return :start_repeat }
  if words.eat(":|") { return :end_repeat(none) }
  if words.eat_prefixed(":|x") is some(times) { return :end_repeat(words.pass_number(times)) }
  if words.eat_prefixed("[") is some(list) {
    var passes = List<Pass>()
    for pass in list.split(',') { passes.push(words.pass_number(pass.trim_suffix("."))) }
    return :ending(passes)
  }

  if words.eat("segno") { return :segno }
  if words.eat("fine") { return :fine }
  if words.eat("to coda") { return :to_coda }
  if words.eat("coda") { return :coda }
  for kind in ReturnKind.all {
    if words.eat(kind.label) {
      goal: Goal = if words.eat("al fine") {
        :al_fine
      } else if words.eat("al coda") {
        :al_coda
      } else {
        :plain
      }

      return :return_sign(kind, goal, words.eat("with repeats"))
    }
  }

  is_rest = words.eat("rest")
  (first, last) = words.range()
  :bars(first, last, is_rest)
}

// Reads "12", "9-12 pass 2", "12 pass 1 through 14 pass 2" or "4 before @C to @D every pass".
fn read_cut(edit words: Words) -> Cut<Reference> {
  if words.has_dash_and_letter() {
    fail words.mistake("a cut with a letter can't have a dash, so write \"through\" or \"to\"")
  }

  (first, last) = read_bars(edit words)
  pass = read_pass(edit words)
  var end = Place { bar: last, pass }
  reach = if first == last { read_reach(edit words) } else { none }
  if reach is some(word) {
    (bar, other) = read_bars(edit words)
    if bar != other {
      fail words.mistake("expected a single bar after \"{word.name}\"")
    }

    end = Place { bar, pass: read_pass(edit words) }
  }

  from = Place { bar: first, pass }
  kind = read_kind(edit words, has_pass: from.pass is not none or end.pass is not none)
  Cut { line: words.line, from, reach: reach else :through, end, kind }
}

// Reads what's left of a cut's line after its bars, which is nothing or "every pass".
fn read_kind(edit words: Words, has_pass: Bool) -> Kind {
  if words.is_done() { return :one_stretch }
  if not words.eat("every pass") {
    fail words.mistake("a cut looks like \"cut 9-12 pass 2\" or \"cut 12 pass 2 through 20\"")
  }

  if not words.is_done() {
    fail words.mistake("\"every pass\" comes once, at the end of the line")
  }

  if has_pass {
    fail words.mistake("a cut with \"every pass\" can't have a pass number as well")
  }

  :every_pass
}

// Reads a bar or a range, and returns its first and last bars.
fn read_bars(edit words: Words) -> (Reference, Reference) {
  if words.eat_cue() is some(cue) { return (:cue(cue), :cue(cue)) }
  (first, last) = words.range()
  (:number(first), :number(last))
}

fn read_reach(edit words: Words) -> Reach? {
  for reach in Reach.all {
    if words.eat(reach.name) { return reach }
  }

  none
}

fn read_pass(edit words: Words) -> Pass? {
  if not words.eat("pass") { return none }
  digits = words.next("the number of a pass")
  words.pass_number(digits)
}
