// Reads the words on one line of the notation.

import ./page { Cue }
import ./part { BarName, Pass }
import ./source { Mistake }

pub type Words { pub readonly line: Int, all: List<Text>, at: Size }

// A word that begins with # starts a comment, so the # in "Horn in F#" doesn't.
pub fn Words.new(line: Int, text: Str) -> Words {
  var all = List<Text>()
  for word in source.words_in(text) {
    if word.starts_with("#") { break }
    all.push(word)
  }

  Words { line, all, at: 0 }
}

pub fn Words.is_done(self) -> Bool { @at >= @all.size }

pub fn Words.mistake(self, message: Str) -> Mistake { Mistake { line: @line, message } }

// Skips the words of a phrase if they come next, in either upper or lower case.
pub fn Words.eat(edit self, phrase: Str) -> Bool {
  var at = @at
  for wanted in phrase.words() {
    word = @all.get(at) else return false
    if not word.equals_no_case_ascii(wanted) { return false }
    at += 1
  }

  @at = at
  true
}

pub fn Words.next(edit self, wanted: Str) -> Text {
  if @is_done() { fail @mistake("expected {wanted} at the end of the line") }
  @at += 1
  @all[@at - 1]
}

// Skips the next word if it begins with the prefix, and returns what follows the prefix.
pub fn Words.eat_prefixed(edit self, prefix: Str) -> Text? {
  word = (try @all.get(@at)).lower_ascii()
  suffix: Text = try word.strip_prefix(prefix)
  @at += 1
  suffix
}

// Skips the next word if it's a rehearsal letter, and returns it in capitals.
pub fn Words.eat_letter(edit self) -> Text? {
  if @is_done() or not is_rehearsal_letter(@all[@at]) { return none }
  @at += 1
  @all[@at - 1].upper_ascii()
}

// Reads "@C", "4 before @C" or "2 after @C", if one of those comes next.
pub fn Words.eat_cue(edit self) -> Cue? {
  if @eat_letter() is some(letter) { return Cue { letter, distance: 0 } }

  [digits, side, letter, ..] = @all[@at..] else return none
  is_before = side.equals_no_case_ascii("before")
  if not (is_before or side.equals_no_case_ascii("after")) or not is_rehearsal_letter(letter) {
    return none
  }

  count = digits.parse_digits(10) else fail @mistake("can't count \"{digits}\" bars from a letter")
  if count == 0 {
    fail @mistake("bars are counted from 1, so for its own bar write the letter alone")
  }

  @at += 3
  Cue { letter: letter.upper_ascii(), distance: if is_before { -count } else { count } }
}

// Whether the rest of the line has both a dash and a rehearsal letter.
pub fn Words.has_dash_and_letter(self) -> Bool {
  plain = source.with_plain_dashes(@remainder())
  plain.contains("-") and plain.replace("-", " ").words().any(is_rehearsal_letter)
}

pub fn Words.remainder(self) -> Text { @all[@at..].join(" ") }

// Reads a bar such as 9 or 15a, or a range such as 9-16, and returns its first and last bars.
pub fn Words.range(edit self) -> (BarName, BarName) {
  word = @next("a bar number")
  plain = source.with_plain_dashes(word.lower_ascii())
  (first, last) = plain.cut('-')
  (@bar_name(first, word), @bar_name(last else first, word))
}

pub fn Words.pass_number(self, digits: Str) -> Pass {
  number = digits.parse_digits(10) else fail @mistake("\"{digits}\" isn't a number of passes")
  Pass.of(number)
    else fail @mistake("passes are counted from 1 to 65535, so {digits} is out of range")
}

fn Words.bar_name(self, text: Str, word: Str) -> BarName {
  has_letter = text.bytes.last() is some('a'..='z')
  digits = if has_letter { text.first_bytes(text.size - 1) } else { text }
  if not is_digits(digits) { fail @mistake("can't read \"{word}\"") }

  number = to_u32(digits) else fail @mistake("the bar number {digits} is too large")
  BarName { number, letter: if has_letter { Char(text[text.size - 1]) } else { none } }
}

fn is_rehearsal_letter(word: Str) -> Bool {
  name = word.strip_prefix("@") else return false
  not name.is_empty() and name.bytes.all(byte => byte.is_letter() or byte.is_digit())
}

fn is_digits(text: Str) -> Bool {
  not text.is_empty() and text.bytes.all(byte => byte.is_digit())
}

fn to_u32(digits: Str) -> u32? { u32.of(try digits.parse_digits(10)) }
