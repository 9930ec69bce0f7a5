// Cleans up the librarian's file. Only this module knows the different ways to type a line end, a
// space or a dash.

import unicode

// Something in the librarian's file that has to be corrected.
pub data Mistake { line: Int, message: Text }

// A file that's UTF-8, with an LF for each line end.
pub type Source { text: Text }

// CR LF comes first, so that it counts as one.
const other_line_ends: List<Text> = [
  "\r\n",
  "\r",
  "\u{b}",
  "\u{c}",
  "\u{85}",
  "\u{2028}",
  "\u{2029}",
]

// The line ends come first, so that a line that isn't UTF-8 is numbered like any other.
pub fn Source.new(contents: [u8]) -> Source {
  var bytes = copy contents
  for line_end in other_line_ends { bytes = bytes.replace(line_end, "\n") }

  if bytes.find_invalid_utf8() is some(at) {
    line = bytes[..at].count(byte => byte == '\n') + 1
    fail Mistake { line, message: "this line isn't UTF-8" }
  }

  Source { text: bytes.into_text() else panic("the bytes have been checked") }
}

// This skips a byte order mark, and `lines` then skips a second one.
pub fn Source.lines(self) -> List<Str> { @text.trim_prefix("\u{feff}").lines() }

// Splits a line at every kind of space.
pub fn words_in(line: Str) -> List<Str> { unicode.words(line) }

// This is only for reading a range. A part's name keeps its en dash, and so does a refusal that
// quotes a word, so they can't be replaced throughout the file.
pub fn with_plain_dashes(text: Str) -> Text { text.replace("–", "-") }
