// Retypes files for tests. It has its own lists of line ends and spaces, and shares no code with
// the program.

import random

const line_ends: List<Text> = [
  "\n",
  "\r\n",
  "\r",
  "\u{b}",
  "\u{c}",
  "\u{85}",
  "\u{2028}",
  "\u{2029}",
]

const spaces = " \t\u{a0}\u{1680}\u{2000}\u{2001}\u{2002}\u{2003}\u{2004}\u{2005}\u{2006}\u{2007}"
  + "\u{2008}\u{2009}\u{200a}\u{202f}\u{205f}\u{3000}"

// Types a file again, with any kind of line end for each LF, and any kind of space for each space.
pub fn retyped(edit rng: random.Rng, plain: [u8]) -> List<u8> {
  var typed = List<u8>()
  for byte in plain {
    if byte == '\n' {
      // An LF straight after a CR would be part of the same line end.
      kinds = line_ends.filter(end => end != "\n" or typed.last() != '\r')
      typed.extend(kinds[rng.below(kinds.size)])
    } else if byte == ' ' {
      typed.extend("{spaces.char_list()[rng.below(spaces.char_count())]}")
    } else {
      typed.push(byte)
    }
  }

  typed
}
