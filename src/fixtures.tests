// The ways that the modules' tests read their music. These call the program, so the independent
// model mustn't use them.

import ./ensemble { Ensemble, Unfolded }
import ./notation { Piece }
import ./part { Part }

// `music` begins on line 2 of the file.
pub fn part_of(music: Str, name: Str = "Oboe") -> Part {
  notation.parse("part {name}\n{music}").parts[0]
}

pub fn unfolded_part(music: Str, name: Str = "Oboe") -> Unfolded { Unfolded(part_of(music, name)) }

// `music` is the score's, and may go on with more parts.
pub fn piece_of(music: Str, cut_lines: Str) -> Piece {
  notation.parse("part Score\n{music}\n{cut_lines}")
}

pub fn unfolded_parts(piece: Piece) -> List<Unfolded> { piece.parts.map(each => Unfolded(each)) }

pub fn orchestra_of(piece: Piece) -> Ensemble { Ensemble(unfolded_parts(piece)) }

// Returns the line and the message that a file is refused with, or "accepted".
pub fn file_refusal(text: Str) -> Text {
  _ = notation.parse(text) catch mistake { return "{mistake.line}: {mistake.message}" }
  "accepted"
}

// The same for one part. It leaves out the line and the part's name, if they're as expected.
pub fn music_refusal(music: Str) -> Text {
  file_refusal("part Oboe\n{music}").trim_prefix("2: Oboe: ")
}
