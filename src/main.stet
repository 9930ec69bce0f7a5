// pencil: turns a conductor's cuts into markings for each orchestral part.

import cli
import io
import ./ensemble { Disagreement, Ensemble, Unfolded }
import ./listing
import ./notation
import ./part { Part }
import ./plan
import ./sheet
import ./words { Mistake }

// Turns a conductor's cuts into markings for each orchestral part.
type Command =
  | marks(file: cli.FileOrDash)  // print what to pencil into each part
  | order(file: cli.FileOrDash)  // print each part's playing order, before any cuts

Command is cli.Cli

// This moves the parts, where `map` would copy each of their passages.
fn unfold_all(take parts: List<Part>) -> List<Unfolded> {
  var unfolded = List<Unfolded>()
  for each in take parts { unfolded.push(Unfolded(each)) }
  unfolded
}

fn print_marks(text: Str) {
  piece = notation.parse(text)
  orchestra = Ensemble(unfold_all(piece.parts))
  io.write_stdout(sheet.write(orchestra, plan.make(orchestra, piece.cuts)))
}

fn print_order(text: Str) {
  parts = unfold_all(notation.parse(text).parts)

  // The listing comes first, since it's how the librarian finds where the parts differ.
  io.write_stdout(parts.map(part => listing.playing_order(part)).join("\n"))
  _ = Ensemble(parts)
}

// CR LF comes first, so that it counts as one.
const other_line_ends: List<Text> = [
  "\r\n",
  "\r",
  "\u{b}",
  "\u{c}",
  "\u{85}",
  "\u{2028}",
  "\u{2029}",
]

// Returns the file with an LF for each line end. That's done to its bytes, so that a line that
// isn't UTF-8 is numbered like any other.
fn read(file: cli.FileOrDash) -> Text {
  var contents = io.reader_or_stdin(file.path()).read_all()
  for line_end in other_line_ends { contents = contents.replace(line_end, "\n") }

  var text = ""
  for index, line in contents.split('\n').list() {
    text.add(line.utf8() else fail Mistake { line: index + 1, message: "this line isn't UTF-8" })
    text.push('\n')
  }

  text
}

fn run(command: Command) {
  match command {
    :marks(file) => print_marks(read(file))
    :order(file) => print_order(read(file))
  }
}

fn main() -> u8 {
  command = cli.read<Command>("pencil") catch e { return cli.report(e) }
  run(command) catch e {
    (code, message) = match e {
      Mistake(mistake) => (u8(1), "line {mistake.line}: {mistake.message}")
      Disagreement(found) => (u8(1), listing.disagreement(found))
      io.Error(cause) => (u8(2), "{cause.unquoted()}")
    }

    io.print_error("pencil: {message}")
    return code
  }

  0
}
