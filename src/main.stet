// pencil: turns a conductor's cuts into markings for each orchestral part.

import cli
import io
import ./ensemble { Disagreement, Ensemble, Unfolded }
import ./listing
import ./notation
import ./part { Part }
import ./plan
import ./sheet
import ./source { Mistake }

// Turns a conductor's cuts into markings for each orchestral part.
type Command =
  | marks(file: cli.FileOrDash)  // print what to pencil into each part
  | order(file: cli.FileOrDash)  // print each part's playing order, before any cuts

Command is cli.Cli

// This moves the parts, where `map` would copy each of their passages.
fn unfold_all(take parts: List<Part>) -> List<Unfolded> {
  var unfolded = List<Unfolded>()
  for each in take parts { unfolded.push(Unfolded(each)) }
  unfolded
}

fn print_marks(contents: [u8]) {
  piece = notation.parse(contents)
  orchestra = Ensemble(unfold_all(piece.parts))
  io.write_stdout(sheet.write(orchestra, plan.make(orchestra, piece.cuts)))
}

fn print_order(contents: [u8]) {
  parts = unfold_all(notation.parse(contents).parts)

  // The listing comes first, since it's how the librarian finds where the parts differ.
  io.write_stdout(parts.map(part => listing.playing_order(part)).join("\n"))
  _ = Ensemble(parts)
}

fn read(file: cli.FileOrDash) -> List<u8> { io.reader_or_stdin(file.path()).read_all() }

fn run(command: Command) {
  match command {
    :marks(file) => print_marks(read(file))
    :order(file) => print_order(read(file))
  }
}

fn main() -> u8 {
  command = cli.read<Command>("pencil") catch e { return cli.report(e) }
  run(command) catch e {
    (code, message) = match e {
      Mistake(mistake) => (u8(1), "line {mistake.line}: {mistake.message}")
      Disagreement(found) => (u8(1), listing.disagreement(found))
      io.Error(cause) => (u8(2), "{cause.unquoted()}")
    }

    io.print_error("pencil: {message}")
    return code
  }

  0
}
