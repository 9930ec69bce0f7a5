// Has the test player follow the printed sheet, for made-up parts and cuts.

import random { Rng }
import ./composer { Music }
import ./conductor { Request, counted }
import ./cuts { Cut, Reference }
import ./ensemble { Ensemble }
import ./fixtures { orchestra_of }
import ./notation
import ./plan
import ./player
import ./sheet

// Returns a score, and parts of the same length whose forms have nothing to do with the score's.
fn compose_parts(edit rng: Rng) -> List<Music> {
  var parts: List<Music> = [composer.compose(edit rng)]
  length = parts[0].played().size
  for _ in 0..4 {
    var other = composer.compose(edit rng)
    missing = length - other.played().size
    if missing > 0 and other.final_goal() is not some(:fine) { other.add_plain(edit rng, missing) }
    if other.played().size == length { parts.push(other) }
  }

  for edit music in parts { music.add_letters(edit rng) }
  parts
}

fn refused_line(orchestra: Ensemble, wanted: [Cut<Reference>]) -> Int? {
  _ = plan.make(orchestra, wanted) catch e { return e.line }
  none
}

fn rehearse(edit rng: Rng, every_pass_chance: F64) {
  parts = compose_parts(edit rng)
  score = parts[0].played().map(bar => parts[0].name(bar))
  var requests = List<Request>()
  for _ in 0..rng.between(0, 4) {
    requests.push(
      if rng.chance(every_pass_chance) {
        conductor.cut_every_pass(edit rng, parts[0])
      } else {
        conductor.cut_one_stretch(edit rng, parts[0])
      }
    )
  }

  // The cuts come first, so that the first of them is on line 1.
  var text = requests.map(request => "{request.line}\n").join("")
  for index, music in parts { text.add("part P{index}\n{music.notation()}\n") }

  piece = notation.parse(text)
  orchestra = orchestra_of(piece)
  is_cut = List.filled_by(score.size, at => requests.any(cut => cut.positions.has(at)))
  left = is_cut.count(is_gone => not is_gone)
  refused = requests.find_where(request => request.is_refused)
  if refused is not none or left == 0 {
    expect refused_line(orchestra, piece.cuts) == (refused else requests.size - 1) + 1
    return
  }

  pages = sheet.write(orchestra, plan.make(orchestra, piece.cuts))
    .split_text("\n\n")
    .map(page => "{page}")
  expect pages.size == parts.size + 1
  expect pages[0].lines().map(line => "{line}")
    == requests.map(request => request.heading) + [
      "Every part plays {left} of its {counted(score.size)}.",
      "\"2nd time\" means the second time that a player gets there, with the cuts made.",
    ]

  for index, music in parts {
    var wanted = List<Int>()
    for at, bar in music.played() {
      if not is_cut[at] { wanted.push(player.sound(music, bar)) }
    }

    lines = pages[index + 1].lines().map(line => "{line.trim()}")
    expect lines[0] == "P{index}"
    expect player.perform(music, lines[1..]) == wanted
    if requests.is_empty() { expect lines[1..] == ["Nothing to mark."] }
  }
}

test "following the printed words, every part plays just the bars that weren't cut" (seed: u64) {
  var rng = random.new(seed)
  for _ in 0..20 { rehearse(edit rng, every_pass_chance: 0.0) }
}

test "following the printed words, no part plays a bar that's cut on every pass" (seed: u64) {
  var rng = random.new(seed)
  for _ in 0..20 { rehearse(edit rng, every_pass_chance: 0.7) }
}
