// Words the markings for the librarian, who pencils them into each part from front to back.

import ./ensemble { Ensemble }
import ./listing { bars_text }
import ./markings { Direction, Markings, Move }
import ./page { Page }
import ./part { Bar, Part, range_text }
import ./plan { Plan }
import ./route
import ./signs { Sign }

const legend = "\"2nd time\" means the second time that a player gets there, with the cuts made."

pub fn write(orchestra: Ensemble, made: Plan) -> Text {
  var text = ""
  score = orchestra.score()
  bars = score.bars()
  for index, extent in made.extents {
    text.add("{made.cuts[index]} ({bars_text(extent.size_in(bars))})\n")
  }

  text.add("Every part plays {made.kept.size} of its {bars_text(score.length())}.\n")
  text.add("{legend}\n")
  for index, each in orchestra.parts {
    text.add("\n{each.part.name}\n")
    for line in instructions(each.part, made.markings[index]) { text.add("  {line}\n") }
  }

  text
}

// At one spot, a recount comes before the direction for what to do after it.
data Instruction { spot: Bar, is_after: Bool, action: Text }

fn instructions(part: Part, marks: Markings) -> List<Text> {
  page = Page(part)
  labels = signposts(part)
  var grouped = Map<Instruction, List<Int>>()
  for at, bars in marks.recounts {
    action = "count {bars_text(bars)} instead of {route.printed_count(part, at.spot)}"
    grouped.get_or_insert(Instruction { spot: at.spot, is_after: false, action }, []).push(at.time)
  }

  for at, direction in marks.directions {
    action = direction_text(page, labels, at.spot, direction)
    grouped.get_or_insert(Instruction { spot: at.spot, is_after: true, action }, []).push(at.time)
  }

  var lines = List<Text>()
  if marks.start != Bar { passage: 0, offset: 0 } {
    lines.push("Start at {target_text(page, labels, marks.start)}.")
  }

  for entry in grouped.entry_list().sorted_by(each => each.key.spot) {
    spot = entry.key.spot
    when =
      times_text(entry.value, marks.times_visited.get(spot) else panic("a marked spot is visited"))
    lead = if entry.key.is_after { "After" } else { "In" }

    // The period of a final "D.C." also ends the sentence.
    lines.push("{lead} {spot_text(page, spot)}{when}: {entry.key.action.trim_suffix(".")}.")
  }

  if lines.is_empty() { lines.push("Nothing to mark.") }
  lines
}

fn direction_text(page: Page, labels: Map<Size, Text>, spot: Bar, direction: Direction) -> Text {
  way = way_text(page, labels, spot, direction)
  name = ignored_sign(page.part, spot, direction) else return way
  "ignore the {name} and {way}"
}

fn way_text(page: Page, labels: Map<Size, Text>, spot: Bar, direction: Direction) -> Text {
  match direction.move {
    :stop => "stop"
    :go_ahead(to) => {
      verb = if route.next_on_page(page.part, spot) == to { "play on" } else { "jump" }
      "{verb} to {target_text(page, labels, to)}"
    }
    :take_sign(to) => {
      name = sign_name(direction.sign) else panic("only a repeat or a return leads back")
      match direction.purpose {
        :reminder => "take the {name}"
        :detour => "take the {name}, but from {target_text(page, labels, to)}"
      }
    }
    :jump_back(to) => "jump back to {target_text(page, labels, to)}"
  }
}

// Returns the name of the sign that the player has to be told to pass over, if there is one.
fn ignored_sign(part: Part, spot: Bar, direction: Direction) -> Str? {
  Direction { purpose, sign, move } = direction
  match purpose {
    // A player who has lost count might take a :| that isn't due.
    :reminder => if part.passages[spot.passage].ends_repeat and sign is not :repeat(_) {
      "repeat"
    } else {
      none
    }
    :detour => {
      if move is :take_sign(_) { return none }

      // To leave before the last ending is to drop the repeat's other passes.
      if sign is :ending(false) and leaves_repeat(part, spot, move) { return "repeat" }
      sign_name(sign)
    }
  }
}

fn sign_name(sign: Sign) -> Str? {
  match sign {
    :no_sign | :ending(_) => none
    :repeat(_) => "repeat"
    :return_sign(_, back) => back.kind.label
    :to_coda => "To Coda"
    :fine => "Fine"
  }
}

fn leaves_repeat(part: Part, spot: Bar, move: Move) -> Bool {
  to = move.destination() else return true
  part.passages[to.passage].repeat != part.passages[spot.passage].repeat
}

// Labels the passages that a player can find by a sign, more quickly than by a bar number.
fn signposts(part: Part) -> Map<Size, Text> {
  var labels = Map<Size, Text>()
  for repeat in part.repeats {
    for index, start in repeat.endings {
      edit label = labels.get_or_insert(start, "")
      label.add(if label.is_empty() { "ending {index + 1}" } else { ",{index + 1}" })
    }
  }

  for index, passage in part.passages {
    sign = passage.return_sign else continue
    if sign.kind is :dal_segno { labels[sign.to] = "Segno" }
    if sign.until is :to_coda(_) { labels[index + 1] = "Coda" }
  }

  labels
}

fn spot_text(page: Page, spot: Bar) -> Text {
  passage = page.part.passages[spot.passage]
  name = if passage.is_rest {
    "the rest at {range_text(passage.first, passage.last)}"
  } else {
    "bar {page.part.bar_name(spot)}"
  }

  if page.cue_for(spot) is some(cue) { "{name} [{cue}]" } else { name }
}

fn target_text(page: Page, labels: Map<Size, Text>, spot: Bar) -> Text {
  if spot.offset == 0 and labels.get(spot.passage) is some(label) {
    "{spot_text(page, spot)} ({label})"
  } else {
    spot_text(page, spot)
  }
}

// `times` are those of a spot's visits that an instruction applies to.
fn times_text(times: [Int], visits: Int) -> Text {
  if visits == 1 { return "" }
  if times.size == visits { return ", every time" }
  ", {times.map(time => ordinal(time)).join(" and ")} time only"
}

fn ordinal(number: Int) -> Text {
  if number % 100 is 11..=13 { return "{number}th" }
  match number % 10 {
    1 => "{number}st"
    2 => "{number}nd"
    3 => "{number}rd"
    else => "{number}th"
  }
}
