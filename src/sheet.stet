// Words the markings for the librarian, who pencils them into each part from front to back.

import ./ensemble { Ensemble }
import ./listing { bars_text }
import ./markings { Direction, Jump, Markings, Occasion }
import ./page { Page }
import ./part { Bar, Part, range_text }
import ./plan { Plan }
import ./route

const legend = "\"2nd time\" means the second time that a player gets there, with the cuts made."

pub fn write(orchestra: Ensemble, made: Plan) -> Text {
  var text = ""
  score = orchestra.parts[0].bars()
  for index, extent in made.extents {
    text.add("{made.cuts[index]} ({bars_text(extent.size_in(score))})\n")
  }

  text.add("Every part plays {made.kept.size} of its {bars_text(orchestra.parts[0].length())}.\n")
  text.add("{legend}\n")
  for index, each in orchestra.parts {
    text.add("\n{each.part.name}\n")
    for line in instructions(each.part, made.markings[index]) { text.add("  {line}\n") }
  }

  text
}

// At one spot, a recount comes before a jump.
data Instruction { spot: Bar, is_jump: Bool, action: Text }

fn instructions(part: Part, marks: Markings) -> List<Text> {
  page = Page(part)
  labels = signposts(part)
  var grouped = Map<Instruction, List<Int>>()
  for at, bars in marks.recounts {
    action = "count {bars_text(bars)} instead of {route.printed_count(part, at.spot)}"
    grouped.get_or_insert(Instruction { spot: at.spot, is_jump: false, action }, []).push(at.time)
  }

  for at, jump in marks.jumps {
    action = jump_text(page, labels, at.spot, jump)
    grouped.get_or_insert(Instruction { spot: at.spot, is_jump: true, action }, []).push(at.time)
  }

  var lines = List<Text>()
  if marks.start != Bar { passage: 0, offset: 0 } {
    lines.push("Start at {target_text(page, labels, marks.start)}.")
  }

  in_page_order =
    grouped.entry_list().sorted_by(entry => (entry.key.spot.passage, entry.key.spot.offset))
  for entry in in_page_order {
    spot = entry.key.spot
    when =
      times_text(entry.value, marks.times_visited.get(spot) else panic("a marked spot is visited"))
    lead = if entry.key.is_jump { "After" } else { "In" }

    // The period of a final "D.C." also ends the sentence.
    lines.push("{lead} {spot_text(page, spot)}{when}: {entry.key.action.trim_suffix(".")}.")
  }

  if lines.is_empty() { lines.push("Nothing to mark.") }
  lines
}

fn jump_text(page: Page, labels: Map<Size, Text>, spot: Bar, jump: Jump) -> Text {
  if jump.to == jump.printed.to { return reminder_text(page, labels, spot, jump.printed) }

  sign = overruled_sign(page.part, spot, jump)
  if jump.printed.is_taken and sign is some(name) and jump.to is some(to) {
    return "take the {name}, but from {target_text(page, labels, to)}"
  }

  way = way_text(page, labels, spot, jump.to)
  if sign is some(name) { "ignore the {name} and {way}" } else { way }
}

// Says what the print does at a repeat's :|, or at the bar line before its endings.
fn reminder_text(page: Page, labels: Map<Size, Text>, spot: Bar, printed: Direction) -> Text {
  way = match printed.sign {
    :repeat(_) => return "take the repeat"
    :return_sign(_, sign) => "take the {sign.kind.label}"
    :no_sign | :ending(_) | :to_coda | :fine => way_text(page, labels, spot, printed.to)
  }

  if page.part.passages[spot.passage].ends_repeat { "ignore the repeat and {way}" } else { way }
}

fn way_text(page: Page, labels: Map<Size, Text>, spot: Bar, destination: Bar?) -> Text {
  to = destination else return "stop"
  verb = if route.next_on_page(page.part, spot) == to {
    "play on"
  } else if (to.passage, to.offset) <= (spot.passage, spot.offset) {
    "jump back"
  } else {
    "jump"
  }

  "{verb} to {target_text(page, labels, to)}"
}

// Returns the name of the sign that the player would obey here, if it weren't for the mark.
fn overruled_sign(part: Part, spot: Bar, jump: Jump) -> Text? {
  match jump.printed.sign {
    :no_sign => none
    :repeat(_) => "repeat"
    :ending(is_last) => if not is_last and leaves_repeat(part, spot, jump.to) {
      "repeat"
    } else {
      none
    }
    :return_sign(_, sign) => sign.kind.label
    :to_coda => "To Coda"
    :fine => "Fine"
  }
}

fn leaves_repeat(part: Part, spot: Bar, destination: Bar?) -> Bool {
  to = destination else return true
  part.passages[to.passage].repeat != part.passages[spot.passage].repeat
}

// Labels the passages that a player can find by a sign, more quickly than by a bar number.
fn signposts(part: Part) -> Map<Size, Text> {
  var labels = Map<Size, Text>()
  for repeat in part.repeats {
    for index, start in repeat.endings {
      edit label = labels.get_or_insert(start, "")
      label.add(if label.is_empty() { "ending {index + 1}" } else { ",{index + 1}" })
    }
  }

  for index, passage in part.passages {
    sign = passage.return_sign else continue
    if sign.kind is :dal_segno { labels[sign.to] = "Segno" }
    if sign.until is :to_coda(_) { labels[index + 1] = "Coda" }
  }

  labels
}

fn spot_text(page: Page, spot: Bar) -> Text {
  passage = page.part.passages[spot.passage]
  name = if passage.is_rest {
    "the rest at {range_text(passage.first, passage.last)}"
  } else {
    "bar {page.part.bar_name(spot)}"
  }

  if page.cue_for(spot) is some(cue) { "{name} [{cue}]" } else { name }
}

fn target_text(page: Page, labels: Map<Size, Text>, spot: Bar) -> Text {
  if spot.offset == 0 and labels.get(spot.passage) is some(label) {
    "{spot_text(page, spot)} ({label})"
  } else {
    spot_text(page, spot)
  }
}

// `times` are those of a spot's visits that an instruction applies to.
fn times_text(times: [Int], visits: Int) -> Text {
  if visits == 1 { return "" }
  if times.size == visits { return ", every time" }
  ", {times.map(time => ordinal(time)).join(" and ")} time only"
}

fn ordinal(number: Int) -> Text {
  if number % 100 is 11..=13 { return "{number}th" }
  match number % 10 {
    1 => "{number}st"
    2 => "{number}nd"
    3 => "{number}rd"
    else => "{number}th"
  }
}
