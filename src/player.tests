// A player for tests, who reads a made-up part and the words that were pencilled into it. They know
// nothing of the cuts, and share no code with the program.

import ./composer { Back, Music, Section }

// `times` is empty if it always applies.
type Note { is_after: Bool, bar: Int, times: List<Int>, action: Text, times_used: Int = 0 }

fn number(word: Str) -> Int {
  word[..word.skip(0, ascii_set("0123456789"))].to_int() else panic("no number in {word}")
}

fn word_after(phrase: Str, lead: Str) -> Text? {
  rest = try phrase.cut_text(lead).1
  rest.cut(' ').0.trim_suffix(".")
}

// Returns the bar that a place such as "4 before @C" leads to.
fn count_out(music: Music, place: Str) -> Int {
  match place.words().list() {
    [letter] => music.bar_at(letter)
    [count, "before", letter] if number(count) > 0 => music.bar_at(letter) - number(count)
    [count, "after", letter] if number(count) > 0 => music.bar_at(letter) + number(count)
    else => panic("can't count out {place}")
  }
}

// Returns the bar that a phrase names. If the part has letters, a place has to follow the name and
// lead to the same bar. It's from the nearest letter, or the earlier of two that are as near.
fn named_bar(music: Music, phrase: Str) -> Int {
  (name, bracketed) = phrase.cut_text(" [")
  bar = numbered_bar(music, name)
  expect (bracketed is none) == music.letters.is_empty()
  if bracketed is some(tail) {
    place = tail.cut(']').0
    expect count_out(music, place) == bar and not name.contains("(")
    nearest = music.letters.keys().min_by(at => ((at - bar).abs(), at))
    expect music.bar_at(place.words().last() else panic("no place in {phrase}")) == nearest
  }

  bar
}

// A rest has to be named whole, and a bar can't be in one.
fn numbered_bar(music: Music, phrase: Str) -> Int {
  if word_after(phrase, "the rest at ") is some(range) {
    return music.rests.first_where(rest => music.range(rest) == range)?.first
      else panic("no such rest in {phrase}")
  }

  bar = music.bar_called(word_after(phrase, "bar ") else panic("no bar in {phrase}"))
  expect not music.rests.any(rest => rest.has(bar))
  bar
}

// Returns the signs that a player could find a bar by.
fn signs_at(music: Music, bar: Int) -> List<Text> {
  var signs = List<Text>()
  for section in music.sections {
    if section.endings.first_where(ending => ending.first == bar) is some(ending) {
      signs.push("ending {section.passes_of(ending)}")
    }

    back = section.back else continue
    if not back.is_da_capo and back.from == bar { signs.push("Segno") }
    if back.goal is :coda and section.last_bar + 1 == bar { signs.push("Coda") }
  }

  signs
}

// Returns the bar that a sentence sends the player to. If the print has a sign there, the sentence
// has to end with one in brackets, and otherwise it mustn't.
fn destination(music: Music, sentence: Str) -> Int {
  bar = named_bar(music, sentence)
  signs = signs_at(music, bar)
  if sentence.cut_text(" (").1 is some(signpost) {
    expect signs.any(sign => signpost == "{sign}).")
  } else {
    expect signs.is_empty()
  }

  bar
}

// Returns the words that an instruction has to begin with, to lead from the bar `last` to the bar
// `to` when the print has this sign.
fn opening(section: Section, last: Int, to: Int, sign: Str) -> Text {
  way = if to == 0 {
    "stop."
  } else if to == last + 1 {
    "play on to "
  } else if to <= last {
    "jump back to "
  } else {
    "jump to "
  }

  // A jump from the fork before the endings only drops the repeat if it leads past its last :|.
  stays = last == section.body.last
    and section.endings.last() is some(ending)
    and section.body.first <= to < ending.first
  if sign.is_empty() or (sign == "repeat" and stays) { way } else { "ignore the {sign} and {way}" }
}

// Returns the words that an instruction has to begin with, to confirm that the print leads to `to`.
fn confirmation(section: Section, to: Int, sign: Str) -> Text {
  last = section.body.last
  if not section.endings.is_empty() { return opening(section, last, to, "") }
  match sign {
    "repeat" => "take the repeat."
    "D.C." | "D.S." => "ignore the repeat and take the {sign}"
    else => opening(section, last, to, "repeat")
  }
}

fn read_note(music: Music, line: Str) -> Note {
  (head, some(action)) = line.cut_text(": ") else panic("no action in {line}")
  (place, when) = head.cut_text(", ")
  times = (when else "").words().filter(word => word[0].is_digit()).map(word => number(word))
  Note { is_after: line.starts_with("After"), bar: named_bar(music, place), times, action }
}

fn use_note(edit notes: List<Note>, is_after: Bool, bar: Int, time: Int) -> Text? {
  var found: Text? = none
  for edit note in notes {
    if note.is_after == is_after
        and note.bar == bar
        and (note.times.is_empty() or note.times.has(time)) {
      expect found is none
      note.times_used += 1
      found = note.action
    }
  }

  found
}

type Player {
  passes_done: Map<Int, Int> = Map(),  // by section
  returns_taken: List<Int> = [],       // by section
  jumped_back_from: List<Int> = [],
}

// A player who's told to jump back loses count of the repeats that had begun by then.
fn Player.has_to_ask(self, section: Section, bar: Int) -> Bool {
  section.times > 1
    and bar == section.body.last
    and @jumped_back_from.any(left => section.body.first <= left)
}

// Returns the name of the sign to obey after a bar, and the bar that it leads to. 0 means to stop.
fn Player.read_print(self, music: Music, at: Int, bar: Int) -> (Text, Int) {
  section = music.sections[at]
  latest = @returns_taken.last() else -1
  active: Back? = if at <= latest { music.sections[latest].back } else { none }
  is_straight = active is some(back) and not back.with_repeats
  done = if is_straight {
    section.times - 1
  } else {
    min(@passes_done.get(at) else 0, section.times - 1)
  }

  goes_round = done < section.times - 1

  // A Fine or a To Coda in a repeat's body waits for the last pass.
  if active is some(back) and back.through == bar and not (goes_round and section.body.has(bar)) {
    if back.goal is :fine { return ("Fine", 0) }
    if back.goal is :coda { return ("To Coda", music.sections[latest].last_bar + 1) }
  }

  if bar == section.body.last and not section.endings.is_empty() {
    return (if goes_round { "repeat" } else { "" }, section.endings[done].first)
  }

  if bar < section.last_bar {
    is_closed = section.endings.any(ending => ending.last == bar)
    return if is_closed { ("repeat", section.body.first) } else { ("", bar + 1) }
  }

  if section.endings.is_empty() and goes_round { return ("repeat", section.body.first) }
  if section.back is some(back) and not @returns_taken.has(at) {
    return (if back.is_da_capo { "D.C." } else { "D.S." }, back.from)
  }

  ("", if at + 1 < music.sections.size { bar + 1 } else { 0 })
}

fn Player.go_back(edit self, music: Music, at: Int, sign: Str) {
  if sign == "repeat" { return @passes_done.increment(at) }
  @returns_taken.push(at)
  if music.sections[at].back?.with_repeats == true { @passes_done.clear() }
}

// What's heard of a bar: its place, or for any bar of a rest, minus the rest's first place.
pub fn sound(music: Music, bar: Int) -> Int {
  if music.rests.first_where(rest => rest.has(bar)) is some(rest) { -rest.first } else { bar }
}

// Returns what's heard. It also expects that the instructions come in page order, that each is
// needed and names the right signs, and that there's one wherever the player has lost count.
pub fn perform(music: Music, lines: [Text]) -> List<Int> {
  var notes = List<Note>(), bar = 1
  for line in lines {
    if line.starts_with("Start at") {
      bar = destination(music, line)
      expect bar != 1 and notes.is_empty()
    } else if line != "Nothing to mark." {
      notes.push(read_note(music, line))
    }
  }

  expect notes.map(note => (note.bar, note.is_after)).is_sorted()

  var player = Player {}, heard = List<Int>(), visits = Map<Int, Int>()
  while bar != 0 {
    expect heard.size < 10_000
    visits.increment(bar)
    time = visits.get(bar) else panic("just counted")
    last = music.rests.first_where(rest => rest.first == bar)?.last else bar
    var count = last - bar + 1
    if use_note(edit notes, false, bar, time) is some(action) {
      expect action.ends_with(" instead of {count}.") and number(action[6..]) != count
      count = number(action[6..])
    }

    heard.grow_by(count, sound(music, bar))

    at = music.sections.find_where(section => last <= section.last_bar) else panic("off the page")
    section = music.sections[at]
    (sign, printed) = player.read_print(music, at, last)
    if use_note(edit notes, true, bar, time) is some(action) {
      bar = if action.ends_with("take the {sign.trim_suffix(".")}.") {
        printed
      } else if action.ends_with("stop.") {
        0
      } else {
        destination(music, action)
      }

      if bar == printed {
        expect player.has_to_ask(section, last)
        expect action.starts_with(confirmation(section, bar, sign))
      } else if 0 < printed <= bar <= last {
        expect action.starts_with("take the {sign}, but from ")
      } else {
        expect action.starts_with(opening(section, last, bar, sign))
      }

      if action.contains("jump back") { player.jumped_back_from.push(last) }
    } else {
      expect not player.has_to_ask(section, last)
      bar = printed
    }

    if 0 < printed <= bar <= last { player.go_back(music, at, sign) }
  }

  expect notes.all(note => note.times_used >= max(note.times.size, 1))
  heard
}
