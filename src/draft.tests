// Misplaces the signs of made-up parts. Each result has to be refused, or else be played just as
// its words say, with no sign overlooked.

import random
import ./composer
import ./fixtures { part_of }
import ./notation
import ./reading

// Splits a part's notation into its bars and signs.
fn symbols_of(music: Str) -> List<Text> {
  var symbols = List<Text>()
  for word in music.words() {
    if edit symbols.last() is some(last)
        and (word is "al" | "with" | "repeats" or last.ends_with(" al") or last is "To" | "rest") {
      last.add(" {word}")
    } else {
      symbols.push(word)
    }
  }

  symbols
}

fn is_bars(symbol: Str) -> Bool { symbol[0].is_digit() or symbol.starts_with("rest") }

// Returns the number of passages before the nearest earlier sign of this kind.
fn nearest(before: [Text], sign: Str) -> Int? {
  at = try before.find_last_where(symbol => symbol == sign)
  before[..at].count(is_bars)
}

// Returns the leaps that the signs call for, from one passage to another, and where the part ends.
fn leaps_of(symbols: [Text]) -> (Set<(Int, Int)>, Int) {
  var leaps = Set<(Int, Int)>(), end = symbols.count(is_bars) - 1
  for at, symbol in symbols {
    before = symbols[..at]
    next = before.count(is_bars)
    if symbol.starts_with(":|") { leaps.add((next - 1, nearest(before, "|:") else 0)) }
    if symbol.starts_with("D.C.") { leaps.add((next - 1, 0)) }
    if symbol.starts_with("D.S.") { leaps.add((next - 1, nearest(before, "Segno") else -1)) }
    if symbol.contains("al coda") { leaps.add(((nearest(before, "To Coda") else 0) - 1, next)) }
    if symbol.contains("al fine") { end = (nearest(before, "Fine") else 0) - 1 }
    if symbol.starts_with("[") {
      start = before.find_last_where(earlier => earlier == "|:") else 0
      fork = start + (symbols[start..].find_where(later => later.starts_with("[")) else 0)
      leaps.add((symbols[..fork].count(is_bars) - 1, next))
    }
  }

  (leaps, end)
}

fn mentions(message: Str, symbol: Str) -> Bool {
  if is_bars(symbol) { return false }

  // Any sign can come too soon, before a repeat or an ending has a bar.
  if message.ends_with("needs at least one bar") { return true }
  if symbol.starts_with("[") {
    return message.contains("ending") or message.contains("repeat")
  }

  if symbol.contains("|") {
    return message.contains(symbol[..2]) or message.contains("repeat")
  }

  symbol.lower_ascii().words().any(word => word.size >= 4 and message.lower_ascii().contains(word))
}

fn expect_refused_or_obeyed(symbols: [Text]) {
  oboe = part_of(symbols.join("\n")) catch mistake {
    expect 2 <= mistake.line <= symbols.size + 1

    // The line has the sign that's wrong, or else the symbol that shouldn't follow it.
    expect symbols[..mistake.line - 1].last_items(2).any(sign => mentions(mistake.message, sign))
    return
  }

  order = reading.unfold(oboe)
  steps = Set.of(List.filled_by(order.size - 1, at => (Int(order[at]), Int(order[at + 1]))))
  (leaps, end) = leaps_of(symbols)
  expect order[0] == 0 and order[order.size - 1] == end
  expect Set.of(order).size == symbols.count(is_bars)
  expect steps.has_all(leaps)
  expect steps.all(step => step.1 == step.0 + 1 or leaps.has(step))
}

test "a sign that's left out, moved or doubled is refused or obeyed" (seed: u64) {
  var rng = random.new(seed)
  symbols = symbols_of(composer.compose(edit rng).notation())
  for from, sign in symbols {
    if is_bars(sign) { continue }
    others = symbols[..from] + symbols[from + 1..]
    expect_refused_or_obeyed(others)
    for to in 0..=others.size {
      expect_refused_or_obeyed(others[..to] + [sign] + others[to..])
      expect_refused_or_obeyed(symbols[..to] + [sign] + symbols[to..])
    }
  }
}

test "wherever a rehearsal letter stands, it's on the next bar and changes nothing else" (
  seed: u64,
) {
  var rng = random.new(seed)
  symbols = symbols_of(composer.compose(edit rng).notation())
  plain = part_of(symbols.join("\n"))
  for at in 0..=symbols.size {
    music = (symbols[..at] + ["@B"] + symbols[at..]).join("\n")
    if not symbols[at..].any(is_bars) {
      expect part_of(music) fails Mistake { line: at + 2, message: "Oboe: @B has no bar after it" }

      continue
    }

    var wanted = copy plain.passages
    wanted[symbols[..at].count(is_bars)].rehearsal_letter = "@B"
    lettered = part_of(music)
    expect lettered.passages == wanted and lettered.repeats == plain.repeats
  }
}

// Each * stands for a bar. Where a form ends with [2, the next one is inside that last ending.
const forms: List<Text> = ["*", "|: * :|", "|: * [1 * :| [2", "|: * [1,3 * :| [2 * :| [4", "* D.C."]

fn numbered(music: Str) -> List<Text> {
  var symbols = symbols_of(music), bars = 0
  for edit symbol in symbols {
    if symbol == "*" {
      bars += 1
      symbol = "{bars}"
    }
  }

  symbols
}

test "wherever a Segno, a Fine or a To Coda stands among other signs, it's refused or obeyed" {
  (sign, back) = each(("Segno", "D.S."), ("Fine", "D.C. al fine"), ("To Coda", "D.C. al coda"))
  tail = "{back}{each("", " with repeats")}{if sign == "To Coda" { " Coda *" } else { "" }}"
  for first in forms {
    for second in forms {
      for third in forms {
        symbols = numbered("{first} {second} {third} * {tail}")
        for at in 0..=symbols.size {
          expect_refused_or_obeyed(symbols[..at] + [sign] + symbols[at..])
        }
      }
    }
  }
}

test "a mistake is reported on the line that shows it" {
  lines = "part Oboe\n1\n|:\n2\n[1\n3\n:|\n[2\n4\nTo Coda\n5".lines()
  at = each(1..=lines.size)
  text = "{lines[..at].join("\n")}\n{each("Coda", "9-8", "D.S.", "x")}\n{lines[at..].join("\n")}"
  expect (notation.parse(text).parts.size catch mistake { mistake.line }) == at + 1
}
