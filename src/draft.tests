import random
import ./composer
import ./fixtures { file_refusal, music_refusal, part_of }
import ./notation
import ./reading

test "a repeat that doesn't make sense is refused" {
  expect music_refusal("1 |: 2") == "the |: at bar 2 has no :|"
  expect music_refusal("|: 1 |: 2 :| :|") == "the |: at bar 1 has no :|"
  expect music_refusal("|: 1 :| 2 :|") == "this repeat needs a |:"
  expect music_refusal(each(":|", "1 |: :|", "1 |:", "|: [1 1"))
    == "a repeat needs at least one bar"
  expect music_refusal("1 :|x1") == "a repeat is played at least twice"
  expect music_refusal("1 :|xx") == "2: \"x\" isn't a number of passes"
  expect music_refusal("1 :|x0") == "2: passes are counted from 1 to 65535, so 0 is out of range"
}

test "endings that don't make sense are refused" {
  expect music_refusal(each("1 [1 2 :| 3", "1 [1 2 :|"))
    == "the :| of an ending has to be followed by the next ending, such as [2"
  expect music_refusal(each("1 [1 :| [2 2", "1 [1 2 :| [2")) == "an ending needs at least one bar"
  expect music_refusal("1 [1 2 [2 3") == "expected |: or :| before this ending"
  expect music_refusal("1 [1 2") == "the endings at bar 2 need a :| and a second ending"
  expect music_refusal("1 [1 2 :|x3") == "the endings give the number of passes, so write :| alone"
  expect music_refusal(each("1 [1 2 :| [3 3", "1 [1,1 2 :| [2 3"))
    == "the endings at bar 2 have to name each pass once, counting from 1"
  expect music_refusal(each("1 [2 2 :| [1 3", "1 [1 2 :| [2,3 3"))
    == "the last of the endings at bar 2 has to be for the last pass alone"
}

test "a mistake that only shows later is still reported on its sign's line" {
  expect file_refusal("part A\n1 |: 2\n3\n4") == "2: A: the |: at bar 2 has no :|"
  expect file_refusal("part A\n1 [1 2\n3\n4")
    == "2: A: the endings at bar 2 need a :| and a second ending"
  expect file_refusal("part A\n1 [1 2 :| [3 3\n4\n|: 5 :|")
    == "2: A: the endings at bar 2 have to name each pass once, counting from 1"
  expect file_refusal("part A\n1 [2 2 :|\n[1 3\n4")
    == "3: A: the last of the endings at bar 2 has to be for the last pass alone"
  expect file_refusal("part A\n1 [1 2 Fine\n3\n4 :| [2 5")
    == "2: A: Fine can't be in an ending that's followed by :|"
}

test "a return needs the signs that it refers to" {
  expect music_refusal("D.C. 1") == "D.C. needs a bar before it"
  expect music_refusal("Fine 1") == "Fine needs a bar before it"
  expect music_refusal(each("1 D.S.", "1 Segno D.S.")) == "D.S. needs a Segno at an earlier bar"
  expect music_refusal("1 Fine Segno 2 D.S. al Fine")
    == "there is no Fine in the bars that this D.S. plays again"
  expect music_refusal("1 D.C. al Coda Coda 2")
    == "there is no To Coda in the bars that this D.C. plays again"
  expect music_refusal(each("1 Coda 2", "1 To Coda D.C. al Coda 2", "1 To Coda D.C. al Coda"))
    == "\"al Coda\" and \"Coda\" go together, as in \"D.S. al Coda Coda 41-48\""
  expect music_refusal("1 To Coda 2 D.C. al Coda Coda") == "the Coda has no bars"
}

test "a sign that would never be obeyed is refused" {
  expect file_refusal("part A\n1 Fine\n2 D.C.") == "2: A: no D.C. or D.S. refers to this Fine"
  expect music_refusal("Segno 1 Segno 2 D.S.") == "no D.C. or D.S. refers to this Segno"
  expect music_refusal("1 Fine 2 D.C. al Fine 3")
    == "nothing can follow \"al Fine\", as it would never be played"
  expect music_refusal("1 [1 2 Fine :| [2 3") == "Fine can't be in an ending that's followed by :|"
  expect music_refusal("|: 1 D.C. 2 :|") == "D.C. can't be between |: and :|"
  expect music_refusal("1 [1 2 D.C. :| [2 3") == "D.C. can't be in a repeat's first ending"
  expect music_refusal("1 D.C. 2 :|") == "this repeat needs a |:"
  expect music_refusal("1 D.C. D.C.") == "this bar already has a D.C. or D.S."
}

// After "[2" it would belong to the last bar of the first ending, which the return never plays.
test "a Fine or a To Coda can't open an ending" {
  expect music_refusal(
    each("|: 1 [1 2 :| [2 Fine 3 4 D.C. al Fine", "|: 1 [1 Fine 2 :| [2 3 4 D.C. al Fine")
  ) == "Fine needs a bar before it in this ending"
  expect music_refusal("|: 1 [1 2 :| [2 To Coda 3 4 D.C. al Coda Coda 5")
    == "To Coda needs a bar before it in this ending"
  expect music_refusal("|: 1 [1 2 :| [2 3 Fine 4 D.C. al Fine") == "accepted"
}

test "a Fine or a To Coda can't open a last ending that begins with a repeat" {
  expect music_refusal("|: 1 [1 2 :| [2 |: Fine 3 :| 4 D.C. al Fine")
    == "Fine needs a bar before it in this ending"
  expect music_refusal("|: 1 [1 2 :| [2 |: To Coda 3 :| 4 D.C. al Coda Coda 5")
    == "To Coda needs a bar before it in this ending"
  expect music_refusal("|: 1 [1 2 :| [2 |: 3 Fine :| 4 D.C. al Fine") == "accepted"
}

// The tests below misplace the signs of made-up parts. Each result has to be refused, or else be
// played just as its words say, with no sign overlooked.

// Splits a part's notation into its bars and signs.
fn symbols_of(music: Str) -> List<Text> {
  var symbols = List<Text>()
  for word in music.words() {
    if edit symbols.last() is some(last)
        and (word is "al" | "with" | "repeats" or last.ends_with(" al") or last is "To" | "rest") {
      last.add(" {word}")
    } else {
      symbols.push(word)
    }
  }

  symbols
}

fn is_bars(symbol: Str) -> Bool { symbol[0].is_digit() or symbol.starts_with("rest") }

// Returns the number of passages before the nearest earlier sign of this kind.
fn nearest(before: [Text], sign: Str) -> Int? {
  at = try before.find_last_where(symbol => symbol == sign)
  before[..at].count(is_bars)
}

// Returns the leaps that the signs call for, from one passage to another, and where the part ends.
fn leaps_of(symbols: [Text]) -> (Set<(Int, Int)>, Int) {
  var leaps = Set<(Int, Int)>(), end = symbols.count(is_bars) - 1
  for at, symbol in symbols {
    before = symbols[..at]
    next = before.count(is_bars)
    if symbol.starts_with(":|") { leaps.add((next - 1, nearest(before, "|:") else 0)) }
    if symbol.starts_with("D.C.") { leaps.add((next - 1, 0)) }
    if symbol.starts_with("D.S.") { leaps.add((next - 1, nearest(before, "Segno") else -1)) }
    if symbol.contains("al coda") { leaps.add(((nearest(before, "To Coda") else 0) - 1, next)) }
    if symbol.contains("al fine") { end = (nearest(before, "Fine") else 0) - 1 }
    if symbol.starts_with("[") {
      start = before.find_last_where(earlier => earlier == "|:") else 0
      fork = start + (symbols[start..].find_where(later => later.starts_with("[")) else 0)
      leaps.add((symbols[..fork].count(is_bars) - 1, next))
    }
  }

  (leaps, end)
}

fn mentions(message: Str, symbol: Str) -> Bool {
  if is_bars(symbol) { return false }

  // Any sign can come too soon, before a repeat or an ending has a bar.
  if message.ends_with("needs at least one bar") { return true }
  if symbol.starts_with("[") {
    return message.contains("ending") or message.contains("repeat")
  }

  if symbol.contains("|") {
    return message.contains(symbol[..2]) or message.contains("repeat")
  }

  symbol.lower_ascii().words().any(word => word.size >= 4 and message.lower_ascii().contains(word))
}

fn expect_refused_or_obeyed(symbols: [Text]) {
  oboe = part_of(symbols.join("\n")) catch mistake {
    expect 2 <= mistake.line <= symbols.size + 1

    // The line has the sign that's wrong, or else the symbol that shouldn't follow it.
    expect symbols[..mistake.line - 1].last_items(2).any(sign => mentions(mistake.message, sign))
    return
  }

  order = reading.unfold(oboe)
  steps = Set.of(List.filled_by(order.size - 1, at => (Int(order[at]), Int(order[at + 1]))))
  (leaps, end) = leaps_of(symbols)
  expect order[0] == 0 and order[order.size - 1] == end
  expect Set.of(order).size == symbols.count(is_bars)
  expect steps.has_all(leaps)
  expect steps.all(step => step.1 == step.0 + 1 or leaps.has(step))
}

test "a sign that's left out, moved or doubled is refused or obeyed" (seed: u64) {
  var rng = random.new(seed)
  symbols = symbols_of(composer.compose(edit rng).notation())
  for from, sign in symbols {
    if is_bars(sign) { continue }
    others = symbols[..from] + symbols[from + 1..]
    expect_refused_or_obeyed(others)
    for to in 0..=others.size {
      expect_refused_or_obeyed(others[..to] + [sign] + others[to..])
      expect_refused_or_obeyed(symbols[..to] + [sign] + symbols[to..])
    }
  }
}

test "wherever a rehearsal letter stands, it's on the next bar and changes nothing else" (
  seed: u64,
) {
  var rng = random.new(seed)
  symbols = symbols_of(composer.compose(edit rng).notation())
  plain = part_of(symbols.join("\n"))
  for at in 0..=symbols.size {
    music = (symbols[..at] + ["@B"] + symbols[at..]).join("\n")
    if not symbols[at..].any(is_bars) {
      expect part_of(music) fails Mistake { line: at + 2, message: "Oboe: @B has no bar after it" }

      continue
    }

    var wanted = copy plain.passages
    wanted[symbols[..at].count(is_bars)].rehearsal_letter = "@B"
    lettered = part_of(music)
    expect lettered.passages == wanted and lettered.repeats == plain.repeats
  }
}

// Each * stands for a bar. Where a form ends with [2, the next one is inside that last ending.
const forms: List<Text> = ["*", "|: * :|", "|: * [1 * :| [2", "|: * [1,3 * :| [2 * :| [4", "* D.C."]

fn numbered(music: Str) -> List<Text> {
  var symbols = symbols_of(music), bars = 0
  for edit symbol in symbols {
    if symbol == "*" {
      bars += 1
      symbol = "{bars}"
    }
  }

  symbols
}

test "wherever a Segno, a Fine or a To Coda stands among other signs, it's refused or obeyed" {
  (sign, back) = each(("Segno", "D.S."), ("Fine", "D.C. al fine"), ("To Coda", "D.C. al coda"))
  tail = "{back}{each("", " with repeats")}{if sign == "To Coda" { " Coda *" } else { "" }}"
  for first in forms {
    for second in forms {
      for third in forms {
        symbols = numbered("{first} {second} {third} * {tail}")
        for at in 0..=symbols.size {
          expect_refused_or_obeyed(symbols[..at] + [sign] + symbols[at..])
        }
      }
    }
  }
}

test "a mistake is reported on the line that shows it" {
  lines = "part Oboe\n1\n|:\n2\n[1\n3\n:|\n[2\n4\nTo Coda\n5".lines()
  at = each(1..=lines.size)
  text = "{lines[..at].join("\n")}\n{each("Coda", "9-8", "D.S.", "x")}\n{lines[at..].join("\n")}"
  expect (notation.parse(text).parts.size catch mistake { mistake.line }) == at + 1
}
