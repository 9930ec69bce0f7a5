import ./fixtures { orchestra_of, part_of, piece_of }
import ./source

// Returns the instructions for the last part.
fn pencilled(music: Str, cut_lines: Str) -> List<Text> {
  piece = piece_of(music, cut_lines)
  last = piece.parts.size - 1
  instructions(piece.parts[last], plan.make(orchestra_of(piece), piece.cuts).markings[last])
}

test "cuts in plain bars become jumps, a late start or an early stop" {
  expect pencilled("1-8", "") == ["Nothing to mark."]
  expect pencilled("1-8", "cut 8\ncut 4-5\ncut 1")
    == ["Start at bar 2.", "After bar 3: jump to bar 6.", "After bar 7: stop."]
  expect pencilled("1-8", "cut 1-8") fails source.Mistake { line: 3, .. }
}

const dance = "1-2 |: 3-8 :| 9-10"

test "a cut inside a repeat is marked for the times that it applies" {
  expect pencilled(dance, "cut 5-6 pass 2") == ["After bar 4, 2nd time only: jump to bar 7."]
  expect pencilled(dance, "cut 5 pass 1\ncut 5 pass 2")
    == ["After bar 4, every time: jump to bar 6."]
  expect pencilled(dance, "cut 3-4 pass 2")
    == ["After bar 8, 1st time only: take the repeat, but from bar 5."]
  expect pencilled(dance, "cut 7 pass 1 through 3 pass 2") == [
    "After bar 6, 1st time only: jump back to bar 4.",
    "After bar 8: ignore the repeat and play on to bar 9.",
  ]
}

test "cutting one pass's worth, from anywhere, just drops the repeat" {
  cut = each("cut 3-8 pass 1", "cut 3-8 pass 2", "cut 6 pass 1 through 5 pass 2")
  expect pencilled(dance, cut) == ["After bar 8: ignore the repeat and play on to bar 9."]
}

test "times are counted as the player meets them, and not as in the uncut part" {
  expect pencilled("|: 1-4 :|x3", "cut 1-2 pass 1\ncut 3 pass 3")
    == ["Start at bar 3.", "After bar 2, 2nd time only: jump to bar 4."]
}

test "a cut through a first ending sends the player to the second" {
  music = "|: 1-6 [1 7a :| [2 7b 8"
  expect pencilled(music, "cut 7a through 6 pass 2")
    == ["After bar 6: ignore the repeat and jump to bar 7b (ending 2)."]
  expect pencilled(music, "cut 5 pass 1 through 7a") == [
    "After bar 4, 1st time only: jump back to bar 1.",
    "After bar 6: ignore the repeat and jump to bar 7b (ending 2).",
  ]
}

test "a cut around a D.S. takes it from a later bar, ignores it or jumps back for it" {
  music = "1-2 Segno 3-6 To Coda 7-8 D.S. al Coda Coda 9-10"
  expect pencilled(music, "cut 3-4 pass 2") == ["After bar 8: take the D.S., but from bar 5."]
  expect pencilled(music, "cut 3-6 pass 2")
    == ["After bar 8: ignore the D.S. and play on to bar 9 (Coda)."]
  expect pencilled(music, "cut 8") == [
    "After bar 6, 2nd time only: jump to bar 9 (Coda).",
    "After bar 7: jump back to bar 3 (Segno).",
  ]
}

test "after a jump back, a :| is marked even where the print leads the right way" {
  expect pencilled("|: 1-4 :| To Coda 5-6 D.C. al Coda Coda 7", "cut 4 pass 1")[2..]
    == ["After bar 4, 2nd time only: ignore the repeat and jump to bar 7 (Coda)."]
  expect pencilled("|: 1-4 :| Fine 5-6 D.C. al Fine", "cut 4 pass 1")[2..]
    == ["After bar 4, 2nd time only: ignore the repeat and stop."]
  expect pencilled("|: 1-4 :| D.C. with repeats", "cut 4 pass 1") == [
    "After bar 3, 1st time only: jump back to bar 1.",
    "After bar 4, 1st time only: take the repeat.",
    "After bar 4, 2nd time only: ignore the repeat and take the D.C.",
    "After bar 4, 3rd time only: ignore the repeat and stop.",
  ]
}

test "after a jump back, a Fine or a To Coda that's due before the endings is marked" {
  expect pencilled("|: 1-4 Fine [1 5 :| [2 6 D.C. al Fine", "cut 5")[2..]
    == ["After bar 4, 3rd time only: stop."]
  expect pencilled("|: 1-4 To Coda [1 5 :| [2 6 D.C. al Coda Coda 7", "cut 5")[2..]
    == ["After bar 4, 3rd time only: jump to bar 7 (Coda)."]
}

test "a reminder shares its line with a jump that has the same words" {
  expect pencilled("|: 1-4 :| 5-6 D.C.", "cut 4 pass 1") == [
    "After bar 3, 1st time only: jump back to bar 1.",
    "After bar 4, every time: ignore the repeat and play on to bar 5.",
  ]
}

test "a recount doesn't stand in for a reminder" {
  expect pencilled("|: 1-2 rest 3-6 :|x3", "cut 3-6 pass 1\ncut 4 pass 2") == [
    "After bar 2, 1st time only: jump back to bar 1.",
    "In the rest at 3-6, 1st time only: count 3 bars instead of 4.",
    "After the rest at 3-6, 1st time only: take the repeat.",
    "After the rest at 3-6, 2nd time only: ignore the repeat and stop.",
  ]
}

test "a signpost names only a sign that's printed at the bar" {
  expect pencilled("1-4 D.C.", "cut 4 pass 1")
    == ["After bar 3, 1st time only: jump back to bar 1.", "After bar 4: ignore the D.C. and stop."]
  expect pencilled("1 |: 2-3 [1,3 4 :| [2 5 :| [4 6", "cut 1 through 3 pass 1")[0]
    == "Start at bar 4 (ending 1,3)."
  expect pencilled("1 Segno 2-4 D.S.", "cut 1") == ["Start at bar 2 (Segno)."]
  expect pencilled("1 Segno 2-4 D.S.", "cut 1-2 pass 1") == ["Start at bar 3."]
}

test "a rest is recounted, and never entered or left in the middle" {
  music = "1-16\npart Tuba\n1-4 rest 5-12 13-16"
  expect pencilled(music, "cut 7-9") == ["In the rest at 5-12: count 5 bars instead of 8."]
  expect pencilled(music, "cut 5-12") == ["After bar 4: jump to bar 13."]
  expect pencilled(music, "cut 3-6")
    == ["After bar 2: jump to the rest at 5-12.", "In the rest at 5-12: count 6 bars instead of 8."]
  expect pencilled(music, "cut 6-14")
    == ["In the rest at 5-12: count 1 bar instead of 8.", "After the rest at 5-12: jump to bar 15."]
}

test "a bar is placed from the nearest letter, and after it in a tie" {
  music = "1-2 @A 3-8 @B 9-12"
  expect pencilled(music, "cut 2") == ["After bar 1 [2 before @A]: jump to bar 3 [@A]."]
  expect pencilled(music, "cut 1-5") == ["Start at bar 6 [3 after @A]."]
  expect pencilled(music, "cut 8-11") == ["After bar 7 [2 before @B]: jump to bar 12 [3 after @B]."]
}

test "a place is counted on the part's own page, through endings and to a rest's first bar" {
  expect pencilled("1-12\npart Tuba\n|: @A 1-2 [1 rest 3a-5a :| [2 3b rest 4-7", "cut 6-7\ncut 12")
    == [
      "After the rest at 3a-5a [2 after @A]: ignore the repeat and play on to bar 3b [5 after @A] (ending 2).",
      "In the rest at 4-7 [6 after @A]: count 3 bars instead of 4.",
    ]
}

// No cut is known to lead past a Fine that's due, so this route is made by hand.
test "a Fine that's overruled is named" {
  oboe = part_of("1 Fine 2 D.C. al Fine")
  bars = [0, 1, 0, 1].map(passage => Bar { passage, offset: 0 })
  expect instructions(oboe, markings.translate(oboe, route.visits(oboe, bars)))
    == ["After bar 1, 2nd time only: ignore the Fine and play on to bar 2."]
}

expect times_text([1, 3], 3) == ", 1st and 3rd time only"

expect [2, 4, 11, 13, 22, 111].map(n => ordinal(n))
  == ["2nd", "4th", "11th", "13th", "22nd", "111th"]
