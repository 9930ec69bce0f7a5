import ./fixtures { music_refusal }

test "bar numbers neither repeat nor skip" {
  expect music_refusal("1-14 15a-16a 15b 17") == "accepted"
  expect music_refusal("1-8 8-12") == "bar 8 can't come after bar 8"
  expect music_refusal("1-8 10-12") == "bar 9 is missing before 10-12"
  expect music_refusal("8-1") == "8-1 runs backwards"
  expect music_refusal("1-8a") == "both ends of 1-8a need the same letter"
}

test "a longer ending doesn't hide a bar that's skipped in another ending" {
  expect music_refusal("1 [1 2a-5a :| [2 2b 4b 6") == "bar 3b is missing before 4b"
  expect music_refusal("1 [1 2a-5a :| [2 2b 3b 6 |: 7 [1 8a :| [2 8b") == "accepted"
}

test "a longer ending doesn't hide a bar that's skipped after the endings" {
  expect music_refusal("1 [1 2a-5a :| [2 2b 3 5-8") == "bar 4 is missing before 5-8"
  expect music_refusal("1 [1 2a-5a :| [2 2b 4-8") == "bar 3 is missing before 4-8"
}

test "the numbers can't leap after a bar without a letter" {
  opening = "|: 1-6 [1 7a-10a :| [2"
  expect music_refusal("{opening} 7b 11-16") == "accepted"
  expect music_refusal("{opening} 7b 8-9 11-16") == "bar 10 is missing before 11-16"
  expect music_refusal("{opening} 7b |: 8-9 :| 11-16") == "bar 10 is missing before 11-16"
  expect music_refusal("{opening} 7 11-16") == "bar 8 is missing before 11-16"
}

test "a leap that's wrong in two ways names the bar that's missing either way" {
  opening = "|: 1-6 [1 7a-10a :| [2"
  expect music_refusal("{opening} 7b 12b") == "bar 8b is missing before 12b"
  expect music_refusal("{opening} 7b 8-9 12-16") == "bar 11 is missing before 12-16"
}

test "a bar that's left out in or after a last ending is missed, however they're numbered" {
  first_ending_to = each(2..=6)
  letters_to = each(1..=7)
  names = List.filled_by(7, at => if at + 2 <= letters_to { "{at + 2}b" } else { "{at + 2}" })
  opening = "1 [1 2a-{first_ending_to}a :| [2"
  expect music_refusal("{opening} {names.join(" ")}") == "accepted"

  for at in 1..names.size - 1 {
    number = at + 2
    found = music_refusal("{opening} {(names[..at] + names[at + 1..]).join(" ")}")

    // Straight after the last lettered bar, the numbers may go on from the longer ending.
    if number == first_ending_to and number - 1 <= letters_to <= number {
      expect found == "accepted"
    } else {
      expect found.starts_with("bar {number}")
    }
  }
}
