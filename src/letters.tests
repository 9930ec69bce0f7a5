import ./fixtures { file_refusal, music_refusal, part_of }

fn letters_in(music: Str) -> List<Text> {
  part_of(music).passages
    .filter_map(passage => passage.rehearsal_letter.map(letter => "{letter} {passage.first}"))
}

test "a rehearsal letter goes on the next bar or rest, and is kept in capitals" {
  expect letters_in("@a 1-4 5 @12 rest 6-9 @Bb2\n10 @012 11")
    == ["@A 1", "@12 6", "@BB2 10", "@012 11"]
  expect letters_in("1 [1 2a @B :| [2 2b To Coda 3 D.C. al Coda @C Coda 4") == ["@B 2b", "@C 4"]
  expect file_refusal("part A\n@B 1\npart B\n@B 1") == "accepted"
}

test "a rehearsal letter that doesn't mean one bar is refused with its line" {
  expect file_refusal("part Score\n@A 1-8\n@B 9-16\n@a 17-24")
    == "4: Score: @A is already on an earlier bar"
  expect file_refusal("part A\n1 @B\n:|\n@C\n2") == "4: A: @C would be on the same bar as @B"
  expect file_refusal("part A\n@B\n@B 1") == "3: A: @B would be on the same bar as @B"
  expect file_refusal("part A\n1 @B\n:|\n{each("", "cut 1", "part B\n1")}")
    == "2: A: @B has no bar after it"
  expect music_refusal(each("@B", "1 Fine 2 D.C. al Fine @B")) == "@B has no bar after it"
}
