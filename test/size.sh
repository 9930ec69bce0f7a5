#!/bin/sh
# Runs far more than the longest opera: 100 parts of 100,000 bars each, with 1,000 cuts.
set -eu

awk 'BEGIN {
  for (part = 0; part < 100; part++) {
    print "part P" part
    if (part % 2 == 0) for (n = 1; n <= 50000; n += 10) print "|: " n "-" n + 3 " rest " n + 4 "-" n + 9 " :|"
    else print "1-100000"
  }
  for (n = 1; n <= 50000; n += 50) print "cut " n + 2 "-" n + 5 " pass 2"
}' > in

"$PROGRAM" marks in > out
grep -qF 'Every part plays 96000 of its 100000 bars.' out
[ "$(grep -c ': jump to' out)" = 100000 ]
[ "$(grep -c '2nd time only: count 4 bars instead of 6' out)" = 50000 ]

"$PROGRAM" order in > out
[ "$(grep -c ': 100000 bars$' out)" = 100 ]

# The same music, with each cut on every pass.
sed 's/pass 2$/every pass/' in > every
"$PROGRAM" marks every > out
grep -qF 'cut 49953 through 49956 every pass (8 bars)' out
grep -qF 'Every part plays 92000 of its 100000 bars.' out
[ "$(grep -c ': jump to' out)" = 150000 ]
[ "$(grep -c 'every time: count 4 bars instead of 6' out)" = 50000 ]

# The same music with a jump back in each cut repeat, and a CR alone to end each line.
awk '/^cut/ { split($2, bars, "-"); $0 = "cut " bars[1] "-" bars[1] + 7 " pass 1" } { printf "%s\r", $0 }' in > back
"$PROGRAM" marks back > out
grep -qF 'Every part plays 92000 of its 100000 bars.' out
[ "$(grep -c ': jump back to' out)" = 50000 ]
[ "$(grep -c ': ignore the repeat and play on to' out)" = 50000 ]

# The most passes that a repeat can have, each with a reminder.
printf 'part Score\n|: 1-8 :|x65535 9\ncut 8 pass 1\n' > back
"$PROGRAM" marks back > out
grep -qF ' and 65533rd time only: take the repeat.' out
grep -qF 'After bar 8, 65534th time only: ignore the repeat and play on to bar 9.' out

# The most passes that a repeat can have, twice over.
printf 'part Score\n|: 1-8 :|x65535 9 D.C. with repeats\ncut 3-4 every pass\n' > every
"$PROGRAM" marks every > out
grep -qF 'cut 3 through 4 every pass (262140 bars)' out
grep -qF 'After bar 2, every time: jump to bar 5.' out

# The first music and cuts, with 5,000 rehearsal letters in each part.
awk 'BEGIN {
  for (part = 0; part < 100; part++) {
    print "part P" part
    for (n = 1; n <= 50000; n += 10) {
      if (part % 2 == 0) print "@" n " |: " n "-" n + 3 " rest " n + 4 "-" n + 9 " :|"
      else print "@" n " " 2 * n - 1 "-" 2 * n + 18
    }
  }
  for (n = 1; n <= 50000; n += 50) print "cut 2 after @" n " pass 2 to 4 before @" n + 10 " pass 2"
}' > in

"$PROGRAM" marks in > out
grep -qF 'cut 49953 pass 2 to 49957 pass 2 (4 bars)' out
grep -qF 'Every part plays 96000 of its 100000 bars.' out
[ "$(grep -c '\[9 before @[0-9]*\]: jump to bar [0-9]* \[4 before @[0-9]*\]' out)" = 50000 ]
[ "$(grep -c '\[4 after @[0-9]*\], 2nd time only: count 4 bars instead of 6' out)" = 50000 ]

"$PROGRAM" order in > out
[ "$(grep -c ': 100000 bars$' out)" = 100 ]
